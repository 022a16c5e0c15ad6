import ./simulation
import ./yard_file

const seconds = 400

fn true_rates() -> List<List<Int>> {
  simulation.run(simulation.example_yard(), seconds, (belt, second) => {
    simulation.example_setting(belt, simulation.surging_feed(second), 0.3)
  })
}

// Reconciles exact readings from the belts and in the seconds that `is_weighed` chooses.
fn flows_with(is_weighed: fn(Str, Int) -> Bool) -> Flows {
  site = simulation.example_yard()
  truth = true_rates()
  weighings = List.filled_by(truth.size, at => List.filled_by(seconds, second => {
    if not is_weighed(site.belts[at].name, second) { return none }
    some(Weighing { flow: truth[at][second], variance: 1.0 })
  }))

  reconcile(site, seconds, weighings)
}

fn unknown_belts(flows: Flows, second: Size) -> List<Text> {
  var names = List<Text>()
  for at, belt in simulation.example_yard().belts {
    if flows.loaded[at][second] is none { names.push(belt.name) }
  }

  names
}

test "whichever belts are weighed, every flow that's given is the true one" (chosen: u8) {
  names = simulation.example_yard().belts.map(belt => belt.name)
  flows =
    flows_with((belt, _) => any at, name in names { name == belt and ((chosen >> at) & 1) == 1 })
  for at, rates in true_rates() {
    for second, rate in rates {
      // The simulation rounds each belt to a whole kg/h.
      if flows.loaded[at][second] is some(flow) { expect (flow - rate).abs() <= 8 }
    }
  }
}

test "a belt that's deduced from later scales waits for its material to reach them" {
  flows = flows_with((belt, _) => belt is "dirt" | "oversize" | "coarse" | "fines")
  expect flows.settled == seconds - (20 + 25 + 42 + 12)
  expect unknown_belts(flows, flows.settled - 1).is_empty()
  expect unknown_belts(flows, flows.settled) == ["infeed"]
}

test "a loop is unknown from the second that its last scale fails" {
  flows = flows_with((belt, second) => belt != "crushed" and (belt != "oversize" or second < 300))
  expect unknown_belts(flows, 299).is_empty()
  expect unknown_belts(flows, 300) == ["crushed", "oversize"]
  expect flows.settled == seconds
}

test "the products' total is known even if the split between them isn't" {
  flows = flows_with((belt, _) => belt is not ("coarse" | "fines"))
  expect unknown_belts(flows, 300) == ["coarse", "fines"]
  expect flows.products[300] is not none and flows.products[300] == flows.loaded[5][300 - 12]
}

test "a chute may take no time, and a belt may take longer than the log" {
  site = yard_file.parse("""
    feed in
    junction top far
    product out
    belt chute from in to top takes 0s
    belt long from top to far takes 100h
    belt last from far to out takes 1s
    """)
  flows = reconcile(site, 1, [[Weighing { flow: 7, variance: 1.0 }], [none], [none]])
  expect flows.loaded == [[7], [7], [none]] and flows.products == [none] and flows.settled == 1
}
