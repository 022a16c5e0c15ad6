import random
import ./findings { Condition }
import ./simulation
import ./stops
import ./yard { Belt }

fn log_with(seed: Int, fault: fn(Str, Int, F64) -> F64?) -> ScaleLog {
  site = simulation.example_yard()
  truth = simulation.run(site, 1501, (belt, second) => {
    simulation.example_setting(belt, simulation.surging_feed(second), 0.3)
  })

  simulation.read_log(site, simulation.write_log(site, truth, seed, fault))
}

// The belts whose scales need attention, and why.
fn troubles(site: Yard, log: ScaleLog, second: Int) -> List<(Text, Condition)> {
  var found = List<(Text, Condition)>()
  last = simulation.start_second + second
  lines = site.lines()
  standing = stops.find(site, log, last, 2 * period_seconds, (_, _) => true)
  for at, finding in inspect(site, log, [Period { line: lines[0], standing, last }]).findings {
    if finding?.condition is some(condition) and condition.needs_attention() {
      found.push((site.belts[at].name, condition))
    }
  }

  found
}

// Expects this fault in the scale before the crusher to be blamed on it alone.
fn diagnosis(seed: Int, fault: fn(Int, F64) -> F64?) -> Condition {
  log = log_with(seed, (scale, second, tons) => if scale == "S2" {
    fault(second, tons)
  } else {
    tons
  })

  found = troubles(simulation.example_yard(), log, 1500)
  expect found.map(((belt, _)) => belt) == ["lumps"]
  found[0].1
}

test "a scale that reads high, low or nothing is found" {
  gain = each(0.0, 0.85, 1.15, 3.0)
  :checked(:off(reading, expected)) =
    diagnosis(each(0..10), (_, tons) => tons * gain) else panic("it should be off")

  // The three scales around the crusher can be 3.1% out of true between them, and there's noise
  // too.
  expect (F64(reading) / F64(expected) - gain).abs() <= 0.04 * gain
}

test "a scale that's silent, stuck or jumpy is found" {
  seed = each(0..10)
  expect diagnosis(seed, (second, tons) => if second < 1400 { tons } else { none }) is :silent
  expect diagnosis(seed, (_, _) => 180.0) == :stuck(180_000)
  expect diagnosis(seed, (second, tons) => tons * if second % 20 == 0 { 0.6 } else { 1.4 })
    is :jumpy
}

test "a scale that jumps about at random is named" {
  seed = each(0..10)
  var rng = random.new(seed)
  expect diagnosis(seed, (_, tons) => tons * (0.4 + 1.2 * rng.float())) is :jumpy
}

test "a bad scale is found, and no other, before, during and after a stop" {
  site = simulation.example_yard()
  moving = simulation.run(site, 1501, (belt, second) => {
    simulation.example_setting(belt, simulation.surging_feed(second), 0.3)
  })

  // It's dead, low, high, stuck, or high by a fixed amount.
  (gain, offset) = each((0.0, 0.0), (0.8, 0.0), (1.2, 0.0), (0.0, 177.0), (1.0, 40.0))
  truth = simulation.with_stop(moving, 903, each(25, 240, 1000))
  log = simulation.read_log(
    site,
    simulation.write_log(site, truth, each(0..3), (scale, _, tons) => {
      if scale == "S2" { tons * gain + offset } else { tons }
    }),
  )

  for second in 880..truth[0].size by 47 {
    expect (second, troubles(site, log, second).map(((belt, _)) => belt)) == (second, ["lumps"])
  }
}

test "one wild reading doesn't pass for a surge" {
  expect diagnosis(1, (second, tons) => if second == 1200 { 9999.0 } else { tons }).is_set_aside()
}

test "a yard that's idle or perfectly steady has no stuck scales" {
  tons = each(0.0, 100.0)
  log = log_with(1, (scale, _, _) => if scale is "S4" | "S6" { 0.0 } else { tons })
  expect troubles(simulation.example_yard(), log, 1500).is_empty()
}

// The example yard, with no scale in its loop.
fn blind_loop() -> Yard {
  site = simulation.example_yard()
  belts = site.belts.map(belt => Belt {
    ..belt,
    scale: if belt.name is "crushed" | "oversize" { none } else { belt.scale },
  })

  Yard.new(site.places, belts, site.timeout_seconds)
}

test "scales are checked against each other across a loop that has none" {
  log = log_with(1, (scale, _, tons) => if scale == "S2" { tons * 1.4 } else { tons })
  expect troubles(blind_loop(), log, 1500).map(((belt, _)) => belt) == ["lumps", "coarse", "fines"]
}

test "good scales aren't blamed when the yard starts, stops or surges" {
  site = each(simulation.example_yard(), blind_loop())
  seed = each(0..20)
  var rng = random.new(seed)
  stop = rng.between(300, 900)
  restart = stop + rng.between(30, 900)
  truth = simulation.run(site, 2400, (belt, second) => {
    feed = if stop <= second < restart { 0.0 } else { simulation.surging_feed(second) }
    simulation.example_setting(belt, feed, 0.25 + F64(second) / 10_000.0)
  })

  log = simulation.read_log(site, simulation.write_log(site, truth, seed, (_, _, tons) => tons))
  for second in 0..2400 by 23 { expect (second, troubles(site, log, second)) == (second, []) }
}
