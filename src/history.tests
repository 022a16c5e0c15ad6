import random
import ./ledger
import ./report { Report }
import ./simulation { start_second }
import ./yard_file
import ./helpers/logs
import ./helpers/truths
import ./helpers/yards

fn fresh(site: Yard, log: ScaleLog, since: Int, last: Int) -> History {
  var archive = Archive.new()
  archive.history(site, log, since, last)
}

// A figure's rates from 06:00, in t/h.
fn rates_of(site: Yard, log: ScaleLog, last: Int, figure: Size) -> List<F64?> {
  fresh(site, log, start_second, start_second + last).blocks
    .flat_map(each => each.rates[figure].map(rate => rate.map(known => F64(known) / 1000.0)))
}

test "a steady yard's figures are the same in every second, with no seam between blocks" {
  site = simulation.example_yard()
  log = logs.wavering(site, truths.steady(site, 3600))
  for figure, tons in [180.0, 117.0, 63.0, 20.0, 200.0, 60.0] {
    rates = rates_of(site, log, 3600, figure)
    expect rates.size == 3601
    expect rates[900..].all(rate => rate is some(known) and (known - tons).abs() < 2.0)
  }
}

test "a belt that's deduced from further on is known across a stop, once the line has run again" {
  site = yard_file.parse(simulation.example_text.replace("scale S2", ""))
  length = each(100, 1000, 20_000)
  truth = simulation.with_stop(truths.steady(site, 2399), 1195, length)
  log = logs.wavering(site, truth)
  spoil = 3
  waiting = rates_of(site, log, 1195 + length - 10, spoil)

  // The log doesn't say what came back to the crusher at first, or yet what's standing on lumps.
  expect waiting[30..].count(rate => rate is none) == 25
  expect waiting[1195..].all(rate => rate == 0.0)
  expect rates_of(site, log, 2000 + length, spoil)[30..1900 + length].all(rate => rate is not none)
}

test "a product is known if it's all that's left of a known total" {
  site = yard_file.parse("""
    feed in
    junction sieve
    product gravel sand
    belt a from in to sieve takes 10s scale A
    belt b from sieve to gravel takes 10s
    belt c from sieve to gravel takes 10s
    belt d from sieve to sand takes 10s {each("scale D", "")}
    """)
  log = logs.chosen(site, 600, (belt, _) => if belt == 0 { 100.0 } else { 30.0 })
  rates = List.filled_by(4, figure => rates_of(site, log, 600, figure)[300])
  if site.belts[3].scale is none {
    expect rates == [100.0, none, none, 100.0]
  } else {
    expect rates == [100.0, 70.0, 30.0, 100.0]
  }
}

test "in yards of every shape, just what the screen knows is known, and it's what the screen says" {
  var rng = random.new(each(0..60))
  site = yards.drawn(edit rng)
  moving = truths.with_pause(site, 3000, rng.below(3000))
  truth = simulation.with_stop(moving, rng.between(900, 2000), 200 * rng.below(3))
  log = simulation.read_log(site, simulation.write_log(site, truth, 1, (_, _, tons) => tons))
  history = fresh(site, log, start_second, start_second + 2999)
  latest = Report.new(site, log, start_second + 2999)
  end = latest.settled_at + 1 - start_second
  rates = history.blocks.flat_map(each => each.rates[0])
  sold = latest.current.tons_per_hour(ledger.total(rates, end - latest.current.seconds, end))
  expect (sold is none) == (latest.saleable() is none)
  expect ((sold else 0.0) - (latest.saleable() else 0.0)).abs() < 0.5
}

test "a long way of unweighed belts is deduced across every seam, also when scales fall silent" {
  site = yard_file.parse("""
    feed in
    junction one two three
    product out
    belt a from in to one takes 200s scale A
    belt b from one to two takes 250s scale B
    belt c from two to three takes 150s scale C
    belt d from three to out takes 20s scale D
    """)
  truth = simulation.run(site, 7200, (belt, _) => if belt == "a" { 100.0 } else { 1.0 })
  working = each("A", "D")
  log = simulation.read_log(site, simulation.write_log(site, truth, 1, (scale, second, tons) => {
    if second < 1000 or scale == working { tons } else { none }
  }))

  for figure in 0..3 {
    expect rates_of(site, log, 7190, figure)[..6500].all(rate => rate is not none)
  }
}

// Each block is balanced by itself, and a compromise is what that could upset the most.
test "over many blocks, what's fed is what's sold or thrown away" {
  site = simulation.example_yard()
  oversize = each(0.25, 0.6)
  truth =
    simulation.run(site, 5 * 3600, (belt, _) => simulation.example_setting(belt, 200.0, oversize))
  log = logs.with_gain(site, truth, (scale, _) => if scale == "S3" { 1.15 } else { 1.0 })
  tons = [0, 3, 4].map(figure => {
    rates_of(site, log, 5 * 3600 - 10, figure)[3600..4 * 3600]
        .sum(rate => rate else panic("it's known"))
      / 3600.0
  })

  expect (tons[2] - tons[1] - tons[0]).abs() < 0.1
}
