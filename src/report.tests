import ./judging { periods }
import ./simulation { start_second }
import ./traces { period_seconds }
import ./yard_file

const last = 4000

fn true_rates(oversize: F64) -> List<List<Int>> {
  simulation.run(simulation.example_yard(), last + 1, (belt, second) => {
    simulation.example_setting(belt, simulation.surging_feed(second), oversize)
  })
}

fn report_of(truth: [List<Int>], second: Int, fault: fn(Str, Int, F64) -> F64?) -> Report {
  site = simulation.example_yard()
  Report.new(
    site,
    simulation.read_log(site, simulation.write_log(site, truth, 1, fault)),
    start_second + second,
  )
}

// A belt's true average in t/h, over the seconds of the current ledger.
fn Report.true_flow(self, rates: [Int]) -> F64 {
  end = @settled_at - start_second + 1
  F64(rates[end - @current.seconds..end].sum()) / F64(@current.seconds) / 1000.0
}

fn is_within(value: F64?, fraction: F64, truth: F64) -> Bool {
  value is some(known) and (known - truth).abs() <= fraction * truth
}

test "noisy readings are adjusted to balance exactly, near the true flows" {
  truth = true_rates(0.3)
  made = report_of(truth, last, (_, _, tons) => tons)
  for junction in 1..=4 {
    came = ledger.arriving(made.current.entries, junction)
    expect came is not none and came == ledger.leaving(made.current.entries, junction)
  }

  for belt, rates in truth {
    expect made.flow(belt) is some(flow) and (flow - made.true_flow(rates)).abs() < 2.5
  }
}

test "production is the same however much goes around" {
  truth = true_rates(each(0.0, 0.3, 0.8))
  made = report_of(truth, last, (_, _, tons) => tons)
  expect is_within(made.saleable(), 0.01, made.true_flow(truth[6]) + made.true_flow(truth[7]))
  expect is_within(made.saleable(), 0.07, 180.0)
}

test "nothing is produced while everything goes around" {
  made = report_of(true_rates(1.0), 900, (_, _, tons) => tons)
  expect made.flow(4) is some(returned) and returned > 1000.0
  expect made.saleable() is some(sold) and sold.abs() < 0.05
}

test "a scale that's set aside has no say" {
  truth = true_rates(0.3)
  without = report_of(truth, last, (scale, _, tons) => if scale == "S2" { none } else { tons })
  (gain, offset) = each((0.0, 0.0), (1.3, 0.0), (0.0, 177.0))
  faulty = report_of(truth, last, (scale, _, tons) => if scale == "S2" {
    tons * gain + offset
  } else {
    tons
  })

  expect faulty.scales[1].condition().is_set_aside()
  expect faulty.current.entries == without.current.entries and faulty.flow(2) is not none
}

test "nor has it a say in when the yard stood" {
  truth = simulation.with_stop(true_rates(0.3), last - 400, 240)
  without = report_of(truth, last, (scale, _, tons) => if scale == "S2" { none } else { tons })

  // It reads high. Its readings are also the only ones just before and just after the stop.
  site = simulation.example_yard()
  text = simulation.write_log(site, truth, 1, (scale, _, tons) => if scale == "S2" {
    tons * 1.3
  } else {
    tons
  })

  faulty = Report.new(
    site,
    simulation.read_log(site, "{text}2027-01-04 06:59:58,S2,234\n2027-01-04 07:03:58,S2,0\n"),
    start_second + last,
  )

  expect faulty.scales[1].condition().is_set_aside()
  expect faulty.current.entries == without.current.entries and faulty.flow(2) is not none
}

test "belts that the working scales don't determine are unknown" {
  (silent, unknown) = each(
    ("S1", "infeed dirt"),
    ("S3", ""),
    ("S3 S4", "crushed oversize"),
    ("S5 S6", "coarse fines"),
    ("S2 S3 S4 S5 S6", "dirt lumps crushed oversize through coarse fines"),
  )
  made = report_of(true_rates(0.3), last, (scale, second, tons) => {
    if second > last - 100 and silent.contains(scale) { none } else { tons }
  })

  for at, belt in simulation.example_yard().belts {
    expect (made.flow(at) is none) == unknown.words().has(belt.name)
  }

  expect (made.saleable() is none) == unknown.contains("through")
}

test "a short log is averaged over the minutes that it has" {
  truth = true_rates(0.3)
  expect report_of(truth, 0, (_, _, tons) => tons).saleable() is none
  early = report_of(truth, 200, (_, _, tons) => tons)
  expect early.current.seconds == 120 and early.saleable() is not none
}

test "readings that make no sense still balance" {
  wild = [-5.0, 0.0, 50_000.0, 0.001, 200.0]
  stride = each(10, 70, 600, 5000)
  made = report_of(
    true_rates(0.3),
    last,
    (scale, second, _) => wild.get((Int(scale[1]) + second / stride) % 6),
  )
  for junction in 1..=4 {
    came = ledger.arriving(made.current.entries, junction)
    went = ledger.leaving(made.current.entries, junction)
    expect came is none or went is none or came == went
  }
}

test "a gap in the log doesn't let a dead scale back into the figures" {
  truth = true_rates(0.3)
  (missing, gap_end) = each(("S2", last - 180), ("S2", last + 1), ("S1 S2 S3 S4 S5 S6", last - 180))
  s2_readings: List<F64?> = [0.0, none]
  reports = s2_readings.map(s2 => report_of(truth, last, (scale, second, tons) => {
    if missing.contains(scale) and gap_end - 120 <= second < gap_end { return none }
    if scale == "S2" { s2 } else { tons }
  }))

  expect reports[0].current.entries == reports[1].current.entries and reports[0].flow(2) is not none
  for scale in reports[0].scales {
    expect scale.condition().needs_attention() == (scale.name == "S2")
  }
}

// The hour's flows, if S2 is set aside for just one period. In that, it reads so many times too
// high, and its last reading has a gain of its own.
fn flows_around_fault(second: Int, period: Size, gain: F64, last_gain: F64) -> Flows {
  end = second - (periods - 1 - period) * period_seconds
  made = report_of(true_rates(0.3), second, (scale, at, tons) => {
    if scale != "S2" or not (end - period_seconds < at <= end) { return tons }
    tons * if at > end - 10 { last_gain } else { gain }
  })

  expect every at, found in made.scales[1].history { found.is_set_aside() == (at == period) }
  made.lines[0].adjusted
}

test "what a scale logs while it's set aside has no say in any second of the hour" {
  (second, period) = (last - each(0, 5), each(3, 4, 5))
  is_same =
    flows_around_fault(second, period, 1.3, 1.3) == flows_around_fault(second, period, 1.6, 1.3)
  expect is_same
}

// It's also one of the 61 readings that the next period is judged by, which sets the scale's
// weight.
test "its last such reading isn't joined to its next" {
  rates = [1.3, 1.6].map(last_gain => flows_around_fault(last - 5, 4, 1.3, last_gain).loaded[2])
  for second in hour - 2 * period_seconds..hour {
    expect rates[0][second] is some(one)
      and rates[1][second] is some(other)
      and (one - other).abs() < 100
  }
}

test "when a loop loses its scale, a yard with long belts doesn't go on showing old figures" {
  site = yard_file.parse("""
    feed rubble
    junction crusher sieve
    product gravel
    belt infeed from rubble to crusher takes 2m scale S1
    belt crushed from crusher to sieve takes 90s
    belt oversize from sieve to crusher takes 100s scale S2
    belt sold from sieve to gravel takes 5m
    """)

  // The feed halves as S2 goes silent.
  truth = simulation.run(site, 3601, (belt, second) => match belt {
    "infeed" => if second < 3000 { 200.0 } else { 100.0 }
    "crushed" => 1.0
    "oversize" => 0.2
    else => 0.8
  })

  log = simulation.read_log(site, simulation.write_log(site, truth, 1, (scale, second, tons) => {
    if scale == "S2" and second > 3000 { none } else { tons }
  }))

  made = Report.new(site, log, start_second + each(3400, 3600))
  expect made.saleable() is none and made.flow(1) is none and made.flow(2) is none
  expect is_within(made.flow(0), 0.02, 100.0)
}
