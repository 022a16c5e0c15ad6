import ./demo
import ./report { Report }
import ./simulation { start_second }
import ./stops
import ./helpers/logs
import ./helpers/truths

const lumps = 2
const coarse = 6

// The marks of the example yard's log, up to so many minutes after 06:00.
fn trust_in(log: ScaleLog, minutes: Int) -> Trust {
  site = simulation.example_yard()
  last = start_second + 60 * minutes
  standing = [stops.find(site, log, last, 60 * minutes + lookback_seconds(site), (_, _) => true)]
  var judged = Trust.empty(site)
  for span in spans(start_second, last) {
    judged.append(Round.new(site, standing, span).judge(site, site.lines(), log))
  }

  judged
}

// An hour's log. `gain` is given a belt and the minute, and is none while its scale is silent.
fn log_with(gain: fn(Size, Int) -> F64?) -> ScaleLog {
  site = simulation.example_yard()
  truth = truths.steady(site, 3600)
  logs.chosen(site, 3600, (belt, second) => {
    if second % 10 != 0 { return none }
    F64(truth[belt][second]) / 1000.0 * try gain(belt, second / 60)
  })
}

fn minutes_without_say(judged: Trust, belt: Size) -> List<Int> {
  List
    .filled_by(60, minute => Int(minute))
    .filter(minute => not judged.has_say(belt, start_second + 60 * minute))
}

fn minutes(first: Int, end: Int) -> List<Int> { List.filled_by(end - first, at => first + at) }

test "each mark is what the screen said at the end of it" {
  site = simulation.example_yard()
  stopped = simulation.with_stop(truths.steady(site, 3600), 1105, 1500)
  log = each(
    simulation.read_log(site, demo.log_text()),
    logs.with_gain(site, stopped, (scale, _) => if scale == "S2" { 1.3 } else { 1.0 }),
  )

  var start = start_second
  each_scale = trust_in(log, 175).marks.filter(own => not own.is_empty())
  for at, mark in each_scale[0] {
    shown = Report.new(site, log, mark.span.end - 1).scales.map(scale => scale.condition())
    expect mark.span.start == start and each_scale.all(own => own[at].span == mark.span)
    expect each_scale.map(own => own[at].finding.condition) == shown
    start = mark.span.end
  }

  expect start == start_second + 175 * 60 + 1
}

test "a scale has no say in just the ten minutes in which it was bad" {
  log = log_with((belt, minute) => if belt == lumps and 20 <= minute < 40 { 1.3 } else { 1.0 })
  expect minutes_without_say(trust_in(log, 60), lumps) == minutes(20, 40)
}

test "a good scale has a say until it falls silent" {
  log = log_with((belt, minute) => if belt == coarse and minute >= 25 { none } else { 1.0 })
  expect minutes_without_say(trust_in(log, 60), coarse) == minutes(25, 60)
}

test "a bad scale isn't believed just because the log then has a gap" {
  log = log_with((belt, minute) => {
    if 25 <= minute < 30 { none } else if belt == lumps and 20 <= minute < 25 { 1.3 } else { 1.0 }
  })

  judged = trust_in(log, 60)
  expect minutes_without_say(judged, lumps) == minutes(20, 30)
  expect minutes_without_say(judged, coarse) == minutes(25, 30)
}
