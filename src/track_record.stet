// What was found of the scales at past times.
//
// They're judged at every tenth minute of the clock, just as the screen judged them then, and that
// holds for the time since they were last judged. So it doesn't depend on when the shifts change.
import ./freezing
import ./judging
import ./scale_log { ScaleLog }
import ./stops { Span, Stops }
import ./traces { period_seconds }
import ./trust { Trust }
import ./yard { Line, Yard }

pub const round_seconds = period_seconds

// Ten minutes of the clock, or as much as has gone by, and each line's stops that bear on them.
pub data Round { span: Span, standing: List<Stops> }

pub fn round_start(second: Int) -> Int { second - second.floor_mod(round_seconds) }

// The rounds' spans, from the one that has the second `first` and as far as `last`.
pub fn spans(first: Int, last: Int) -> List<Span> {
  var all = List<Span>()
  for start in round_start(first)..=last by round_seconds {
    all.push(Span { start, end: min(start + round_seconds, last + 1) })
  }

  all
}

// How many running seconds before a round bear on it.
pub fn lookback_seconds(site: Yard) -> Size {
  period_seconds + traces.lookback_seconds(site) + 2 * site.timeout_seconds
}

pub fn Round.new(site: Yard, standing: [Stops], span: Span) -> Round {
  Round {
    span,
    standing: standing.map(each => {
      each.within(each.runs(span.start - 1, lookback_seconds(site))[0].start, span.end - 1)
    }),
  }
}

// Each scale's marks cover the round. No later reading is looked at.
pub fn Round.judge(self, site: Yard, lines: [Line], log: ScaleLog) -> Trust {
  var judged = Trust.empty(site), start = @span.start
  for last in @judged_at(site, lines, log) {
    standing = @standing.map(each => each.within(Int.min_value(), last))
    judged.append(judging.judge(site, lines, log, standing, Span { start, end: last + 1 }, 1))
    start = last + 1
  }

  judged
}

// A silence says nothing of the readings before it, so the scales are also judged as one begins.
// Scales that fall silent within a timeout of each other are judged together. Nor does a freeze
// show once it has ended, so they're judged in its last second too.
fn Round.judged_at(self, site: Yard, lines: [Line], log: ScaleLog) -> List<Int> {
  timeout = site.timeout_seconds
  var last_readings = List<Int>()
  for belt in site.belts {
    scale = belt.scale else continue
    readings = log.between(scale.name, @span.start, @span.end)
    for at, reading in readings {
      next = readings.get(at + 1)?.second else @span.end
      if next - reading.second > timeout { last_readings.push(reading.second) }
    }
  }

  var seconds: List<Int> = [@span.end - 1]
  for second in reverse last_readings.sorted() {
    if second + timeout < seconds[seconds.size - 1] { seconds.push(second) }
  }

  for line in lines {
    if freezing.thaw(line.as_yard, log, @span) is some(second) { seconds.push_unique(second) }
  }

  seconds.sorted()
}
