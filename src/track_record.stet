// What was found of the scales at past times.
//
// They're judged at every tenth minute of the clock, just as the screen judged them then, and that
// holds for the time since they were last judged. So it doesn't depend on when the shifts change.
import ./findings { Finding }
import ./freezing
import ./judging
import ./scale_log { ScaleLog }
import ./stops { Span, Stops }
import ./traces { period_seconds }
import ./yard { Line, Yard }

pub const round_seconds = period_seconds

// What was found of each belt's scale in the last second of a span.
pub data Mark { span: Span, findings: List<Finding?> }

// Ten minutes of the clock, or as much as has gone by, and each line's stops that bear on them.
pub data Round { span: Span, standing: List<Stops> }

pub fn round_start(second: Int) -> Int { second - second.floor_mod(round_seconds) }

// The rounds' spans, from the one that has the second `first` and as far as `last`.
pub fn spans(first: Int, last: Int) -> List<Span> {
  var all = List<Span>()
  for start in round_start(first)..=last by round_seconds {
    all.push(Span { start, end: min(start + round_seconds, last + 1) })
  }

  all
}

// How many running seconds before a round bear on it.
pub fn lead_seconds(site: Yard) -> Size {
  period_seconds + traces.lookback_seconds(site) + 2 * site.timeout_seconds
}

pub fn Round.new(site: Yard, standing: [Stops], span: Span) -> Round {
  Round {
    span,
    standing: standing.map(each => {
      each.within(each.runs(span.start - 1, lead_seconds(site))[0].start, span.end - 1)
    }),
  }
}

// The marks are in order, and cover the round. No later reading is looked at.
pub fn Round.marks(self, site: Yard, lines: [Line], log: ScaleLog) -> List<Mark> {
  var marks = List<Mark>(), start = @span.start
  for last in @judged_at(site, lines, log) {
    standing = @standing.map(each => each.within(Int.min_value(), last))
    span = Span { start, end: last + 1 }
    judged = judging.judge(site, lines, log, standing, span, 1)
    marks.push(Mark { span, findings: judged.marks.map(own => own.first()?.finding) })
    start = last + 1
  }

  marks
}

// A silence says nothing of the readings before it, so the scales are also judged as one begins.
// Scales that fall silent within a timeout of each other are judged together. Nor does a freeze
// show once it has ended, so they're judged in its last second too.
fn Round.judged_at(self, site: Yard, lines: [Line], log: ScaleLog) -> List<Int> {
  timeout = site.timeout_seconds
  var last_readings = List<Int>()
  for belt in site.belts {
    scale = belt.scale else continue
    readings = log.between(scale.name, @span.start, @span.end)
    for at, reading in readings {
      next = readings.get(at + 1)?.second else @span.end
      if next - reading.second > timeout { last_readings.push(reading.second) }
    }
  }

  var seconds: List<Int> = [@span.end - 1]
  for second in reverse last_readings.sorted() {
    if second + timeout < seconds[seconds.size - 1] { seconds.push(second) }
  }

  for line in lines {
    if freezing.thaw(line.site, log, @span) is some(second) { seconds.push_unique(second) }
  }

  seconds.sorted()
}

// This is none if the belt had no scale in use.
pub fn Mark.variance(self, belt: Size) -> F64? {
  found = try @findings[belt]
  if found.condition.is_set_aside() { none } else { found.variance }
}

// The marks are in order, and may leave that second out.
pub fn mark_at(marks: [Mark], second: Int) -> read Mark? {
  mark = try marks.get(marks.partition_point(each => each.span.end <= second))
  if mark.span.has(second) { mark } else { none }
}

// This is none if the belt had no scale in use in that second.
pub fn variance(marks: [Mark], belt: Size, second: Int) -> F64? {
  claim if result is not none { is_in_use(marks, belt, second) }

  (try mark_at(marks, second)).variance(belt)
}

pub spec fn is_in_use(marks: [Mark], belt: Size, second: Int) -> Bool {
  any mark in marks {
    mark.span.start <= second < mark.span.end
      and mark.findings.get(belt) is some(some(found))
      and not found.condition.is_set_aside()
  }
}
