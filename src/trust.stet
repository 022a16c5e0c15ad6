// When each scale had a say in the figures, and how much of one. Every page goes by this.
import ./findings { Finding }
import ./network { Weighing }
import ./scale_log { ScaleLog }
import ./stops { Span, Stops }
import ./yard { Line, Yard }

// What was found of a scale in the last second of a span, which holds for all of it.
pub data Mark { span: Span, finding: Finding }

// Each belt's marks, in order. A belt with no scale has none, and a scale has no say in a second
// that they leave out.
pub data Trust { marks: List<List<Mark>> }

pub fn Trust.empty(site: Yard) -> Trust {
  Trust { marks: List.filled(site.belts.size, List<Mark>()) }
}

pub fn Trust.append(edit self, later: Trust) {
  for belt, own in later.marks { @marks[belt].extend(own) }
}

// Just the marks that overlap one of these spans, of which there's at least one.
pub fn Trust.during(self, spans: [Span]) -> Trust {
  (some(start), some(end)) = (
    spans.map(span => span.start).min(),
    spans.map(span => span.end).max(),
  ) else panic("there's a span")
  Trust {
    marks: @marks.map(own => {
      later = own[own.partition_point(mark => mark.span.end <= start)..]
      later[..later.partition_point(mark => mark.span.start < end)].filter(
        mark => spans.any(span => mark.span.overlap(span) > 0)
      )
    }),
  }
}

// Whether a belt has a scale, which none of its marks sets aside.
pub fn Trust.always_has_say(self, belt: Size) -> Bool {
  own = @marks[belt]
  not own.is_empty() and own.all(mark => not mark.finding.condition.is_set_aside())
}

// Whether each of a scale's marks starts where the one before it ends.
pub spec fn Trust.is_unbroken(self) -> Bool {
  every own in @marks {
    every at in 1..own.size { own[at].span.start == own[at - 1].span.end }
  }
}

// Whether a second is in a span in which a belt's scale wasn't set aside.
pub spec fn Trust.is_in_use(self, belt: Size, second: Int) -> Bool {
  own = @marks.get(belt) else return false
  any mark in own {
    mark.span.start <= second < mark.span.end and not mark.finding.condition.is_set_aside()
  }
}

pub fn Trust.finding(self, belt: Size, second: Int) -> Finding? {
  own = @marks[belt]
  mark = try own.get(own.partition_point(each => each.span.end <= second))
  if mark.span.has(second) { mark.finding } else { none }
}

// This is none if the belt had no scale in use in that second.
fn Trust.variance(self, belt: Size, second: Int) -> F64? {
  claim if result is not none { @is_in_use(belt, second) }

  found = try @finding(belt, second)
  if found.condition.is_set_aside() { none } else { found.variance }
}

pub fn Trust.has_say(self, belt: Size, second: Int) -> Bool {
  claim if result { @is_in_use(belt, second) }

  @variance(belt, second) is not none
}

fn Trust.weighing(self, belt: Size, second: Int, rate: Int?) -> Weighing? {
  claim if result is some(weighing) { @is_in_use(belt, second) and rate == weighing.flow }

  Weighing { flow: try rate, variance: try @variance(belt, second) }
}

// For each of a line's belts, what it weighed in each of the `running` seconds. Those are the
// line's last by the second `last`. `heeded` has only readings that have a say.
pub fn Trust.weighings(
  self,
  line: Line,
  heeded: ScaleLog,
  standing: Stops,
  last: Int,
  running: [Int],
) -> List<List<Weighing?>> {
  // A belt counts as unweighed while its scale is set aside.
  claim every belt, row in result {
    every at, weighing in row {
      weighing is none or @is_in_use(line.positions[belt], running[at])
    }
  }

  (belts, timeout) = (line.as_yard.belts, line.as_yard.timeout_seconds)
  List.filled_by(belts.size, belt => {
    scale = belts[belt].scale else return List<Weighing?>.filled(running.size, none)
    rates = standing.rates(heeded, scale.name, last, running.size, timeout)
    List.filled_by(running.size, at => @weighing(line.positions[belt], running[at], rates[at]))
  })
}

// Each line's stops among its last `count` running seconds, going only by the scales in use.
pub fn Trust.stops(self, lines: [Line], log: ScaleLog, last: Int, count: Size) -> List<Stops> {
  claim every found in result {
    any Trust.line_stops(asked, _, _, _, _) returned own { identical(asked, self) and own == found }
  }

  var standing = List<Stops>()
  for line in lines { standing.push(@line_stops(line, log, last, count)) }
  standing
}

fn Trust.line_stops(self, line: Line, log: ScaleLog, last: Int, count: Size) -> Stops {
  claim before stops.changes_between(_, heeded, _, _) {
    heeded.has_only(
      line.as_yard,
      (at, second) => line.positions.get(at) is some(belt) and @is_in_use(belt, second),
    )
  }

  stops.find(line.as_yard, log, last, count, (at, second) => @has_say(line.positions[at], second))
}
