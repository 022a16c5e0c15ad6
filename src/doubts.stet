// Which scales were logging in each second of a round, and which of them couldn't be relied on.
import ./scale_log { ScaleLog }
import ./stops { Span }
import ./track_record { round_seconds }
import ./trust { Trust }
import ./yard { Yard }

pub type Doubt = set_aside | compromise

// For each belt, whether its scale had a rate in each second from `first`.
pub type Coverage { first: Int, belts: List<List<Bool>>, any_belt: List<Bool>, slack: Size }

// Goes by what was logged by `last`.
pub fn Coverage.new(site: Yard, log: ScaleLog, span: Span, last: Int) -> Coverage {
  slack = min(site.timeout_seconds, round_seconds / 2)
  first = span.start - slack
  belts = site.belts.map(belt => {
    scale = belt.scale else return List.filled(last + 1 - first, false)
    log.rates(scale.name, first, last, site.timeout_seconds).map(rate => rate is not none)
  })

  any_belt = List.filled_by(last + 1 - first, at => belts.any(belt => belt[at]))
  Coverage { first, belts, any_belt, slack }
}

pub fn Coverage.has(self, belt: Size, second: Int) -> Bool { @belts[belt][second - @first] }

// A gap in the whole log is no one scale's fault. Scales may take turns, so each is allowed some
// slack at a gap's ends.
fn Coverage.is_logger_going(self, second: Int) -> Bool {
  at = second - @first
  [at - @slack, at, at + @slack].all(near => @any_belt.get(near) != false)
}

// The belt has a scale.
pub fn Coverage.doubt(self, trust: Trust, belt: Size, second: Int) -> Doubt? {
  if not @has(belt, second) {
    return if @is_logger_going(second) { :set_aside } else { none }
  }

  found = trust.finding(belt, second) else panic("every scale's marks cover the round")
  if found.condition.is_set_aside() { return :set_aside }
  if found.condition is :checked(:suspect(:in_use)) { :compromise } else { none }
}
