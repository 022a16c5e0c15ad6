// Tells a logger that has frozen from a line that's steady or idle. README.md gives the rule.
import ./scale_log { ScaleLog, trickle }
import ./sticking
import ./stops { Span }
import ./yard { Yard }

const frozen_seconds = 600

// For each of a line's belts, the reading that its scale is stuck at, if the line was frozen in the
// second `last`.
pub fn stuck_rates(line: Yard, log: ScaleLog, last: Int) -> List<Int?>? {
  timeout = line.timeout_seconds
  var rates: List<Int?> = List.filled(line.belts.size, none), loaded = List<Str>()
  for at, belt in line.belts {
    scale = belt.scale else continue
    if log.is_silent(scale.name, last, timeout) { continue }
    repeat = try log.repeat(scale.name, last, timeout, enough: frozen_seconds)
    if repeat.seconds < frozen_seconds { return none }
    if F64(repeat.rate) > trickle {
      rates[at] = repeat.rate
      loaded.push(scale.name)
    }
  }

  if loaded.count(scale => had_noise(log, scale, last, timeout)) >= 2 { rates } else { none }
}

// Whether a scale had kept going up and down until it began to repeat its reading.
fn had_noise(log: ScaleLog, scale: Str, last: Int, timeout: Size) -> Bool {
  repeat = log.repeat(scale, last, timeout) else return false
  before = log.reading_by(scale, repeat.since - 1) else return false
  readings = log.between(scale, before.second - sticking.noise_readings * timeout, repeat.since + 1)
  sticking.ends_noisy(readings.map(reading => Int(reading.rate)))
}

// The last second of a freeze, if a new reading ended one within a span of up to ten minutes.
pub fn thaw(line: Yard, log: ScaleLog, span: Span) -> Int? {
  changes = line.belts.filter_map(belt => {
    scale = try belt.scale
    held = try log.reading_by(scale.name, span.start)
    log.between(scale.name, span.start, span.end)
      .first_where(each => each.rate != held.rate)?.second
  })

  last = (try changes.min()) - 1
  if stuck_rates(line, log, last) is none { none } else { last }
}
