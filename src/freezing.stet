// Tells a logger that has frozen from a line that's steady or idle. README.md gives the rule.
import ./medians
import ./scale_log { ScaleLog, trickle }
import ./stops { Span }
import ./swings
import ./yard { Yard }

const frozen_seconds = 600

// Noise is looked for in so many readings, or in fewer if every one of those is a change.
const noise_readings = 30
const fewest_noise_readings = 10

// Steps that have shrunk by this factor are dying away.
const dying_factor = 3

// For each of a line's belts, the reading that its scale is stuck at, if the line was frozen in the
// second `last`.
pub fn stuck_rates(line: Yard, log: ScaleLog, last: Int) -> List<Int?>? {
  timeout = line.timeout_seconds
  var rates: List<Int?> = List.filled(line.belts.size, none), loaded = List<Str>()
  for at, belt in line.belts {
    scale = belt.scale else continue
    if log.is_silent(scale.name, last, timeout) { continue }
    repeat = try log.repeat(scale.name, last, timeout, enough: frozen_seconds)
    if repeat.seconds < frozen_seconds { return none }
    if F64(repeat.rate) > trickle {
      rates[at] = repeat.rate
      loaded.push(scale.name)
    }
  }

  if loaded.count(scale => had_noise(log, scale, last, timeout)) >= 2 { rates } else { none }
}

// Whether a scale had kept going up and down until it began to repeat its reading.
fn had_noise(log: ScaleLog, scale: Str, last: Int, timeout: Size) -> Bool {
  repeat = log.repeat(scale, last, timeout) else return false
  before = log.reading_by(scale, repeat.since - 1) else return false
  readings = log.between(scale, before.second - noise_readings * timeout, repeat.since + 1)
  ends_noisy(readings.map(reading => Int(reading.rate)))
}

// Whether readings kept going up and down right to their end. A pause that echoes around a loop
// does so too, but it leaves more of them alone, and it dies away.
fn ends_noisy(logged: [Int]) -> Bool {
  // The logger may write each of a scale's readings several times.
  repeats = logged.chunks_by(rate => rate).map(run => run.size)
  pace = repeats[..repeats.size - 1].last_items(noise_readings).min() else return false
  readings =
    logged.reversed().chunks(pace).map(run => run[0]).first_items(noise_readings + 1).reversed()

  steps = step_sizes(readings)
  latest = steps.last_items(steps.size.ceil_div(3))
  (some(usual), some(lately)) = (medians.upper(steps), medians.upper(latest)) else return false
  if dying_factor * lately <= usual { return false }

  fewest = readings.last_items(fewest_noise_readings + 1)
  (swings.has_enough(readings)
      and 4 * steps.size >= 3 * readings[1..].count(rate => F64(rate) > trickle))
    or (swings.has_enough(fewest) and step_sizes(fewest).size == fewest_noise_readings)
}

// How far each reading is from the one before, if it differs.
fn step_sizes(readings: [Int]) -> List<Int> {
  List
    .filled_by(readings.size - 1, at => (readings[at + 1] - readings[at]).abs())
    .filter(step => step > 0)
}

// The last second of a freeze, if a new reading ended one within a span of up to ten minutes.
pub fn thaw(line: Yard, log: ScaleLog, span: Span) -> Int? {
  changes = line.belts.filter_map(belt => {
    scale = try belt.scale
    held = try log.reading_by(scale.name, span.start)
    log.between(scale.name, span.start, span.end)
      .first_where(each => each.rate != held.rate)?.second
  })

  last = (try changes.min()) - 1
  if stuck_rates(line, log, last) is none { none } else { last }
}
