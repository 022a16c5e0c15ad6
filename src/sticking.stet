// Tells a scale that's stuck from one whose load is steady, by what the others read meanwhile.
import ./medians
import ./scale_log { trickle }

// A load that fills and fades, or pauses once, makes no more than two swings.
const enough_swings = 3

// A pause also echoes around a loop, so a scale has to change at half of its readings of a load.
// This many changes will always do, since a logger may repeat each reading.
const enough_changes = 20

// A loop can smooth out the swings of its feed, so they have to be worth this many steps of a
// scale's last digit.
const rounding_margin = 2.0

// Noise is looked for in so many readings, or in fewer if every one of those is a change.
pub const noise_readings = 30
const fewest_noise_readings = 10

// Steps that have shrunk by this factor are dying away.
const dying_factor = 3

// Readings are in kg/h, and no list of them is empty. `own` shows a load, and `is_whole_period` is
// whether it goes back the full ten minutes.
pub fn is_stuck(own: [Int], others: [List<Int>], is_whole_period: Bool) -> Bool {
  if others.is_empty() or own.any(rate => rate != own[0]) { return false }

  loaded = others.filter(readings => not is_running_empty(readings))
  if medians.midway(loaded.map(readings => waver(readings))) is some(usual) {
    // A thin load can waver as much as the others without moving its scale's last digit.
    usual * F64(own[0]) >= rounding_margin * F64(resolution(own))
  } else {
    // The rest of the yard is empty. In a new log, that may be because the load is on its way.
    is_whole_period
  }
}

// Whether a belt was empty for most of the time, or its load faded right through it.
fn is_running_empty(readings: [Int]) -> Bool {
  middle = readings.size / 2
  (medians.upper(readings) is some(usual) and F64(usual) <= trickle)
    or readings[0] > 2 * readings[middle] > 4 * readings[readings.size - 1]
}

// The largest step that these readings may have been rounded to, up to a whole t/h.
fn resolution(readings: [Int]) -> Int {
  var step = 1000
  for rate in readings { step = step.gcd(rate) }
  step
}

// How far a scale's readings keep swinging up and down, beyond their rounding, as a fraction of the
// load.
fn waver(readings: [Int]) -> F64 {
  changes = readings.chunks_by(rate => rate).size - 1
  if changes < min(readings.count(rate => F64(rate) > trickle) / 2, enough_changes) { return 0.0 }

  turns = turning_points(readings)
  rounding = resolution(readings)
  var swings = List<F64>()
  for at in 1..turns.size {
    (low, high) = (min(turns[at - 1], turns[at]), max(turns[at - 1], turns[at]))
    if F64(high) > trickle { swings.push(F64(high - low - rounding) / F64(high)) }
  }

  swings.sorted_by(swing => -swing).get(enough_swings - 1) else 0.0
}

// Whether readings kept going up and down right to their end. A pause that echoes around a loop
// does so too, but it leaves more of them alone, and it dies away.
pub fn ends_noisy(logged: [Int]) -> Bool {
  // The logger may write each of a scale's readings several times.
  repeats = logged.chunks_by(rate => rate).map(run => run.size)
  pace = repeats[..repeats.size - 1].last_items(noise_readings).min() else return false
  readings =
    logged.reversed().chunks(pace).map(run => run[0]).first_items(noise_readings + 1).reversed()

  steps = step_sizes(readings)
  latest = steps.last_items(steps.size.ceil_div(3))
  (some(usual), some(lately)) = (medians.upper(steps), medians.upper(latest)) else return false
  if dying_factor * lately <= usual { return false }

  fewest = readings.last_items(fewest_noise_readings + 1)
  (turns_enough(readings)
      and 4 * steps.size >= 3 * readings[1..].count(rate => F64(rate) > trickle))
    or (turns_enough(fewest) and step_sizes(fewest).size == fewest_noise_readings)
}

fn turns_enough(readings: [Int]) -> Bool { turning_points(readings).size > enough_swings }

// How far each reading is from the one before, if it differs.
fn step_sizes(readings: [Int]) -> List<Int> {
  List
    .filled_by(readings.size - 1, at => (readings[at + 1] - readings[at]).abs())
    .filter(step => step > 0)
}

// The first reading, the last, and each at which they turn from rising to falling, or back.
fn turning_points(readings: [Int]) -> List<Int> {
  var turns = List<Int>()
  for rate in readings {
    if turns.last() == rate { continue }
    if turns.last_items(2) is [before, latest] and (before < latest) == (latest < rate) {
      _ = turns.pop()
    }

    turns.push(rate)
  }

  turns
}

expect turning_points([1, 1, 2, 3, 3, 2, 2, 0, 4]) == [1, 3, 0, 4]
