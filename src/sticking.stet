// Tells a scale that's stuck from one whose load is steady, by what the others read meanwhile.
import ./medians
import ./scale_log { trickle }
import ./swings

// A pause also echoes around a loop, so a scale has to change at half of its readings of a load.
// This many changes will always do, since a logger may repeat each reading.
const enough_changes = 20

// A loop can smooth out the swings of its feed, so they have to be worth this many steps of a
// scale's last digit.
const rounding_margin = 2.0

// Readings are in kg/h, and no list of them is empty. `own` shows a load, and `is_whole_period` is
// whether it goes back the full ten minutes.
pub fn is_stuck(own: [Int], others: [List<Int>], is_whole_period: Bool) -> Bool {
  if others.is_empty() or own.any(rate => rate != own[0]) { return false }

  loaded = others.filter(readings => not is_running_empty(readings))
  if medians.midway(loaded.map(readings => waver(readings))) is some(usual) {
    // A thin load can waver as much as the others without moving its scale's last digit.
    usual * F64(own[0]) >= rounding_margin * F64(resolution(own))
  } else {
    // The rest of the yard is empty. In a new log, that may be because the load is on its way.
    is_whole_period
  }
}

// Whether a belt was empty for most of the time, or its load faded right through it.
fn is_running_empty(readings: [Int]) -> Bool {
  middle = readings.size / 2
  (medians.upper(readings) is some(usual) and F64(usual) <= trickle)
    or readings[0] > 2 * readings[middle] > 4 * readings[readings.size - 1]
}

// The largest step that these readings may have been rounded to, up to a whole t/h.
fn resolution(readings: [Int]) -> Int {
  var step = 1000
  for rate in readings { step = step.gcd(rate) }
  step
}

// How far a scale's readings keep swinging up and down, beyond their rounding, as a fraction of the
// load.
fn waver(readings: [Int]) -> F64 {
  changes = readings.chunks_by(rate => rate).size - 1
  if changes < min(readings.count(rate => F64(rate) > trickle) / 2, enough_changes) { return 0.0 }

  turns = swings.turning_points(readings)
  rounding = resolution(readings)
  var sizes = List<F64>()
  for at in 1..turns.size {
    (low, high) = (min(turns[at - 1], turns[at]), max(turns[at - 1], turns[at]))
    if F64(high) > trickle { sizes.push(F64(high - low - rounding) / F64(high)) }
  }

  sizes.sorted_by(size => -size).get(swings.enough - 1) else 0.0
}
