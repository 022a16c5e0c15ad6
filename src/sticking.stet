// Tells a scale that's stuck from one whose load is steady, by what the others read meanwhile.
import sorted
import ./scale_log { trickle }

// A load that fills and fades, or pauses once, makes no more than two swings.
const enough_swings = 3

// A pause also echoes around a loop, so a scale has to change at half of its readings of a load.
// This many changes will always do, since a logger may repeat each reading.
const enough_changes = 20

// Readings are in kg/h, and no list of them is empty. `own` shows a load, and `is_whole_period` is
// whether it goes back the full ten minutes.
pub fn is_stuck(own: [Int], others: [List<Int>], is_whole_period: Bool) -> Bool {
  if others.is_empty() or own.any(rate => rate != own[0]) { return false }

  loaded = others.filter(readings => F64(readings.sorted()[readings.size / 2]) > trickle)
  if sorted.quantiles(loaded.map(readings => waver(readings)), [0.5]) is some(medians) {
    medians[0] > 0.0
  } else {
    // The rest of the yard is empty. In a new log, that may be because the load is on its way.
    is_whole_period
  }
}

// How far a scale's readings keep swinging up and down, as a fraction of the load.
fn waver(readings: [Int]) -> F64 {
  changes = readings.chunks_by(rate => rate).size - 1
  if changes < min(readings.count(rate => F64(rate) > trickle) / 2, enough_changes) { return 0.0 }

  turns = turning_points(readings)
  var swings = List<F64>()
  for at in 1..turns.size {
    (low, high) = (min(turns[at - 1], turns[at]), max(turns[at - 1], turns[at]))
    if F64(high) > trickle { swings.push(F64(high - low) / F64(high)) }
  }

  swings.sorted_by(swing => -swing).get(enough_swings - 1) else 0.0
}

// The first reading, the last, and each at which they turn from rising to falling, or back.
fn turning_points(readings: [Int]) -> List<Int> {
  var turns = List<Int>()
  for rate in readings {
    if turns.last() == rate { continue }
    if turns.last_items(2) is [before, latest] and (before < latest) == (latest < rate) {
      _ = turns.pop()
    }

    turns.push(rate)
  }

  turns
}

expect turning_points([1, 1, 2, 3, 3, 2, 2, 0, 4]) == [1, 3, 0, 4]
