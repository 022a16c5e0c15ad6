// Tells readings that keep going up and down from a load that only comes and goes.

// A load that fills and fades, or pauses once, makes no more than two swings.
pub const enough = 3

pub fn has_enough(readings: [Int]) -> Bool { turning_points(readings).size > enough }

// The first reading, the last, and each at which they turn from rising to falling, or back.
pub fn turning_points(readings: [Int]) -> List<Int> {
  var turns = List<Int>()
  for rate in readings {
    if turns.last() == rate { continue }
    if turns.last_items(2) is [before, latest] and (before < latest) == (latest < rate) {
      _ = turns.pop()
    }

    turns.push(rate)
  }

  turns
}

expect turning_points([1, 1, 2, 3, 3, 2, 2, 0, 4]) == [1, 3, 0, 4]
