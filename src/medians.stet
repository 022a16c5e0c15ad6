// An even count of values has two in the middle, so there are three kinds of median. Each is none
// if there are no values.
import sorted

pub fn lower<T: Ordered + Copy>(values: [T]) -> T? { values.sorted().get((values.size - 1) / 2) }
pub fn upper<T: Ordered + Copy>(values: [T]) -> T? { values.sorted().get(values.size / 2) }

// Halfway between the two.
pub fn midway(values: [F64]) -> F64? { (try sorted.quantiles(values, [0.5]))[0] }

// Replaces each reading by the median of it and its neighbors, which takes out lone spikes and
// dips.
pub fn smoothed(readings: [Int]) -> List<Int> {
  var smooth = copy readings
  for at in 1..readings.size - 1 { smooth[at] = readings[at - 1..at + 2].sorted()[1] }
  smooth
}

expect smoothed([5, 9, 5, 6, 0, 7]) == [5, 5, 6, 5, 6, 7]
expect lower([4, 1, 3, 2]) == 2 and upper([4, 1, 3, 2]) == 3 and midway([4.0, 1.0, 3.0, 2.0]) == 2.5
expect lower([3, 1, 2]) == 2 and upper([3, 1, 2]) == 2 and midway([3.0, 1.0, 2.0]) == 2.0
expect lower(List<Int>()) is none and upper(List<Int>()) is none and midway([]) is none
