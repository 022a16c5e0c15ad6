// An even count of values has two in the middle, and each of these says which it takes. They're
// none if there are no values.
import sorted

pub fn lower<T: Ordered + Copy>(values: [T]) -> T? { values.sorted().get((values.size - 1) / 2) }
pub fn upper<T: Ordered + Copy>(values: [T]) -> T? { values.sorted().get(values.size / 2) }

// Halfway between the two.
pub fn midway(values: [F64]) -> F64? { (try sorted.quantiles(values, [0.5]))[0] }

expect lower([4, 1, 3, 2]) == 2 and upper([4, 1, 3, 2]) == 3 and midway([4.0, 1.0, 3.0, 2.0]) == 2.5
expect lower([3, 1, 2]) == 2 and upper([3, 1, 2]) == 2 and midway([3.0, 1.0, 2.0]) == 2.0
expect lower(List<Int>()) is none and upper(List<Int>()) is none and midway([]) is none
