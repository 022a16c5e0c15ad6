const hour = 3600

fn sold(kilograms: Int, known_seconds: Size, unknown_seconds: Size = 0) -> Total {
  Total { amount: kilograms * hour, known_seconds, unknown_seconds }
}

test "a whole shift is measured against its target, and part of one against that part" {
  expect lead(1600, 8 * hour, sold(1_433_000, 8 * hour)) == :exactly(-167)
  expect lead(1200, 8 * hour, sold(180_000, hour)) == :exactly(30)
  expect lead(1200, 8 * hour, sold(0, hour)) == :exactly(-150)
}

test "the difference is taken before rounding, and a tie goes to the even ton" {
  // 100.4 t are due.
  (kilograms, tons) = each(
    (100_600, 0),
    (100_900, 0),
    (100_901, 1),
    (101_900, 2),
    (102_900, 2),
    (99_900, 0),
    (99_899, -1),
    (98_900, -2),
  )
  expect lead(1004, 10 * hour, sold(kilograms, hour)) == :exactly(tons)
}

test "even a second that's unknown leaves only a least, and with nothing known there's none" {
  expect lead(1600, 8 * hour, sold(1_433_000, 8 * hour - 1, 1)) == :at_least(-167)
  expect lead(1200, 8 * hour, sold(180_000, 3000, 600)) == :at_least(30)
  expect lead(1200, 8 * hour, sold(0, 0, each(0, hour, 8 * hour))) == :unknown
}

test "a day of a hundred belts at the highest reading doesn't overflow" {
  (target, tons) = each((1, 119_999_999), (999_999, 119_000_001))
  expect lead(target, 24 * hour, sold(100 * 24 * 50_000_000, 24 * hour)) == :exactly(tons)
}
