import random

const hour = 3600

const three: List<Shift> = [
  Shift { name: "early", starts_at: 6 * hour },
  Shift { name: "late", starts_at: 14 * hour },
  Shift { name: "night", starts_at: 22 * hour },
]

test "a shift lasts until the next starts, in whatever order they're given" {
  shifts = each(three, three.reversed())
  (second, name, start, end) = each(
    (6 * hour, "early", 6, 14),
    (14 * hour - 1, "early", 6, 14),
    (14 * hour, "late", 14, 22),
    (23 * hour, "night", 22, 30),
    (0, "night", -2, 6),
    (-1, "night", -2, 6),
  )
  expect turn_at(shifts, 0, second) == Turn { name, start: start * hour, end: end * hour }
}

test "a lone shift lasts all day" {
  expect turn_at(whole_day, 0, day + 5) == Turn { name: "day", start: day, end: 2 * day }
  expect turn_at(three[1..2], 0, day) == Turn { name: "late", start: 14 * hour, end: 38 * hour }
}

test "each shift starts where the one before it ends" {
  var rng = random.new(each(0..50))
  minutes = Set.of(List.filled_by(rng.between(1, 6), _ => rng.below(24 * 60)))
  shifts = minutes.map(minute => Shift { name: "{minute}", starts_at: 60 * minute })
  turn = turn_at(shifts, 0, rng.between(-3 * day, 3 * day))
  expect turn_at(shifts, 0, turn.start - 1).end == turn.start
  expect turn_at(shifts, 0, turn.end - 1) == turn and turn_at(shifts, 0, turn.end).start == turn.end
  expect turn.name == "{turn.start.floor_mod(day) / 60}"
}
