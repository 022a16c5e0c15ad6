// The log has lines from a scale that's on no belt.
import random
import time
import ./simulation { start_second }
import ./helpers/logs { at }
import ./helpers/screens { alerts, open_text, saleable, screen }

const named = "In the log, but on no belt: S9"

test "a later line from a scale that's on no belt doesn't move the screen" {
  (stray, after) =
    each(("2027-01-05 08:00:00,S9,10\n", at(7, 30)), ("2027-01-04 09:05:10,S9,200\n", at(9)))
  all = logs.steady_records(at(9))
  cut = all.partition_point(record => record.second <= after)
  var app =
    open_text(simulation.example_yard(), logs.text(all[..cut]) + stray + logs.text(all[cut..]))
  expect screen(edit app).contains("2027-01-04 09:00:00 latest")
  expect saleable(app.timeline) == 180 and alerts(app.timeline) == [named]
}

test "a log with nothing else still names it" {
  var app = open_text(simulation.example_yard(), "2027-01-05 08:00:00, S9, 10\n")
  expect screen(edit app).contains(named)
}

// They may come at any time and in any zone, singly or as seldom as a weighbridge's.
fn drawn_strays(edit rng: random.Rng) -> List<Text> {
  var second = rng.between(-3000, [3000, 90_000][rng.below(2)])
  zone = ["Z", "+02:00", "-08:00"][rng.below(3)]
  List.filled_by(rng.between(1, 5), _ => {
    second += rng.between(-200, 1000)
    "{time.format(Moment.from_seconds(start_second + second)).replace("Z", zone)},S9,200\n"
  })
}

test "wherever I look, such lines change nothing but the alert that names their scale" {
  var rng = random.new(each(0..30))
  site = simulation.example_yard()
  gap = rng.between(100, 1500)
  lines = logs.steady_records(1800)
    .filter(record => not (gap <= record.second < gap + 200))
    .map(record => record.line())
  var mixed = copy lines
  for stray in drawn_strays(edit rng) {
    mixed.insert(if rng.chance(0.3) { mixed.size } else { rng.below(mixed.size) }, stray)
  }

  var plain = open_text(site, lines.join("")), other = open_text(site, mixed.join(""))
  for key in ["l", "[", "[", "b", "]", "]", "]"] {
    (expected, shown) = (screen(edit plain, key), screen(edit other, key))
    expect shown.lines()[0] == expected.lines()[0]
    expect alerts(other.timeline) == alerts(plain.timeline) + [named]
    is_same = other.timeline.shown == plain.timeline.shown
      and other.timeline.sheets == plain.timeline.sheets
    expect is_same
  }
}
