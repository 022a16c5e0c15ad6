// The logger's clock is put back, and not every scale logs again.
import random
import ./simulation { start_second }
import ./view { App }
import ./helpers/logs { Record, at }
import ./helpers/screens { add_lines, alerts, open_example, open_text, saleable, screen, snapshot }

test "the screen follows the clock, and calls the scale that didn't log again silent" {
  site = simulation.example_yard()
  all = logs.steady_records(at(9))
  ahead = all.filter(record => record.second < at(8))
  before = logs.text(ahead.map(record => Record { ..record, second: record.second + 24 * 3600 }))
  after = logs.text(all[ahead.size..].filter(record => record.scale != "S4"))
  is_open = each(false, true)
  var app = open_text(site, if is_open { before } else { before + after })
  if is_open {
    _ = screen(edit app)
    add_lines(edit app, after.lines())
  }

  expect screen(edit app).contains("2027-01-04 09:00:00 latest") and saleable(app.timeline) == 180
  expect alerts(app.timeline) == [
    "S4 on oversize is silent",
    "The log's clock went back from 2027-01-05 07:59:50, so figures may be mixed",
  ]
}

const names = ["S1", "S2", "S3", "S4", "S5", "S6"]

fn silent_scales(app: App) -> List<Text> {
  screens.scales_where(snapshot(app.timeline).latest, condition => condition is :silent)
}

// From one to so many of the scales, in order.
fn drawn_names(edit rng: random.Rng, most: Int) -> List<Text> {
  var drawn = names.map(name => "{name}")
  rng.shuffle(edit drawn)
  drawn[..rng.between(1, most)].sorted()
}

test "however far back it's put, the screen has the logger's time and knows who's logging" {
  var rng = random.new(each(0..40))
  site = simulation.example_yard()
  ahead = rng.between(20, [200, 2000, 40 * 3600][rng.below(3)])
  put_back = 10 * rng.between(60, 120)
  wrong_from = [0, 10 * rng.below(60)][rng.below(2)]

  // Up to half of the scales are lost, at once or after one more reading.
  (lost, lost_from) = (drawn_names(edit rng, 3), put_back + 10 * rng.below(2))
  records = logs.steady_records(put_back + 900)
    .filter(record => record.second < lost_from or not lost.has(record.scale))
  lines = records.map(record => {
    is_wrong = wrong_from <= record.second < put_back
    Record { ..record, second: record.second + if is_wrong { ahead } else { 0 } }.line()
  })

  var app = open_text(site, ""), written = 0
  for second in [-10, 10, 20, 120, 10 * rng.between(13, 89), 900].map(since => put_back + since) {
    end = records.partition_point(record => record.second <= second)
    add_lines(edit app, lines[written..end].join("").lines())
    written = end
    var afresh = open_text(site, lines[..end].join(""))
    expect screen(edit app) == screen(edit afresh)
    expect second < put_back or app.timeline.shown?.second == start_second + second
    expect second < put_back + 120 or silent_scales(app) == lost
  }
}

test "nor does the screen stick at a stray time that was a scale's last" {
  all = logs.steady_records(1800)
  stray = Record { second: each(2000, 24 * 3600), scale: "S4", tons: 60.0 }
  cut = all.partition_point(record => record.second < 900)
  records = all[..cut] + [stray] + all[cut..].filter(record => record.scale != "S4")
  app = open_example(records)
  expect app.timeline.shown?.second == start_second + 1800 and silent_scales(app) == ["S4"]
}

test "lines that a few scales send late, or again, aren't a clock going back" {
  var rng = random.new(each(0..20))
  late = drawn_names(edit rng, 2)
  (first, is_repeat) = (rng.below(1000), rng.chance(0.5))
  all = logs.steady_records(1800)
  held_up = all.filter(record => late.has(record.scale) and first <= record.second < first + 300)
  in_time = all.filter(record => is_repeat or not held_up.has(record))
  app = open_example(in_time + held_up)
  expect app.timeline.shown?.second == start_second + 1800 and alerts(app.timeline) == []
}

test "a scale isn't silent because all the others have sent late lines since its last" {
  all = logs.steady_records(1810).filter(record => record.scale != "S4" or record.second <= 1800)
  (held_up, last) = (
    all.filter(record => record.scale != "S4" and 600 <= record.second < 900),
    all.filter(record => record.second == 1810),
  )
  in_time = all.filter(record => not held_up.has(record) and not last.has(record))
  app = open_example(in_time + held_up + last)
  expect app.timeline.shown?.second == start_second + 1810 and alerts(app.timeline) == []
}
