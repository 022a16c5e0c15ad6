// The logger goes on writing each scale's last value, with new times.
import random
import ./simulation { start_second }
import ./view { App }
import ./helpers/logs { Record, at }
import ./helpers/page_four { columns }
import ./helpers/screens { alerts, open_example, open_text, saleable, snapshot }
import ./helpers/truths
import ./helpers/yards

// From the second `start` up to, but not including, `end`, each scale repeats its last reading.
fn frozen(records: [Record], start: Int, end: Int) -> List<Record> {
  var held = Map<Text, F64>()
  records.map(record => {
    if not (start <= record.second < end) { held[record.scale] = record.tons }
    Record { ..record, tons: held.get(record.scale) else record.tons }
  })
}

fn stuck_scales(app: App) -> List<Text> {
  screens.scales_where(snapshot(app.timeline).latest, condition => condition is :stuck(_))
}

test "a frozen logger's scales are stuck, and sell nothing" {
  var app = open_example(frozen(logs.steady_records(at(15)), at(10), at(16)))
  (late, early) = columns(edit app)
  (tons, unknown_minutes) = early.figure("saleable")
  expect (tons - 713).abs() <= 31 and 229 <= unknown_minutes <= 251
  expect late.after("saleable") == "unknown"

  for second in at(10, 11)..=at(15) by 60 {
    app.timeline.replay_from(start_second + second)
    expect stuck_scales(app).size == 6 and saleable(app.timeline) is none
    expect alerts(app.timeline)[0] == "S1 on infeed is stuck at 199.0 t/h, and is set aside"
  }
}

test "once true readings are back, so are the figures" {
  app = open_example(frozen(logs.steady_records(at(11, 15)), at(10), at(11)))
  expect alerts(app.timeline) == [] and saleable(app.timeline) == 180
}

test "a steady yard whose scales have no noise isn't frozen" {
  site = simulation.example_yard()
  var app = open_example(logs.wavering_records(site, truths.steady(site, at(15)), waver: 0.0))
  for second in at(6, 10)..=at(15) by 60 {
    if second > at(7) and second % 600 != 0 { continue }
    app.timeline.replay_from(start_second + second)
    expect (second, alerts(app.timeline)) == (second, [])
  }
}

// The example yard's feed pauses up to twice, from 06:20 to 06:45.
fn drawn_truth(edit rng: random.Rng, last: Int) -> List<List<Int>> {
  pauses = List.filled_by(rng.below(3), _ => (rng.between(1200, 2400), rng.between(5, 300)))
  simulation.run(simulation.example_yard(), last + 1, (belt, second) => {
    is_paused = pauses.any(((start, length)) => start <= second < start + length)
    simulation.example_setting(belt, if is_paused { 0.0 } else { 200.0 }, 0.25)
  })
}

// Readings are rounded to a step that's drawn, and `noise` is their standard deviation.
fn drawn_records(edit rng: random.Rng, truth: [List<Int>], noise: F64) -> List<Record> {
  (interval, step) = ([5, 10, 30, 60][rng.below(4)], [0.001, 0.1, 1.0][rng.below(3)])
  logs.wavering_records(simulation.example_yard(), truth, interval, 0.0).map(record => {
    Record { ..record, tons: (record.tons * (1.0 + noise * rng.normal()) / step).round() * step }
  })
}

test "however long a freeze lasts, at most ten minutes of it are sold, and no more is lost" {
  var rng = random.new(each(0..30))
  start = rng.between(3000, 3600)
  end = start + rng.between(700, [1500, 9000][rng.below(2)])
  truth = drawn_truth(edit rng, end + 600)
  var app = open_example(frozen(drawn_records(edit rng, truth, 0.01), start, end))
  app.timeline.add_up_shifts()
  unknown = app.timeline.sheets[0].totals[0].unknown_seconds
  expect end - start - 660 <= unknown <= end - start + 120
  expect stuck_scales(app) == []

  for second in [start + 660, rng.between(start + 660, end - 1), end - 1] {
    app.timeline.replay_from(start_second + second)
    expect stuck_scales(app).size == 6 and saleable(app.timeline) is none
  }

  app.timeline.replay_from(start_second + start + 470)
  expect stuck_scales(app) == []
}

// A pause goes around the loop, and so even exact readings go up and down for a while.
test "scales that have no noise aren't frozen, whatever the feed did before it settled" {
  var rng = random.new(each(0..60))
  truth = drawn_truth(edit rng, 5000)
  expect alerts(open_example(drawn_records(edit rng, truth, 0.0)).timeline) == []
}

test "an idle yard isn't frozen, and nor is one that comes back from a gap as it was" {
  all = logs.steady_records(3000)
  records = each(
    all.map(record => if record.second < 1800 { record } else { Record { ..record, tons: 0.3 } }),
    all.filter(record => record.second <= 1800 or record.second == 3000),
  )
  expect stuck_scales(open_example(records)) == []
}

test "a freeze is found across a gap, in repeated readings, and soon after another" {
  all = frozen(logs.steady_records(6000), 3000, 7000)
  records = each(
    all.filter(record => not (4000 < record.second < 5900)),
    all.filter(record => record.second % 30 == 0).flat_map(record => {
      [0, 10, 20].map(later => Record { ..record, second: record.second + later })
    }),
    frozen(all, 1800, 2850),
  )
  expect stuck_scales(open_example(records)).size == 6
}

test "a line freezes by itself, without its silent scales, and its empty ones aren't stuck" {
  site = yards.example_with("feed pile\nbelt loadout from pile to sand takes 9s scale S7")
  all = logs.wavering_records(site, truths.steady(site, 3000))
  other_line = all.filter(record => record.scale == "S7")
  records = frozen(all.filter(record => record.scale != "S7"), 1800, 4000)
    .filter(record => record.scale != "S1" or record.second < 2700)
    .map(record => if record.scale == "S6" { Record { ..record, tons: 1.0 } } else { record })
  expect stuck_scales(open_text(site, logs.text(records + other_line))) == ["S2", "S3", "S4", "S5"]
}
