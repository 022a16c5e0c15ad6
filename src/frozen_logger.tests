// The logger goes on writing each scale's last value, with new times.
import random
import ./logger { Entry }
import ./shift_cases { at, columns }
import ./simulation { start_second }
import ./view { App }
import ./helpers/truths
import ./helpers/yards

// From the second `start` up to, but not including, `end`, each scale repeats its last reading.
fn frozen(entries: [Entry], start: Int, end: Int) -> List<Entry> {
  var held = Map<Text, F64>()
  entries.map(entry => {
    if not (start <= entry.second < end) { held[entry.scale] = entry.tons }
    Entry { ..entry, tons: held.get(entry.scale) else entry.tons }
  })
}

fn open(entries: [Entry]) -> App { logger.open(simulation.example_yard(), logger.text(entries)) }

fn stuck_scales(app: App) -> List<Text> {
  latest = app.timeline.shown?.latest else panic("the log has readings")
  latest.scales.filter(scale => scale.condition() is :stuck(_)).map(scale => scale.name)
}

test "a frozen logger's scales are stuck, and sell nothing" {
  var app = open(frozen(logger.steady(at(15)), at(10), at(16)))
  (late, early) = columns(edit app)
  (tons, unknown_minutes) = early.figure("saleable")
  expect (tons - 713).abs() <= 31 and 229 <= unknown_minutes <= 251
  expect late.after("saleable") == "unknown"

  for second in at(10, 11)..=at(15) by 60 {
    app.timeline.replay_from(start_second + second)
    expect stuck_scales(app).size == 6 and logger.saleable(app) is none
    expect logger.alerts(app)[0] == "S1 on infeed is stuck at 199.0 t/h, and is set aside"
  }
}

test "once true readings are back, so are the figures" {
  app = open(frozen(logger.steady(at(11, 15)), at(10), at(11)))
  expect logger.alerts(app) == [] and logger.saleable(app) == 180
}

test "a steady yard whose scales have no noise isn't frozen" {
  site = simulation.example_yard()
  var app = open(logger.entries(site, truths.steady(site, at(15)), noise: 0.0))
  for second in at(6, 10)..=at(15) by 60 {
    if second > at(7) and second % 600 != 0 { continue }
    app.timeline.replay_from(start_second + second)
    expect (second, logger.alerts(app)) == (second, [])
  }
}

// The example yard's feed pauses up to twice, from 06:20 to 06:45.
fn drawn_truth(edit rng: random.Rng, last: Int) -> List<List<Int>> {
  pauses = List.filled_by(rng.below(3), _ => (rng.between(1200, 2400), rng.between(5, 300)))
  simulation.run(simulation.example_yard(), last + 1, (belt, second) => {
    is_paused = pauses.any(((start, length)) => start <= second < start + length)
    simulation.example_setting(belt, if is_paused { 0.0 } else { 200.0 }, 0.25)
  })
}

// Readings are rounded to a step that's drawn, and `noise` is their standard deviation.
fn drawn_entries(edit rng: random.Rng, truth: [List<Int>], noise: F64) -> List<Entry> {
  (interval, step) = ([5, 10, 30, 60][rng.below(4)], [0.001, 0.1, 1.0][rng.below(3)])
  logger.entries(simulation.example_yard(), truth, interval, 0.0).map(entry => {
    Entry { ..entry, tons: (entry.tons * (1.0 + noise * rng.normal()) / step).round() * step }
  })
}

test "however long a freeze lasts, at most ten minutes of it are sold, and no more is lost" {
  var rng = random.new(each(0..30))
  start = rng.between(3000, 3600)
  end = start + rng.between(700, [1500, 9000][rng.below(2)])
  truth = drawn_truth(edit rng, end + 600)
  var app = open(frozen(drawn_entries(edit rng, truth, 0.01), start, end))
  app.timeline.add_up_shifts()
  unknown = app.timeline.sheets[0].totals[0].unknown_seconds
  expect end - start - 660 <= unknown <= end - start + 120
  expect stuck_scales(app) == []

  for second in [start + 660, rng.between(start + 660, end - 1), end - 1] {
    app.timeline.replay_from(start_second + second)
    expect stuck_scales(app).size == 6 and logger.saleable(app) is none
  }

  app.timeline.replay_from(start_second + start + 470)
  expect stuck_scales(app) == []
}

// A pause goes around the loop, and so even exact readings go up and down for a while.
test "scales that have no noise aren't frozen, whatever the feed did before it settled" {
  var rng = random.new(each(0..60))
  truth = drawn_truth(edit rng, 5000)
  expect logger.alerts(open(drawn_entries(edit rng, truth, 0.0))) == []
}

test "an idle yard isn't frozen, and nor is one that comes back from a gap as it was" {
  all = logger.steady(3000)
  entries = each(
    all.map(entry => if entry.second < 1800 { entry } else { Entry { ..entry, tons: 0.3 } }),
    all.filter(entry => entry.second <= 1800 or entry.second == 3000),
  )
  expect stuck_scales(open(entries)) == []
}

test "a freeze is found across a gap, in repeated readings, and soon after another" {
  all = frozen(logger.steady(6000), 3000, 7000)
  entries = each(
    all.filter(entry => not (4000 < entry.second < 5900)),
    all.filter(entry => entry.second % 30 == 0).flat_map(entry => {
      [0, 10, 20].map(later => Entry { ..entry, second: entry.second + later })
    }),
    frozen(all, 1800, 2850),
  )
  expect stuck_scales(open(entries)).size == 6
}

test "a line freezes by itself, without its silent scales, and its empty ones aren't stuck" {
  site = yards.example_with("feed pile\nbelt loadout from pile to sand takes 9s scale S7")
  all = logger.entries(site, truths.steady(site, 3000))
  other_line = all.filter(entry => entry.scale == "S7")
  entries = frozen(all.filter(entry => entry.scale != "S7"), 1800, 4000)
    .filter(entry => entry.scale != "S1" or entry.second < 2700)
    .map(entry => if entry.scale == "S6" { Entry { ..entry, tons: 1.0 } } else { entry })
  expect stuck_scales(logger.open(site, logger.text(entries + other_line)))
    == ["S2", "S3", "S4", "S5"]
}
