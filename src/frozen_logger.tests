// The logger goes on writing each scale's last value, with new times.
import ./logger { Entry }
import ./shift_cases { at, columns }
import ./simulation { start_second }
import ./view { App }

// From the second `start` up to, but not including, `end`, each scale repeats its last reading.
fn frozen(entries: [Entry], start: Int, end: Int) -> List<Entry> {
  var held = Map<Text, F64>()
  entries.map(entry => {
    if not (start <= entry.second < end) { held[entry.scale] = entry.tons }
    Entry { ..entry, tons: held.get(entry.scale) else entry.tons }
  })
}

fn open(entries: [Entry]) -> App { logger.open(simulation.example_yard(), logger.text(entries)) }

fn stuck_scales(app: App) -> List<Text> {
  latest = app.timeline.shown?.latest else panic("the log has readings")
  latest.scales.filter(scale => scale.condition() is :stuck(_)).map(scale => scale.name)
}

test "a frozen logger's scales are stuck, and sell nothing" {
  var app = open(frozen(logger.steady(at(15)), at(10), at(16)))
  (late, early) = columns(edit app)
  (tons, unknown_minutes) = early.figure("saleable")
  expect (tons - 713).abs() <= 31 and 229 <= unknown_minutes <= 251
  expect late.after("saleable") == "unknown"

  for second in at(10, 11)..=at(15) by 60 {
    app.timeline.replay_from(start_second + second)
    expect stuck_scales(app).size == 6 and logger.saleable(app) is none
    expect logger.alerts(app)[0] == "S1 on infeed is stuck at 199.0 t/h, and is set aside"
  }
}

test "once true readings are back, so are the figures" {
  app = open(frozen(logger.steady(at(11, 15)), at(10), at(11)))
  expect logger.alerts(app) == [] and logger.saleable(app) == 180
}

test "a steady yard whose scales have no noise isn't frozen" {
  site = simulation.example_yard()
  var app = open(logger.entries(site, shift_cases.steady(site, at(15)), noise: 0.0))
  for second in at(6, 10)..=at(15) by 60 {
    if second > at(7) and second % 600 != 0 { continue }
    app.timeline.replay_from(start_second + second)
    expect (second, logger.alerts(app)) == (second, [])
  }
}
