// The feed pauses for less than the time between readings, so only some scales see it.
import ./simulation { start_second }
import ./view { App }
import ./helpers/logs { Record, at }
import ./helpers/page_four { columns }
import ./helpers/screens { alerts, open_example }

// The example yard until 09:00, with no feed for so many seconds from `start`.
fn paused(start: Int, length: Int, interval: Int) -> List<Record> {
  site = simulation.example_yard()
  truth = simulation.run(site, at(9) + 1, (belt, second) => {
    simulation.example_setting(
      belt,
      if start <= second < start + length { 0.0 } else { 200.0 },
      0.25,
    )
  })

  logs.wavering_records(site, truth, interval)
}

fn alerts_at(edit app: App, second: Int) -> List<Text> {
  app.timeline.replay_from(start_second + second)
  alerts(app.timeline)
}

fn check_unnoticed(records: [Record]) {
  var app = open_example(records)
  expect columns(edit app).0.scales() == []
  for second in at(8)..=at(8, 20) by 60 {
    expect (second, alerts_at(edit app, second)) == (second, [])
  }
}

test "a few seconds' pause names no scale, with readings 30 s apart" {
  check_unnoticed(paused(at(8, 2) + 6 * each(0..5), each(5, 10, 20), 30))
}

test "nor does it with readings a minute apart" { check_unnoticed(paused(at(8, 2) + 12, 10, 60)) }

test "a scale that reads high is still named before the pause, through it and after it" {
  good = paused(at(8, 2) + 12, 10, 30)
  var app = open_example(logs.misread(good, (scale, _) => if scale == "S5" { 1.15 } else { 1.0 }))
  for second in at(8)..=at(8, 20) by 60 {
    expect (second, alerts_at(edit app, second))
      == (second, ["S5 or S6 is off, so they're set aside"])
  }
}

test "one wild reading still isn't sold" {
  var app = open_example(logs.steady_records(at(15)).map(record => {
    is_wild = record.scale == "S5" and record.second == at(8, 9) + 40
    Record { ..record, tons: if is_wild { 9999.0 } else { record.tons } }
  }))

  columns(edit app).1.check("saleable", 1434)
}

test "a scale's own dropout passes for a pause, but not if it keeps dropping out" {
  (interval, period, is_named) = each((30, 7200, false), (30, 150, true), (10, 60, true))
  var app = open_example(paused(0, 0, interval).map(record => {
    is_dropped = record.scale == "S2" and record.second % period == 0
    Record { ..record, tons: if is_dropped { 0.0 } else { record.tons } }
  }))

  for second in at(8)..=at(8, 12) by 60 {
    found = alerts_at(edit app, second)
    expect (second, found.any(text => text.contains("S2"))) == (second, is_named)
  }
}
