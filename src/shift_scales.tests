// Page 4, for the example yard when its scales go wrong.
import ./simulation
import ./helpers/logs { at }
import ./helpers/page_four { Column, columns, steady_day }
import ./helpers/screens { open, screen }
import ./helpers/truths

fn minutes_of(column: Column, words: Str) -> Int {
  column.after(words).cut(' ').0.to_int() else panic("minutes are whole")
}

test "a scale has no say while it was bad, though it's good now" {
  start = at(8) + each(0, 130, 290, 470, 590)
  var app = steady_day((scale, second) => {
    if scale == "S2" and start <= second < start + 7200 { 1.3 } else { 1.0 }
  })

  (late, early) = columns(edit app)
  early.check("saleable", 1433)
  expect (early.figure("spoil").0 - 160).abs() <= 10
  expect 110 <= minutes_of(early, "S2 set aside") <= 140
  expect early.scales().all(row => {
    row.starts_with("S2") or row.words().filter_map(word => word.to_int()).sum() <= 20
  })

  expect late.scales() == []
}

test "a scale that's bad now still counts for when it was good" {
  var app = steady_day((scale, second) => {
    if scale == "S1" and second >= at(14, 34) { none } else { 1.0 }
  })

  (late, early) = columns(edit app)
  early.check("rubble", 1600)
  late.check("rubble", 113, 27)
  expect early.scales() == [] and late.scales() == ["S1 set aside 26 min"]
}

test "scales in a compromise are named, and stay in use" {
  var app = steady_day((scale, _) => if scale == "S3" { 1.15 } else { 1.0 })
  (_, early) = columns(edit app)
  early.check("saleable", 1450)
  expect ["S3", "S4"].all(scale => 460 <= minutes_of(early, "{scale} compromise") <= 480)
}

test "a gap in the whole log names no scale, even if the scales take turns" {
  site = simulation.example_yard()
  truth = truths.steady(site, at(9))
  log = logs.chosen(site, at(9), (belt, second) => {
    if second % 60 != 7 * belt or at(7) < second < at(8) { return none }
    F64(truth[belt][second]) / 1000.0
  })

  var app = open(site, log)
  expect columns(edit app).0.scales() == []
}

test "the example's page fits 80 by 24 with every scale named, and alerts too" {
  var app = steady_day((scale, second) => {
    is_silent = second / 1800 == (scale[1..].to_int() else 0)
      or (second > at(14, 50) and scale is "S1" | "S5" | "S6")
    if is_silent { none } else if scale == "S3" and second > at(12, 30) { 1.15 } else { 1.0 }
  })

  (_, early) = columns(edit app)
  expect app.timeline.alerts().size >= 3 and early.scales().size == 6
  expect early.after("S3") == "set aside 30 min, compromise 90 min"
  expect screen(edit app).contains("q quit")
}
