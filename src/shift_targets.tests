// Page 4, for the example yard when its shifts have targets.
import ./shift_cases { Column, at, columns, example_with, logged, open, screen, steady }
import ./simulation { example_text }
import ./view { App }
import ./yard_file

const two_targets = "shift early 06:00 target 1600\nshift late 14:00 target 1200\nshift night 22:00"

fn running_until(last: Int, shift_lines: Str = two_targets) -> App {
  site = example_with(shift_lines)
  open(site, logged(site, steady(site, last), (_, _) => 1.0))
}

// The row under saleable is the target's. Its tons, which go in place of N, may be out by 2.
fn check_target(column: Column, wording: Str, tons: Int) {
  expect column.rows[2].starts_with("saleable ")
  near = List.filled_by(5, step => wording.replace("N", "{tons - 2 + step}"))
  expect near.has(column.rows[3])
}

fn has_target(column: Column) -> Bool { column.rows.any(row => row.contains("target")) }

test "a shift that's over is measured against its target, and one under way against what's due" {
  var app = running_until(at(15))
  (late, early) = columns(edit app)
  check_target(early, "target 1600 t, N t behind", 167)
  check_target(late, "target 1200 t, N t ahead", 30)
}

test "a shift that has sold what's due is on target" {
  var app = running_until(at(15), two_targets.replace("1200", "1440"))
  expect columns(edit app).0.rows[3] == "target 1440 t, on target"
}

test "standing doesn't lower what's due" {
  site = example_with(two_targets)
  truth = simulation.with_stop(steady(site, at(14, 30)), at(13, 50) + 5, 1800)
  var app = open(site, logged(site, truth, (_, _) => 1.0))
  (late, early) = columns(edit app)
  check_target(early, "target 1600 t, N t behind", 196)
  check_target(late, "target 1200 t, N t behind", 30)
}

test "nor does running without feed, and what goes around doesn't count toward a target" {
  site = example_with(two_targets)
  truth = simulation.run(site, at(15) + 1, (belt, second) => {
    feed = if at(9) <= second < at(9, 30) { 0.0 } else { 200.0 }
    simulation.example_setting(belt, feed, if second < at(10) { 0.25 } else { 0.5 })
  })

  var app = open(site, logged(site, truth, (_, _) => 1.0))
  (late, early) = columns(edit app)
  check_target(early, "target 1600 t, N t behind", 260)
  check_target(late, "target 1200 t, N t ahead", 30)
}

test "looking back shows what was due then" {
  var app = running_until(at(15))
  check_target(columns(edit app, "\{").0, "target 1600 t, N t behind", 167)
  expect screen(edit app).contains("14:00:00 paused")
  (early, night) = columns(edit app, "[".repeat(16))
  expect screen(edit app).contains("10:00:00 paused") and not has_target(night)
  check_target(early, "target 1600 t, N t behind", 87)
}

test "each day's shift starts afresh" {
  var app = running_until(at(24 + 7))
  (early, night) = columns(edit app)
  check_target(early, "target 1600 t, N t behind", 20)
  expect not has_target(night)
}

test "a lone shift's target is spread over the whole day" {
  var app = running_until(at(48 + 7), "shift day 00:00 target 4800")
  (today, yesterday) = columns(edit app)
  expect yesterday.rows[0].starts_with("day 2027-01-05")
  check_target(yesterday, "target 4800 t, N t behind", 480)
  check_target(today, "target 4800 t, N t behind", 140)
}

test "unknown time isn't held against a shift as nothing made" {
  site = example_with("{two_targets} target 900")
  var app = open(site, logged(site, steady(site, at(15)), (_, second) => {
    if at(9) < second < at(9, 30) or at(14, 20) < second < at(14, 25) { none } else { 1.0 }
  }))

  (late, early) = columns(edit app)
  check_target(early, "target 1600 t, up to N t behind", 1600 - early.figure("saleable").0)
  check_target(late, "target 1200 t, at least N t ahead", late.figure("saleable").0 - 150)

  // That night was before the log began.
  expect columns(edit app, "\{").1.rows[3] == "target 900 t, unknown"
}

test "unknown products don't matter while saleable is known" {
  site = example_with(two_targets)
  var app = open(site, logged(site, steady(site, at(15)), (scale, second) => {
    if scale is "S5" | "S6" and at(9) < second < at(10) { none } else { 1.0 }
  }))

  check_target(columns(edit app).1, "target 1600 t, N t behind", 167)
}

test "nothing is due for time that the figures haven't reached, even after a change" {
  // At 125 t a second, the last 14 seconds of the shift would show.
  site = yard_file.parse(
    example_text
      .replace("scale S2", "")
      .replace("06:00", "13:00 target 450000")
      .replace("14:00", "14:00 target 1200")
  )
  var app = open(site, logged(site, steady(site, at(14) + 10), (_, _) => 1.0))
  (late, early) = columns(edit app)
  expect early.rows[1] == "Tons to 13:59:45" and late.rows[3] == "target 1200 t, unknown"
  check_target(early, "target 450000 t, N t behind", 125 * 3586 - 179)
}
