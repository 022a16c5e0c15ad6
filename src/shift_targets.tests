// Page 4, for the example yard when its shifts have targets.
import ./simulation { example_text }
import ./view { App }
import ./yard_file
import ./helpers/logs { at }
import ./helpers/page_four { Column, columns }
import ./helpers/screens { open, screen }
import ./helpers/truths
import ./helpers/yards

const two_targets = "shift early 06:00 target 1600\nshift late 14:00 target 1200\nshift night 22:00"

fn running_until(last: Int, shift_lines: Str = two_targets) -> App {
  site = yards.example_with(shift_lines)
  open(site, logs.wavering(site, truths.steady(site, last)))
}

// The row under saleable is the target's. Its tons, which go in place of N, may be out by 2.
fn check_target(column: Column, wording: Str, tons: Int) {
  expect column.rows[2].starts_with("saleable ")
  near = List.filled_by(5, step => wording.replace("N", "{tons - 2 + step}"))
  expect near.has(column.rows[3])
}

fn has_target(column: Column) -> Bool { column.rows.any(row => row.contains("target")) }

test "a shift that's over is measured against its target, and one under way against what's due" {
  var app = running_until(at(15))
  (late, early) = columns(edit app)
  check_target(early, "target 1600 t, N t behind", 167)
  check_target(late, "target 1200 t, N t ahead", 30)
}

test "a shift that has sold what's due is on target" {
  var app = running_until(at(15), two_targets.replace("1200", "1440"))
  expect columns(edit app).0.rows[3] == "target 1440 t, on target"
}

test "standing doesn't lower what's due" {
  site = yards.example_with(two_targets)
  truth = simulation.with_stop(truths.steady(site, at(14, 30)), at(13, 50) + 5, 1800)
  var app = open(site, logs.wavering(site, truth))
  (late, early) = columns(edit app)
  check_target(early, "target 1600 t, N t behind", 196)
  check_target(late, "target 1200 t, N t behind", 30)
}

test "nor does running without feed, and what goes around doesn't count toward a target" {
  site = yards.example_with(two_targets)
  truth = simulation.run(site, at(15) + 1, (belt, second) => {
    feed = if at(9) <= second < at(9, 30) { 0.0 } else { 200.0 }
    simulation.example_setting(belt, feed, if second < at(10) { 0.25 } else { 0.5 })
  })

  var app = open(site, logs.wavering(site, truth))
  (late, early) = columns(edit app)
  check_target(early, "target 1600 t, N t behind", 260)
  check_target(late, "target 1200 t, N t ahead", 30)
}

test "looking back shows what was due then" {
  var app = running_until(at(15))
  check_target(columns(edit app, "\{").0, "target 1600 t, N t behind", 167)
  expect screen(edit app).contains("14:00:00 paused")
  (early, night) = columns(edit app, "[".repeat(16))
  expect screen(edit app).contains("10:00:00 paused") and not has_target(night)
  check_target(early, "target 1600 t, N t behind", 87)
}

test "each day's shift starts afresh" {
  var app = running_until(at(24 + 7))
  (early, night) = columns(edit app)
  check_target(early, "target 1600 t, N t behind", 20)
  expect not has_target(night)
}

test "a lone shift's target is spread over the whole day" {
  var app = running_until(at(48 + 7), "shift day 00:00 target 4800")
  (today, yesterday) = columns(edit app)
  expect yesterday.rows[0].starts_with("day 2027-01-05")
  check_target(yesterday, "target 4800 t, N t behind", 480)
  check_target(today, "target 4800 t, N t behind", 140)
}

test "unknown time isn't held against a shift as nothing made" {
  site = yards.example_with("{two_targets} target 900")
  var app = open(site, logs.with_gain(site, truths.steady(site, at(15)), (_, second) => {
    if at(9) < second < at(9, 30) or at(14, 20) < second < at(14, 25) { none } else { 1.0 }
  }))

  (late, early) = columns(edit app)
  check_target(early, "target 1600 t, up to N t behind", 1600 - early.figure("saleable").0)
  check_target(late, "target 1200 t, at least N t ahead", late.figure("saleable").0 - 150)

  // That night was before the log began.
  expect columns(edit app, "\{").1.rows[3] == "target 900 t, unknown"
}

test "unknown products don't matter while saleable is known" {
  site = yards.example_with(two_targets)
  var app = open(site, logs.with_gain(site, truths.steady(site, at(15)), (scale, second) => {
    if scale is "S5" | "S6" and at(9) < second < at(10) { none } else { 1.0 }
  }))

  check_target(columns(edit app).1, "target 1600 t, N t behind", 167)
}

test "nothing is due for time that the figures haven't reached, even after a change" {
  // At 125 t a second, the last 14 seconds of the shift would show.
  site = yard_file.parse(
    example_text
      .replace("scale S2", "")
      .replace("06:00", "13:00 target 450000")
      .replace("14:00", "14:00 target 1200")
  )
  var app = open(site, logs.wavering(site, truths.steady(site, at(14) + 10)))
  (late, early) = columns(edit app)
  expect early.rows[1] == "Tons to 13:59:45" and late.rows[3] == "target 1200 t, unknown"
  check_target(early, "target 450000 t, N t behind", 125 * 3586 - 179)
}

// By turns, every scale is silent, and three end up so. S3 is in a compromise too.
fn bad_day(shift_lines: Str) -> App {
  site = yards.example_with(shift_lines)
  open(site, logs.with_gain(site, truths.steady(site, at(15)), (scale, second) => {
    is_silent = second / 1800 == (scale[1..].to_int() else 0)
      or (second > at(14, 50) and scale is "S1" | "S5" | "S6")
      or at(11) < second < at(11, 5)
    if is_silent { none } else if scale == "S3" and second > at(12, 30) { 1.15 } else { 1.0 }
  }))
}

fn without_target(column: Column) -> List<Text> {
  column.rows.filter(row => not row.starts_with("target "))
}

test "a target changes no other figure or alert, on any page" {
  no_targets = "shift early 06:00\nshift late 14:00\nshift night 22:00"
  is_bad = each(false, true)
  apps = [two_targets, no_targets].map(shift_lines => {
    if is_bad { bad_day(shift_lines) } else { running_until(at(15), shift_lines) }
  })

  var aiming = copy apps[0], plain = copy apps[1]
  for keys in ["", "\{", "[".repeat(13), "b"] {
    (current, previous) = columns(edit aiming, "4{keys}")
    (plain_current, plain_previous) = columns(edit plain, "4{keys}")
    expect without_target(current) == plain_current.rows
    expect without_target(previous) == plain_previous.rows
    expect aiming.timeline.alerts() == plain.timeline.alerts()
    for page in ["1", "2", "3"] { expect screen(edit aiming, page) == screen(edit plain, page) }
  }
}

test "with targets, the example's page fits 80 by 24 with every scale named, and alerts too" {
  var app = bad_day(two_targets.replace("1600", each("1600", "999999")))
  (_, early) = columns(edit app)
  expect app.timeline.alerts().size >= 3 and early.scales().size == 6
  expect early.rows[3].contains("up to") and early.rows[3].ends_with("t behind")
  expect screen(edit app).contains("q quit")

  // That's every row, so trouble with the log takes the footer's.
  before = screen(edit app).lines().map(line => copy line)
  app.log_trouble = "Nothing new in the log"
  after = screen(edit app).lines().map(line => copy line)
  expect after == before[..20] + ["✗ Nothing new in the log"] + before[20..23]
  expect screen(edit app, "1").contains("q quit")
}
