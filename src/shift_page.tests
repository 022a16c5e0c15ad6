import ./simulation { example_text }
import ./yard_file
import ./helpers/logs { at }
import ./helpers/page_four { columns, steady_day }
import ./helpers/screens { add_lines, open, screen }
import ./helpers/truths
import ./helpers/yards

const names = ["saleable", "road-base", "sand", "spoil", "rubble", "crusher"]

test "a steady day's tons are added up by shift, in whatever order the shifts are given" {
  site = each(
    simulation.example_yard(),
    yards.example_with("shift night 22:00\nshift late 14:00\nshift early 06:00"),
  )
  var app = open(site, logs.wavering(site, truths.steady(site, at(15))))
  (late, early) = columns(edit app, "14")
  expect late.rows[..2] == ["late 2027-01-04 14:00–22:00", "Tons to 15:00:00"]
  expect early.rows[..9].map(row => row.cut(' ').0).join(" ")
    == "early Tons saleable road-base sand spoil rubble Went crusher"
  expect early.rows[..2] == ["early 2027-01-04 06:00–14:00", "Tons"]
  for figure, name in names {
    late.check(name, [180, 117, 63, 20, 200, 60][figure])
    early.check(name, [1433, 932, 502, 160, 1600, 478][figure], if name == "spoil" { 1 } else { 0 })
  }

  for column in [early, late] {
    column.check_lost("infeed", "0 min, 0 stops")
    expect column.scales() == []
  }

  // The very moment of a change shows the shift that's ending.
  (ending, night) = columns(edit app, "\{")
  expect screen(edit app).contains("14:00:00 paused") and ending == early
  expect night.rows[0] == "night 2027-01-03 22:00–06:00"
  expect names.all(name => night.after(name) == "unknown") and night.scales() == []
  expect screen(edit app, "}").contains("15:00:00 latest")
}

test "a gap in the log is unknown time, wherever it falls" {
  start = at(9) + each(0, 230, 590)
  var app = steady_day((_, second) => if start < second < start + 1800 { none } else { 1.0 })
  (_, early) = columns(edit app)
  (tons, minutes) = early.figure("saleable")
  expect 1342 <= tons <= 1350 and minutes == 30
  early.check_lost("infeed", "0 min, 0 stops")
}

test "saleable is complete while its products aren't" {
  start = at(9) + each(0, 230, 590)
  var app = steady_day((scale, second) => {
    if scale is "S5" | "S6" and start < second < start + 3600 { none } else { 1.0 }
  })

  (_, early) = columns(edit app)
  early.check("saleable", 1433)
  early.check("road-base", 815, 60)
  early.check("sand", 439, 60)
  expect early.scales() == ["S5 set aside 60 min", "S6 set aside 60 min"]
}

test "a shift can run past midnight, and with none there's one for the whole day" {
  site = simulation.example_yard()
  log = logs.wavering(site, truths.steady(site, at(24 + 7)))
  var app = open(site, log)
  (early, night) = columns(edit app)
  expect night.rows[0] == "night 2027-01-04 22:00–06:00"
  expect early.rows[0] == "early 2027-01-05 06:00–14:00"
  night.check("saleable", 1440)
  night.check("rubble", 1600)
  early.check("saleable", 180)
  early.check("rubble", 200)

  app = open(yards.example_with(""), log)
  (today, yesterday) = columns(edit app)
  expect yesterday.rows[0] == "day 2027-01-04 00:00–00:00"
  expect today.rows[0] == "day 2027-01-05 00:00–00:00"
  yesterday.check("saleable", 3233, 360)
  today.check("saleable", 1260)
}

test "a shift ends where the figures do, and isn't said to have made nothing before they reach it" {
  site = yard_file.parse(example_text.replace("scale S2", ""))
  var app = open(site, logs.wavering(site, truths.steady(site, at(14) + 10)))
  (late, early) = columns(edit app)
  expect screen(edit app).contains("average to 13:59:45") and early.rows[1] == "Tons to 13:59:45"
  expect names.all(name => late.after(name) == "unknown")
}

test "a change of zone moves every shift to the new clock, and loses no tons" {
  site = yard_file.parse("""
    feed in
    product out
    belt a from in to out takes 5s scale A
    shift early 06:00
    shift late 14:00
    shift night 22:00
    """)
  var app = open(site, logs.wavering(site, [List.filled(at(15) + 1, 60_000)]))
  columns(edit app).1.check("saleable", 480)
  add_lines(edit app, ["2027-01-04T16:00:10+01:00,A,60"])
  (late, early) = columns(edit app)
  expect late.rows[..2] == ["late 2027-01-04 14:00–22:00", "Tons to 16:00:10"]
  late.check("saleable", 120)
  early.check("saleable", 420, 60)
}

test "any timeout will do, and a belt may take no time, or hours" {
  (timeout, travel) =
    each(("0s", "5s"), ("5s", "5s"), ("1000h", "5s"), ("90s", "0s"), ("90s", "3h"))
  site = yard_file.parse("""
    feed in
    junction mill
    product out
    belt a from in to mill takes {travel}
    belt b from mill to out takes 5s scale B
    timeout {timeout}
    """)
  var app = open(site, logs.wavering(site, List.filled(2, List.filled(3600, 60_000))))
  expect screen(edit app).contains("day  2027-01-04 00:00–00:00")
}

test "a larger yard's page scrolls" {
  belts = List.filled_by(30, number => {
    "product p{number}\nbelt b{number} from in to p{number} takes 5s scale S{number}\n"
  })

  site = yard_file.parse("feed in\n{belts.join("")}")
  var app = open(site, logs.wavering(site, List.filled(30, List.filled(601, 60_000))))
  expect not screen(edit app).contains("p29") and screen(edit app, "\x1b[6~").contains("p29")
}

test "tons are whole, and even a second that's unknown is shown" {
  (amount, known_seconds, unknown_seconds, text) = each(
    (5_500_000, 9, 0, "2 t"),
    (-1_000_000, 9, 0, "0 t"),
    (-9_100_000, 9, 1, "-3 t + 1 min unknown"),
    (0, 9, 61, "0 t + 2 min unknown"),
    (0, 0, 60, "unknown"),
  )
  expect tons_text(Total { amount, known_seconds, unknown_seconds }).trim() == text
}

test "behind stands out from ahead even without color, and only if it's certain" {
  (lead, text, style) = each(
    (Lead.exactly(-1), "1 t behind", Style { color: :red, bold: true, reverse: true }),
    (Lead.exactly(0), "on target", Style {}),
    (Lead.exactly(1), "1 t ahead", Style { color: :green }),
    (Lead.at_least(-1), "up to 1 t behind", Style {}),
    (Lead.at_least(0), "at least on target", Style {}),
    (Lead.at_least(1), "at least 1 t ahead", Style { color: :green }),
    (Lead.unknown, "unknown", Style {}),
  )
  expect target_row(1600, lead) == [run(" target 1600 t, "), run(text, style)]
}
