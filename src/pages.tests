// What pages 1 to 3 and the tiles say, word for word.
import ./simulation
import ./view { App }
import ./yard_file
import ./helpers/logs { at }
import ./helpers/screens { alerts, open_example, open_text, rows_of, screen }
import ./helpers/yards

// The row that has these words, and so many more below it.
fn rows_from(rows: [Text], words: Str, more: Size) -> List<Text> {
  first = rows.find_where(row => row.contains(words)) else panic("no {words} in {rows}")
  copy rows[first..first + more + 1]
}

fn row_with(rows: [Text], words: Str) -> Text { rows_from(rows, words, 0)[0] }

test "page 2 has each junction's sums, and Esc goes back to the diagram" {
  var app = open_example(logs.steady_records(at(7)), :flow)
  diagram = screen(edit app)
  rows = rows_of(screen(edit app, "2"))
  expect rows_from(rows, "crusher going around", 2) == [
    "crusher going around again: 60.0 t/h 25% of its load",
    "in 240.0 = lumps 180.0 + oversize 60.0",
    "out 240.0 = crushed 240.0",
  ]
  expect rows_from(rows, "grizzly", 2)[2] == "out 200.0 = dirt 20.0 + lumps 180.0"
  expect screen(edit app, "\x1b") == diagram and diagram.contains("on the belt")
}

// The example yard at 08:00, if one scale has read 15% high all morning.
fn with_high(high: Str) -> App {
  good = logs.steady_records(at(8))
  open_example(logs.misread(good, (scale, _) => if scale == high { 1.15 } else { 1.0 }), :flow)
}

test "suspects that stay in use are marked as doubtful" {
  var app = with_high("S3")
  diagram = rows_of(screen(edit app))
  expect row_with(diagram, "crushed").ends_with("S3 reads 276.0 ! suspect")
  expect row_with(diagram, "oversize").ends_with("S4 reads 60.0 ! suspect")

  scales = rows_of(screen(edit app, "3"))
  expect ["S3 on", "S4 on"].all(name => row_with(scales, name).ends_with(" !!!!!! may be off"))
  expect row_with(scales, "S1 on").ends_with(" ······ can't be checked against the others")
}

test "suspects that are set aside are marked as not used, and their belts are unknown" {
  var app = with_high("S5")
  diagram = rows_of(screen(edit app))
  for belt in ["coarse", "fines"] {
    expect row_with(diagram, "{belt} unknown").ends_with("✗ suspect")
  }

  scales = rows_of(screen(edit app, "3"))
  expect scales.has("S6 on fines 63.0 unknown ✗✗✗✗✗✗ may be off, and is set aside")
  expect row_with(scales, "S5 on").ends_with(" unknown ✗✗✗✗✗✗ may be off, and is set aside")
}

test "the top of the screen shows a swelling loop, or else the largest, and page 2 has both" {
  site = yard_file.parse("""
    feed in
    junction small big
    product out
    belt a from in    to small takes 10s scale A
    belt b from small to small takes 20s scale B
    belt c from small to big   takes 10s scale C
    belt d from big   to big   takes 20s scale D
    belt e from big   to out   takes 10s scale E
    """)
  (later_share, title, summary) = each(
    (0.2, "Going around big again", "100.0 t/h 50% of its load"),
    (0.4, "Going around small again", "66.7 t/h 40% ▲ SWELLING from 20%"),
  )
  truth = simulation.run(site, at(7) + 1, (belt, second) => {
    share = if second < at(6, 50) { 0.2 } else { later_share }
    match belt {
      "a" => 100.0
      "b" => share
      "c" => 1.0 - share
      else => 0.5
    }
  })

  var app = open_text(site, logs.text(logs.wavering_records(site, truth)), :flow)
  expect rows_from(rows_of(screen(edit app)), title, 1)[1].contains(summary)
  sums = screen(edit app, "2")
  expect ["small", "big"].all(
    name => rows_of(sums).any(row => row.starts_with("{name} going around again"))
  )
}

test "a taller screen spaces the diagram out, and then has taller tiles" {
  (height, tile_rows, is_spaced) = each((24, 5, false), (31, 5, true), (32, 7, true))
  var app = open_example(logs.steady_records(at(7)), :flow)
  rows = rows_of(screen(edit app, rows: height))
  expect rows[1].starts_with("╭") and rows[tile_rows].starts_with("╰")

  var under_arrows = List<Text>()
  for position, row in rows {
    if row.contains("▼") { under_arrows.push(rows[position + 1].words().last() else "") }
  }

  expect under_arrows.join(" ")
    == if is_spaced { "grizzly crusher top-sieve fine-sieve" } else { "" }
}

// The yard has one belt, whose scale gave this reading twice.
fn reading_twice(tons: Str) -> App {
  log = "2027-01-04 06:00:00,A,{tons}\n2027-01-04 06:01:00,A,{tons}\n"
  open_text(yard_file.parse(yards.one_belt), log, :flow)
}

test "the highest and lowest possible readings are shown" {
  var highest = reading_twice("50000"), lowest = reading_twice("-5")
  expect screen(edit highest).contains("│50000.0 t/h") and alerts(highest.timeline) == []
  expect screen(edit lowest).contains("│-5.0 t/h")
  expect alerts(lowest.timeline) == ["a works out below zero: check the scales around it"]
}

test "a reading beyond those is skipped" {
  var app = reading_twice(each("50000.001", "-5.001"))
  expect screen(edit app).contains("The log has no readings yet")
  expect alerts(app.timeline)
    == ["Skipped 2 log lines. Line 2: that's no possible number of tons per hour"]
}
