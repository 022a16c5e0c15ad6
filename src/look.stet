// The colors, number formats and bar charts that the pages share.
import time
import unicode
import extra/tui { Run, Style }
import ./alerts { Alert }
import ./findings { Condition }
import ./recirculation { Loop }
import ./scale_log { trickle }

pub const plain = Style {}
pub const muted = Style { dim: true }
pub const strong = Style { bold: true }
pub const saleable = Style { color: :green, bold: true }
pub const returning = Style { color: :cyan, bold: true }
pub const warning = Style { color: :yellow, bold: true }
pub const serious = Style { color: :red, bold: true }
pub const ahead = Style { color: :green }

// It's reversed so that it stands out without color too.
pub const behind = Style { color: :red, bold: true, reverse: true }

pub fn condition_style(condition: Condition) -> Style {
  if condition.is_set_aside() { return serious }
  if condition.needs_attention() { warning } else { muted }
}

pub fn loop_style(found: Loop) -> Style {
  if found.swollen_from is none { returning } else { warning }
}

pub fn widest(names: [Text]) -> Size { names.map(name => unicode.display_width(name)).max() else 0 }

// One row of the screen.
pub type ScreenRow = List<Run>

pub fn run(take text: Text, style: Style = plain) -> Run { Run { text, style } }

pub fn place(name: Str) -> Run { run(" {name} ", Style { reverse: true, bold: true }) }

pub fn alert(found: Alert) -> ScreenRow {
  [if found.is_serious { run("✗ {found.text}", serious) } else { run("! {found.text}", warning) }]
}

pub fn loop_summary(found: Loop) -> ScreenRow {
  flow = run(tons_per_hour(found.flow), loop_style(found))
  mix = found.mix else return [flow]
  usual = found.swollen_from else return [flow, run("  {percent(mix.share())} of its load")]
  [flow, run("  {percent(mix.share())} ▲ SWELLING from {percent(usual)}", warning)]
}

pub fn tons(value: F64?) -> Text {
  known = value else return "unknown"
  if known.abs() < 0.05 { "0.0" } else { known.to_fixed(1) }
}

pub fn tons_per_hour(value: F64?) -> Text {
  if value is none { tons(value) } else { "{tons(value)} t/h" }
}

pub fn percent(share: F64) -> Text {
  if share.abs() < 0.005 { "0%" } else { "{(100.0 * share).to_fixed(0)}%" }
}

pub fn clock(moment: Moment) -> Text { "{time.time_of_day(moment)}" }

const blocks = [" ", "▁", "▂", "▃", "▄", "▅", "▆", "▇", "█"]

// Draws flows in t/h across the columns, top row first. A flow of `top` fills the height, and any
// that's more than a trickle can be seen.
pub fn bars(values: [F64?], top: F64, columns: Size, rows: Size) -> List<Text> {
  sampled = List.filled_by(columns, column => values[((column + 1) * values.size - 1) / columns])
  List.filled_by(rows, row => {
    sampled.map(value => bar_cell(value, top / F64(rows), rows - 1 - row)).join("")
  })
}

fn bar_cell(value: F64?, tons_per_row: F64, rows_below: Int) -> Str {
  flow = value else return if rows_below == 0 { "?" } else { " " }
  eighths = 8.0 * (flow / tons_per_row - F64(rows_below))
  lowest = if rows_below == 0 and flow * 1000.0 > trickle { 1 } else { 0 }
  blocks[eighths.round().to_int_clamped(lowest, 8)]
}

// The top of a chart of flows. It's never so low that an empty belt's noise looks like a load.
pub fn chart_top(values: [F64?]) -> F64 {
  var top = 5.0
  for value in values {
    if value is some(known) { top = max(top, known) }
  }

  top
}

expect bars([0.0, 1.0, none, 4.0], 4.0, 4, 2) == ["   █", " ▄?█"]
expect bars([0.0, 1.0, none, 4.0], 4.0, 1, 1) == ["█"]
expect bars([0.3, 9.0], 900.0, 2, 1) == [" ▁"]
expect tons(-0.01) == "0.0" and tons(-3.0) == "-3.0" and tons_per_hour(none) == "unknown"
