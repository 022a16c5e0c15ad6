// The colors, number formats and bar charts that the pages share.
import time
import extra/term_ui as ui
import extra/tui { Run, Style }
import ./alerts
import ./inspection { Condition }

pub const plain = Style {}
pub const muted = Style { dim: true }
pub const strong = Style { bold: true }
pub const saleable = Style { color: :green, bold: true }
pub const returning = Style { color: :cyan, bold: true }
pub const warning = Style { color: :yellow, bold: true }
pub const serious = Style { color: :red, bold: true }

pub fn condition_style(condition: Condition) -> Style {
  if alerts.is_serious(condition) { return serious }
  if condition.needs_attention() { warning } else { muted }
}

pub type Line = List<Run>

pub fn run(take text: Text, style: Style = plain) -> Run { Run { text, style } }

pub fn show_line(take line: Line) { ui.styled_text(line, wraps: false) }

pub fn tons(value: F64?) -> Text {
  known = value else return "unknown"
  if known.abs() < 0.05 { "0.0" } else { known.to_fixed(1) }
}

pub fn tons_per_hour(value: F64?) -> Text {
  if value is none { tons(value) } else { "{tons(value)} t/h" }
}

pub fn percent(share: F64) -> Text {
  if share.abs() < 0.005 { "0%" } else { "{(100.0 * share).to_fixed(0)}%" }
}

pub fn clock(moment: Moment) -> Text { "{time.time_of_day(moment)}" }

const blocks = [" ", "▁", "▂", "▃", "▄", "▅", "▆", "▇", "█"]

// Draws the values across the columns, top row first. A value of `top` fills the height.
pub fn bars(values: [F64?], top: F64, columns: Size, rows: Size) -> List<Text> {
  List.filled_by(
    rows,
    row => List
      .filled_by(columns, column => {
        rows_below = rows - 1 - row
        value = values[((column + 1) * values.size - 1) / columns]
          else return if rows_below == 0 { "?" } else { " " }
        eighths = 8.0 * (value / top * F64(rows) - F64(rows_below))
        blocks[eighths.round().to_int_clamped(0, 8)]
      })
      .join(""),
  )
}

// The top of a chart of flows. It's never so low that an empty belt's noise looks like a load.
pub fn chart_top(values: [F64?]) -> F64 {
  var top = 5.0
  for value in values {
    if value is some(known) { top = max(top, known) }
  }

  top
}

expect bars([0.0, 1.0, none, 4.0], 4.0, 4, 2) == ["   █", " ▄?█"]
expect bars([0.0, 1.0, none, 4.0], 4.0, 1, 1) == ["█"]
expect tons(-0.01) == "0.0" and tons(-3.0) == "-3.0" and tons_per_hour(none) == "unknown"
