// One shift's column of page 4.
import time
import unicode
import extra/tui { Style }
import ./figures { Figure }
import ./look { ScreenRow, run }
import ./scale_log { ScaleLog }
import ./shift_sheet { DoubtedScale, Sheet, Total, amount_per_ton }
import ./shifts { Target }
import ./targets { Lead }
import ./yard { Yard }

// The room for "unknown", or for 99,999 tons.
const tons_width = 7

pub fn rows(site: Yard, log: ScaleLog, sheet: Sheet) -> List<ScreenRow> {
  (start, end) = (log.local_time(sheet.turn.start), log.local_time(sheet.turn.end))
  times = " {time.date(start)} {hours_and_minutes(start)}–{hours_and_minutes(end)}"
  column: List<ScreenRow> = [[look.place(sheet.turn.name), run(times, look.strong)]]
  column + tons(site, log, sheet) + lost_time(site, sheet) + sheet.scales.map(doubted)
}

fn hours_and_minutes(moment: Moment) -> Text { look.clock(moment).first_bytes(5) }

fn tons(site: Yard, log: ScaleLog, sheet: Sheet) -> List<ScreenRow> {
  is_partial = sheet.span.start < sheet.span.end < sheet.turn.end
  until = if is_partial { " to {look.clock(log.local_time(sheet.span.end - 1))}" } else { "" }
  var column: List<ScreenRow> = [[run("Tons{until}", look.muted)]]

  shown = figures.all(site)
  names = shown.map(figure => name(site, figure))
  width = look.widest(names)
  for at, figure in shown {
    if figure is :around(_) and shown[at - 1] is not :around(_) {
      column.push([run("Went around again", look.muted)])
    }

    style = match figure {
      :saleable => look.saleable
      :ends(_) => look.plain
      :around(_) => look.returning
    }

    column.push([run(" {unicode.pad_end(names[at], width)} {tons_text(sheet.totals[at])}", style)])
    if figure is :saleable and sheet.turn.target is some(target) {
      lead = targets.lead(target, sheet.turn.end - sheet.turn.start, sheet.totals[at])
      column.push(target_row(target, lead))
    }
  }

  column
}

fn name(site: Yard, figure: Figure) -> Text {
  match figure {
    :saleable => "saleable"
    :ends(place) | :around(place) => site.places[place].name
  }
}

fn tons_text(total: Total) -> Text {
  // Even a second that's unknown is shown, and never as nothing made.
  claim if total.unknown_seconds > 0 { result.contains("unknown") }
  claim if total.known_seconds == 0 { result == "unknown" }

  if total.known_seconds == 0 { return "unknown" }
  whole = total.amount.mul_div(1, amount_per_ton, :half_even) else panic("dividing can't overflow")
  known = "{whole} t".pad_start(tons_width)
  if total.unknown_seconds == 0 { return known }
  "{known} + {total.unknown_seconds.ceil_div(60)} min unknown"
}

fn target_row(target: Target, lead: Lead) -> ScreenRow {
  [run(" target {target} t, "), run(lead_text(lead), lead_style(lead))]
}

fn lead_text(lead: Lead) -> Text {
  // Unknown time is never passed off as nothing made.
  claim if lead is :at_least(_) {
    result.starts_with("at least ") or result.starts_with("up to ")
  }

  claim if lead is :unknown { result == "unknown" }

  match lead {
    :exactly(0) => "on target"
    :exactly(tons) if tons > 0 => "{tons} t ahead"
    :exactly(tons) => "{-tons} t behind"
    :at_least(0) => "at least on target"
    :at_least(tons) if tons > 0 => "at least {tons} t ahead"
    :at_least(tons) => "up to {-tons} t behind"
    :unknown => "unknown"
  }
}

fn lead_style(lead: Lead) -> Style {
  match lead {
    :exactly(tons) | :at_least(tons) if tons > 0 => look.ahead
    :exactly(tons) if tons < 0 => look.behind
    else => look.plain
  }
}

fn lost_time(site: Yard, sheet: Sheet) -> List<ScreenRow> {
  var column: List<ScreenRow> = [[run("Lost time", look.muted)]]
  for lost in sheet.lost {
    line = site.belts[lost.first_belt].name
    stops = lost.stops.with_noun("stop", "stops")
    column.push([run(" {line} stood {minutes(lost.stood_seconds)} min, {stops}")])
    column.push([run(" {line} ran without feed {minutes(lost.unfed_seconds)} min")])
  }

  column
}

fn doubted(scale: DoubtedScale) -> ScreenRow {
  var parts = List<Text>()
  for (words, seconds) in [
    ("set aside", scale.set_aside_seconds),
    ("compromise", scale.compromise_seconds),
  ] {
    if seconds > 0 { parts.push("{words} {max(minutes(seconds), 1)} min") }
  }

  style = if scale.set_aside_seconds > 0 { look.serious } else { look.warning }
  [run("{scale.name} {parts.join(", ")}", style)]
}

// To the nearest.
fn minutes(seconds: Size) -> Size { (seconds + 30) / 60 }
