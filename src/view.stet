// What the screen shows, and what each key does.
import time
import extra/term_ui as ui
import extra/tui { Style }
import ./alerts { Alert }
import ./flow_page
import ./junction_page
import ./look { ScreenRow, run }
import ./recirculation
import ./scale_page
import ./screen_fit { Fit, max_alert_rows }
import ./shift_page
import ./timeline { Mode, Snapshot, Timeline }

const replay_tick = 150ms

const help_text = """
  ← →    a minute back or on        1  the flow diagram
  [ ]    a quarter of an hour       2  each junction's balance
  \{ }    a change of shift          3  the scales, and every alert
  b      the beginning of the log   4  each shift's tons and lost time
  l      the latest readings        q  quit
  space  replay or pause
  ↑ ↓    scroll

  A belt's t/h is what was loaded onto it, adjusted so that junctions balance.
  Beside that is what's riding on it now, from its tail to its head.
  "deduced" means that it has no scale, and its flow follows from the others.
  "unchecked" means that no other scale says what this one should read.
  "unknown" and ? mean that the working scales don't say.
  The charts at the top cover the last hour.
  """

pub table Page | key: Char {
  flow         | '1'
  junctions    | '2'
  scales       | '3'
  shift        | '4'
  help         | '?'
}

pub data App {
  timeline: Timeline,
  page: Page = :flow,
  // Why the log on the screen may be out of date.
  log_trouble: Text? = none,
}

table mode_label(mode: Mode) -> Str {
  :following => "latest"
  :paused    => "paused"
  :replaying => "replay"
}

pub fn show(edit app: App) {
  if app.page is :shift { app.timeline.add_up_shifts() }
  ui.with_size((columns, rows) => {
    found_alerts = app.timeline.alerts()
    shifts = shift_rows(app)
    fit = if shifts.is_empty() {
      Fit.usual(rows)
    } else {
      has_target = app.timeline.sheets.any(sheet => sheet.turn.target is not none)
      Fit.for_shifts(rows, longest(shifts), has_target, alert_rows(app, found_alerts))
    }

    title_bar(app)
    if app.timeline.shown is some(snapshot) {
      if fit.tile_rows is some(height) { tiles(app.timeline, snapshot, height) }

      site = app.timeline.site
      match app.page {
        :flow => page(app.page, flow_page.rows(site, snapshot, columns, fit.page_rows))
        :junctions => page(app.page, junction_page.rows(site, snapshot))
        :scales => page(app.page, scale_page.rows(site, snapshot.latest, found_alerts))
        :shift => shift_columns(shifts)
        :help => page(app.page, help_text.lines().map(help_row))
      }
    } else {
      ui.text("The log has no readings yet. A line should look like 2027-01-08 06:00:10,S1,203.4")
      ui.spacer()
    }

    alert_list(app, found_alerts)
    if fit.has_keys { footer(app.page) }
  })

  handle_keys(edit app)
}

fn page(current: Page, rows: [ScreenRow]) {
  ui.scroll_list(current.name, rows.size, at => {
    ui.styled_text(rows[at], wraps: current is not :flow)
  })
}

// A column for each shift. There are none unless page 4 is showing a log that has readings.
fn shift_rows(app: App) -> List<List<ScreenRow>> {
  if app.page is not :shift { return [] }
  position = app.timeline
  position.sheets.map(sheet => shift_page.rows(position.site, position.log, sheet))
}

fn longest(columns: [List<ScreenRow>]) -> Size { columns.map(column => column.size).max() else 0 }

fn shift_columns(columns: [List<ScreenRow>]) {
  ui.scroll_list(Page.shift.name, longest(columns), at => {
    ui.row(gap: 2, () => {
      for column in columns { ui.styled_text(column.get(at) else [], width: :fill) }
    })
  })
}

fn help_row(text: Str) -> ScreenRow { [run(" {text}")] }

fn footer(current: Page) {
  var row =
    Page.all.map(each => run(" {each.key} {each.name} ", Style { reverse: each == current }))
  row.push(run(" ←→ time  space replay  q quit", look.muted))
  ui.styled_text(row, wraps: false)
}

fn handle_keys(edit app: App) {
  for each in Page.all {
    if ui.is_pressed(:char(each.key)) { app.page = each }
  }

  if ui.is_pressed(:escape) { app.page = :flow }

  edit position = app.timeline
  if ui.is_pressed(:left) { position.step(-60) }
  if ui.is_pressed(:right) { position.step(60) }
  if ui.is_pressed(:char('[')) { position.step(-900) }
  if ui.is_pressed(:char(']')) { position.step(900) }
  if ui.is_pressed(:char('{')) { position.previous_change() }
  if ui.is_pressed(:char('}')) { position.next_change() }
  if ui.is_pressed(:char('b')) { position.rewind() }
  if ui.is_pressed(:char('l')) { position.follow() }
  if ui.is_pressed(:char(' ')) { position.toggle_replay() }
  if position.mode is :replaying and ui.every("replay", replay_tick) { position.advance_replay() }
  if ui.is_pressed(:char('q')) { ui.quit() }
}

fn title_bar(app: App) {
  ui.row(gap: 1, () => {
    ui.label("Where the Rubble Goes", style: look.strong)
    ui.spacer()
    if app.timeline.shown is some(snapshot) {
      moment = app.timeline.log.local_time(snapshot.second)
      ui.label("{time.date(moment)} {look.clock(moment)}")
    }

    mode = app.timeline.mode
    ui.label(mode_label(mode), style: if mode is :following { look.strong } else { look.warning })
  })
}

fn tiles(position: Timeline, snapshot: Snapshot, height: Size) {
  ui.row(height: :fixed(height), () => {
    production_tile(position, snapshot)
    loop_tile(position, snapshot)
  })
}

fn production_tile(position: Timeline, snapshot: Snapshot) {
  latest = snapshot.latest
  until = look.clock(position.log.local_time(latest.settled_at))
  summary: ScreenRow = [
    run(look.tons_per_hour(latest.saleable()), look.saleable),
    run("  {latest.current.seconds / 60} min average to {until}", look.muted),
  ]
  trend = snapshot.minutes.map(minute => minute.tons_per_hour(minute.saleable()))
  tile("Saleable", summary, trend, look.saleable)
}

fn loop_tile(position: Timeline, snapshot: Snapshot) {
  main_loop = snapshot.loops.first() else return
  trend = snapshot.minutes.map(
    minute => recirculation.return_flow(position.site, minute, main_loop.junction)
  )
  tile(
    "Going around {position.site.places[main_loop.junction].name} again",
    look.loop_summary(main_loop),
    trend,
    look.loop_style(main_loop),
  )
}

// A figure above a chart of its last hour.
fn tile(title: Str, take summary: ScreenRow, trend: [F64?], style: Style) {
  ui.panel(title, width: :fill, () => {
    ui.styled_text(summary, wraps: false)
    ui.canvas((edit frame) => {
      for row, text in look.bars(trend, look.chart_top(trend), frame.columns, frame.rows) {
        frame.put(0, row, text, Style { color: style.color })
      }
    })
  })
}

// How many rows `alert_list` takes on page 4.
fn alert_rows(app: App, all: [Alert]) -> Size {
  (if app.log_trouble is none { 0 } else { 1 }) + min(all.size, max_alert_rows)
}

fn alert_list(app: App, all: [Alert]) {
  if app.log_trouble is some(trouble) { ui.label("✗ {trouble}", style: look.serious) }

  if app.page is :scales and app.timeline.shown is not none { return }  // That page has them all.

  listed = if all.size > max_alert_rows { max_alert_rows - 1 } else { all.size }
  for alert in all[..listed] { ui.styled_text(look.alert(alert), wraps: false) }
  if listed < all.size {
    ui.label("  and {all.size - listed} more: press 3", style: look.warning)
  }
}
