// What the screen shows, and what each key does.
import time
import extra/term_ui as ui
import extra/tui { Run, Style }
import ./flow_page
import ./look { run }
import ./recirculation
import ./timeline { Mode, Snapshot, Timeline }

const replay_tick = 150ms
const max_alert_rows = 4

pub data App {
  timeline: Timeline,
  // Why the log on the screen may be out of date.
  log_trouble: Text? = none,
}

table mode_label(mode: Mode) -> Str {
  :following => "latest"
  :paused    => "paused"
  :replaying => "replay"
}

pub fn show(edit app: App) {
  title_bar(app)
  ui.with_size((_, rows) => {
    if app.timeline.shown is some(snapshot) {
      chart_rows = if rows >= 32 { 4 } else { 1 }
      ui.row(height: :fixed(chart_rows + 3), () => {
        production_tile(app.timeline, snapshot)
        loop_tile(app.timeline, snapshot)
      })

      page(app, snapshot)
    } else {
      ui.text(
        "The log has no readings yet. Its lines should look like 2027-01-08 06:00:10,S1,203.4"
      )
    }
  })

  alert_list(app)
  handle_keys(edit app)
  ui.key_help()
}

fn page(app: App, snapshot: Snapshot) {
  ui.with_size((columns, rows) => {
    lines = flow_page.lines(app.timeline.site, snapshot, columns, rows)
    ui.scroll_list("page", lines.size, item: at => look.show_line(lines[at]))
  })
}

fn handle_keys(edit app: App) {
  edit position = app.timeline
  if ui.is_pressed(:left) { position.step(-60) }
  if ui.is_pressed(:right) { position.step(60) }
  if ui.is_pressed(:char('[')) { position.step(-900) }
  if ui.is_pressed(:char(']')) { position.step(900) }
  if ui.is_pressed(:char('b')) { position.rewind() }
  if ui.is_pressed(:char('l'), help: "latest") { position.follow() }
  if ui.is_pressed(:char(' '), help: "replay") { position.toggle_replay() }
  if position.mode is :replaying and ui.every("replay", replay_tick) { position.advance_replay() }
  if ui.is_pressed(:char('q'), help: "quit") { ui.quit() }
}

fn title_bar(app: App) {
  ui.row(gap: 1, () => {
    ui.label("Where the Rubble Goes", style: look.strong)
    ui.spacer()
    if app.timeline.shown is some(snapshot) {
      moment = app.timeline.log.local_time(snapshot.second)
      ui.label("{time.date(moment)} {look.clock(moment)}")
    }

    mode = app.timeline.mode
    ui.label(mode_label(mode), style: if mode is :following { look.strong } else { look.warning })
  })
}

fn production_tile(position: Timeline, snapshot: Snapshot) {
  latest = snapshot.latest
  until = look.clock(position.log.local_time(latest.settled_at))
  summary = [
    run(look.tons_per_hour(latest.saleable()), look.saleable),
    run("  over {latest.current.seconds / 60} min to {until}", look.muted),
  ]
  trend = snapshot.minutes.map(minute => minute.tons_per_hour(minute.saleable()))
  tile("Saleable", summary, trend, look.saleable)
}

fn loop_tile(position: Timeline, snapshot: Snapshot) {
  main_loop = snapshot.loops.first() else return
  style = look.loop_style(main_loop)
  var summary: look.Line = [run(look.tons_per_hour(main_loop.flow), style)]
  if main_loop.mix is some(mix) {
    summary.push(run("  {look.percent(mix.share())}"))
    summary.push(
      if main_loop.swollen_from is some(usual) {
        run(" ▲ SWELLING from {look.percent(usual)}", style)
      } else {
        run(" of its load")
      }
    )
  }

  trend = snapshot.minutes.map(
    minute => recirculation.return_flow(position.site, minute, main_loop.junction)
  )
  tile("Going around {position.site.places[main_loop.junction].name} again", summary, trend, style)
}

// A figure above a chart of its last hour.
fn tile(title: Str, summary: [Run], trend: [F64?], style: Style) {
  ui.panel(title, width: :fill, () => {
    look.show_line(summary)
    ui.canvas((edit frame) => {
      for row, text in look.bars(trend, look.chart_top(trend), frame.columns, frame.rows) {
        frame.put(0, row, text, Style { color: style.color })
      }
    })
  })
}

fn alert_list(app: App) {
  if app.log_trouble is some(trouble) { ui.label("✗ {trouble}", style: look.serious) }

  all = app.timeline.alerts()
  listed = if all.size > max_alert_rows { max_alert_rows - 1 } else { all.size }
  for alert in all[..listed] {
    (mark, style) = if alert.is_serious { ("✗", look.serious) } else { ("!", look.warning) }
    ui.text("{mark} {alert.text}", style: style)
  }

  if listed < all.size {
    ui.label("  and {all.size - listed} more", style: look.warning)
  }
}
