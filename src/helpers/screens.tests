// Opens the program on a log, and reads back what it shows.
import extra/term_ui as ui
import ../findings { Condition }
import ../look
import ../report { Report }
import ../scale_log { ScaleLog }
import ../simulation { start_second }
import ../timeline { Snapshot, Timeline }
import ../view { App, Page }
import ../yard { Yard }
import ./logs { Record }

// Only page 4 has the shifts added up, so that's the page that most tests want.
pub fn open(site: Yard, take log: ScaleLog, page: Page = :shift) -> App {
  App { timeline: Timeline.new(site, log), page }
}

pub fn open_text(site: Yard, log: Str, page: Page = :shift) -> App {
  open(site, simulation.read_log(site, log), page)
}

pub fn open_example(records: [Record], page: Page = :shift) -> App {
  open_text(simulation.example_yard(), logs.text(records), page)
}

// The logger adds these lines, which have no line ends yet.
pub fn add_lines(edit app: App, lines: [Str]) {
  text = lines.map(line => "{line}\n").join("")
  app.timeline.update_log((edit log) => log.add_lines(text, Moment.from_seconds(start_second)) > 0)
}

// What 80 columns show after these keys.
pub fn screen(edit app: App, keys: Str = "", rows: Size = 24) -> Text {
  var session = ui.Session.new((80, rows))
  session.send_keys(keys)
  session.render((edit provider) => with ui.View = edit provider { view.show(edit app) }).text()
}

// A screen's rows, with single spaces between words.
pub fn rows_of(shown: Str) -> List<Text> { shown.lines().map(row => row.words().list().join(" ")) }

pub fn snapshot(position: Timeline) -> Snapshot {
  position.shown else panic("the log has readings")
}

pub fn alerts(position: Timeline) -> List<Text> { position.alerts().map(alert => alert.text) }

// To the nearest t/h.
pub fn saleable(position: Timeline) -> Int? { position.shown?.latest.saleable()?.round().to_int() }

// What the top of the screen says of the main loop.
pub fn loop_summary(position: Timeline) -> Text {
  look.loop_summary(snapshot(position).loops[0]).map(run => run.text).join("")
}

pub fn scales_where(latest: Report, is_wanted: fn(Condition) -> Bool) -> List<Text> {
  latest.scales.filter(scale => is_wanted(scale.condition())).map(scale => scale.name)
}

// Those that the foreman is sent to look at.
pub fn named_scales(latest: Report) -> List<Text> {
  scales_where(latest, condition => condition.needs_attention())
}
