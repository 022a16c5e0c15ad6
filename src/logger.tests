// Logs as a logger writes them, line by line, and what the screen makes of them.
import time
import ./shift_cases
import ./simulation { start_second }
import ./view { App }
import ./yard { Yard }
import ./helpers/truths

// Seconds count from 06:00.
pub data Entry { second: Int, scale: Text, tons: F64 }

pub fn Entry.line(self) -> Text {
  moment = Moment.from_seconds(start_second + @second)
  "{time.date(moment)} {time.time_of_day(moment)},{@scale},{@tons.to_fixed(3)}\n"
}

pub fn text(entries: [Entry]) -> Text { entries.map(entry => entry.line()).join("") }

// Every scale logs its true load at this interval, 0.5% high and 0.5% low by turns.
pub fn entries(
  site: Yard,
  truth: [List<Int>],
  interval: Int = 10,
  noise: F64 = 0.005,
) -> List<Entry> {
  var all = List<Entry>()
  for second in 0..truth[0].size by interval {
    gain = if second / interval % 2 == 0 { 1.0 + noise } else { 1.0 - noise }
    for at, belt in site.belts {
      scale = belt.scale else continue
      all.push(Entry { second, scale: scale.name, tons: F64(truth[at][second]) / 1000.0 * gain })
    }
  }

  all
}

// The example yard, running steadily up to the second `last`.
pub fn steady(last: Int) -> List<Entry> {
  site = simulation.example_yard()
  entries(site, truths.steady(site, last))
}

pub fn open(site: Yard, log: Str) -> App { shift_cases.open(site, simulation.read_log(site, log)) }

pub fn append(edit app: App, lines: Str) { shift_cases.add_lines(edit app, lines.lines()) }

pub fn alerts(app: App) -> List<Text> { app.timeline.alerts().map(alert => alert.text) }

// To the nearest t/h.
pub fn saleable(app: App) -> Int? { app.timeline.shown?.latest.saleable()?.round().to_int() }
