// Logs as a logger writes them, line by line, and what the screen makes of them.
import ./shift_cases
import ./simulation
import ./view { App }
import ./yard { Yard }

pub fn open(site: Yard, log: Str) -> App { shift_cases.open(site, simulation.read_log(site, log)) }

pub fn append(edit app: App, lines: Str) { shift_cases.add_lines(edit app, lines.lines()) }

pub fn alerts(app: App) -> List<Text> { app.timeline.alerts().map(alert => alert.text) }

// To the nearest t/h.
pub fn saleable(app: App) -> Int? { app.timeline.shown?.latest.saleable()?.round().to_int() }
