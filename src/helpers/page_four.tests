// Reads the shifts' columns back from page 4.
import ../simulation
import ../view { App }
import ./logs { at }
import ./screens { open, screen }
import ./truths

// The example yard, running steadily until 15:00. `gain` is as for `logs.misread`.
pub fn steady_day(gain: fn(Str, Int) -> F64?) -> App {
  site = simulation.example_yard()
  open(site, logs.with_gain(site, truths.steady(site, at(15)), gain))
}

// A shift's rows, from its heading down, with single spaces between words.
pub data Column { rows: List<Text> }

// The shift of the moment that's shown, and the one before.
pub fn columns(edit app: App, keys: Str = "") -> (Column, Column) {
  all = screen(edit app, keys).lines().map(line => line.char_list())
  first = all.find_where(line => line.has('–')) else panic("there's no heading")
  end = all.size - 1 - min(app.timeline.alerts().size, 3)
  (half(all[first..end], 0), half(all[first..end], 40))
}

fn half(lines: [List<Char>], first: Size) -> Column {
  rows = lines.map(line => {
    text = line[min(first, line.size)..min(first + 40, line.size)].map(char => "{char}").join("")
    text.words().list().join(" ")
  })

  Column { rows: rows.filter(row => not row.is_empty()) }
}

// What follows these words on the row that starts with them.
pub fn Column.after(self, words: Str) -> Text {
  @rows.filter_map(row => row.strip_prefix("{words} ")).first() else panic("no {words} in {@rows}")
}

// A figure's tons, and its unknown minutes.
pub fn Column.figure(self, name: Str) -> (Int, Int) {
  (tons, minutes) = match @after(name).words().list() {
    [tons, "t"] => (tons, "0")
    [tons, "t", "+", minutes, "min", "unknown"] => (tons, minutes)
    else => panic("{name} is {@after(name)}")
  }

  (tons.to_int() else panic("tons are whole"), minutes.to_int() else panic("so are minutes"))
}

// Tons may be out by 2.
pub fn Column.check(self, name: Str, tons: Int, unknown_minutes: Int = 0) {
  (shown, minutes) = @figure(name)
  expect (shown - tons).abs() <= 2 and minutes == unknown_minutes
}

pub fn Column.check_lost(self, line: Str, stood: Str, unfed_minutes: Int = 0) {
  expect @after("{line} stood") == stood
  expect @after("{line} ran without feed") == "{unfed_minutes} min"
}

// The rows that name a scale.
pub fn Column.scales(self) -> List<Text> { @rows.filter(row => row.starts_with("S")) }
