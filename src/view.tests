// A Session runs the view with no terminal.
import ./demo
import ./simulation
import ./yard { Yard }
import ./yard_file
import ./helpers/logs
import ./helpers/screens
import ./helpers/yards

const left = "\x1b[D"
const right = "\x1b[C"

fn app_with(log: Str) -> App { screens.open_text(simulation.example_yard(), log, :flow) }

fn render(edit session: ui.Session, edit app: App) -> Text {
  session.render((edit provider) => with ui.View = edit provider { show(edit app) }).text()
}

// The screen after these keys are typed at the end of the demo's log.
fn screen_after(keys: Str) -> Text {
  var app = app_with(demo.log_text())
  screens.screen(edit app, keys)
}

test "the screen shows production, the swelling loop and the scale that needs attention" {
  screen = screen_after("")
  expect screen.contains("Saleable") and screen.contains("Going around crusher again")
  expect screen.contains("SWELLING from 23%") and screen.contains("✗ S2 on lumps reads 18% high")
}

test "keys move through the log" {
  (keys, title) = each(
    ("", "2027-01-04 09:00:00 latest"),
    (left, "08:59:00 paused"),
    ("[[]", "08:45:00 paused"),
    ("\{", "06:00:00 paused"),
    ("3b}", "09:00:00 latest"),
    ("b", "06:00:00 paused"),
    ("bl", "09:00:00 latest"),
    (right, "09:00:00 latest"),
    ("[ ", "08:45:00 replay"),
  )
  expect screen_after(keys).contains(title)
}

test "each junction's sheet shows the same total in and out" {
  totals = screen_after(each("2", "[[[[[2")).lines().filter_map(line => {
    words = line.words().list()
    if words is ["in" | "out", total, "=", ..] { total.to_float() } else { none }
  })

  expect totals.size == 8 and totals.chunks(2).all(pair => pair[0] == pair[1])
}

test "the scales' page shows when a scale went wrong" {
  expect screen_after("3").contains("✗✗  reads 18% high, and is set aside")
  expect screen_after("3").contains("✓✓✓✓✓✓  agrees with the others")
}

// The rows of the screen at 07:15 that say "unchecked", after a steady morning with good scales.
fn unchecked_rows(site: Yard, setting: fn(Str) -> F64) -> List<Text> {
  truth = simulation.run(site, 4501, (belt, _) => setting(belt))
  var app = screens.open(site, logs.wavering(site, truth), :flow)
  expect app.timeline.alerts() == []
  screens.screen(edit app)
    .lines()
    .filter(line => line.contains("unchecked"))
    .map(line => line.trim_end())
}

test "the diagram says which scale can't be checked, and makes room for a longer name" {
  name = each("S1", "feed-scale")
  rows = unchecked_rows(
    yard_file.parse(simulation.example_text.replace("S1", name)),
    belt => simulation.example_setting(belt, 200.0, 0.25),
  )
  expect rows.size == 1 and rows[0].ends_with("{name} reads 200.0 unchecked")
}

test "none of the gravel yard's scales can be checked" {
  rows = unchecked_rows(yards.gravel(), belt => yards.gravel_setting(belt, 200.0))
  expect rows.size == 3 and ["S1", "S2", "S3"].all(name => rows.any(row => row.contains(name)))
}

test "alerts that don't fit are on the scales' page, with nothing that a terminal would obey" {
  var app = app_with("2027-01-04 06:00:00,S1,1\n2027-01-04 06:00:00,S9\x1b[2J,1\n")
  var session = ui.Session.new((80, 24))
  expect render(edit session, edit app).contains("and 4 more: press 3")
  session.send_keys("3")
  screen = render(edit session, edit app)
  expect screen.contains("In the log, but on no belt: S9") and not screen.contains("\x1b")
}

test "help can be shown, and a page that doesn't fit scrolls" {
  expect screen_after("?").contains("replay or pause")
  expect screen_after("?").contains("4  each shift's tons and lost time")
  expect screen_after("?").contains("\{ }    a change of shift")
  var app = app_with(demo.log_text()), session = ui.Session.new((80, 14))
  expect not render(edit session, edit app).contains("fines")
  session.send_keys("21" + "\x1b[B".repeat(12))
  expect render(edit session, edit app).contains("fines")
}

test "an empty log says what it should hold" {
  var app = app_with(""), session = ui.Session.new((80, 24))
  session.send_keys(" b[]\{}l4")
  expect render(edit session, edit app).contains("no readings yet")
}

test "a screen of any size can be drawn" {
  var app = app_with(demo.log_text())
  app.page = each(Page.all)
  for columns in [0, 1, 7, 40, 80, 300] {
    for rows in [0, 1, 6, 24, 90] {
      var session = ui.Session.new((columns, rows))
      expect render(edit session, edit app).lines().size <= rows
    }
  }
}
