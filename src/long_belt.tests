// The example yard, with belts that take a long time.
import ./logger { Entry }
import ./shift_cases { at, columns }
import ./simulation { start_second }
import ./yard { Yard }
import ./yard_file

fn with_through(travel: Str) -> Yard {
  yard_file.parse(simulation.example_text.replace("takes 12s", "takes {travel}"))
}

// From the second `start`, one scale reads so many times its load.
fn misread(entries: [Entry], scale: Str, start: Int, gain: F64) -> List<Entry> {
  entries.map(entry => {
    is_wrong = entry.scale == scale and entry.second >= start
    Entry { ..entry, tons: if is_wrong { gain * entry.tons } else { entry.tons } }
  })
}

test "a dead scale is found beyond a long unweighed belt" {
  (travel, found_by, true_tons) = each(("11m", at(10, 25), 1401), ("30m", at(10, 45), 1344))
  site = with_through(travel)
  entries = misread(logger.entries(site, shift_cases.steady(site, at(15))), "S5", at(10), 0.0)
  var app = logger.open(site, logger.text(entries))
  (tons, unknown_minutes) = columns(edit app).1.figure("saleable")
  expect true_tons - 15 - 3 * unknown_minutes <= tons <= true_tons + 15

  for second in found_by..=at(15) by 60 {
    app.timeline.replay_from(start_second + second)
    expect (second, logger.alerts(app)) == (second, ["S5 or S6 is far off, so they're set aside"])
    expect (second, logger.saleable(app)) == (second, 180)
  }
}

test "pauses that travel along it get no scale named" {
  site = with_through(each("11m", "30m"))
  truth = simulation.run(site, at(9) + 1, (belt, second) => {
    simulation.example_setting(belt, if second % 600 is 120..=239 { 0.0 } else { 200.0 }, 0.25)
  })

  var app = logger.open(site, logger.text(logger.entries(site, truth)))
  for second in at(6, 1)..=at(9) by 60 {
    app.timeline.replay_from(start_second + second)
    expect (second, logger.alerts(app)) == (second, [])
  }
}
