// The logger's clock is put back, and not every scale logs again.
import ./logger { Entry }
import ./shift_cases { at, screen }
import ./simulation

test "the screen follows the clock, and calls the scale that didn't log again silent" {
  site = simulation.example_yard()
  all = logger.steady(at(9))
  ahead = all.filter(entry => entry.second < at(8))
  before = logger.text(ahead.map(entry => Entry { ..entry, second: entry.second + 24 * 3600 }))
  after = logger.text(all[ahead.size..].filter(entry => entry.scale != "S4"))
  is_open = each(false, true)
  var app = logger.open(site, if is_open { before } else { before + after })
  if is_open {
    _ = screen(edit app)
    logger.append(edit app, after)
  }

  expect screen(edit app).contains("2027-01-04 09:00:00 latest") and logger.saleable(app) == 180
  expect logger.alerts(app) == [
    "S4 on oversize is silent",
    "The log's clock went back from 2027-01-05 07:59:50, so figures may be mixed",
  ]
}
