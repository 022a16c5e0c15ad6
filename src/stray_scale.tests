// The log has lines from a scale that's on no belt.
import ./logger
import ./shift_cases { at, screen }
import ./simulation

const named = "In the log, but on no belt: S9"

test "a later line from a scale that's on no belt doesn't move the screen" {
  (stray, after) =
    each(("2027-01-05 08:00:00,S9,10\n", at(7, 30)), ("2027-01-04 09:05:10,S9,200\n", at(9)))
  all = logger.steady(at(9))
  cut = all.partition_point(entry => entry.second <= after)
  var app = logger.open(
    simulation.example_yard(),
    logger.text(all[..cut]) + stray + logger.text(all[cut..]),
  )
  expect screen(edit app).contains("2027-01-04 09:00:00 latest")
  expect logger.saleable(app) == 180 and logger.alerts(app) == [named]
}

test "a log with nothing else still names it" {
  var app = logger.open(simulation.example_yard(), "2027-01-05 08:00:00,S9,10\n")
  expect screen(edit app).contains(named)
}
