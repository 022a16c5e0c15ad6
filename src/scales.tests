// Logs whose every reading a test chooses.
import time
import ./scale_log { ScaleLog }
import ./simulation { start_second }
import ./yard { Yard }

// `reading` is given a belt that has a scale, and each second up to `last`. It returns what's
// logged then in t/h, if anything.
pub fn log_of(site: Yard, last: Size, reading: fn(Size, Int) -> F64?) -> ScaleLog {
  var text = ""
  for second in 0..=last {
    for at, belt in site.belts {
      scale = belt.scale else continue
      tons = reading(at, second) else continue
      moment = Moment.from_seconds(start_second + second)
      text.add("{time.date(moment)} {time.time_of_day(moment)},{scale.name},{tons.to_fixed(1)}\n")
    }
  }

  var log = ScaleLog.new(site)
  _ = log.add_lines(text, Moment.from_seconds(start_second + last))
  log
}

// Every scale logs its true load at this interval, 0.5% high and 0.5% low by turns. `gain` is given
// a scale's name and the second, and returns what to multiply that by.
pub fn wavering_log(
  site: Yard,
  truth: [List<Int>],
  interval: Int,
  gain: fn(Str, Int) -> F64,
) -> ScaleLog {
  log_of(site, truth[0].size - 1, (belt, second) => {
    if second % interval != 0 { return none }
    waver = if second / interval % 2 == 0 { 1.005 } else { 0.995 }
    F64(truth[belt][second]) / 1000.0 * waver * gain(try site.belts[belt].scale?.name, second)
  })
}
