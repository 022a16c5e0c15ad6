// Logs whose every reading a test chooses.
import time
import ./scale_log { ScaleLog }
import ./simulation { start_second }
import ./yard { Yard }

// `reading` is given a belt that has a scale, and each second up to `last`. It returns what's
// logged then in t/h, if anything.
pub fn log_of(site: Yard, last: Size, reading: fn(Size, Int) -> F64?) -> ScaleLog {
  var text = ""
  for second in 0..=last {
    for at, belt in site.belts {
      scale = belt.scale else continue
      tons = reading(at, second) else continue
      moment = Moment.from_seconds(start_second + second)
      text.add("{time.date(moment)} {time.time_of_day(moment)},{scale.name},{tons.to_fixed(1)}\n")
    }
  }

  simulation.read_log(text)
}
