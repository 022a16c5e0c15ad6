// A made-up morning at the yard of examples/yard.txt, for the demo and for tests.
import math { tau }
import random
import time
import ./scale_log { ScaleLog }
import ./yard { Yard }
import ./yard_file

pub const example_text: Str = embed "../examples/yard.txt"

// 06:00 on 4 January 2027.
pub const start_second = 1_799_042_400
const logging_interval = 10

pub fn example_yard() -> Yard {
  yard_file.parse(example_text) catch _ { panic("the example is a valid yard") }
}

// Returns the true rate at which each belt is loaded in each second, in kg/h, from an empty yard.
// `setting` is given a belt's name and the second. For a belt from a feed it returns tons per hour,
// and for any other its share of what leaves its junction. Belts have to take a second or more.
pub fn run(site: Yard, seconds: Size, setting: fn(Str, Int) -> F64) -> List<List<Int>> {
  var loaded = List.filled(site.belts.size, List.filled(seconds, 0.0))
  for second in 0..seconds {
    var arriving = List.filled(site.places.size, 0.0)
    for at, belt in site.belts {
      if second >= belt.travel_seconds {
        arriving[belt.to] += loaded[at][second - belt.travel_seconds]
      }
    }

    for at, belt in site.belts {
      supply = if site.places[belt.from].kind is :feed { 1000.0 } else { arriving[belt.from] }
      loaded[at][second] = supply * setting(belt.name, second)
    }
  }

  loaded.map(rates => rates.map(rate => rate.round().to_int() else panic("settings are finite")))
}

// Every belt stands for so many seconds from `at`, and then carries on from where it was.
pub fn with_stop(truth: [List<Int>], at: Size, seconds: Size) -> List<List<Int>> {
  truth.map(rates => rates[..at] + List.filled(seconds, 0) + rates[at..])
}

// The example yard's setting for a belt, given its feed and the share that the top sieve rejects.
pub fn example_setting(belt: Str, feed: F64, oversize: F64) -> F64 {
  match belt {
    "infeed" => feed
    "dirt" => 0.1
    "lumps" => 0.9
    "crushed" => 1.0
    "oversize" => oversize
    "through" => 1.0 - oversize
    "coarse" => 0.65
    "fines" => 0.35
    else => panic("the example has no other belts")
  }
}

// About 200 t/h, which rises and falls as the loader fills the hopper.
pub fn surging_feed(second: Int) -> F64 {
  200.0 + 22.0 * (tau * F64(second) / 97.0).sin() + 14.0 * (tau * F64(second) / 1130.0).sin()
}

// Writes the log of scales that are each a little out of true, with 2% noise. `fault` is given a
// scale's name, the second and its reading in t/h, and returns what's logged, if anything.
pub fn write_log(
  site: Yard,
  truth: [List<Int>],
  seed: Int,
  fault: fn(Str, Int, F64) -> F64?,
) -> Text {
  var rng = random.new(seed), text = "time,scale,t/h\n"
  calibration = site.belts.map(_ => rng.float() - 0.5)
  for second in 0..truth[0].size by logging_interval {
    moment = Moment.from_seconds(start_second + second)
    for at, belt in site.belts {
      scale = belt.scale else continue
      gain = 1.0 + calibration[at] * scale.tolerance + 0.02 * rng.normal()
      reading = fault(scale.name, second, F64(truth[at][second]) / 1000.0 * gain) else continue
      text.add(
        "{time.date(moment)} {time.time_of_day(moment)},{scale.name},{reading.to_fixed(1)}\n"
      )
    }
  }

  text
}

pub fn read_log(site: Yard, text: Str) -> ScaleLog {
  var log = ScaleLog.new(site)
  _ = log.add_lines(text, Moment.from_seconds(start_second))
  log
}
