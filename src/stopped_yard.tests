// The example yard, with exact scales, stops at 07:00 with its belts loaded.
import ./junction_page
import ./simulation { start_second }
import ./timeline { Snapshot, Timeline }
import ./helpers/logs { Record }
import ./helpers/screens { alerts, snapshot }

// Each belt's flow while the yard runs, in t/h.
const running = [200.0, 20.0, 180.0, 240.0, 60.0, 180.0, 117.0, 63.0]
const lumps = 2
const crushed = 3
const oversize = 4

// In seconds from 06:00.
const half_past_six = 1800
const seven = 3600

// The log ends so many minutes past seven. `logged` is given a scale, its belt and the second. Each
// belt's readings come `lag` seconds before those of the one above it, within their 10 s.
fn timeline_at(minute: Int, logged: fn(Str, Size, Int) -> F64?, lag: Int = 0) -> Timeline {
  site = simulation.example_yard()
  ticks = logs.chosen_records(site, seven + 60 * minute, (belt, tick) => {
    if tick % 10 != 0 { return none }
    logged(try site.belts[belt].scale?.name, belt, tick - lag * belt % 10)
  })

  Timeline.new(site, logs.in_tenths(site, ticks.map(record => {
    belt = site.belts.find_where(each => each.scale?.name == record.scale) else panic("it logged")
    Record { ..record, second: record.second - lag * belt % 10 }
  })))
}

data Stop { minutes: Int }

fn Stop.share(self, second: Int) -> F64 {
  if seven <= second < seven + 60 * @minutes { 0.0 } else { 1.0 }
}

// The scales named in `silent` log nothing from 06:30.
fn Stop.timeline(self, minute: Int, silent: Str = "") -> Timeline {
  timeline_at(minute, (scale, belt, second) => {
    if second >= half_past_six and silent.contains(scale) { return none }
    running[belt] * @share(second)
  })
}

// Whether a figure is within `slack` of the true average of something that runs at `tons`.
fn Stop.is_right(self, seen: Snapshot, figure: F64?, tons: F64, slack: F64 = 8.0) -> Bool {
  seconds = seen.latest.current.seconds
  last = seen.latest.settled_at - start_second
  moved = List.filled_by(seconds, age => @share(last - age)).sum()
  figure is some(known) and (known - tons * moved / F64(seconds)).abs() <= slack
}

fn check_figures(stop: Stop, position: Timeline) {
  seen = snapshot(position)
  expect stop.is_right(seen, seen.latest.saleable(), 180.0)
  for belt, tons in running { expect stop.is_right(seen, seen.latest.flow(belt), tons) }
  expect seen.loops.all(each => each.swollen_from is none)

  totals = junction_page.rows(position.site, seen).filter_map(row => {
    if row[0].text.trim() is "in" | "out" { row[1].text.trim().to_float() } else { none }
  })

  expect totals.size == 8 and totals.chunks(2).all(pair => pair[0] == pair[1])
}

fn check_good_scales(stop: Stop, minute: Int) {
  position = stop.timeline(minute)
  expect alerts(position) == []
  check_figures(stop, position)

  latest = snapshot(position).latest
  expect latest.current.seconds == 300 and latest.settled_at == start_second + seven + 60 * minute
}

test "a stop of four minutes raises no alert, and lowers the averages" {
  check_good_scales(Stop { minutes: 4 }, each(0..=18))
}

test "so does a stop of half an hour" { check_good_scales(Stop { minutes: 30 }, each(0..=45)) }

test "well into a stop, everything shows nothing" {
  latest = snapshot(Stop { minutes: 30 }.timeline(15)).latest
  expect latest.saleable() == 0.0 and every belt in 0..running.size { latest.flow(belt) == 0.0 }
}

test "a belt with a silent scale is deduced across a stop" {
  stop = Stop { minutes: 4 }
  position = stop.timeline(each(3, 8), silent: "S5")
  expect alerts(position) == ["S5 on coarse is silent"]
  check_figures(stop, position)
}

test "a scale that reads high is still found after a stop" {
  stop = Stop { minutes: 4 }
  position = timeline_at(each(8, 11), (_, belt, second) => {
    (if belt == lumps { 234.0 } else { running[belt] }) * stop.share(second)
  })

  expect alerts(position) == ["S2 on lumps reads 30% high, and is set aside"]
  check_figures(stop, position)
}

test "a loop with no working scale is unknown across a stop" {
  stop = Stop { minutes: 4 }
  position = stop.timeline(8, silent: "S3 S4")
  expect alerts(position) == ["S3 on crushed is silent", "S4 on oversize is silent"]

  seen = snapshot(position)
  expect seen.latest.flow(crushed) is none and seen.latest.flow(oversize) is none
  expect stop.is_right(seen, seen.latest.saleable(), 180.0)
}

test "a stop makes nothing known that the working scales don't determine" {
  (silent, unknown) = each(
    ("S1", "infeed dirt"),
    ("S3 S4", "crushed oversize"),
    ("S5 S6", "coarse fines"),
    ("S3 S4 S5 S6", "crushed oversize through coarse fines"),
  )
  position = Stop { minutes: 30 }.timeline(each(0, 1, 15, 30, 31), silent)
  latest = snapshot(position).latest
  for at, belt in position.site.belts {
    expect (latest.flow(at) is none) == unknown.words().has(belt.name)
  }

  expect (latest.saleable() is none) == unknown.contains("through")
}

test "a bad scale is remembered through a long stop" {
  stop = Stop { minutes: 150 }
  position = timeline_at(each(0, 1, 20, 149, 150, 151, 155), (_, belt, second) => {
    (if belt == lumps { 234.0 } else { running[belt] }) * stop.share(second)
  })

  expect alerts(position) == ["S2 on lumps reads 30% high, and is set aside"]
  check_figures(stop, position)
}

test "a scale that doesn't fall with the others is the one that's blamed" {
  stop = Stop { minutes: 4 }
  position = timeline_at(each(1, 3, 5, 8), (_, belt, second) => {
    if belt == crushed { 240.0 } else { running[belt] * stop.share(second) }
  })

  expect alerts(position) == ["S3 on crushed read 240.0 t/h in a stop, and is set aside"]
  check_figures(stop, position)
}

test "a knock on one scale during a stop is nothing" {
  stop = Stop { minutes: 30 }
  position = timeline_at(each(10, 11, 15, 32), (_, belt, second) => {
    if belt == lumps and second - seven is 600..=620 {
      90.0
    } else {
      running[belt] * stop.share(second)
    }
  })

  expect alerts(position) == []
  check_figures(stop, position)
}

test "a scale can go silent, and come back, while the yard stands" {
  stop = Stop { minutes: 30 }
  (from, to, minute) = each((5, 20, 10), (5, 20, 25), (5, 20, 32), (-30, 20, 25), (5, 99, 32))
  position = timeline_at(minute, (scale, belt, second) => {
    if scale == "S1" and seven + 60 * from <= second < seven + 60 * to { return none }
    running[belt] * stop.share(second)
  })

  is_silent = minute < to
  expect alerts(position) == if is_silent { ["S1 on infeed is silent"] } else { List<Text>() }
  expect (snapshot(position).latest.flow(0) is none) == is_silent
}

test "the scales needn't log at the same moments" {
  stop = Stop { minutes: 4 }
  lag = each(1, 3, 7)
  position = timeline_at(each(0..=10), (_, belt, second) => running[belt] * stop.share(second), lag)
  expect alerts(position) == []
  check_figures(stop, position)
}

test "two scales that go silent as the yard stops don't hide the stop" {
  stop = Stop { minutes: 4 }
  position = timeline_at(each(2, 3, 8), (scale, belt, second) => {
    if scale is "S3" | "S4" and second >= seven { none } else { running[belt] * stop.share(second) }
  })

  expect alerts(position) == ["S3 on crushed is silent", "S4 on oversize is silent"]
  seen = snapshot(position)
  expect stop.is_right(seen, seen.latest.flow(1), running[1])
}

test "a log may begin, or have a gap, while the yard stands" {
  stop = Stop { minutes: 30 }
  (from, to) = each((-60, 10), (-60, 29), (5, 7), (5, 25), (5, 30))
  minute = each(29, 30, 31, 32, 34, 36, 41)
  position = timeline_at(minute, (_, belt, second) => {
    if seven + 60 * from <= second < seven + 60 * to {
      none
    } else {
      running[belt] * stop.share(second)
    }
  })

  // Nothing is known of what was on the belts when the log began again.
  expect alerts(position) == []
  seen = snapshot(position)
  for belt, tons in running {
    // The restart can only be placed to within 5 s, and the average may be of a single minute.
    slack = 0.01 + tons * 5.0 / F64(seen.latest.current.seconds)
    flow = seen.latest.flow(belt)
    expect stop.is_right(seen, flow, tons, slack) or (flow is none and minute < 32)
  }
}

test "what stood on the belts is neither lost nor counted twice" {
  stop = Stop { minutes: each(4, 30) }
  minutes = snapshot(stop.timeline(45)).minutes.last_items(50)
  for belt, tons in running {
    carried = 1000.0 * tons * 60.0 * F64(minutes.size - stop.minutes)
    expect F64(minutes.sum(minute => minute.entries[belt].loaded else 0)) == carried
    expect F64(minutes.sum(minute => minute.entries[belt].delivered else 0)) == carried
  }
}

test "one scale that drops to zero is no stop" {
  position = timeline_at(10, (_, belt, second) => {
    if belt == lumps and second >= seven { 0.0 } else { running[belt] }
  })

  expect alerts(position) == ["S2 on lumps reads 100% low, and is set aside"]
  expect snapshot(position).latest.saleable() == 180.0
}

// Saleable and then each belt, when only the feed stops for so many minutes.
fn figures_without_feed(minutes: Int, minute: Int) -> Text {
  warm_up = 1800
  truth = simulation.run(
    simulation.example_yard(),
    warm_up + seven + 60 * minute + 1,
    (belt, at) => {
      simulation.example_setting(belt, 200.0 * Stop { minutes }.share(at - warm_up), 0.25)
    },
  )

  position = timeline_at(minute, (_, belt, second) => F64(truth[belt][warm_up + second]) / 1000.0)
  expect alerts(position) == []
  latest = snapshot(position).latest
  figures = [latest.saleable()] + List.filled_by(running.size, belt => latest.flow(belt))
  figures.map(tons => tons?.to_fixed(2) else "unknown").join(" ")
}

// A yard that runs empty isn't standing: these are the figures with no time taken out.
test figures_without_feed {
  4, 1   => "179.94 156.33 15.87 153.79 229.06 60.26 179.94 116.96 62.98"
  4, 3   => "141.50 76.33 7.82 81.85 151.17 46.06 136.03 91.97 49.53"
  4, 5   => "75.62 43.67 4.10 35.90 69.63 23.02 68.56 49.16 26.47"
  4, 8   => "77.55 163.67 16.08 134.25 138.47 26.91 82.55 50.41 27.14"
  20, 8  => "7.01 0.00 0.05 -0.05 4.47 1.83 5.27 4.57 2.44"
  20, 22 => "11.28 83.67 8.38 61.95 46.47 4.59 16.68 7.36 3.92"
}

test "a stop is seen by a logger that writes twice a second" {
  // It stops and starts between the two readings of a second.
  stop = Stop { minutes: 4 }
  site = simulation.example_yard()
  records = logs.chosen_records(site, seven + 60 * each(1, 3, 6), (belt, second) => {
    if second < half_past_six { none } else { running[belt] }
  })

  twice = records.chunks_by(record => record.second).flat_map(together => {
    second = together[0].second
    [(".0", stop.share(second - 1)), (".5", stop.share(second))].flat_map(((fraction, share)) => {
      together.map(record => Record { ..record, fraction, tons: record.tons * share })
    })
  })

  position = Timeline.new(site, logs.in_tenths(site, twice))
  expect alerts(position) == []
  check_figures(stop, position)
}
