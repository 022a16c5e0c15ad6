import random
import time
import ./demo
import ./simulation { start_second }
import ./yard_file
import ./helpers/logs

fn lines_at(minutes: [Int]) -> Text {
  minutes.map(minute => "2027-01-04 06:{minute.zero_pad(2)}:00,S1,200\n").join("")
}

fn timeline_of(text: Str) -> Timeline {
  site = simulation.example_yard()
  Timeline.new(site, simulation.read_log(site, text))
}

fn Timeline.position(self) -> (Int?, Mode) {
  (@shown.map(snapshot => (snapshot.second - start_second) / 60), @mode)
}

fn Timeline.replace_log(edit self, minutes: [Int]) {
  @update_log((edit log) => {
    log = simulation.read_log(simulation.example_yard(), lines_at(minutes))
    true
  })
}

test "stepping skips a gap in the log, and stops at its ends" {
  var timeline = timeline_of(lines_at([0, 1, 40, 41]))
  for (seconds, minute) in [(-60, 40), (-60, 1), (-900, 0), (60, 1), (60, 40)] {
    timeline.step(seconds)
    expect timeline.position() == (minute, :paused)
  }

  timeline.step(60)
  expect timeline.position() == (41, :following)
}

// S1 logs every minute of these hours, which count from 06:00.
fn timeline_of_hours(hours: [Int], zone: Str = "Z") -> Timeline {
  seconds = hours.flat_map(hour => List.filled_by(60, minute => 3600 * hour + 60 * minute))
  timeline_of(seconds.map(second => line_at(second, "S1").replace("Z", zone)).join(""))
}

test "changes of shift are stepped through, as far as the log's ends" {
  var timeline = timeline_of_hours([1, 7, 8, 15, 16])
  for minute in [16 * 60, 8 * 60, 60, 60] {
    timeline.previous_change()
    expect timeline.position() == (minute, :paused)
  }

  for minute in [8 * 60, 16 * 60] {
    timeline.next_change()
    expect timeline.position() == (minute, :paused)
  }

  timeline.next_change()
  expect timeline.position() == (16 * 60 + 59, :following)
}

test "a change of shift that falls in a gap is stepped over" {
  var timeline = timeline_of_hours([6, 9])
  timeline.previous_change()
  expect timeline.position() == (6 * 60 + 59, :paused)
  timeline.next_change()
  expect timeline.position() == (9 * 60, :paused)
}

test "shifts change by the screen's clock" {
  var timeline = timeline_of_hours([7, 8], zone: each("+05:30", "-08:00"))
  timeline.previous_change()
  expect timeline.shown is some(snapshot)
    and "{time.time_of_day(timeline.log.local_time(snapshot.second))}" == "14:00:00"
}

test "a replay runs from the start to the end, and can be paused" {
  var timeline = timeline_of(lines_at([0, 1]))
  for mode in [Mode.replaying, Mode.paused, Mode.replaying] {
    timeline.toggle_replay()
    expect timeline.position() == (0, mode)
  }

  for _ in 0..6 { timeline.advance_replay() }
  expect timeline.position() == (1, :following)
}

test "new readings move the screen on, unless it's paused at a time that's still in the log" {
  var timeline = timeline_of("")
  timeline.step(60)
  expect timeline.position() == (none, :following)
  timeline.replace_log([0, 1])
  expect timeline.position() == (1, :following)
  timeline.rewind()
  timeline.replace_log([0, 1, 2])
  expect timeline.position() == (0, :paused)
  timeline.replace_log([7, 8])
  expect timeline.position() == (8, :following)
}

test "the demo's troubles are each found in their turn" {
  (minute, alert, is_swelling) = each(
    (60, "", false),
    (90, "S6 on fines is stuck at 61.5 t/h, and is set aside", true),
    (135, "S1 on infeed is silent", false),
    (180, "S2 on lumps reads 18% high, and is set aside", true),
  )
  var timeline = timeline_of(demo.log_text())
  timeline.replay_from(start_second + 60 * minute)
  expect timeline.alerts().map(found => found.text).join("\n") == alert
  expect timeline.shown is some(snapshot)
    and (snapshot.loops[0].swollen_from is not none) == is_swelling
}

test "looking back to just after a stop works with a belt that's shorter than the readings' gap" {
  site = yard_file.parse("""
    feed in
    junction j k
    product out
    belt a from in to j takes 60s scale A
    belt b from j to k takes 5s scale B
    belt c from k to out takes 5s scale C
    """)
  log = logs.chosen(site, 700, (belt, second) => {
    if second % 30 != [0, 20, 10][belt] { none } else if second < 600 { 200.0 } else { 0.0 }
  })

  var timeline = Timeline.new(site, log)
  timeline.replay_from(start_second + each(600..640))
  expect timeline.alerts() == []
}

test "one line with tomorrow's date doesn't blank the screen for a day" {
  text = demo.log_text()
  (morning, rest) = text.cut_text("2027-01-04 08:00:00")
  timeline = timeline_of("{morning}2027-01-05 08:00:00,S1,200\n2027-01-04 08:00:00{rest else ""}")
  expect timeline.position() == (180, :following)
  is_same = timeline.shown == timeline_of(text).shown
  expect is_same
}

fn line_at(second: Int, scale: Str) -> Text {
  "{time.format(Moment.from_seconds(start_second + second))},{scale},200\n"
}

const names = ["S1", "S2", "S3"]

fn is_told_of_later_readings(timeline: Timeline) -> Bool {
  timeline.alerts().any(alert => alert.text.starts_with("The log's clock went back"))
}

test "once a clock that was ahead has been put right, the screen keeps up with the logger" {
  var rng = random.new(each(0..60))
  ahead = rng.between(700, [4000, 40 * 3600][rng.below(2)])
  wrong_from = 10 * rng.below(20)
  wrong_until = wrong_from + 10 * rng.between(1, [1, 20][rng.below(2)])
  only = names.get(rng.below(6))
  belts = names.map(name => "belt {name} from in to out takes 5s scale {name}")
  site = yard_file.parse("feed in\nproduct out\n{belts.join("\n")}")
  var timeline = Timeline.new(site, ScaleLog.new(site))
  for second in 0..500 by 10 {
    lines = names.map(scale => {
      is_wrong = wrong_from <= second < wrong_until and (only else scale) == scale
      line_at(second + if is_wrong { ahead } else { 0 }, scale)
    })

    timeline.update_log(
      (edit log) => log.add_lines(lines.join(""), Moment.from_seconds(start_second)) > 0
    )

    // It takes two readings to show that the logger has carried on from the earlier time.
    if second > wrong_until {
      expect timeline.shown?.second == start_second + second and is_told_of_later_readings(timeline)
    }
  }

  // A replay ends there too.
  timeline.toggle_replay()
  for _ in 0..60 {
    if timeline.mode is :replaying { timeline.advance_replay() }
  }

  expect timeline.mode is :following and timeline.shown?.second == start_second + 490
}

test "a log that's sorted by scale, or newest first, still ends at its latest reading" {
  var readings = List<(Int, Str)>()
  for at, scale in names {
    for second in 0..=600 - 300 * at by 10 { readings.push((second, scale)) }
  }

  if each(false, true) { readings.sort() }
  if each(false, true) { readings.reverse() }
  timeline = timeline_of(readings.map(((second, scale)) => line_at(second, scale)).join(""))
  expect timeline.position() == (10, :following) and not is_told_of_later_readings(timeline)
}
