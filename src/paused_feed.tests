// The example yard, with exact scales, starts empty at 06:00. Its feed changes, and its belts run
// on.
import ./simulation
import ./timeline { Timeline }
import ./helpers/logs
import ./helpers/screens { alerts, loop_summary, snapshot }

const infeed = 0
const dirt = 1
const dirt_alert = "dirt works out below zero: check the scales around it"

// In seconds from 06:00.
const seven = 3600

// Times are in seconds from 07:00.
data Morning {
  // The feed is 200 t/h, and then so much from each of these times.
  feed: List<(Int, F64)> = [],
  // What the top sieve returns from 07:00. Until then it's a quarter.
  oversize: F64 = 0.25,
  interval: Int = 10,
  s1_gain: F64 = 1.0,
  // S1 reads this fraction high and low by turns.
  s1_wobble: F64 = 0.0,
}

fn Morning.until(self, end: Int) -> Timeline {
  site = simulation.example_yard()
  truth = simulation.run(site, seven + end + 1, (belt, second) => {
    feed = @feed.last_where(change => seven + change.0 <= second).map(change => change.1) else 200.0
    simulation.example_setting(belt, feed, if second < seven { 0.25 } else { @oversize })
  })

  log = logs.chosen(site, seven + end, (belt, second) => {
    if second % @interval != 0 { return none }
    wobble = if second / @interval % 2 == 0 { @s1_wobble } else { -@s1_wobble }
    gain = if belt == infeed { @s1_gain * (1.0 + wobble) } else { 1.0 }
    F64(truth[belt][second]) / 1000.0 * gain
  })

  Timeline.new(site, log)
}

fn dirt_figure(position: Timeline) -> Text? { snapshot(position).latest.flow(dirt)?.to_fixed(1) }

fn is_swelling(position: Timeline) -> Bool { loop_summary(position).contains("SWELLING") }

const paused = Morning { feed: [(5, 0.0), (365, 200.0)], interval: 30 }

test "a pause that begins and ends between readings raises no alert" {
  position = paused.until(30 * each(0..=30))
  expect alerts(position) == [] and not is_swelling(position)
}

test "what works out below zero after a pause is still shown as it is" {
  expect dirt_figure(paused.until(420)) == "-8.6"
}

test "a flow that stays below zero in a steady yard gets the alert" {
  position = Morning { interval: 30, s1_gain: 0.85 }.until(30 * each(0..=30))
  expect dirt_figure(position) == "-10.0" and alerts(position) == [dirt_alert]
}

test "a scale that reads low is found before a pause, and again after it" {
  expect alerts(Morning { ..paused, s1_gain: 0.85 }.until(each(0, 900))) == [dirt_alert]
}

test "a shortfall too large for a pause to explain gets the alert all through it" {
  morning = Morning { feed: [(5, 0.0), (65, 200.0)], interval: each(10, 30), s1_gain: 0.5 }
  expect alerts(morning.until(60 * each(0..=8))) == [dirt_alert]
}

test "a scale's own unsteadiness doesn't pass for a change in the feed" {
  morning = Morning { interval: 30, s1_gain: 0.85, s1_wobble: each(0.08, 0.3) }
  expect alerts(morning.until(0)).has(dirt_alert)
}

const paused_after_more = Morning { feed: [(-360, 240.0), (0, 0.0), (240, 200.0)] }

test "a feed that pauses or slows down after a busy spell isn't swelling" {
  morning = each(paused_after_more, Morning { feed: [(-360, 260.0), (0, 80.0)] })
  position = morning.until(30 * each(0..=30))
  expect not is_swelling(position) and alerts(position) == []
}

test "the loop's tons and share are shown as they are during a pause" {
  position = paused_after_more.until(150)
  expect snapshot(position).latest.saleable()?.to_fixed(1) == "185.1"
  expect loop_summary(position) == "60.4 t/h  34% of its load"
}

test "a sieve that returns more is shown as swelling by 07:04, even if the feed pauses" {
  feed: List<(Int, F64)> = if each(false, true) { [(120, 0.0), (180, 200.0)] } else { [] }
  end = 30 * each(0..=30)
  position = Morning { feed, oversize: 0.4 }.until(end)
  expect alerts(position) == []
  expect end < 240 or loop_summary(position).ends_with("▲ SWELLING from 25%")
}
