// The example yard, with exact scales, starts empty at 06:00. Its feed changes, and its belts run
// on.
import ./scales
import ./simulation
import ./timeline { Snapshot, Timeline }

const infeed = 0
const dirt = 1
const dirt_alert = "dirt works out below zero: check the scales around it"

// In seconds from 06:00.
const seven = 3600

// Times are in seconds from 07:00.
data Morning {
  // The feed is 200 t/h, and then so much from each of these times.
  feed: List<(Int, F64)> = [],
  interval: Int = 10,
  s1_gain: F64 = 1.0,
}

fn Morning.until(self, end: Int) -> Timeline {
  site = simulation.example_yard()
  truth = simulation.run(site, seven + end + 1, (belt, second) => {
    feed = @feed.last_where(change => seven + change.0 <= second).map(change => change.1) else 200.0
    simulation.example_setting(belt, feed, 0.25)
  })

  log = scales.log_of(site, seven + end, (belt, second) => {
    if second % @interval != 0 { return none }
    F64(truth[belt][second]) / 1000.0 * (if belt == infeed { @s1_gain } else { 1.0 })
  })

  Timeline.new(site, log)
}

fn snapshot(position: Timeline) -> Snapshot { position.shown else panic("the log has readings") }
fn alerts(position: Timeline) -> List<Text> { position.alerts().map(alert => alert.text) }
fn dirt_figure(position: Timeline) -> Text? { snapshot(position).latest.flow(dirt)?.to_fixed(1) }

const paused = Morning { feed: [(5, 0.0), (365, 200.0)], interval: 30 }

test "a pause that begins and ends between readings raises no alert" {
  expect alerts(paused.until(30 * each(0..=30))) == []
}

test "what works out below zero after a pause is still shown as it is" {
  expect dirt_figure(paused.until(420)) == "-8.6"
}

test "a flow that stays below zero in a steady yard gets the alert" {
  position = Morning { interval: 30, s1_gain: 0.85 }.until(30 * each(0..=30))
  expect dirt_figure(position) == "-10.0" and alerts(position) == [dirt_alert]
}

test "a scale that reads low is found before a pause, and again after it" {
  expect alerts(Morning { ..paused, s1_gain: 0.85 }.until(each(0, 900))) == [dirt_alert]
}
