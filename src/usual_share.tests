// The description states what share of the crusher's load usually comes back to it.
import ./simulation { example_text, start_second }
import ./timeline { Timeline }
import ./yard_file
import ./helpers/logs
import ./helpers/screens

// The example yard until so many minutes past six. `settings` is given the second, and returns the
// feed and what the top sieve returns.
fn morning(usual: Str, minutes: Int, interval: Int, settings: fn(Int) -> (F64, F64)) -> Timeline {
  site = yard_file.parse("{example_text}{usual}")
  truth = simulation.run(site, 60 * minutes + 1, (belt, second) => {
    (feed, oversize) = settings(second)
    simulation.example_setting(belt, feed, oversize)
  })

  Timeline.new(site, logs.wavering(site, truth, interval))
}

fn summary_at(edit position: Timeline, minute: Int) -> Text {
  position.replay_from(start_second + 60 * minute)
  screens.loop_summary(position)
}

// It returns 20% until 07:00, and that rises evenly to 50% at 12:00.
fn slow_clog(usual: Str) -> Timeline {
  morning(usual, 360, 10, second => (200.0, 0.2 + 0.3 * F64(max(second - 3600, 0)) / 18_000.0))
}

test "a sieve that clogs over five hours is shown as swelling from its usual share" {
  var position = slow_clog("usual crusher 20%")
  for minute in 0..=90 {
    expect not summary_at(edit position, minute).contains("SWELLING")
  }

  for minute in 120..=360 {
    expect summary_at(edit position, minute).ends_with("SWELLING from 20%")
  }

  [tons, "t/h", "50%", ..] = summary_at(edit position, 360).words().list() else panic("it's at 50%")
  expect tons.to_float() is some(flow) and (flow - 177.0).abs() <= 1.0
}

test "without one, it never is" {
  var position = slow_clog("")
  for minute in 0..=360 by 5 {
    expect not summary_at(edit position, minute).contains("SWELLING")
  }
}

fn pausing_feed(second: Int) -> F64 {
  if second % 600 is 120..=239 { 0.0 } else { 200.0 }
}

test "pauses in the feed are no swelling from a usual share" {
  var position = morning("usual crusher 25%", 105, 30, second => (pausing_feed(second), 0.25))
  for minute in 1..=105 {
    expect not summary_at(edit position, minute).contains("SWELLING")
  }
}

test "a clog that's there when the log begins is shown for as long as it lasts" {
  (pauses, interval) = each((false, 10), (false, 30), (true, 30))
  var position = morning("usual crusher 25%", 130, interval, second => {
    (if pauses { pausing_feed(second) } else { 200.0 }, if second < 7200 { 0.45 } else { 0.25 })
  })

  for minute in 15..=120 {
    expect summary_at(edit position, minute).ends_with("SWELLING from 25%")
  }

  expect not summary_at(edit position, 130).contains("SWELLING")
}

test "what a grizzly sends past the crusher counts toward the share, as it does on the screen" {
  site = yard_file.parse("""
    feed rubble
    junction grizzly crusher sieve
    product gravel
    usual crusher 33%
    belt infeed from rubble to grizzly takes 20s scale S1
    belt lumps from grizzly to crusher takes 25s scale S2
    belt bypass from grizzly to sieve takes 20s
    belt crushed from crusher to sieve takes 40s scale S3
    belt oversize from sieve to crusher takes 50s scale S4
    belt sold from sieve to gravel takes 30s scale S5
    """)
  (oversize, summary) = each((0.22, "36% of its load"), (0.24, "39% ▲ SWELLING from 33%"))
  truth = simulation.run(site, 1801, (belt, _) => match belt {
    "infeed" => 200.0
    "lumps" | "bypass" => 0.5
    "crushed" => 1.0
    "oversize" => oversize
    else => 1.0 - oversize
  })

  var position = Timeline.new(site, logs.wavering(site, truth))
  expect summary_at(edit position, 30).ends_with(summary)
}
