// What has to hold of any yard whose scales are all good.
import ../simulation
import ../timeline { Timeline }
import ../yard { Yard }

// Logs these true rates, and expects no alert, and every flow that's shown to be near the truth.
// `edges` is how many starts and stops can add to one average's error.
pub fn check(site: Yard, truth: [List<Int>], seed: Int, edges: Int) -> Timeline {
  log = simulation.read_log(site, simulation.write_log(site, truth, seed, (_, _, tons) => tons))
  position = Timeline.new(site, log)
  expect position.alerts() == []

  latest = position.shown?.latest else panic("the log has readings")
  end = latest.settled_at - simulation.start_second + 1
  peak = F64(truth.filter_map(rates => rates.max()).max() else 0) / 1000.0
  for belt, rates in truth {
    flow = latest.flow(belt) else continue
    seconds = latest.current.seconds
    actual = F64(rates[end - seconds..end].sum()) / F64(seconds) / 1000.0

    // Scales are good to 2%, and a start or a stop can fall anywhere in the 10 s between readings.
    expect (flow - actual).abs() <= (0.02 + 5.0 * F64(edges) / F64(seconds)) * peak
  }

  position
}
