// A scale goes wrong, or is mended, partway through the morning.
import ./simulation { start_second }
import ./timeline { Timeline }
import ./helpers/logs
import ./helpers/screens { alerts }

// In seconds from 06:00.
const half_past_seven = 5400

test "when S3 starts to read high while the feed keeps pausing, no other is named without it" {
  site = simulation.example_yard()
  truth = simulation.run(site, half_past_seven + 901, (belt, second) => {
    simulation.example_setting(belt, if second % 600 is 120..=239 { 0.0 } else { 200.0 }, 0.25)
  })

  log = logs.with_gain(site, truth, (scale, second) => {
    if scale == "S3" and second >= half_past_seven { 1.15 } else { 1.0 }
  }, interval: each(10, 30))

  var position = Timeline.new(site, log)
  for minute in 0..=15 {
    position.replay_from(start_second + half_past_seven + 60 * minute)
    texts = alerts(position)
    expect (minute, texts.filter(text => not text.contains("S3"))) == (minute, [])
    expect minute < 8 or not texts.is_empty()
  }
}
