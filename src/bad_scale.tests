// The example yard has one bad scale all morning, while its feed of 200 t/h keeps pausing.
import ./inspection
import ./scale_log { ScaleLog }
import ./simulation { start_second }
import ./stops
import ./timeline { Timeline }
import ./traces { Period }
import ./helpers/logs
import ./helpers/screens { alerts, snapshot }

// In seconds from 06:00.
const seven = 3600
const eight = 7200

// The feed pauses for the last `pause` seconds of every `cycle`. The other scales are exact.
data Morning { scale: Text, gain: F64, cycle: Int = 600, pause: Int = 120, interval: Int = 10 }

fn Morning.log(self) -> ScaleLog {
  site = simulation.example_yard()
  truth = simulation.run(site, eight, (belt, second) => {
    feed = if second % @cycle < @cycle - @pause { 200.0 } else { 0.0 }
    simulation.example_setting(belt, feed, 0.25)
  })

  logs.chosen(site, eight - 1, (belt, second) => {
    if second % @interval != 0 { return none }
    gain = if site.belts[belt].scale?.name == @scale { @gain } else { 1.0 }
    F64(truth[belt][second]) / 1000.0 * gain
  })
}

// Expects just these scales to be named, in every minute from 07:00 to 08:00.
fn Morning.check(self, names: Str) {
  site = simulation.example_yard()
  (line, log) = (site.lines()[0], @log())
  for second in seven..eight by 60 {
    last = start_second + second
    standing = stops.find(site, log, last, 1200, (_, _) => true)
    var named = List<Text>()
    for at, finding in inspection.inspect(site, log, [Period { line, standing, last }]).findings {
      scale = site.belts[at].scale else continue
      if finding is some(found) and found.condition.needs_attention() { named.push(scale.name) }
    }

    expect (second, named.join(" ")) == (second, names)
  }
}

// Nothing tells the two scales in the loop apart.
test "a pause in the middle of the ten minutes doesn't blur what's on the belts at their ends" {
  Morning { scale: "S4", gain: 1.3, cycle: 900, pause: 305 }.check("S3 S4")
  Morning { scale: "S4", gain: 1.3, interval: 15 }.check("S3 S4")
  Morning { scale: "S2", gain: 1.15, interval: 30 }.check("S2")
}

// Nor does anything tell the two products' scales apart.
test "a product's scale that reads 15% high gets the same alert, whether or not the feed pauses" {
  morning = Morning { scale: "S5", gain: 1.15, pause: each(0, 120) }
  var position = Timeline.new(simulation.example_yard(), morning.log())
  first = seven + 900 * each(0..4)
  for second in first..first + 900 by 60 {
    position.replay_from(start_second + second)
    expect alerts(position) == ["S5 or S6 is off, so they're set aside"]
  }
}

test "a bad scale is found beyond an unweighed belt, however the pauses fall" {
  (cycle, pause) = each((600, 120), (607, 125), (310, 64), (900, 305))
  (scale, gain) = each(("S5", 1.15), ("S5", 0.85), ("S6", 1.3))
  Morning { scale, gain, cycle, pause }.check("S5 S6")
}

test "with slow readings, it's found between the pauses" {
  (cycle, pause) = each((600, 120), (600, 125))
  interval = each(15, 30)
  Morning { scale: "S5", gain: 1.15, cycle, pause, interval }.check("S5 S6")

  // Five readings of the loop's 240 t/h are only good to about a third of what S4 carries.
  Morning { scale: "S4", gain: 1.4, cycle, pause, interval }.check("S3 S4")
}

test "pauses alone get no scale named" {
  (cycle, pause) = each((600, 120), (607, 125), (310, 64), (900, 305))
  Morning { scale: "S5", gain: 1.0, cycle, pause, interval: each(10, 15, 30) }.check("")
}

test "a scale that the others outvote is set aside, and saleable is right through the pauses" {
  morning = Morning { scale: "S2", gain: each(0.0, 0.85, 1.15), interval: each(10, 30) }
  morning.check("S2")

  // Two averages make up one cycle, in which the feed runs for eight minutes of ten.
  var position = Timeline.new(simulation.example_yard(), morning.log()), sold = 0.0
  for second in [seven, seven + 300] {
    position.replay_from(start_second + second)
    latest = snapshot(position).latest
    expect latest.scales[1].condition().is_set_aside()
    sold += (latest.saleable() else panic("the products are weighed")) / 2.0
  }

  expect (sold - 144.0).abs() < 0.5
}
