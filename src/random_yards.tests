// Runs made-up yards of every shape from their descriptions to the screen.
import random
import extra/term_ui as ui
import ./simulation
import ./timeline { Timeline }
import ./view { App, Page }
import ./yard { Yard }
import ./yard_file

// A chain of junctions, with extra feeds, bypasses, return belts and piles anywhere along it.
fn random_yard(edit rng: random.Rng) -> Yard {
  count = rng.between(1, 5)
  junctions = List.filled_by(count, at => "j{at}")
  var ends: List<(Text, Text)> = [("in", "j0"), (junctions[count - 1], "out"), ("j0", "tip")]
  for at in 1..count { ends.push((junctions[at - 1], junctions[at])) }
  for _ in 0..rng.below(6) {
    from = junctions.get(rng.below(count + 1)) else "in"
    to = junctions.get(rng.below(count + 1)) else "out"
    ends.push((from, to))
  }

  var text = "feed in\nproduct out\nwaste tip\njunction {junctions.join(" ")}\n"
  for at, (from, to) in ends {
    scale = if at == 0 or rng.chance(0.65) { "scale S{at}" } else { "" }
    text.add("belt b{at} from {from} to {to} takes {rng.between(1, 90)}s {scale}\n")
  }

  yard_file.parse(text)
}

// Each junction splits its load evenly, and the feed stops for five minutes.
fn true_rates(site: Yard, seconds: Size, stop: Int) -> List<List<Int>> {
  simulation.run(site, seconds, (name, second) => {
    belt = site.belts.first_where(each => each.name == name) else panic("it's one of the belts")
    if site.places[belt.from].kind is :junction {
      return 1.0 / F64(site.belts.count(other => other.from == belt.from))
    }

    if stop <= second < stop + 300 { 0.0 } else { simulation.surging_feed(second) }
  })
}

fn check_yard(seed: Int) {
  var rng = random.new(seed)
  site = random_yard(edit rng)
  truth = true_rates(site, rng.between(1, 2000), rng.below(3000))
  log = simulation.read_log(simulation.write_log(site, truth, seed, (_, _, tons) => tons))
  var app = App { timeline: Timeline.new(site, log) }
  expect app.timeline.alerts() == []

  latest = app.timeline.shown?.latest else panic("the log has readings")
  end = latest.settled_at - simulation.start_second + 1
  peak = F64(truth.filter_map(rates => rates.max()).max() else 0) / 1000.0
  for belt, rates in truth {
    flow = latest.flow(belt) else continue
    seconds = latest.current.seconds
    actual = F64(rates[end - seconds..end].sum()) / F64(seconds) / 1000.0

    // Scales are good to 2%, and a start or a stop can fall anywhere in the 10 s between readings.
    expect (flow - actual).abs() <= (0.02 + 5.0 / F64(seconds)) * peak
  }

  for page in Page.all {
    app.page = page
    var session = ui.Session.new((80, 60))
    frame = session.render((edit provider) => with ui.View = edit provider { view.show(edit app) })
    expect page is not :flow or site.belts.all(belt => frame.text().contains(" {belt.name} "))
  }
}

test "with good scales, every flow that's shown is near the truth, and there are no alerts" {
  check_yard(each(0..120))
}

test "short logs and lone pulses raise no false alerts" { check_yard(each(18, 121, 175, 302)) }
