// Runs made-up yards of every shape from their descriptions to the screen.
import random
import extra/term_ui as ui
import ./report { Report }
import ./simulation
import ./stops
import ./timeline { Timeline }
import ./view { App, Page }
import ./helpers/good_scales
import ./helpers/screens { snapshot }
import ./helpers/truths
import ./helpers/yards

fn check_yard(seed: Int) {
  var rng = random.new(seed)
  site = yards.drawn(edit rng)
  truth = truths.with_pause(site, rng.between(1, 2000), rng.below(3000))
  var app = App { timeline: good_scales.check(site, truth, seed, 1) }
  for page in Page.all {
    app.page = page
    var session = ui.Session.new((80, 60))
    frame = session.render((edit provider) => with ui.View = edit provider { view.show(edit app) })
    expect page is not :flow or site.belts.all(belt => frame.text().contains(" {belt.name} "))
  }
}

test "with good scales, every flow that's shown is near the truth, and there are no alerts" {
  check_yard(each(0..120))
}

// The claims say what the flows make known, and this checks that the report passes it all on.
test "every weighed belt has a figure, and saleable is near the truth whatever is unknown" {
  var totals_alone = 0
  for seed in 0..150 {
    var rng = random.new(seed)
    site = yards.drawn(edit rng)
    truth = truths.with_pause(site, 1500, rng.below(3000))
    latest = snapshot(good_scales.check(site, truth, seed, 1)).latest
    end = latest.settled_at - simulation.start_second + 1
    var sold = 0, is_split_known = true
    for at, belt in site.belts {
      expect belt.scale is none or latest.flow(at) is not none
      if not site.is_saleable(belt) { continue }
      sold += truth[at][end - latest.current.seconds..end].sum()
      if latest.flow(at) is none { is_split_known = false }
    }

    expect latest.saleable() is not none or not is_split_known
    saleable = latest.saleable() else continue
    seconds = F64(latest.current.seconds)
    peak = F64(truth.filter_map(rates => rates.max()).max() else 0)
    expect (1000.0 * saleable - F64(sold) / seconds).abs() <= (0.02 + 5.0 / seconds) * peak
    if not is_split_known { totals_alone += 1 }
  }

  expect totals_alone > 0
}

test "short logs and lone pulses raise no false alerts" { check_yard(each(18, 121, 175, 302)) }

// The scales' noise on empty belts, and a thin stream that fades as it goes around, have both
// passed for a load that was standing.
test "a yard that runs empty and fills again is never taken to be standing" {
  var rng = random.new(each(0..300))
  is_example = rng.chance(0.5)
  site = if is_example { simulation.example_yard() } else { yards.drawn(edit rng) }
  pause = rng.between(200, 900)
  oversize = rng.float().powi(3)
  truth = if is_example {
    simulation.run(site, 1500, (belt, second) => {
      feed = if pause <= second < pause + 500 { 0.0 } else { simulation.surging_feed(second) }
      simulation.example_setting(belt, feed, oversize)
    })
  } else {
    truths.with_pause(site, 1500, pause)
  }

  log = simulation.read_log(site, simulation.write_log(site, truth, 1, (_, second, tons) => {
    if is_example and second % 30 != 0 { none } else { tons + 0.2 * rng.normal() }
  }))

  expect stops.find(site, log, simulation.start_second + 1499, 1500, (_, _) => true).spans == []
}

fn check_stops(seed: Int) {
  var rng = random.new(seed)
  site = yards.drawn_to_show_stops(edit rng)

  // The log ends in the last stop or within ten minutes of it. Each stop is a quarter of a minute
  // to two hours long, and the later ones may follow a mere jog of the belts.
  moving = truths.with_pause(site, 3000, 3000)
  var truth = copy moving, at = rng.between(900, 1500), end = 0
  count = rng.between(1, 3)
  for _ in 0..count {
    length = rng.between(15, [60, 600, 7200][rng.below(3)])
    truth = simulation.with_stop(truth, at, length)
    end = at + if rng.chance(0.4) { rng.between(1, length) } else { length + rng.below(600) }
    at += length + rng.between(20, [60, 400][rng.below(2)])
  }

  position = good_scales.check(site, truth.map(rates => copy rates[..end]), seed, 2 * count)
  seen = snapshot(position)
  expect seen.loops.all(found => found.swollen_from is none)

  // A stop hides nothing that the same scales show of a yard that never stops.
  unstopped = snapshot(good_scales.check(site, moving, seed, 0))
  for belt in 0..site.belts.size {
    expect (seen.latest.flow(belt) is none) == (unstopped.latest.flow(belt) is none)
  }
}

test "whenever the belts stand, and for however long, the flows are true and there are no alerts" {
  check_stops(each(0..120))
}

test "when scales fail, the figures are as recent as if the yard had never had them" {
  var rng = random.new(each(0..120))
  site = yards.drawn(edit rng, longest_travel: 300)
  truth = truths.with_pause(site, 3601, 3601)
  failing = site.belts.filter_map(belt => belt.scale?.name).filter(_ => rng.chance(0.4))
  ends = [0, rng.between(2400, 3500)].map(failed_at => {
    text = simulation.write_log(site, truth, 1, (scale, second, tons) => {
      if second >= failed_at and failing.has(scale) { none } else { tons }
    })

    Report.new(site, simulation.read_log(site, text), simulation.start_second + 3600).settled_at
  })

  expect ends[1] == ends[0]
}

// As if the scales were read several times a second, or the times had lost their seconds.
test "only a scale's last reading in each second counts" {
  var rng = random.new(each(0..40))
  site = yards.drawn(edit rng)
  truth = simulation.with_stop(
    truths.with_pause(site, 1200, rng.below(1200)),
    rng.between(600, 1100),
    120,
  )
  plain = simulation.write_log(site, truth, 1, (_, _, tons) => tons)
  var crowded = ""
  for line in plain.lines()[1..] {
    (stamp_and_scale, _) = line.cut_last(',')
    for _ in 0..rng.below(4) { crowded.add("{stamp_and_scale},{100 * rng.below(3)}\n") }
    crowded.add("{line}\n")
  }

  seen = [plain, crowded].map(text => Timeline.new(site, simulation.read_log(site, text)))
  is_same = seen[0].shown == seen[1].shown and seen[0].alerts() == seen[1].alerts()
  expect is_same
}
