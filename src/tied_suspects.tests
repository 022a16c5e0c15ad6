// One of several scales is a little off, and nothing says which.
import random
import ./recirculation
import ./report { Report }
import ./simulation { example_text, start_second }
import ./timeline { Timeline }
import ./yard { Belt, Yard }
import ./yard_file
import ./helpers/logs
import ./helpers/screens { alerts, snapshot }
import ./helpers/truths
import ./helpers/yards

const coarse = 6
const fines = 7

// The yard at 07:00, if the scales named in `high` have read 15% high all morning.
fn morning(description: Str, high: Str) -> Timeline {
  site = yard_file.parse(description)
  truth = truths.steady(site, 3600)
  log = logs.with_gain(site, truth, (scale, _) => {
    if high.contains(scale) { 1.15 } else { 1.0 }
  })

  Timeline.new(site, log)
}

fn is_about(figure: F64?, tons: F64) -> Bool {
  figure is some(known) and (known - tons).abs() <= 1.0
}

test "suspects are set aside if saleable and the loop can be worked out without them" {
  position = morning(example_text, "S5")
  expect alerts(position) == ["S5 or S6 is off, so they're set aside"]
  expect position.alerts()[0].is_serious

  seen = snapshot(position)
  expect seen.latest.flow(coarse) is none and seen.latest.flow(fines) is none
  expect is_about(seen.latest.saleable(), 180.0) and is_about(seen.loops[0].flow, 60.0)
}

test "they stay in use if the loop can't be" {
  position = morning(example_text, "S3")
  expect alerts(position) == ["S3 or S4 is off, so the figures are a compromise"]
  expect is_about(snapshot(position).latest.saleable(), 182.0)
}

test "saleable is the whole yard's, so they stay in use if another line leaves it unknown" {
  (scale, outcome) = each(("scale S7", "they're set aside"), ("", "the figures are a compromise"))
  to_sand = "feed stock\nbelt loadout from stock to sand takes 30s {scale}"
  expect alerts(morning("{example_text}{to_sand}", "S5")) == ["S5 or S6 is off, so {outcome}"]
}

test "of two groups of suspects, only the one that isn't needed is set aside" {
  site = yard_file.parse("""
    feed in
    junction one two three
    product out
    belt a from in to one takes 10s scale A
    belt b from one to two takes 10s scale B
    belt c from two to out takes 10s scale C
    belt d from two to out takes 10s scale D
    belt e from in to three takes 10s scale E
    belt f from three to out takes 10s scale F
    """)
  truth = [200, 200, 100, 100, 80, 80].map(tons => List.filled(1801, 1000 * tons))
  log = logs.with_gain(site, truth, (scale, _) => if scale is "C" | "F" { 1.15 } else { 1.0 })

  expect alerts(Timeline.new(site, log))
    == ["C or D is off, so they're set aside", "E or F is off, so the figures are a compromise"]
}

// Whether the screen would have saleable and every loop's share, with no scales on these belts.
fn has_main_figures(site: Yard, truth: [List<Int>], without: [Size]) -> Bool {
  belts = List.filled_by(site.belts.size, at => {
    Belt { ..site.belts[at], scale: if without.has(at) { none } else { site.belts[at].scale } }
  })

  bare = Yard.new(site.places, belts, site.timeout_seconds)
  made = Report.new(bare, logs.wavering(bare, truth), start_second + 2400)
  made.saleable() is not none
    and recirculation.loops(bare, made).all(found => found.mix is not none)
}

test "in any yard, suspects are set aside just if the main figures would be shown without them" {
  var spared = 0, in_use = 0
  for seed in 0..150 {
    var rng = random.new(seed)
    site = yards.drawn(edit rng)
    truth = truths.with_pause(site, 2401, 2401)
    bad = "S{rng.below(site.belts.size)}"
    log = logs.with_gain(site, truth, (scale, _) => if scale == bad { 1.15 } else { 1.0 })
    suspects = Report.new(site, log, start_second + 2400).scales
      .filter(scale => scale.condition() is :checked(:suspect(:in_use | :spared)))
    if suspects.is_empty() { continue }

    can_spare = has_main_figures(site, truth, suspects.map(scale => scale.belt))
    expect suspects.all(scale => scale.condition().is_set_aside() == can_spare)
    if can_spare { spared += 1 } else { in_use += 1 }
  }

  expect spared >= 3 and in_use >= 3
}
