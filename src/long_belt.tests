// The example yard, with belts that take a long time.
import random
import ./report { Report }
import ./simulation { start_second }
import ./yard { Belt, Scale, Yard }
import ./yard_file
import ./helpers/logs { Record, at }
import ./helpers/page_four { columns }
import ./helpers/screens { alerts, named_scales, open_text, saleable }
import ./helpers/truths

fn with_through(travel: Str) -> Yard {
  yard_file.parse(simulation.example_text.replace("takes 12s", "takes {travel}"))
}

// From the second `start`, one scale reads so many times its load.
fn misread_from(records: [Record], scale: Str, start: Int, gain: F64) -> List<Record> {
  logs.misread(records, (name, second) => if name == scale and second >= start {
    gain
  } else {
    1.0
  })
}

test "a dead scale is found beyond a long unweighed belt" {
  (travel, found_by, true_tons) = each(("11m", at(10, 25), 1401), ("30m", at(10, 45), 1344))
  site = with_through(travel)
  records =
    misread_from(logs.wavering_records(site, truths.steady(site, at(15))), "S5", at(10), 0.0)
  var app = open_text(site, logs.text(records))
  (tons, unknown_minutes) = columns(edit app).1.figure("saleable")
  expect true_tons - 15 - 3 * unknown_minutes <= tons <= true_tons + 15

  for second in found_by..=at(15) by 60 {
    app.timeline.replay_from(start_second + second)
    expect (second, alerts(app.timeline)) == (second, ["S5 or S6 is far off, so they're set aside"])
    expect (second, saleable(app.timeline)) == (second, 180)
  }
}

test "pauses that travel along it get no scale named" {
  site = with_through(each("11m", "30m"))
  truth = simulation.run(site, at(9) + 1, (belt, second) => {
    simulation.example_setting(belt, if second % 600 is 120..=239 { 0.0 } else { 200.0 }, 0.25)
  })

  var app = open_text(site, logs.text(logs.wavering_records(site, truth)))
  for second in at(6, 1)..=at(9) by 60 {
    app.timeline.replay_from(start_second + second)
    expect (second, alerts(app.timeline)) == (second, [])
  }
}

// One or two of the belts on the way to the fine sieve take up to an hour and a half, and may have
// gained or lost a scale. It also returns how long the first load takes to get all the way.
fn drawn_yard(edit rng: random.Rng) -> (Yard, Int) {
  site = simulation.example_yard()
  var belts = copy site.belts
  for _ in 0..rng.between(1, 2) {
    edit belt = belts[[2, 3, 5, 5][rng.below(4)]]
    travel_seconds =
      rng.between(200, if belt.name == "crushed" { 900 } else { [700, 2000, 5400][rng.below(3)] })
    scale = match belt.name {
      "through" => if rng.chance(0.3) { some(Scale { name: "S7", tolerance: 0.02 }) } else { none }
      "crushed" => if rng.chance(0.5) { belt.scale } else { none }
      else => belt.scale
    }

    belt = Belt { ..belt, travel_seconds, scale }
  }

  (Yard.new(site.places, belts, site.timeout_seconds), belts.sum(belt => belt.travel_seconds))
}

// Readings have 1% noise.
fn drawn_records(
  edit rng: random.Rng,
  site: Yard,
  truth: [List<Int>],
  interval: Int,
) -> List<Record> {
  logs.wavering_records(site, truth, interval, 0.0)
    .map(record => Record { ..record, tons: record.tons * (1.0 + 0.01 * rng.normal()) })
}

test "however long the belts before it take, a bad scale on a product is named" {
  var rng = random.new(each(0..60))
  (site, way) = drawn_yard(edit rng)
  swell = [0.0, 0.05, 0.3][rng.below(3)]
  truth = simulation.run(site, way + 4000, (belt, second) => {
    simulation.example_setting(belt, 200.0 * (1.0 + swell * (F64(second) / 150.0).sin()), 0.25)
  })

  (bad, gain) = [("S5", 0.0), ("S6", 0.0), ("S5", 1.2), ("S6", 1.5)][rng.below(4)]
  (start, interval) = (way + rng.below(1000), [10, 30][rng.below(2)])
  log = simulation.read_log(
    site,
    logs.text(misread_from(drawn_records(edit rng, site, truth, interval), bad, start, gain)),
  )
  for second in [start + 660, rng.between(start + 660, way + 3999), way + 3999] {
    // Only a scale on `crushed` can clear those before it.
    named = named_scales(Report.new(site, log, start_second + second))
      .filter(name => site.belts[3].scale is not none or name is not "S2" | "S4")
    expect (second, named) == (second, ["S5", "S6"])
  }
}

test "however long they take, no good scale is named when the feed changes or the yard stands" {
  var rng = random.new(each(0..60))
  (site, way) = drawn_yard(edit rng)
  var feed = List<F64>()
  while feed.size < way + 4000 {
    tons = if rng.chance(0.35) { 0.0 } else { 40.0 + 260.0 * rng.float() }
    feed.grow_by(rng.between(60, [600, 3000][rng.below(2)]), tons)
  }

  // The stop comes while the first belts are loaded, and further apart than the readings, so that
  // it can be seen.
  stop = rng.between(200, way + 3000)
  for second in stop - 200..stop + 100 { feed[second] = max(feed[second], 100.0) }
  moving = simulation.run(site, feed.size, (belt, second) => {
    simulation.example_setting(belt, feed[second], 0.25)
  })

  (interval, length) = [(30, 0), (10, 0), (10, rng.between(100, 900))][rng.below(3)]
  truth = simulation.with_stop(moving, stop, length)
  log = simulation.read_log(site, logs.text(drawn_records(edit rng, site, truth, interval)))
  for _ in 0..6 {
    second = rng.between(300, way + 3999)
    expect (second, named_scales(Report.new(site, log, start_second + second))) == (second, [])
  }
}

test "a scale before it that's bad for a while is named, and those beyond it only as it changes" {
  site = with_through(each("5m", "30m"))
  (bad, gain) = each(("S2", 1.3), ("S3", 0.0), ("S4", 2.0))
  good = logs.wavering_records(site, truths.steady(site, at(9)))
  mended = good.partition_point(record => record.second < at(8))
  records = misread_from(good[..mended], bad, at(7), gain) + good[mended..]
  log = simulation.read_log(site, logs.text(records))
  var beyond = 0
  for second in at(7, 5)..=at(8, 45) by 300 {
    named = named_scales(Report.new(site, log, start_second + second))
    if named.has("S5") { beyond += 1 }
    expect named.has(bad) or (second > at(8) and named.is_empty())
  }

  expect beyond <= 1 and named_scales(Report.new(site, log, start_second + at(8, 45))) == []
}
