// A yard has several lines, and some stand loaded while the others run on.
import random
import ./ledger { Ledger }
import ./report { Report }
import ./simulation { example_text, start_second }
import ./timeline { Timeline }
import ./yard { Belt, Place, Scale, Yard }
import ./yard_file
import ./helpers/good_scales
import ./helpers/logs
import ./helpers/screens { alerts, snapshot }
import ./helpers/truths
import ./helpers/yards

const wash_line = """
  feed stock
  junction washer
  product washed
  belt dirty from stock to washer takes 40s scale S7
  belt clean from washer to washed takes 30s scale S8
  """

// In seconds from 06:00.
const seven = 3600

// The example yard and a second line, which carries 80 t/h. One stands from 07:00:05 to 07:20:05.
fn morning(second_line: Str, is_crushing_stopped: Bool) -> Timeline {
  site = yard_file.parse("{example_text}{second_line}\n")
  moving = simulation.run(site, seven + 1801, (belt, _) => match belt {
    "loadout" | "dirty" => 80.0
    "clean" => 1.0
    else => simulation.example_setting(belt, 200.0, 0.25)
  })

  stopped = simulation.with_stop(moving, seven + 5, 1200)
  crushing_belts = simulation.example_yard().belts.size
  truth = List.filled_by(moving.size, at => {
    stands = (at < crushing_belts) == is_crushing_stopped
    if stands { copy stopped[at][..moving[at].size] } else { moving[at] }
  })

  Timeline.new(site, logs.wavering(site, truth))
}

test "one line stands for twenty minutes, and the other's tons are still sold" {
  (second_line, is_crushing_stopped, sold_in_stop) =
    each((yards.loadout, true, 80.0), (wash_line, true, 80.0), (wash_line, false, 180.0))
  var position = morning(second_line, is_crushing_stopped)
  for minute in 0..=30 {
    position.replay_from(start_second + seven + 60 * minute)
    seen = snapshot(position)
    expect (minute, alerts(position)) == (minute, [])
    expect seen.loops.all(found => found.swollen_from is none and found.flow is not none)
    expect seen.latest.current.entries.all(entry => {
      entry.loaded is not none and entry.delivered is not none
    })

    sold = seen.latest.saleable() else panic("the products are weighed")
    expect minute != 15 or (sold - sold_in_stop).abs() <= 1.0
    expect minute != 30 or (sold - 260.0).abs() <= 1.0
  }
}

test "a line that only takes out waste sells nothing, whether or not it's weighed" {
  site = yard_file.parse("""
    feed in
    product out
    waste tip
    belt sold from in to out takes 30s scale A
    belt tipped from in to tip takes 30s {each("", "scale B")}
    """)
  log = logs.wavering(site, List.filled(2, List.filled(601, 80_000)))
  expect snapshot(Timeline.new(site, log)).latest.saleable()?.round() == 80.0
}

test "a stuck scale that's alone on its line is found, whether the other line runs or stands" {
  site = yard_file.parse("{example_text}{yards.loadout}\n")
  moving = truths.steady(site, seven - 1)
  truth = simulation.with_stop(moving, seven - 905, each(0, 1200))
  log = simulation.read_log(site, simulation.write_log(site, truth, 1, (scale, second, tons) => {
    if second >= seven { none } else if scale == "S7" { 80.3 } else { tons }
  }))

  expect alerts(Timeline.new(site, log)) == ["S7 on loadout is stuck at 80.3 t/h, and is set aside"]
}

test "a belt that keeps stopping doesn't get another line's steady scales called stuck" {
  site = yard_file.parse("{wash_line}\nbelt loadout from stock to washed takes 30s scale S9")
  log = logs.chosen(site, seven, (belt, second) => {
    is_standing = site.belts[belt].name == "loadout" and second % 200 < 60
    if second % 10 != 0 { none } else if is_standing { 0.0 } else { 80.0 }
  })

  expect alerts(Timeline.new(site, log)) == []
}

// Made-up yards side by side, which share their feed and their piles. Each belt's name starts with
// the number of the part that it came from, and they're described in any order.
fn drawn_yard(edit rng: random.Rng, parts: Int) -> Yard {
  var places = List<Place>(), belts = List<Belt>()
  for number in 0..parts {
    part = yards.drawn_to_show_stops(edit rng)
    positions = part.places.map(place => {
      name = if place.kind is :junction { "{number}{place.name}" } else { place.name }
      places.push_unique(Place { ..place, name })
      places.find_where(each => each.name == name) else panic("it was just added")
    })

    belts.append(part.belts.map(belt => Belt {
      ..belt,
      name: "{number}{belt.name}",
      from: positions[belt.from],
      to: positions[belt.to],
      scale: belt.scale.map(scale => Scale { ..scale, name: "{number}{scale.name}" }),
    }))
  }

  rng.shuffle(edit belts)
  Yard.new(places, belts, 90)
}

// One part's belts stand for a quarter of a minute to half an hour. The log ends in that stop, or
// within a quarter of an hour of it.
fn with_drawn_stop(
  edit rng: random.Rng,
  site: Yard,
  truth: [List<Int>],
  part: Int,
) -> List<List<Int>> {
  seconds = truth[0].size
  length = rng.between(15, [60, 600, 1800][rng.below(3)])
  stopped = simulation.with_stop(truth, seconds - rng.between(1, length + 900), length)
  List.filled_by(truth.size, at => {
    if site.belts[at].name.starts_with("{part}") { copy stopped[at][..seconds] } else { truth[at] }
  })
}

test "whichever lines stand, and whenever, the figures are true and there are no alerts" {
  seed = each(0..60)
  var rng = random.new(seed)
  parts = rng.between(2, 3)
  site = drawn_yard(edit rng, parts)
  var truth = truths.with_pause(site, 3600, 3600)
  for part in 0..parts {
    if part == 0 or rng.chance(0.5) { truth = with_drawn_stop(edit rng, site, truth, part) }
  }

  seen = snapshot(good_scales.check(site, truth, seed, 2))
  expect seen.loops.all(found => found.swollen_from is none)

  // Saleable is what all the lines sold in the same seconds of the clock.
  (end, seconds) = (seen.latest.settled_at - start_second + 1, seen.latest.current.seconds)
  var sold = 0
  for at, belt in site.belts {
    if site.is_saleable(belt) { sold += truth[at][end - seconds..end].sum() }
  }

  peak = F64(truth.filter_map(rates => rates.max()).max() else 0)
  slack = (0.02 + 10.0 / F64(seconds)) * peak * F64(parts)
  saleable = seen.latest.saleable() else return
  expect (1000.0 * saleable - F64(sold) / F64(seconds)).abs() <= slack
}

// What a belt was loaded with in each of the ten minutes' seconds that end with `last`.
fn loads_until(made: Report, seconds: [Ledger], belt: Size, last: Int) -> List<Int?> {
  seconds[..seconds.size - (made.settled_at - last)].last_items(600)
    .map(second => second.entries[belt].loaded)
}

test "one line's stop changes nothing of another's flows, or of what's found of its scales" {
  var rng = random.new(each(0..60))
  site = drawn_yard(edit rng, 2)
  moving = truths.with_pause(site, 3600, rng.below(6000))
  stopped = with_drawn_stop(edit rng, site, moving, 0)

  // The line that runs on may have a bad scale.
  (bad, gain) = ("1S{rng.below(8)}", [1.15, 1.5][rng.below(2)])
  reports = [moving, stopped].map(truth => {
    text = simulation.write_log(site, truth, 1, (scale, _, tons) => {
      if scale == bad { gain * tons } else { tons }
    })

    Report.new(site, simulation.read_log(site, text), start_second + 3599)
  })

  last = min(reports[0].settled_at, reports[1].settled_at)
  seconds = reports.map(made => made.history(site, 1))
  for at, belt in site.belts {
    if belt.name.starts_with("0") { continue }
    found = reports.map(made => made.scales.first_where(scale => scale.belt == at)?.history)
    expect found[1] == found[0]
    is_same =
      loads_until(reports[1], seconds[1], at, last) == loads_until(reports[0], seconds[0], at, last)
    expect is_same
  }
}
