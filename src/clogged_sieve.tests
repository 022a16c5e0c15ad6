// A sieve that returned a quarter of its load begins to return more, in loops of several shapes.
import random
import ./recirculation { Loop }
import ./report { Report }
import ./simulation { start_second }
import ./yard { Yard }
import ./yard_file
import ./helpers/logs

const clogs_at = 2400
const shift_end = 3400

// The sieve sends `oversize` around again, and `back` closes the loop if that doesn't.
const shapes: List<Text> = [
  // The plainest.
  """
    junction crusher sieve
    belt infeed   from in      to crusher takes 20s scale A
    belt crushed  from crusher to sieve   takes 42s scale B
    belt oversize from sieve   to crusher takes 55s scale C
    belt sold     from sieve   to out     takes 30s scale D
    """,
  // The way back takes two belts, and the sieve comes first.
  """
    junction sieve crusher
    belt infeed   from in      to sieve   takes 20s scale A
    belt oversize from sieve   to crusher takes 60s
    belt back     from crusher to sieve   takes 70s scale C
    belt sold     from sieve   to out     takes 30s scale D
    """,
  // Only what enters the crusher is known.
  """
    junction crusher sieve
    belt infeed   from in      to crusher takes 20s scale A
    belt steel    from crusher to out     takes 5s
    belt crushed  from crusher to sieve   takes 42s
    belt oversize from sieve   to crusher takes 55s scale C
    belt sold     from sieve   to out     takes 30s
    """,
  // A second feed joins at the sieve.
  """
    junction crusher sieve
    belt infeed   from in      to crusher takes 20s scale A
    belt crushed  from crusher to sieve   takes 42s scale B
    belt small    from in      to sieve   takes 10s scale E
    belt oversize from sieve   to crusher takes 55s scale C
    belt sold     from sieve   to out     takes 30s scale D
    """,
  // The sieve has a second loop, with no scale.
  """
    junction crusher sieve
    belt infeed   from in      to crusher takes 20s scale A
    belt crushed  from crusher to sieve   takes 42s scale B
    belt again    from sieve   to sieve   takes 40s
    belt oversize from sieve   to crusher takes 55s scale C
    belt sold     from sieve   to out     takes 30s scale D
    """,
]

fn yard_of(shape: Str) -> Yard { yard_file.parse("feed in\nproduct out\n{shape}\n") }

// `feed` and `oversize` are given the second.
fn true_rates(site: Yard, feed: fn(Int) -> F64, oversize: fn(Int) -> F64) -> List<List<Int>> {
  has_steel = site.belts.any(belt => belt.name == "steel")
  sieved = if site.belts.any(belt => belt.name == "again") { 0.8 } else { 1.0 }
  simulation.run(site, shift_end + 1, (belt, second) => match belt {
    "infeed" => feed(second)
    "small" => 0.5 * feed(second + 200)
    "steel" => 0.05
    "crushed" if has_steel => 0.95
    "again" => 1.0 - sieved
    "oversize" => sieved * oversize(second)
    "sold" => sieved * (1.0 - oversize(second))
    else => 1.0
  })
}

fn loop_at(site: Yard, truth: [List<Int>], interval: Int, last: Size) -> Loop {
  // Without a little noise, a steady feed's scale would pass for stuck.
  var rng = random.new(1)
  log = logs.chosen(site, last, (belt, second) => {
    if second % interval != 0 { return none }
    F64(truth[belt][second]) / 1000.0 * (1.0 + 0.005 * rng.normal())
  })

  found = recirculation.loops(site, Report.new(site, log, start_second + last))
  found.first_where(each => each.junction == site.belts[0].to) else panic("the feed enters a loop")
}

fn share(found: Loop) -> F64 { found.mix?.share() else panic("the loop is running") }

test "with a steady feed, swelling is shown within a minute of the share's being 4 points up" {
  site = yard_of(shapes[each(0..shapes.size)])
  (rise, seconds) = each((0.07, 1.0), (0.15, 1.0), (0.55, 1.0), (0.15, 900.0))
  truth = true_rates(
    site,
    _ => 200.0,
    second => {
      0.25 + rise * (F64(second - clogs_at) / seconds).clamp(0.0, 1.0)
    },
  )

  before = loop_at(site, truth, 10, clogs_at)
  expect before.swollen_from is none

  var has_risen = false
  for last in clogs_at..shift_end by 60 {
    found = loop_at(site, truth, 10, last)
    if has_risen {
      expect found.swollen_from is some(usual) and (usual - share(before)).abs() < 0.01
    }

    has_risen = has_risen or share(found) >= share(before) + 0.04
  }

  expect has_risen
}

test "while the feed comes and goes, swelling is shown if the sieve clogs, and only then" {
  site = yard_of(shapes[each(0..shapes.size)])
  var rng = random.new(each(0..6)), feed = List<F64>()
  while feed.size < 2 * shift_end {
    feed.grow_by(rng.between(300, 900), 100.0 + 200.0 * rng.float())
    feed.grow_by(rng.between(30, 240), 0.0)
  }

  truth =
    true_rates(site, second => feed[second], second => if second < clogs_at { 0.25 } else { 0.4 })
  interval = [10, 15, 30][rng.below(3)]
  for last in clogs_at - 600..=clogs_at by 120 {
    expect loop_at(site, truth, interval, last).swollen_from is none
  }

  // It takes four minutes of feed for the sieve to show what it does.
  for last in clogs_at..shift_end by 90 {
    if feed[clogs_at..last].count(tons => tons > 0.0) < 240 { continue }
    expect loop_at(site, truth, interval, last).swollen_from is not none
  }
}

test "after a long pause, swelling is shown only if the sieve wasn't cleaned in it" {
  site = yard_of(shapes[0])
  (pause, restart) = (clogs_at, clogs_at + 600)
  was_cleaned = each(false, true)
  truth = true_rates(
    site,
    second => if pause <= second < restart { 0.0 } else { 200.0 },
    second => {
      if second < pause - 400 or (was_cleaned and second >= pause + 180) { 0.25 } else { 0.4 }
    },
  )

  interval = each(10, 30)
  for last in restart + (if was_cleaned { 0 } else { 150 })..shift_end by 30 {
    expect (loop_at(site, truth, interval, last).swollen_from is none) == was_cleaned
  }
}

// Until the load gets to the scale on `back`, the oversize is only a difference of larger flows.
test "a pause at the very end of the log isn't swelling on a belt that's deduced" {
  site = yard_of(shapes[1])
  (feed, pause) = each((176.0, 1810), (243.0, 1951), (157.0, 1565), (279.0, 2110))
  truth = true_rates(site, second => if second < pause { feed } else { 0.0 }, _ => 0.25)
  for last in pause.round_up(30)..pause + 150 by 30 {
    expect loop_at(site, truth, 30, last).swollen_from is none
  }
}

// The same yard, with a usual share for the loop that its first belt feeds.
fn with_usual(site: Yard, usual: F64) -> Yard {
  var places = copy site.places
  places[site.belts[0].to].usual_share = usual
  Yard.new(places, site.belts, site.timeout_seconds)
}

test "a loop that has always been above its stated share is swelling just if that's by 4 points" {
  // The shape with a second feed has a test of its own.
  site = yard_of(shapes[each(0, 1, 2, 4)])
  truth = true_rates(site, _ => 200.0, _ => 0.3)
  above = each(0.03, 0.05)
  usual = share(loop_at(site, truth, 10, shift_end)) - above
  for last in 600..shift_end by 700 {
    found = loop_at(with_usual(site, usual), truth, 10, last)
    expect found.swollen_from == if above > 0.04 { some(usual) } else { none }
  }
}

// Its share is usually a third, and would be a quarter with no second feed.
test "with a second feed, a stated share shows a sudden clog or a bad one, and never more feed" {
  site = with_usual(yard_of(shapes[3]), 0.333)
  sudden = true_rates(site, _ => 200.0, second => if second < clogs_at { 0.25 } else { 0.31 })
  expect loop_at(site, sudden, 10, shift_end).swollen_from == 0.333
  expect loop_at(site, true_rates(site, _ => 200.0, _ => 0.39), 10, shift_end).swollen_from == 0.333

  more_feed = simulation.run(site, shift_end + 1, (belt, second) => match belt {
    "infeed" => 200.0
    "small" => if second < 600 { 100.0 } else { 400.0 }
    "crushed" => 1.0
    "oversize" => 0.25
    else => 0.75
  })

  found = loop_at(site, more_feed, 10, shift_end)
  expect share(found) > 0.45 and found.swollen_from is none
}
