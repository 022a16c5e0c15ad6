// Made-up yards of every shape, whose feeds come and go while the belts run on.
import random
import ./alerts
import ./recirculation
import ./report { Report }
import ./scale_log { ScaleLog }
import ./simulation { start_second }
import ./yard { Place, Yard }
import ./helpers/logs
import ./helpers/screens { named_scales }
import ./helpers/yards

// A shift's last second.
const shift_end = 3000

data Shift {
  site: Yard,
  // For each belt, how much it takes of what leaves its junction, beside the others there.
  weights: List<F64>,
  // For each belt from a feed, its t/h in each second. Each feed goes its own way.
  feeds: List<List<F64>>,
  // For each belt, the seconds between its scale's readings, and the second of the first.
  timing: List<(Int, Int)>,
  // The standard deviation of a reading, as a fraction of the load.
  noise: F64 = 0.0,
}

fn Shift.new(edit rng: random.Rng, take site: Yard) -> Shift {
  usual = random_interval(edit rng)
  is_staggered = rng.chance(0.4)
  Shift {
    weights: site.belts.map(_ => 0.01 + rng.float().powi(3)),
    feeds: site.belts.map(_ => random_feed(edit rng)),
    timing: site.belts.map(_ => {
      interval = if is_staggered and rng.chance(0.2) { random_interval(edit rng) } else { usual }
      (interval, if is_staggered { rng.below(interval) } else { 0 })
    }),
    site,
  }
}

fn any_yard(edit rng: random.Rng) -> Yard {
  if rng.chance(0.3) { simulation.example_yard() } else { yards.drawn(edit rng) }
}

fn random_interval(edit rng: random.Rng) -> Int { [5, 10, 15, 30, 30, 60][rng.below(6)] }

// It pauses, or takes a new rate, every one to ten minutes.
fn random_feed(edit rng: random.Rng) -> List<F64> {
  var feed = List<F64>()
  while feed.size <= shift_end {
    tons = if rng.chance(0.35) { 0.0 } else { 40.0 + 260.0 * rng.float() }
    feed.grow_by(rng.between(60, 600), tons)
  }

  feed
}

// Each belt's true rate in each second.
fn Shift.run(self) -> List<List<Int>> {
  belts = @site.belts
  var totals = List.filled(@site.places.size, 0.0)
  for at, belt in belts { totals[belt.from] += @weights[at] }
  simulation.run(@site, shift_end + 1, (name, second) => {
    at = belts.find_where(belt => belt.name == name) else panic("it's one of the belts")
    from = belts[at].from
    if @site.places[from].kind is :feed { @feeds[at][second] } else { @weights[at] / totals[from] }
  })
}

// What had been logged by the second `last`.
fn Shift.log(self, truth: [List<Int>], last: Size) -> ScaleLog {
  var rng = random.new(1)
  logs.chosen(@site, last, (belt, second) => {
    (interval, first) = @timing[belt]
    if second % interval != first { return none }
    F64(truth[belt][second]) / 1000.0 * (1.0 + @noise * rng.normal())
  })
}

fn Shift.report(self, truth: [List<Int>], last: Size) -> Report {
  Report.new(@site, @log(truth, last), start_second + last)
}

// The belts that the foreman is told work out below zero.
fn said_below_zero(site: Yard, latest: Report) -> List<Text> {
  texts = alerts.about_yard(site, latest).map(alert => alert.text)
  names = site.belts.map(belt => belt.name)
  names.filter(name => texts.any(text => text.starts_with("{name} works out below zero")))
}

test "however the feed changes, no belt between exact scales is said to be below zero" {
  var rng = random.new(each(0..150))
  site = any_yard(edit rng)
  shift = Shift.new(edit rng, site)
  truth = shift.run()
  for _ in 0..3 {
    expect said_below_zero(site, shift.report(truth, rng.between(100, shift_end))) == []
  }
}

test "while the feed is steady, every flow that's below -2 t/h gets the alert" {
  var rng = random.new(each(0..60))
  site = simulation.example_yard()
  shift = Shift {
    ..Shift.new(edit rng, site),
    weights: site.belts.map(belt => simulation.example_setting(belt.name, 0.0, 0.25)),
    feeds: site.belts.map(_ => List.filled(shift_end + 1, 200.0)),
    noise: 0.04 * rng.float(),
  }

  // The feed's scale reads 8% to 20% low, and dirt is a tenth of the feed.
  gain = rng.between(80, 92)
  var weighed = shift.run()
  for edit rate in weighed[0] { rate = rate * gain / 100 }
  latest = shift.report(weighed, rng.between(900, shift_end))
  expect latest.flow(1) is some(dirt) and said_below_zero(site, latest).has("dirt") == (dirt < -2.0)
}

test "a thin belt gets no alert from a small change in the feed, or one near a stop" {
  var rng = random.new(each(0..60))
  site = simulation.example_yard()
  (before, after) = [(0.0, 300.0), (300.0, 0.0), (300.0, 260.0), (260.0, 300.0)][rng.below(4)]
  change = rng.between(900, 960)
  var shift = Shift {
    ..Shift.new(edit rng, site),
    weights: site.belts.map(belt => simulation.example_setting(belt.name, 0.0, 0.25)),
    feeds: site.belts.map(_ => List.filled(change, before) + List.filled(shift_end, after)),
  }

  // There's no dirt. The stop comes while enough is on the belts for it to be seen.
  shift.weights[1] = 0.0
  stop = change + if after == 0.0 { -rng.between(60, 120) } else { rng.between(180, 240) }
  truth = simulation.with_stop(shift.run(), stop, 240 * rng.below(2))
  for last in 900..1500 by 70 {
    expect said_below_zero(site, shift.report(truth, last)) == []
  }
}

test "looking back gives just what was known at the time" {
  var rng = random.new(each(0..60))
  site = any_yard(edit rng)

  // Scales that are slow and take turns leave the most to be learned later.
  shift = Shift { ..Shift.new(edit rng, site), timing: site.belts.map(_ => (60, rng.below(60))) }
  stop = rng.between(300, 1000)
  truth = simulation.with_stop(shift.run(), stop, rng.below(200))
  whole = shift.log(truth, stop + 300)
  for last in [rng.below(stop + 300), stop + rng.between(30, 60), stop + rng.between(45, 90)] {
    is_same = Report.new(site, whole, start_second + last) == shift.report(truth, last)
    expect is_same
  }
}

test "however the feed changes, no loop is shown as swelling" {
  var rng = random.new(each(0..150))
  site = any_yard(edit rng)
  shift = Shift { ..Shift.new(edit rng, site), noise: 0.02 * F64(rng.below(2)) }
  truth = shift.run()
  for _ in 0..3 {
    latest = shift.report(truth, rng.between(900, shift_end))
    expect recirculation.loops(site, latest).all(found => found.swollen_from is none)
  }
}

// The yard, with each loop's usual share stated as the screen gives it once these feeds have
// settled.
fn Shift.with_usual_shares(self, feeds: [F64]) -> Yard {
  var totals = List.filled(@site.places.size, 0.0), loads = List.filled(feeds.size, 0.0)
  for at, belt in @site.belts { totals[belt.from] += @weights[at] }
  for _ in 0..2000 {
    var arriving = List.filled(totals.size, 0.0)
    for at, belt in @site.belts { arriving[belt.to] += loads[at] }
    for at, belt in @site.belts {
      is_fed = @site.places[belt.from].kind is :feed
      loads[at] = if is_fed {
        feeds[at]
      } else {
        arriving[belt.from] * @weights[at] / totals[belt.from]
      }
    }
  }

  places = List.filled_by(@site.places.size, place => {
    var returned = 0.0, all = 0.0
    for at, belt in @site.belts {
      if belt.to == place { all += loads[at] }
      if belt.to == place and @site.is_return(belt) { returned += loads[at] }
    }

    Place {
      ..@site.places[place],
      usual_share: if @site.starts_loop(place) { returned / all } else { none },
    }
  })

  Yard.new(places, @site.belts, @site.timeout_seconds)
}

test "nor is one with a usual share, whatever the feeds were when that was taken" {
  var rng = random.new(each(0..200))
  site = any_yard(edit rng)
  drawn = Shift { ..Shift.new(edit rng, site), noise: 0.02 * F64(rng.below(2)) }
  shift = Shift {
    ..drawn,
    site: drawn.with_usual_shares(site.belts.map(_ => 10.0 + 290.0 * rng.float())),
  }

  truth = shift.run()
  for last in [rng.between(60, 400), rng.between(400, shift_end), rng.between(400, shift_end)] {
    latest = shift.report(truth, last)
    expect recirculation.loops(shift.site, latest).all(found => found.swollen_from is none)
  }
}

// A shift within the limits that README.md gives for judging scales: readings have some noise and
// are at most 30 s apart, and no belt takes over three times as much as another at its junction.
fn Shift.ordinary(edit rng: random.Rng, interval: Int) -> Shift {
  site = any_yard(edit rng)
  is_staggered = rng.chance(0.4)
  Shift {
    weights: site.belts.map(_ => 0.5 + rng.float()),
    feeds: site.belts.map(_ => random_feed(edit rng)),
    timing: site.belts.map(_ => (interval, if is_staggered { rng.below(interval) } else { 0 })),
    noise: 0.01,
    site,
  }
}

test "however the feed changes, no good scale is named" {
  var rng = random.new(each(0..150))
  shift = Shift.ordinary(edit rng, [10, 15, 30, 30][rng.below(4)])
  truth = shift.run()
  for _ in 0..4 {
    expect named_scales(shift.report(truth, rng.between(300, shift_end))) == []
  }
}

test "a bad scale that a steady feed gives away is also named while the feed keeps pausing" {
  var rng = random.new(each(0..100))
  drawn = Shift.ordinary(edit rng, 10)
  steady = Shift { ..drawn, feeds: drawn.feeds.map(_ => List.filled(shift_end + 1, 200.0)) }
  (bad, name) = yards.drawn_scale(edit rng, drawn.site)
  percent = [-100, -30, 30, 100][rng.below(4)]

  // Pauses take away up to a third of the evidence, so half of the fault has to show without them.
  if not named_scales(steady.report(steady.misread(bad, percent / 2), shift_end)).has(name) {
    return
  }

  (cycle, pause) = (rng.between(450, 900), rng.between(30, 150))
  feed = List.filled_by(shift_end + 1, second => if second % cycle < pause { 0.0 } else { 200.0 })
  paused = Shift { ..drawn, feeds: drawn.feeds.map(_ => feed) }
  readings = paused.misread(bad, percent)
  for _ in 0..4 {
    latest = paused.report(readings, rng.between(1200, shift_end))
    expect named_scales(latest).has(name)

    // A good scale is only ever named beside it, as one that can't be told from it.
    for scale in latest.scales {
      expect scale.belt == bad or scale.condition() is :checked(:agrees | :unchecked | :suspect(_))
    }
  }
}

// What the scales weigh, if one is out by this percentage.
fn Shift.misread(self, belt: Size, percent: Int) -> List<List<Int>> {
  var weighed = @run()
  for edit rate in weighed[belt] { rate += rate * percent / 100 }
  weighed
}

test "whenever a scale goes wrong or is mended, no good scale is named in its place" {
  var rng = random.new(each(0..120))
  drawn = Shift.ordinary(edit rng, [10, 15, 30][rng.below(3)])
  (cycle, pause) = (rng.between(450, 900), rng.between(30, 150) * rng.below(2))
  feed = List.filled_by(shift_end + 1, second => if second % cycle < pause { 0.0 } else { 200.0 })
  shift = if rng.chance(0.3) { drawn } else { Shift { ..drawn, feeds: drawn.feeds.map(_ => feed) } }
  (bad, name) = yards.drawn_scale(edit rng, drawn.site)

  var readings = shift.run()
  (good, wrong) =
    (readings[bad], shift.misread(bad, [-100, -30, -15, 15, 30, 100][rng.below(6)])[bad])
  change = rng.between(1300, 2200)
  readings[bad] = if rng.chance(0.3) {
    wrong[..change] + good[change..]
  } else {
    good[..change] + wrong[change..]
  }

  // The change is hardest to place as it comes into the ten minutes, and as it leaves them.
  for age in [rng.below(70), rng.between(70, 140), rng.between(140, 540), rng.between(540, 660)] {
    latest = shift.report(readings, change + age)
    named = named_scales(latest)
    expect named.is_empty() or named.has(name)
    for scale in latest.scales {
      expect scale.belt == bad or scale.condition() is :checked(:agrees | :unchecked | :suspect(_))
    }
  }
}

// An ordinary shift at 200 t/h, but for up to three pauses in the five minutes from `first`. Each
// is shorter than the time between readings, though some scales may log more often.
fn Shift.with_brief_pauses(edit rng: random.Rng, interval: Int, first: Int) -> Shift {
  var shift = Shift.ordinary(edit rng, interval), feed = List.filled(shift_end + 1, 200.0)
  for _ in 0..rng.between(1, 3) {
    start = first + rng.below(300)
    for second in start..start + rng.between(1, interval - 1) { feed[second] = 0.0 }
  }

  is_mixed = rng.chance(0.2)
  for edit timing in shift.timing {
    if is_mixed and rng.chance(0.5) { timing = (10, rng.below(10)) }
  }

  Shift { ..shift, feeds: shift.feeds.map(_ => feed) }
}

test "pauses that are shorter than the time between readings name no scale, in any yard" {
  var rng = random.new(each(0..150))
  shift = Shift.with_brief_pauses(edit rng, [15, 30, 30, 60][rng.below(4)], 1800)
  truth = shift.run()
  for last in [rng.between(1800, 2100), rng.between(2100, 2400), rng.between(2400, 2800)] {
    expect (last, named_scales(shift.report(truth, last))) == (last, [])
  }
}

test "such pauses don't hide a scale that's far out" {
  var rng = random.new(each(0..60))
  shift = Shift.with_brief_pauses(edit rng, [10, 30][rng.below(2)], 1800)
  (bad, name) = yards.drawn_scale(edit rng, shift.site)
  percent = [-100, -60, 100][rng.below(3)]
  if not named_scales(shift.report(shift.misread(bad, percent / 4), 1790)).has(name) { return }

  readings = shift.misread(bad, percent)
  for last in [rng.between(1800, 2100), rng.between(2100, 2400), rng.between(2400, 2800)] {
    expect named_scales(shift.report(readings, last)).has(name)
  }
}
