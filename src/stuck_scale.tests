// A scale that keeps giving one reading, in a yard where nothing else says what it should read.
import random
import ./alerts
import ./report { Report }
import ./simulation { start_second }
import ./yard { Yard }
import ./yard_file
import ./helpers/logs
import ./helpers/truths
import ./helpers/yards

fn alert_texts(site: Yard, latest: Report) -> List<Text> {
  alerts.about_yard(site, latest).map(alert => alert.text)
}

test "a yard that has run empty doesn't sell what a stuck scale reads" {
  site = yards.gravel()
  truth = simulation.run(site, 4000, (belt, second) => {
    yards.gravel_setting(belt, if second < 1800 { simulation.surging_feed(second) } else { 0.0 })
  })

  log = simulation.read_log(site, simulation.write_log(site, truth, 1, (scale, _, tons) => {
    if scale == "S3" { 190.0 } else { tons }
  }))

  for second in 1800..4000 by 60 {
    latest = Report.new(site, log, start_second + second)
    expect (second, latest.saleable()) == (second, none)
    expect alert_texts(site, latest) == ["S3 on sold is stuck at 190.0 t/h, and is set aside"]
  }
}

// A yard of any shape with two scales or more, and its true rates. Its feed goes on and off for
// anything from a minute to half an hour, and its junctions split their loads evenly.
fn drawn_morning(edit rng: random.Rng, seconds: Size) -> (Yard, List<List<Int>>) {
  var site = yards.drawn(edit rng), is_fed = List<Bool>()
  while site.belts.count(belt => belt.scale is not none) < 2 { site = yards.drawn(edit rng) }

  while is_fed.size < seconds {
    is_fed.grow_by(rng.between(60, [300, 1800][rng.below(2)]), rng.chance(0.5))
  }

  (site, truths.split_evenly(site, seconds, second => is_fed[second]))
}

test "a stuck scale is set aside whatever the feed does, even if the logger repeats readings" {
  var rng = random.new(each(0..100))
  (site, truth) = drawn_morning(edit rng, 3000)
  (bad, _) = yards.drawn_scale(edit rng, site)
  stuck_at = 50.0 + 250.0 * rng.float()

  // The scales take a new reading every 10 s, and the logger may ask more often than that.
  interval = [2, 5, 10][rng.below(3)]
  var shown = List.filled(truth.size, 0.0)
  log = logs.chosen(site, 2999, (belt, second) => {
    if second % 10 == 0 {
      shown[belt] = F64(truth[belt][second]) / 1000.0 * (1.0 + 0.01 * rng.normal())
    }

    if second % interval != 0 { none } else if belt == bad { stuck_at } else { shown[belt] }
  })

  for _ in 0..6 {
    second = rng.between(600, 2999)
    for scale in Report.new(site, log, start_second + second).scales {
      expect scale.belt != bad or (second, scale.condition().is_set_aside()) == (second, true)
    }
  }
}

test "a good scale on a thin belt isn't called stuck for logging whole tons" {
  site = yard_file.parse("""
    feed rubble
    junction crusher
    product gravel
    waste scrap
    belt infeed from rubble to crusher takes 20s scale S1
    belt sold from crusher to gravel takes 30s scale S2
    belt steel from crusher to scrap takes 5s scale S3
    """)
  truth = simulation.run(site, 1500, (belt, second) => match belt {
    "infeed" => 200.0 + 8.0 * (F64(second) / 20.0).sin()
    "sold" => 0.98
    else => 0.02
  })

  log = simulation.read_log(
    site,
    simulation.write_log(site, truth, 1, (_, _, tons) => tons.round()),
  )
  expect alert_texts(site, Report.new(site, log, start_second + 1490)) == []
}

test "no good scale is called stuck, however thin its belt and however its readings are rounded" {
  var rng = random.new(each(0..350))
  site = yards.drawn(edit rng)
  weights = site.belts.map(_ => 0.01 + rng.float().powi(3))
  var totals = List.filled(site.places.size, 0.0)
  for at, belt in site.belts { totals[belt.from] += weights[at] }

  (feed, surge, noise) = (20.0 + 280.0 * rng.float(), 0.1 * rng.float(), 0.02 * rng.float())
  truth = simulation.run(site, 3000, (name, second) => {
    at = site.belts.find_where(belt => belt.name == name) else panic("it's one of the belts")
    from = site.belts[at].from
    if site.places[from].kind is :junction { return weights[at] / totals[from] }
    feed * (1.0 + surge * (F64(second) / 20.0).sin())
  })

  steps = site.belts.map(_ => [0.1, 0.5, 1.0, 1.0][rng.below(4)])
  log = logs.chosen(site, 2999, (belt, second) => {
    if second % 10 != 0 { return none }
    tons = F64(truth[belt][second]) / 1000.0 * (1.0 + noise * rng.normal())
    (tons / steps[belt]).round() * steps[belt]
  })

  for _ in 0..3 {
    latest = Report.new(site, log, start_second + rng.between(40, 2999))
    expect latest.scales.all(scale => scale.condition() is not :stuck(_))
  }
}
