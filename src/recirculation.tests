import ./simulation
import ./yard_file

// The example yard's loop, after the feed and the share of oversize that `settings` gives. `stop`
// is when every belt stood, and for how long.
fn loop_at(last: Size, settings: fn(Int) -> (F64, F64), stop: (Size, Size) = (0, 0)) -> Loop {
  site = simulation.example_yard()
  moving = simulation.run(site, last + 1, (belt, second) => {
    (feed, oversize) = settings(second)
    simulation.example_setting(belt, feed, oversize)
  })

  truth = simulation.with_stop(moving, stop.0, stop.1)
  log = simulation.read_log(site, simulation.write_log(site, truth, 1, (_, _, tons) => tons))
  found = loops(site, Report.new(site, log, simulation.start_second + last))
  expect found.size == 1 and site.places[found[0].junction].name == "crusher"
  found[0]
}

test "the share going around is the share that the sieve rejects" {
  steady = loop_at(3600, _ => (200.0, 0.25))
  expect steady.mix is some(mix) and (mix.share() - 0.25).abs() < 0.01
  expect steady.flow is some(tons) and (tons - 60.0).abs() < 2.0
}

test "a sieve that's clogging swells the loop" {
  clogging = loop_at(3600, second => (200.0, 0.25 + F64(max(second - 2400, 0)) / 10_000.0))
  expect clogging.swollen_from is some(usual) and (usual - 0.25).abs() < 0.01
}

test "starting up, feeding more or stopping isn't swelling" {
  later_feed = each(0.0, 100.0, 400.0)
  found = loop_at(
    each(300, 1000, 3100, 3250, 3600),
    second => (if second < 3000 { 200.0 } else { later_feed }, 0.25),
  )
  expect found.swollen_from is none
}

test "an idle crusher has no share" { expect loop_at(900, _ => (0.0, 0.25)).mix is none }

test "a stop doesn't hide a swelling loop" {
  clogging = loop_at(
    each(3060, 3180, 3300, 3420),
    second => (200.0, 0.25 + F64(max(second - 1800, 0)) / 10_000.0),
    stop: (3000, 240),
  )
  expect clogging.swollen_from is some(usual) and (usual - 0.25).abs() < 0.01
}

test "less feed isn't swelling, even if a stop has lowered the hour's tons" {
  found = loop_at(
    each(1150, 1200, 1250, 1300),
    second => (if second < 900 { 200.0 } else { 0.0 }, 0.25),
    stop: (each(400, 500, 600, 700), 200),
  )
  expect found.swollen_from is none
}

test "fresh rubble isn't shown as going around again, if some goes straight to the sieve" {
  lumps = "belt lumps from grizzly to crusher takes 25s scale S2"
  bypass = "belt bypass from grizzly to sieve takes 20s"
  (first, second) = each((lumps, bypass), (bypass, lumps))
  site = yard_file.parse("""
    feed rubble
    junction grizzly crusher sieve
    product gravel
    belt infeed from rubble to grizzly takes 20s scale S1
    {first}
    {second}
    belt crushed from crusher to sieve takes 40s scale S3
    belt oversize from sieve to crusher takes 50s scale S4
    belt sold from sieve to gravel takes 30s scale S5
    """)
  truth = simulation.run(site, 1501, (belt, _) => match belt {
    "infeed" => 200.0
    "crushed" => 1.0
    "bypass" | "oversize" => 0.2
    else => 0.8
  })

  log = simulation.read_log(site, simulation.write_log(site, truth, 1, (_, _, tons) => tons))
  found = loops(site, Report.new(site, log, simulation.start_second + 1500))
  expect found.map(each => site.places[each.junction].name) == ["crusher"]
  expect found[0].flow is some(tons) and (tons - 50.0).abs() < 2.0
}
