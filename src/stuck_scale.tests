// A scale that keeps giving one reading, in a yard where nothing else says what it should read.
import ./alerts
import ./report { Report }
import ./simulation { start_second }
import ./yard { Yard }
import ./yard_file

// Only S3 tells gravel from steel.
fn gravel_yard() -> Yard {
  yard_file.parse("""
    feed rubble
    junction crusher sieve
    product gravel
    waste scrap
    belt infeed from rubble to crusher takes 20s scale S1
    belt crushed from crusher to sieve takes 42s
    belt steel from crusher to scrap takes 5s
    belt oversize from sieve to crusher takes 1m10s scale S2
    belt sold from sieve to gravel takes 30s scale S3
    """)
}

fn gravel_setting(belt: Str, feed: F64) -> F64 {
  match belt {
    "infeed" => feed
    "crushed" => 0.98
    "steel" => 0.02
    "oversize" => 0.25
    else => 0.75
  }
}

fn alert_texts(site: Yard, latest: Report) -> List<Text> {
  alerts.about_yard(site, latest).map(alert => alert.text)
}

test "a yard that has run empty doesn't sell what a stuck scale reads" {
  site = gravel_yard()
  truth = simulation.run(site, 4000, (belt, second) => {
    gravel_setting(belt, if second < 1800 { simulation.surging_feed(second) } else { 0.0 })
  })

  log = simulation.read_log(simulation.write_log(site, truth, 1, (scale, _, tons) => {
    if scale == "S3" { 190.0 } else { tons }
  }))

  for second in 1800..4000 by 60 {
    latest = Report.new(site, log, start_second + second)
    expect (second, latest.saleable()) == (second, none)
    expect alert_texts(site, latest) == ["S3 on sold is stuck at 190.0 t/h, and is set aside"]
  }
}
