// Three hours at the example yard, in which the top sieve clogs and three scales misbehave.
import ./simulation

const minutes = 180

// The replay begins here, with an uneventful hour behind it.
pub const opening_second = simulation.start_second + 60 * 60

pub fn log_text() -> Text {
  site = simulation.example_yard()
  truth = simulation.run(site, minutes * 60 + 1, (belt, second) => {
    simulation.example_setting(belt, feed(second), oversize(F64(second) / 60.0))
  })

  simulation.write_log(site, truth, 1, (scale, second, tons) => logged(scale, second / 60, tons))
}

// The loader stops while the sieve is cleaned.
fn feed(second: Int) -> F64 {
  if 105 <= second / 60 < 115 { 0.0 } else { simulation.surging_feed(second) }
}

fn oversize(minute: F64) -> F64 {
  clogging_since = if minute < 108.0 { 62.0 } else { 150.0 }
  0.22 + 0.006 * max(minute - clogging_since, 0.0)
}

fn logged(scale: Str, minute: Int, tons: F64) -> F64? {
  match scale {
    "S6" if 70 <= minute < 95 => 61.5
    "S1" if 125 <= minute < 145 => none
    "S2" if minute >= 155 => tons * 1.18
    else => tons
  }
}
