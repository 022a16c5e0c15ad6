// What a yard really carried: each belt's rate in each second from 06:00, in kg/h. For any other
// feed, call `simulation.run`, and for a stop, `simulation.with_stop`.
import ../simulation
import ../yard { Yard }

// The example's belts up to the second `last`, with a feed of 200 t/h. A loadout carries 80 t/h.
pub fn steady(site: Yard, last: Int) -> List<List<Int>> {
  simulation.run(site, last + 1, (belt, _) => {
    if belt == "loadout" { 80.0 } else { simulation.example_setting(belt, 200.0, 0.25) }
  })
}

// For any yard. Each junction splits its load evenly, and the feeds surge while `is_fed`.
pub fn split_evenly(site: Yard, seconds: Size, is_fed: fn(Int) -> Bool) -> List<List<Int>> {
  simulation.run(site, seconds, (name, second) => {
    belt = site.belts.first_where(each => each.name == name) else panic("it's one of the belts")
    if site.places[belt.from].kind is :junction {
      return 1.0 / F64(site.belts.count(other => other.from == belt.from))
    }

    if is_fed(second) { simulation.surging_feed(second) } else { 0.0 }
  })
}

// The same, with no feed for five minutes from the second `pause`.
pub fn with_pause(site: Yard, seconds: Size, pause: Int) -> List<List<Int>> {
  split_evenly(site, seconds, second => not (pause <= second < pause + 300))
}
