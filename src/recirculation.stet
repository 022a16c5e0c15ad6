// How much is going around each loop again, and whether that's swelling.
import ./ledger { Ledger }
import ./report { Report }
import ./scale_log { trickle }
import ./yard { Yard }

// A loop is swelling if its share is this far above the hour's usual one, and its tons have grown
// by this factor. More feed raises only the tons, and less feed raises only the share.
const swollen_share = 0.04
const swollen_factor = 1.1

// What's usual is the median of the hour's five-minute spans, of which it takes three.
const span_seconds = 300
const enough_spans = 3

// In t/h, what return belts bring to a junction, and what its other belts do.
pub data Mix { returned: F64, fresh: F64 }

pub fn Mix.share(self) -> F64 { @returned / (@returned + @fresh) }

pub data Loop {
  junction: Size,
  // What's loaded onto its return belts, in t/h.
  flow: F64?,
  mix: Mix?,
  // The usual share, if it's well above that now.
  swollen_from: F64?,
}

// A loop for each junction that has a return belt. Swelling ones come first, and then the largest.
pub fn loops(site: Yard, latest: Report) -> List<Loop> {
  junctions = Set.of(site.belts.filter(belt => site.is_return(belt)).map(belt => belt.to))

  // A stop lowers the tons of any span that it's in, so swelling is judged on running time.
  recent = latest.running_current(site)
  spans = latest.running_history(site, span_seconds)
  found = junctions.map(junction => {
    mix = mix_at(site, latest.current, junction)
    earlier = spans.filter_map(span => mix_at(site, span, junction))
    Loop {
      junction,
      flow: return_flow(site, latest.current, junction),
      mix,
      swollen_from: if mix is none {
        none
      } else {
        swelling(mix_at(site, recent, junction), earlier)
      },
    }
  })

  found.sorted_by(each => (each.swollen_from is none, -(each.flow else 0.0)))
}

pub fn return_flow(site: Yard, totals: Ledger, junction: Size) -> F64? {
  var amount = 0
  for at, belt in site.belts {
    if belt.to == junction and site.is_return(belt) { amount += try totals.entries[at].loaded }
  }

  totals.tons_per_hour(amount)
}

// This is none if a belt is unknown, or the junction is idle.
pub fn mix_at(site: Yard, totals: Ledger, junction: Size) -> Mix? {
  var mix = Mix { returned: 0.0, fresh: 0.0 }
  for at, belt in site.belts {
    if belt.to != junction { continue }
    tons = try totals.tons_per_hour(totals.entries[at].delivered)
    if site.is_return(belt) { mix.returned += tons } else { mix.fresh += tons }
  }

  if is_flowing(mix.returned + mix.fresh) { mix } else { none }
}

fn is_flowing(tons_per_hour: F64) -> Bool { tons_per_hour * 1000.0 > trickle }

fn swelling(current: Mix?, earlier: [Mix]) -> F64? {
  now = try current
  running = earlier.filter(mix => is_flowing(mix.fresh)).sorted_by(mix => mix.share())
  if running.size < enough_spans { return none }

  usual = running[(running.size - 1) / 2]
  is_swollen =
    now.share() >= usual.share() + swollen_share and now.returned >= usual.returned * swollen_factor
  if is_swollen { usual.share() } else { none }
}
