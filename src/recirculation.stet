// How much is going around each loop again, and whether that's swelling.
import ./ledger { Ledger }
import ./medians
import ./report { LineReport, Report }
import ./scale_log { trickle }
import ./splits { Lean, Splits }
import ./stops { Span }
import ./yard { Yard }

// A loop is swelling if the share that it would settle at is this far above its usual one.
// The share that's shown won't do, since what comes back now belongs to an earlier feed.
const swollen_share = 0.04

// Unless the description states it, what's usual is the median of the hour's five-minute spans, of
// which it takes three.
const span_seconds = 300
const enough_spans = 3

// What went around longer ago than this can't show a swelling by itself.
const stale_seconds = 600

// In t/h, what return belts bring to a junction, and what its other belts do.
pub data Mix { returned: F64, fresh: F64 }

pub fn Mix.share(self) -> F64 { @returned / (@returned + @fresh) }

pub data Loop {
  junction: Size,
  // What's loaded onto its return belts, in t/h.
  flow: F64?,
  mix: Mix?,
  // The usual share, if it's well above that now.
  swollen_from: F64?,
}

// A loop for each junction that has a return belt. Swelling ones come first, and then the largest.
pub fn loops(site: Yard, latest: Report) -> List<Loop> {
  found = latest.lines.flat_map(line => loops_on(site, line, latest.current))
  found.sorted_by(each => (each.swollen_from is none, -(each.flow else 0.0)))
}

// `current` is the whole yard's.
fn loops_on(site: Yard, latest: LineReport, current: Ledger) -> List<Loop> {
  line = latest.line.as_yard
  junctions = Set.of(line.belts.filter(belt => line.is_return(belt)).map(belt => belt.to))
  if junctions.is_empty() { return [] }

  // Swelling is judged on running time.
  spans = latest.running_history(span_seconds)
  parts = Splits.new(line, latest)
  junctions.map(junction => {
    mix = mix_at(site, current, junction)
    Loop {
      junction,
      flow: return_flow(site, current, junction),
      mix,
      swollen_from: if mix is some(shown) {
        swelling(line, latest, parts, spans, junction, shown)
      } else {
        none
      },
    }
  })
}

pub fn return_flow(site: Yard, totals: Ledger, junction: Size) -> F64? {
  var amount = 0
  for at, belt in site.belts {
    if belt.to == junction and site.is_return(belt) { amount += try totals.entries[at].loaded }
  }

  totals.tons_per_hour(amount)
}

// This is none if a belt is unknown, or the junction is idle.
pub fn mix_at(scope: Yard, totals: Ledger, junction: Size) -> Mix? {
  var mix = Mix { returned: 0.0, fresh: 0.0 }
  for at, belt in scope.belts {
    if belt.to != junction { continue }
    tons = try totals.tons_per_hour(totals.entries[at].delivered)
    if scope.is_return(belt) { mix.returned += tons } else { mix.fresh += tons }
  }

  if is_flowing(mix.returned + mix.fresh) { mix } else { none }
}

fn is_flowing(tons_per_hour: F64) -> Bool { tons_per_hour * 1000.0 > trickle }

fn swelling(
  line: Yard,
  latest: LineReport,
  parts: Splits,
  spans: [Ledger],
  junction: Size,
  shown: Mix,
) -> F64? {
  end = latest.adjusted.settled
  var shares = List<F64>(), earlier = List<Span>()
  for at, totals in spans {
    if mix_at(line, totals, junction) is some(mix) and is_flowing(mix.fresh) {
      shares.push(mix.share())
      earlier.push(parts.span(junction, end - (spans.size - 1 - at) * span_seconds))
    }
  }

  // A sieve may have been cleaned in a long pause, so the last five minutes then have to agree.
  var recent: List<Span> = [parts.span(junction, end)]
  if end - recent[0].start > stale_seconds { recent.push(Span { start: end - span_seconds, end }) }

  circuit = parts.circuit(line, junction)
  has_risen = recent.all(now => is_above_median(now, earlier, (span, lean) => {
    parts.settled_share(line, latest, circuit, span, lean)
  }))

  usual = line.places[junction].usual_share
    else return if has_risen { usual_share(shares) } else { none }

  // A stated share doesn't say how the feeds were mixed, or what the unknown belts carried. So they
  // only count once the hour has shown that the junctions really do send more back.
  can_count_all = has_risen and shown.share() >= usual + swollen_share
  is_swollen = recent.all(now => is_above(usual, usual, lean => if can_count_all {
    parts.settled_share(line, latest, circuit, now, lean)
  } else {
    parts.least_share(line, latest, circuit, now, lean)
  }))

  if is_swollen { usual } else { none }
}

fn is_above_median(now: Span, earlier: [Span], share: fn(Span, Lean) -> F64?) -> Bool {
  usual_share(earlier.filter_map(span => share(span, :likely))) is some(usual)
    and usual_share(earlier.filter_map(span => share(span, :high))) is some(usual_at_most)
    and is_above(usual, usual_at_most, lean => share(now, lean))
}

// The rise also has to be more than the scales leave in doubt.
fn is_above(usual: F64, usual_at_most: F64, share: fn(Lean) -> F64?) -> Bool {
  share(:likely) is some(likely)
    and likely >= usual + swollen_share
    and share(:low) is some(least)
    and least > usual_at_most
}

fn usual_share(shares: [F64]) -> F64? {
  if shares.size < enough_spans { none } else { medians.lower(shares) }
}
