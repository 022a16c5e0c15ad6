// Decides how far each scale can be trusted, ten minutes of running at a time.
import ./cross_check { Average, Judgment, Verdict }
import ./dips { Dips, Sighting }
import ./findings { Condition, Finding }
import ./freezing
import ./own_faults
import ./scale_errors { zero_error }
import ./scale_log { ScaleLog }
import ./traces { Period, Trace, period_seconds }
import ./windows { Leads, Window }
import ./yard { Line, Yard }

// The scales get a closer look if the yard's flows changed by over this fraction of their level.
const unsteady_fraction = 0.2

// They're then also compared over the clearest stretch of this length, out of one at each step.
const stretch_seconds = 150
const stretch_step = 30

// A loop that returns 95% of its load carries this many times its feed.
const loop_factor = 20.0

// A finding for each belt that has a scale, and the belts of each group of suspects that's in use.
pub data Inspection { findings: List<Finding?>, ties: List<List<Size>> }

// Inspects a period of each of the yard's lines.
pub fn inspect(site: Yard, log: ScaleLog, periods: [Period]) -> Inspection {
  var traced: List<Trace?> = List.filled(site.belts.size, none)
  for period in periods {
    // Nothing is to be had from before the log.
    logged = period.last - (log.start() else period.last)
    lookback = min(traces.lookback_seconds(period.line.site), max(logged, period_seconds))
    for at in period.line.belts {
      scale = site.belts[at].scale else continue
      traced[at] = Trace.new(log, period, lookback, scale)
    }
  }

  var findings: List<Finding?> = List.filled(traced.size, none), ties = List<List<Size>>()
  for period in periods {
    belts = period.line.belts
    own = inspect_line(
      period.line,
      traced,
      freezing.stuck_rates(period.line.site, log, period.last),
    )
    for at, finding in own.findings { findings[belts[at]] = finding }
    for tie in own.ties { ties.push(tie.map(at => belts[at])) }
  }

  Inspection { findings, ties }
}

// Takes the whole yard's traces, and answers for the line's own belts. If it's frozen, `frozen` has
// the readings that they're stuck at.
fn inspect_line(line: Line, traced: [Trace?], frozen: List<Int?>?) -> Inspection {
  faults = List.filled_by(line.belts.size, at => {
    if frozen?.get(at) is some(some(rate)) {
      some(Condition.stuck(rate))
    } else {
      own_faults.find(line, traced, line.belts[at])
    }
  })

  working = List.filled_by(faults.size, at => {
    is_broken = faults[at] is some(fault) and fault.is_set_aside()

    // One that came back during a stop has nothing to compare until the belts move.
    own = traced[line.belts[at]]
    if is_broken or own?.rates.last() is some(none) { none } else { own }
  })

  Judgment { verdicts, ties } = compare(line.site, working)
  findings = List.filled_by(faults.size, at => {
    checked = Condition.checked(verdicts[at])
    condition = if checked.needs_attention() { checked } else { faults[at] else checked }
    traced[line.belts[at]].map(seen => Finding {
      condition,
      variance: scale_errors.noise_variance(seen, seen.level, F64(seen.readings.size)),
    })
  })

  Inspection { findings, ties }
}

// For each belt, its scale if that's still trusted, and what's been found so far. Every trace has
// `seconds` rates.
type Comparison {
  working: List<Trace?>,
  seconds: Size,
  dips: List<Dips?>,
  slowest_gap: Int,
  found: Judgment,
}

// Compares the seconds from `start` up to, but not including, `end`. `change` is given a belt and
// its window, and returns how much its flow may have changed.
fn Comparison.judge(
  edit self,
  site: Yard,
  leads: Leads,
  start: Int,
  end: Int,
  change: fn(Size, Window) -> F64,
) {
  judged = cross_check.judge(site, @averages(site, leads, start, end, change), belt => {
    var following = copy leads
    earlier_by = try following.follow(site, @is_weighed(), site.belts[belt])

    // This keeps to the same readings, unless that would leave too few of them.
    later = if earlier_by > windows.long_way { start } else { start + earlier_by }
    if later < end { @averages(site, following, later, end, change) } else { none }
  })

  @found.ties.append(judged.ties)
  for at, verdict in judged.verdicts {
    if verdict is not :unchecked { @found.verdicts[at] = verdict }
    if verdict is :off(_, _) | :suspect(_) { @working[at] = none }
  }
}

// Scales can only be compared over seconds that they all cover. So those that have been logging the
// longest are judged first, and then again with each that has come back from a silence.
fn compare(site: Yard, take working: List<Trace?>) -> Judgment {
  found = Judgment { verdicts: List.filled(working.size, Verdict.unchecked) }
  logged_since = working.filter_map(each => each?.resumed()).min() else return found
  swing = largest(site, working.map(each => each?.swing))
  level = largest(site, working.map(each => each?.level))
  is_unsteady = swing > unsteady_fraction * level
  seconds = working.filter_map(each => each?.rates.size)[0]
  slowest_gap = working.filter_map(each => each?.gap()).max() else panic("one is working")
  seen_dips = working.map(each => each?.dips(slowest_gap))
  has_dips = seen_dips.any(each => each?.is_empty() == false)
  var comparison = Comparison { working, seconds, dips: seen_dips, slowest_gap, found }
  if is_unsteady or comparison.leads(site).is_long() {
    comparison.follow_material(site, max(swing, level))
  }

  // Only the same seconds everywhere can take in every scale's latest reading.
  leads = Leads.zero(site)
  for start in comparison.starts(site, leads) {
    // With no scale to say so, a belt's flow may have changed as much as any in the yard did. And
    // while nothing was being logged, it may have been empty.
    comparison.judge(site, leads, start, seconds, (_, window) => {
      if window.delivery < logged_since { max(swing, level) } else { swing }
    })
  }

  if is_unsteady or has_dips { comparison.look_between_jumps(site, max(swing, level)) }
  comparison.found
}

// If an unweighed belt is long or the feed changes, what may have built up on it can hide a fault,
// or spread the blame for it. Following the material along such belts leaves no such doubt.
fn Comparison.follow_material(edit self, site: Yard, yard_change: F64) {
  leads = @leads(site)
  if leads == Leads.zero(site) { return }
  for start in @starts(site, leads) {
    changes = @changes(site, yard_change)
    @judge(site, leads, start, @seconds, (at, _) => changes[at])
  }
}

// With slow readings, the jumps themselves leave too much in doubt, but the time between doesn't.
fn Comparison.look_between_jumps(edit self, site: Yard, yard_change: F64) {
  leads = @leads(site)
  changes = @changes(site, yard_change)
  ends = List.filled_by((period_seconds - stretch_seconds) / stretch_step + 1, steps => {
    @seconds - steps * stretch_step
  })

  clearest = ends.max_by(end => {
    clarity(@averages(site, leads, end - stretch_seconds, end, (at, _) => changes[at]))
  }) else panic("a period has a stretch")

  @judge(site, leads, clearest - stretch_seconds, clearest, (at, _) => changes[at])
}

// How many standard deviations the scales' loads come to.
fn clarity(averages: [Average]) -> F64 {
  var load = 0.0, variance = zero_error.powi(2)
  for each in averages {
    loaded = each.loaded else continue
    load += F64(loaded.flow)
    variance += loaded.variance + each.build_up.variance
  }

  load / variance.sqrt()
}

fn Comparison.is_weighed(self) -> List<Bool> { @working.map(each => each is not none) }
fn Comparison.leads(self, site: Yard) -> Leads { Leads.along_unweighed(site, @is_weighed()) }

// How much each belt's flow may have changed.
fn Comparison.changes(self, site: Yard, yard_change: F64) -> List<F64> {
  List.filled_by(site.belts.size, at => {
    is_unseen_loop = @working[at] is none and site.is_return(site.belts[at])
    if is_unseen_loop { loop_factor * yard_change } else { yard_change }
  })
}

fn Comparison.averages(
  self,
  site: Yard,
  leads: Leads,
  start: Int,
  end: Int,
  change: fn(Size, Window) -> F64,
) -> List<Average> {
  spans = site.belts.map(belt => leads.window(belt, start, end))
  sightings = @sightings(site, spans)
  List.filled_by(site.belts.size, at => {
    // A scale that logs more often misses less.
    missed = @working[at].map(seen => {
      dips.doubt(sightings, max(seen.level, 0.0), @slowest_gap) * F64(seen.gap())
        / F64(@slowest_gap)
    })

    scale_errors.average(@working[at], spans[at], change(at, spans[at]), missed else 0.0)
  })
}

// The dips that the trusted scales saw in their belts' windows.
fn Comparison.sightings(self, site: Yard, spans: [Window]) -> List<Sighting> {
  var found = List<Sighting>()
  for at, window in spans {
    (some(seen), some(own)) = (@working[at], @dips[at]) else continue

    // What a belt delivers to a pile isn't compared with anything.
    is_to_pile = site.places[site.belts[at].to].kind.is_pile
    first = if is_to_pile { window.loading } else { window.earlier_start() }
    end = window.later_start() + window.seconds
    if own.during(first, end, seen.level) is some(sighting) { found.push(sighting) }
  }

  found
}

// The positions from which a belt's delivery is known without a break, as well as its loading. It's
// worth giving up half of the seconds to compare more scales at once.
fn Comparison.starts(self, site: Yard, leads: Leads) -> List<Int> {
  var waiting = List<Int>(), starts = List<Int>()
  for at, belt in site.belts {
    resumed = @working[at]?.resumed() else continue
    delivering = resumed - leads.window(belt, 0, 0).earlier_start()
    waiting.push(
      max(if delivering < @seconds { delivering } else { resumed }, @seconds - period_seconds)
    )
  }

  var limit = 0
  for start in waiting.sorted() {
    if start <= limit { _ = starts.pop() } else { limit = (start + @seconds) / 2 }
    starts.push(start)
  }

  starts
}

// The largest amount of any one belt, of all the feeds together, or of all the piles together.
fn largest(site: Yard, amounts: [F64?]) -> F64 {
  var single = 0.0, feeds = 0.0, piles = 0.0
  for at, belt in site.belts {
    amount = amounts[at] else continue
    single = max(single, amount)
    if site.places[belt.from].kind is :feed { feeds += amount }
    if site.places[belt.to].kind.is_pile { piles += amount }
  }

  max(single, max(feeds, piles))
}
