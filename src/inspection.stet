// Decides how far each scale can be trusted, ten minutes of running at a time.
import ./cross_check { Average, Judgment, Verdict }
import ./dips { Dips, Sighting }
import ./freezing
import ./ledger
import ./medians
import ./network { Weighing }
import ./scale_log { ScaleLog, trickle }
import ./sticking
import ./stops { Stops }
import ./windows { Leads, Window }
import ./yard { Line, Scale, Yard }

pub const period_seconds = 600

// The standard deviation of what a scale reads for an empty belt, in kg/h.
pub const zero_error = 300.0

// It takes this many readings to call a scale stuck or jumpy, or its load a phantom.
const enough_readings = 5

// A scale is jumpy if its usual step between readings is this fraction of its average, and this
// many times as large as the others'.
const jumpy_fraction = 0.2
const jumpy_factor = 4.0

// The scales get a closer look if the yard's flows changed by over this fraction of their level.
const unsteady_fraction = 0.2

// They're then also compared over the clearest stretch of this length, out of one at each step.
const stretch_seconds = 150
const stretch_step = 30

// A loop that returns 95% of its load carries this many times its feed.
const loop_factor = 20.0

// A phantom load is one that a scale went on reading while the yard stood.
pub type Condition = silent | stuck(Int) | phantom(Int) | jumpy | checked(Verdict)

pub fn Condition.is_set_aside(self) -> Bool {
  self is :silent | :stuck(_) | :phantom(_) | :checked(:off(_, _) | :suspect(:spared | :far_off))
}

pub fn Condition.needs_attention(self) -> Bool { self is not :checked(:agrees | :unchecked) }

// `variance` is that of the scale's average, in (kg/h)².
pub data Finding { condition: Condition, variance: F64 }

// What one scale did in a period. Amounts are in kg/h.
data Trace {
  readings: List<Int>,
  // The rate in each running second. It begins early, for what was already on its way.
  rates: List<Int?>,
  // How many of the period's seconds have a rate.
  covered: Size,
  // For how many of those seconds, at the end, its latest reading is all there is to go by.
  overrun: Int,
  // This goes by the clock, since a scale logs while the yard stands too.
  is_silent: Bool,
  phantom_load: Int?,
  level: F64,
  // The distance from its lowest load to its highest, among those that may still be on their way.
  swing: F64,
  usual_step: F64,
  tolerance: F64,
}

// Ten minutes of one line's running, which end with the second `last`.
pub data Period { line: read Line, standing: read Stops, last: Int }

// A finding for each belt that has a scale, and the belts of each group of suspects that's in use.
pub data Inspection { findings: List<Finding?>, ties: List<List<Size>> }

// How many running seconds before a period bear on it.
pub fn lookback_seconds(site: Yard) -> Size { max(windows.longest_way(site), period_seconds) }

// Inspects a period of each of the yard's lines.
pub fn inspect(site: Yard, log: ScaleLog, periods: [Period]) -> Inspection {
  var traces: List<Trace?> = List.filled(site.belts.size, none)
  for period in periods {
    // Nothing is to be had from before the log.
    logged = period.last - (log.start() else period.last)
    lookback = min(lookback_seconds(period.line.site), max(logged, period_seconds))
    for at in period.line.belts {
      scale = site.belts[at].scale else continue
      traces[at] = Trace.new(log, period, lookback, scale)
    }
  }

  var findings: List<Finding?> = List.filled(traces.size, none), ties = List<List<Size>>()
  for period in periods {
    belts = period.line.belts
    own = inspect_line(
      period.line,
      traces,
      freezing.stuck_rates(period.line.site, log, period.last),
    )
    for at, finding in own.findings { findings[belts[at]] = finding }
    for tie in own.ties { ties.push(tie.map(at => belts[at])) }
  }

  Inspection { findings, ties }
}

// Takes the whole yard's traces, and answers for the line's own belts. If it's frozen, `frozen` has
// the readings that they're stuck at.
fn inspect_line(line: Line, traces: [Trace?], frozen: List<Int?>?) -> Inspection {
  faults = List.filled_by(line.belts.size, at => {
    if frozen?.get(at) is some(some(rate)) {
      some(Condition.stuck(rate))
    } else {
      own_fault(line, traces, line.belts[at])
    }
  })

  working = List.filled_by(faults.size, at => {
    is_broken = faults[at] is some(fault) and fault.is_set_aside()

    // One that came back during a stop has nothing to compare until the belts move.
    own = traces[line.belts[at]]
    if is_broken or own?.rates.last() is some(none) { none } else { own }
  })

  Judgment { verdicts, ties } = compare(line.site, working)
  findings = List.filled_by(faults.size, at => {
    checked = Condition.checked(verdicts[at])
    condition = if checked.needs_attention() { checked } else { faults[at] else checked }
    traces[line.belts[at]].map(seen => Finding {
      condition,
      variance: seen.variance(seen.level, F64(seen.readings.size)),
    })
  })

  Inspection { findings, ties }
}

fn Trace.new(log: ScaleLog, period: Period, lookback: Size, scale: Scale) -> Trace {
  (standing, last, timeout) = (period.standing, period.last, period.line.site.timeout_seconds)

  // The last reading before the period bears on its first seconds.
  runs = standing.runs(last, period_seconds)
  first = runs[0].start
  before = standing.readings(log, scale.name, first - 1, timeout)
  within = standing.readings(log, scale.name, last, period_seconds)
  readings = (before.last_items(1) + within).map(each => Int(each.rate))
  unread_from = within.last().map(latest => latest.second + 1) else first

  var steps = List<F64>()
  for at in 1..readings.size { steps.push(F64((readings[at] - readings[at - 1]).abs())) }
  rates = standing.rates(log, scale.name, last, lookback + period_seconds, timeout)

  // Within a period, a change has reached the scales further on. On a longer way, it may not have.
  on_the_way = if lookback > period_seconds {
    standing.readings(log, scale.name, last, rates.size).map(each => Int(each.rate))
  } else {
    readings
  }

  Trace {
    swing: range(medians.smoothed(on_the_way)),
    covered: rates[lookback..].count(rate => rate is not none),
    rates,
    overrun: runs.sum(run => max(run.end - max(run.start, unread_from), 0)),
    is_silent: log.is_silent(scale.name, last, timeout),
    phantom_load: phantom_load(log, standing, scale, first, last),
    level: F64(readings.sum()) / F64(max(readings.size, 1)),
    usual_step: medians.midway(steps) else 0.0,
    tolerance: scale.tolerance,
    readings,
  }
}

// The load that a scale usually read toward the end of a stop between these seconds, if any.
fn phantom_load(log: ScaleLog, standing: Stops, scale: Scale, first: Int, last: Int) -> Int? {
  for stop in reverse standing.spans {
    if stop.end <= first or stop.start > last { continue }
    end = min(stop.end, last + 1)
    readings = log.between(scale.name, max(stop.start, end - period_seconds), end)
    if readings.size < enough_readings { continue }
    usual = try medians.lower(readings.map(each => Int(each.rate)))
    if F64(usual) > trickle { return usual }
  }

  none
}

// The variance of an average of so many readings. A tolerance is two standard deviations, and the
// usual step is about one of the noise's.
fn Trace.variance(self, level: F64, count: F64) -> F64 {
  (@tolerance / 2.0 * level).powi(2) + @usual_step.powi(2) / max(count, 1.0) + zero_error.powi(2)
}

// A fault that shows without any balancing.
fn own_fault(line: Line, traces: [Trace?], belt: Size) -> Condition? {
  own = try traces[belt]
  if own.is_silent { return :silent }
  fault = running_fault(line, traces, belt)
  if fault is not some(:stuck(_)) and own.phantom_load is some(rate) {
    :phantom(rate)
  } else {
    fault
  }
}

fn running_fault(line: Line, traces: [Trace?], belt: Size) -> Condition? {
  own = try traces[belt]
  if not own.is_running() { return none }

  // Another line's scale shows how a working one behaves. But if it read zero, that may have been a
  // stop that was never found, so it only counts when this line has nothing better.
  is_alone = line.belts.all(at => at == belt or not has_enough_readings(traces[at]))
  var others = List<List<Int>>(), jumpiness = List<F64>()
  for at, other in traces {
    seen = other else continue
    if at == belt or not has_enough_readings(other) { continue }
    was_empty = seen.readings.any(rate => F64(rate) <= trickle)
    if was_empty and not is_alone and not line.belts.has(at) { continue }
    others.push(seen.readings)
    if seen.is_running() { jumpiness.push(seen.jumpiness()) }
  }

  if sticking.is_stuck(own.readings, others, own.covered == period_seconds) {
    return :stuck(own.readings[0])
  }

  usual = try medians.midway(jumpiness)
  is_jumpy = own.jumpiness() > max(jumpy_fraction, jumpy_factor * usual) and own.zigzags()
  if not is_jumpy { return none }

  // With slow readings, a few brief pauses are enough to make a zigzag.
  pausing = line.belts.filter(at => {
    traces[at] is some(seen) and dips.has_a_few(seen.readings, seen.level)
  })

  if pausing.has(belt) and pausing.size > 1 { none } else { :jumpy }
}

fn has_enough_readings(seen: Trace?) -> Bool {
  seen is some(logged) and logged.readings.size >= enough_readings
}

// Whether a third of the readings stick out from both of their neighbors. A load that fills or
// fades takes large steps too, between slow readings, but they lead one way.
fn Trace.zigzags(self) -> Bool {
  var turns = 0
  for at, smooth in medians.smoothed(@readings) {
    if F64((@readings[at] - smooth).abs()) > jumpy_fraction / 2.0 * @level { turns += 1 }
  }

  3 * turns >= @readings.size
}

fn Trace.is_running(self) -> Bool { @readings.size >= enough_readings and @level > trickle }
fn Trace.jumpiness(self) -> F64 { @usual_step / @level }

fn range(rates: [Int]) -> F64 {
  (some(lowest), some(highest)) = (rates.min(), rates.max()) else return 0.0
  F64(highest - lowest)
}

// For each belt, its scale if that's still trusted, and what's been found so far. Every trace has
// `seconds` rates.
type Comparison {
  working: List<Trace?>,
  seconds: Size,
  dips: List<Dips?>,
  slowest_gap: Int,
  found: Judgment,
}

// Compares the seconds from `start` up to, but not including, `end`. `change` is given a belt and
// its window, and returns how much its flow may have changed.
fn Comparison.judge(
  edit self,
  site: Yard,
  leads: Leads,
  start: Int,
  end: Int,
  change: fn(Size, Window) -> F64,
) {
  judged = cross_check.judge(site, @averages(site, leads, start, end, change), belt => {
    var following = copy leads
    earlier_by = try following.follow(site, @is_weighed(), site.belts[belt])

    // This keeps to the same readings, unless that would leave too few of them.
    later = if earlier_by > windows.long_way { start } else { start + earlier_by }
    if later < end { @averages(site, following, later, end, change) } else { none }
  })

  @found.ties.append(judged.ties)
  for at, verdict in judged.verdicts {
    if verdict is not :unchecked { @found.verdicts[at] = verdict }
    if verdict is :off(_, _) | :suspect(_) { @working[at] = none }
  }
}

// Scales can only be compared over seconds that they all cover. So those that have been logging the
// longest are judged first, and then again with each that has come back from a silence.
fn compare(site: Yard, take working: List<Trace?>) -> Judgment {
  found = Judgment { verdicts: List.filled(working.size, Verdict.unchecked) }
  logged_since = working.filter_map(each => each?.resumed()).min() else return found
  swing = largest(site, working.map(each => each?.swing))
  level = largest(site, working.map(each => each?.level))
  is_unsteady = swing > unsteady_fraction * level
  seconds = working.filter_map(each => each?.rates.size)[0]
  slowest_gap = working.filter_map(each => each?.gap()).max() else panic("one is working")
  seen_dips = working.map(each => each?.dips(slowest_gap))
  has_dips = seen_dips.any(each => each?.is_empty() == false)
  var comparison = Comparison { working, seconds, dips: seen_dips, slowest_gap, found }
  if is_unsteady or comparison.leads(site).is_long() {
    comparison.follow_material(site, max(swing, level))
  }

  // Only the same seconds everywhere can take in every scale's latest reading.
  leads = Leads.zero(site)
  for start in comparison.starts(site, leads) {
    // With no scale to say so, a belt's flow may have changed as much as any in the yard did. And
    // while nothing was being logged, it may have been empty.
    comparison.judge(site, leads, start, seconds, (_, window) => {
      if window.delivery < logged_since { max(swing, level) } else { swing }
    })
  }

  if is_unsteady or has_dips { comparison.look_between_jumps(site, max(swing, level)) }
  comparison.found
}

// If an unweighed belt is long or the feed changes, what may have built up on it can hide a fault,
// or spread the blame for it. Following the material along such belts leaves no such doubt.
fn Comparison.follow_material(edit self, site: Yard, yard_change: F64) {
  leads = @leads(site)
  if leads == Leads.zero(site) { return }
  for start in @starts(site, leads) {
    changes = @changes(site, yard_change)
    @judge(site, leads, start, @seconds, (at, _) => changes[at])
  }
}

// With slow readings, the jumps themselves leave too much in doubt, but the time between doesn't.
fn Comparison.look_between_jumps(edit self, site: Yard, yard_change: F64) {
  leads = @leads(site)
  changes = @changes(site, yard_change)
  ends = List.filled_by((period_seconds - stretch_seconds) / stretch_step + 1, steps => {
    @seconds - steps * stretch_step
  })

  clearest = ends.max_by(end => {
    clarity(@averages(site, leads, end - stretch_seconds, end, (at, _) => changes[at]))
  }) else panic("a period has a stretch")

  @judge(site, leads, clearest - stretch_seconds, clearest, (at, _) => changes[at])
}

// How many standard deviations the scales' loads come to.
fn clarity(averages: [Average]) -> F64 {
  var load = 0.0, variance = zero_error.powi(2)
  for each in averages {
    loaded = each.loaded else continue
    load += F64(loaded.flow)
    variance += loaded.variance + each.build_up.variance
  }

  load / variance.sqrt()
}

fn Comparison.is_weighed(self) -> List<Bool> { @working.map(each => each is not none) }
fn Comparison.leads(self, site: Yard) -> Leads { Leads.along_unweighed(site, @is_weighed()) }

// How much each belt's flow may have changed.
fn Comparison.changes(self, site: Yard, yard_change: F64) -> List<F64> {
  List.filled_by(site.belts.size, at => {
    is_unseen_loop = @working[at] is none and site.is_return(site.belts[at])
    if is_unseen_loop { loop_factor * yard_change } else { yard_change }
  })
}

fn Comparison.averages(
  self,
  site: Yard,
  leads: Leads,
  start: Int,
  end: Int,
  change: fn(Size, Window) -> F64,
) -> List<Average> {
  spans = site.belts.map(belt => leads.window(belt, start, end))
  sightings = @sightings(site, spans)
  List.filled_by(site.belts.size, at => {
    // A scale that logs more often misses less.
    missed = @working[at].map(seen => {
      dips.doubt(sightings, max(seen.level, 0.0), @slowest_gap) * F64(seen.gap())
        / F64(@slowest_gap)
    })

    average(@working[at], spans[at], change(at, spans[at]), missed else 0.0)
  })
}

// The dips that the trusted scales saw in their belts' windows.
fn Comparison.sightings(self, site: Yard, spans: [Window]) -> List<Sighting> {
  var found = List<Sighting>()
  for at, window in spans {
    (some(seen), some(own)) = (@working[at], @dips[at]) else continue

    // What a belt delivers to a pile isn't compared with anything.
    is_to_pile = site.places[site.belts[at].to].kind.is_pile
    first = if is_to_pile { window.loading } else { window.earlier_start() }
    end = window.later_start() + window.seconds
    if own.during(first, end, seen.level) is some(sighting) { found.push(sighting) }
  }

  found
}

// The positions from which a belt's delivery is known without a break, as well as its loading. It's
// worth giving up half of the seconds to compare more scales at once.
fn Comparison.starts(self, site: Yard, leads: Leads) -> List<Int> {
  var waiting = List<Int>(), starts = List<Int>()
  for at, belt in site.belts {
    resumed = @working[at]?.resumed() else continue
    delivering = resumed - leads.window(belt, 0, 0).earlier_start()
    waiting.push(
      max(if delivering < @seconds { delivering } else { resumed }, @seconds - period_seconds)
    )
  }

  var limit = 0
  for start in waiting.sorted() {
    if start <= limit { _ = starts.pop() } else { limit = (start + @seconds) / 2 }
    starts.push(start)
  }

  starts
}

// The position after the last gap in the rates.
fn Trace.resumed(self) -> Int {
  @rates.find_last_where(rate => rate is none).map(gap => gap + 1) else 0
}

// The largest amount of any one belt, of all the feeds together, or of all the piles together.
fn largest(site: Yard, amounts: [F64?]) -> F64 {
  var single = 0.0, feeds = 0.0, piles = 0.0
  for at, belt in site.belts {
    amount = amounts[at] else continue
    single = max(single, amount)
    if site.places[belt.from].kind is :feed { feeds += amount }
    if site.places[belt.to].kind.is_pile { piles += amount }
  }

  max(single, max(feeds, piles))
}

// `missed` is how far out a brief pause may have put the sum of the scale's rates.
fn average(working: Trace?, window: Window, yard_change: F64, missed: F64) -> Average {
  Window { loading, delivery, seconds } = window
  (early, late) = (window.earlier_start(), window.later_start())
  on_belt = min(F64(late - early) / F64(seconds), 1.0)
  unseen = yard_change * on_belt
  var build_up = Weighing { flow: 0, variance: unseen.powi(2) + zero_error.powi(2) }
  seen = working else return Average { loaded: none, build_up }
  loaded = seen.mean(loading, loading + seconds) else return Average { loaded: none, build_up }

  // A stretch between pauses carries more than the period's level, and so can be further out.
  load = max(seen.level, F64(loaded))
  count = max(F64(seen.readings.size) * F64(seconds) / F64(seen.covered), 1.0)
  squared_seconds = F64(seconds).powi(2)
  if seen.mean(delivery, delivery + seconds) is some(delivered) {
    // Only what was on the belt at the start and at the end makes the difference.
    at_ends = seen.timing_variance(early, late, yard_change)
      + seen.timing_variance(early + seconds, late + seconds, yard_change)
    noise = 2.0 * on_belt * max(seen.usual_step, seen.tolerance * load).powi(2) / count
    build_up = Weighing {
      flow: loaded - delivered,
      variance: at_ends / squared_seconds + noise + zero_error.powi(2),
    }
  }

  timing = seen.timing_variance(loading, loading + seconds, yard_change)
  variance = seen.variance(load, count) + max(timing, missed.powi(2)) / squared_seconds

  // A scale may have changed just before the period, where the yard's change doesn't take it in.
  Average {
    loaded: Weighing { flow: loaded, variance },
    build_up,
    unseen: max(unseen, F64(build_up.flow.abs())),
  }
}

// The variance of the sum of these seconds' rates, given that the flow may have changed at any time
// between two readings. A lone spike is taken for a real change only as far as the
// yard's flows really did change.
fn Trace.timing_variance(self, start: Int, end: Int, yard_change: F64) -> F64 {
  gap = @gap()
  var squares = 0.0
  for second in max(start, gap)..min(end + gap, @rates.size) {
    (some(before), some(after)) = (@rates[second - gap], @rates[second]) else continue
    squares += min(F64((after - before).abs()), yard_change).powi(2)
  }

  // A jump at a random moment of a gap has a variance of (jump × gap)² / 12, and adds two thirds of
  // jump² × gap to the squares. One since the latest reading counts as three standard deviations.
  missed = min(range(@readings), yard_change) * F64(max(end - (@rates.size - @overrun), 0))
  squares * F64(gap) / 8.0 + (missed / 3.0).powi(2)
}

// The usual time between its readings.
fn Trace.gap(self) -> Int { @covered.ceil_div(max(@readings.size - 1, 1)) }

fn Trace.dips(self, gap: Int) -> Dips { Dips.new(@rates, @rates.size - 1 - @overrun, gap) }

fn Trace.mean(self, start: Int, end: Int) -> Int? {
  (try ledger.total(@rates, start, end)) / (end - start)
}
