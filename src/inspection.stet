// Decides how far each scale can be trusted, ten minutes of running at a time.
import sorted
import ./cross_check { Average, Verdict }
import ./ledger
import ./network { Weighing }
import ./scale_log { ScaleLog, trickle }
import ./stops { Stops }
import ./yard { Belt, Scale, Yard }

pub const period_seconds = 600
const trace_seconds = 2 * period_seconds

// The standard deviation of what a scale reads for an empty belt, in kg/h.
pub const zero_error = 300.0

// It takes this many readings to call a scale stuck or jumpy, or its load a phantom.
const enough_readings = 5

// A scale is jumpy if its usual step between readings is this fraction of its average, and this
// many times as large as the others'.
const jumpy_fraction = 0.2
const jumpy_factor = 4.0

// A phantom load is one that a scale went on reading while the yard stood.
pub type Condition = silent | stuck(Int) | phantom(Int) | jumpy | checked(Verdict)

pub fn Condition.is_set_aside(self) -> Bool {
  self is :silent | :stuck(_) | :phantom(_) | :checked(:off(_, _) | :suspect(true))
}

pub fn Condition.needs_attention(self) -> Bool { self is not :checked(:agrees | :unchecked) }

// `variance` is that of the scale's average, in (kg/h)².
pub data Finding { condition: Condition, variance: F64 }

// What one scale did in a period. Amounts are in kg/h.
data Trace {
  readings: List<Int>,
  // The rate in each running second. It begins a period early, for what was already on the belt.
  rates: List<Int?>,
  // This goes by the clock, since a scale logs while the yard stands too.
  is_silent: Bool,
  phantom_load: Int?,
  level: F64,
  usual_step: F64,
  tolerance: F64,
}

// Inspects the period that ends with the second `last`. Returns none for a belt with no scale.
pub fn inspect(site: Yard, log: ScaleLog, standing: Stops, last: Int) -> List<Finding?> {
  traces = site.belts.map(
    belt => belt.scale.map(scale => Trace.new(log, standing, scale, last, site.timeout_seconds))
  )
  faults = List.filled_by(traces.size, at => own_fault(traces, at))
  working = List.filled_by(traces.size, at => {
    is_broken = faults[at] is some(fault) and fault.is_set_aside()

    // One that came back during a stop has nothing to compare until the belts move.
    if is_broken or traces[at]?.resumed() == trace_seconds { none } else { traces[at] }
  })

  verdicts = compare(site, working)
  List.filled_by(traces.size, at => {
    checked = Condition.checked(verdicts[at])
    condition = if checked.needs_attention() { checked } else { faults[at] else checked }
    traces[at].map(seen => Finding { condition, variance: seen.variance(F64(seen.readings.size)) })
  })
}

fn Trace.new(log: ScaleLog, standing: Stops, scale: Scale, last: Int, timeout: Size) -> Trace {
  // The last reading before the period bears on its first seconds.
  first = standing.runs(last, period_seconds)[0].start
  before = standing.readings(log, scale.name, first - 1, timeout)
  within = standing.readings(log, scale.name, last, period_seconds)
  readings = (before.last_items(1) + within).map(each => Int(each.rate))

  var steps = List<F64>()
  for at in 1..readings.size { steps.push(F64((readings[at] - readings[at - 1]).abs())) }
  Trace {
    rates: standing.rates(log, scale.name, last, trace_seconds, timeout),
    is_silent: log.between(scale.name, last - timeout, last + 1).is_empty(),
    phantom_load: phantom_load(log, standing, scale, first, last),
    level: F64(readings.sum()) / F64(max(readings.size, 1)),
    usual_step: median(steps) else 0.0,
    tolerance: scale.tolerance,
    readings,
  }
}

// The load that a scale usually read toward the end of a stop between these seconds, if any.
fn phantom_load(log: ScaleLog, standing: Stops, scale: Scale, first: Int, last: Int) -> Int? {
  for stop in reverse standing.spans {
    if stop.end <= first or stop.start > last { continue }
    end = min(stop.end, last + 1)
    readings = log.between(scale.name, max(stop.start, end - period_seconds), end)
    if readings.size < enough_readings { continue }
    usual = readings.map(each => Int(each.rate)).sorted()[(readings.size - 1) / 2]
    if F64(usual) > trickle { return usual }
  }

  none
}

// The variance of an average of so many readings. A tolerance is two standard deviations, and the
// usual step is about one of the noise's.
fn Trace.variance(self, count: F64) -> F64 {
  (@tolerance / 2.0 * @level).powi(2) + @usual_step.powi(2) / max(count, 1.0) + zero_error.powi(2)
}

fn median(values: [F64]) -> F64? { (try sorted.quantiles(values, [0.5]))[0] }

// A fault that shows without any balancing.
fn own_fault(traces: [Trace?], belt: Size) -> Condition? {
  own = try traces[belt]
  if own.is_silent { return :silent }
  fault = running_fault(traces, belt)
  if fault is not some(:stuck(_)) and own.phantom_load is some(rate) {
    :phantom(rate)
  } else {
    fault
  }
}

fn running_fault(traces: [Trace?], belt: Size) -> Condition? {
  own = try traces[belt]
  if not own.is_running() { return none }

  var others = List<F64>()
  for at, other in traces {
    if at != belt and other is some(seen) and seen.is_running() { others.push(seen.jumpiness()) }
  }

  usual = try median(others)
  if usual > 0.0 and own.readings.all(rate => rate == own.readings[0]) {
    return :stuck(own.readings[0])
  }

  if own.jumpiness() > max(jumpy_fraction, jumpy_factor * usual) { :jumpy } else { none }
}

fn Trace.is_running(self) -> Bool { @readings.size >= enough_readings and @level > trickle }
fn Trace.jumpiness(self) -> F64 { @usual_step / @level }

// The distance from the lowest reading to the highest, apart from lone spikes.
fn Trace.swing(self) -> F64 {
  var smooth = copy @readings
  for at in 1..@readings.size - 1 { smooth[at] = @readings[at - 1..at + 2].sorted()[1] }
  range(smooth)
}

fn range(rates: [Int]) -> F64 {
  (some(lowest), some(highest)) = (rates.min(), rates.max()) else return 0.0
  F64(highest - lowest)
}

// Scales can only be compared over seconds that they all cover. So those that have been logging the
// longest are judged first, and then again with each that has come back from a silence.
fn compare(site: Yard, take working: List<Trace?>) -> List<Verdict> {
  var verdicts = List.filled(working.size, Verdict.unchecked)
  logged_since = working.filter_map(each => each?.resumed()).min() else return verdicts
  swing = largest(site, working.map(each => each?.swing()))
  level = largest(site, working.map(each => each?.level))
  for start in comparison_starts(site, working) {
    averages = List.filled_by(working.size, at => {
      // With no scale to say so, a belt's flow may have changed as much as any in the yard did. And
      // while nothing was being logged, it may have been empty.
      belt = site.belts[at]
      change = if start - belt.travel_seconds < logged_since { max(swing, level) } else { swing }
      average(belt, working[at], start, change)
    })

    for at, verdict in cross_check.judge(site, averages) {
      if verdict is not :unchecked { verdicts[at] = verdict }
      if verdict is :off(_, _) | :suspect(_) { working[at] = none }
    }
  }

  verdicts
}

// The positions from which a belt's delivery is known without a break, as well as its loading. It's
// worth giving up half of the seconds to compare more scales at once.
fn comparison_starts(site: Yard, working: [Trace?]) -> List<Int> {
  var waiting = List<Int>(), starts = List<Int>()
  for at, belt in site.belts {
    resumed = working[at]?.resumed() else continue
    delivering = resumed + belt.travel_seconds
    waiting.push(max(if delivering < trace_seconds { delivering } else { resumed }, period_seconds))
  }

  var limit = 0
  for start in waiting.sorted() {
    if start <= limit { _ = starts.pop() } else { limit = (start + trace_seconds) / 2 }
    starts.push(start)
  }

  starts
}

// The position after the last gap in the rates.
fn Trace.resumed(self) -> Int {
  @rates.find_last_where(rate => rate is none).map(gap => gap + 1) else 0
}

// The largest amount of any one belt, of all the feeds together, or of all the piles together.
fn largest(site: Yard, amounts: [F64?]) -> F64 {
  var single = 0.0, feeds = 0.0, piles = 0.0
  for at, belt in site.belts {
    amount = amounts[at] else continue
    single = max(single, amount)
    if site.places[belt.from].kind is :feed { feeds += amount }
    if site.places[belt.to].kind.is_pile { piles += amount }
  }

  max(single, max(feeds, piles))
}

fn average(belt: Belt, working: Trace?, start: Size, yard_change: F64) -> Average {
  end = trace_seconds
  unseen = yard_change * min(F64(belt.travel_seconds) / F64(end - start), 1.0)
  var build_up = Weighing { flow: 0, variance: unseen.powi(2) + zero_error.powi(2) }
  seen = working else return Average { loaded: none, build_up }
  loaded = seen.mean(start, end) else return Average { loaded: none, build_up }

  // The flow may have changed at any time between two readings. A lone spike is taken for a real
  // change only as far as the yard's flows really did change.
  covered = seen.rates[period_seconds..].count(rate => rate is not none)
  count = max(F64(seen.readings.size) * F64(end - start) / F64(covered), 1.0)
  timing = min(range(seen.readings), yard_change) / (2.0 * count)
  if seen.mean(start - belt.travel_seconds, end - belt.travel_seconds) is some(delivered) {
    build_up = Weighing { flow: loaded - delivered, variance: timing.powi(2) + zero_error.powi(2) }
  }

  variance = seen.variance(count) + timing.powi(2)
  Average { loaded: Weighing { flow: loaded, variance }, build_up }
}

fn Trace.mean(self, start: Int, end: Int) -> Int? {
  (try ledger.total(@rates, start, end)) / (end - start)
}
