// Decides how far each scale can be trusted, ten minutes at a time.
import sorted
import ./cross_check { Average, Verdict }
import ./ledger
import ./network { Weighing }
import ./scale_log { ScaleLog }
import ./yard { Belt, Scale, Yard }

pub const period_seconds = 600

// The standard deviation of what a scale reads for an empty belt, in kg/h.
const zero_error = 300.0

// A belt that carries less than this, in kg/h, may well be empty.
pub const trickle = 2000.0

// It takes this many readings to call a scale stuck or jumpy.
const enough_readings = 5

// A scale is jumpy if its usual step between readings is this fraction of its average, and this
// many times as large as the others'.
const jumpy_fraction = 0.2
const jumpy_factor = 4.0

pub type Condition = silent | stuck(Int) | jumpy | checked(Verdict)

pub fn Condition.is_set_aside(self) -> Bool {
  self is :stuck(_) | :checked(:off(_, _) | :suspect(true))
}

pub fn Condition.needs_attention(self) -> Bool { self is not :checked(:agrees | :unchecked) }

// `variance` is that of the scale's average, in (kg/h)².
pub data Finding { condition: Condition, variance: F64 }

// What one scale did in a period. Amounts are in kg/h.
data Trace {
  readings: List<Int>,
  // The rate in each second. It begins a period early, for what was already on the belt.
  rates: List<Int?>,
  level: F64,
  usual_step: F64,
  variance: F64,
}

// Inspects the period that ends with the second `last`. Returns none for a belt with no scale.
pub fn inspect(site: Yard, log: ScaleLog, last: Int) -> List<Finding?> {
  traces = site.belts.map(
    belt => belt.scale.map(scale => Trace.new(log, scale, last, site.timeout_seconds))
  )
  faults = List.filled_by(traces.size, at => own_fault(traces, at))
  working = List.filled_by(traces.size, at => if faults[at] is some(:silent | :stuck(_)) {
    none
  } else {
    traces[at]
  })

  verdicts = cross_check.judge(site, averages(site, working))

  List.filled_by(traces.size, at => {
    checked = Condition.checked(verdicts[at])
    condition = if checked.needs_attention() { checked } else { faults[at] else checked }
    traces[at].map(seen => Finding { condition, variance: seen.variance })
  })
}

fn Trace.new(log: ScaleLog, scale: Scale, last: Int, timeout: Size) -> Trace {
  readings =
    log.between(scale.name, last + 1 - period_seconds, last + 1).map(each => Int(each.rate))
  count = F64(max(readings.size, 1))
  level = F64(readings.sum()) / count

  var steps = List<F64>()
  for at in 1..readings.size { steps.push(F64((readings[at] - readings[at - 1]).abs())) }
  usual_step = median(steps) else 0.0

  // A tolerance is two standard deviations, and the usual step is about one of the noise's.
  variance =
    (scale.tolerance / 2.0 * level).powi(2) + usual_step.powi(2) / count + zero_error.powi(2)
  rates = log.rates(scale.name, last + 1 - 2 * period_seconds, last, timeout)
  Trace { readings, rates, level, usual_step, variance }
}

fn median(values: [F64]) -> F64? { (try sorted.quantiles(values, [0.5]))[0] }

// A fault that shows without any balancing.
fn own_fault(traces: [Trace?], belt: Size) -> Condition? {
  own = try traces[belt]
  if own.rates[own.rates.size - 1] is none { return :silent }
  if not own.is_running() { return none }

  var others = List<F64>()
  for at, other in traces {
    if at != belt and other is some(seen) and seen.is_running() { others.push(seen.jumpiness()) }
  }

  usual = try median(others)
  if usual > 0.0 and own.readings.all(rate => rate == own.readings[0]) {
    return :stuck(own.readings[0])
  }

  if own.jumpiness() > max(jumpy_fraction, jumpy_factor * usual) { :jumpy } else { none }
}

fn Trace.is_running(self) -> Bool { @readings.size >= enough_readings and @level > trickle }
fn Trace.jumpiness(self) -> F64 { @usual_step / @level }

// The distance from the lowest reading to the highest, apart from lone spikes.
fn Trace.swing(self) -> F64 {
  var smooth = copy @readings
  for at in 1..@readings.size - 1 { smooth[at] = @readings[at - 1..at + 2].sorted()[1] }
  smooth.sort()
  if smooth.is_empty() { 0.0 } else { F64(smooth[smooth.size - 1] - smooth[0]) }
}

fn averages(site: Yard, working: [Trace?]) -> List<Average> {
  start = common_start(working, site.timeout_seconds)
  swing = largest_swing(site, working)
  List.filled_by(site.belts.size, at => average(site.belts[at], working[at], start, swing))
}

// The largest swing of any one belt, of all the feeds together, or of all the piles together.
fn largest_swing(site: Yard, working: [Trace?]) -> F64 {
  var single = 0.0, feeds = 0.0, piles = 0.0
  for at, belt in site.belts {
    swing = working[at]?.swing() else continue
    single = max(single, swing)
    if site.places[belt.from].kind is :feed { feeds += swing }
    if site.places[belt.to].kind.is_pile { piles += swing }
  }

  max(single, max(feeds, piles))
}

// Where averages begin in a trace's rates. That's the start of the period, unless the logger was
// switched on during it.
fn common_start(working: [Trace?], timeout: Size) -> Size {
  starts = working.filter_map(
    each => (try each).rates[period_seconds..].find_where(rate => rate is not none)
  )
  earliest = starts.min() else return period_seconds
  period_seconds + (starts.filter(start => start <= earliest + timeout).max() else earliest)
}

fn average(belt: Belt, working: Trace?, start: Size, yard_swing: F64) -> Average {
  end = 2 * period_seconds

  // With no scale to say so, a belt's load may have changed by as much as any flow in the yard did.
  unseen = yard_swing * min(F64(belt.travel_seconds) / F64(end - start), 1.0)
  var build_up = Weighing { flow: 0, variance: unseen.powi(2) + zero_error.powi(2) }
  seen = working else return Average { loaded: none, build_up }
  loaded = seen.mean(start, end) else return Average { loaded: none, build_up }
  if seen.mean(start - belt.travel_seconds, end - belt.travel_seconds) is some(delivered) {
    build_up = Weighing { flow: loaded - delivered, variance: zero_error.powi(2) }
  }

  // The flow may have changed at any time between two readings.
  timing = seen.swing() / F64(2 * max(seen.readings.size, 1))
  Average { loaded: Weighing { flow: loaded, variance: seen.variance + timing.powi(2) }, build_up }
}

fn Trace.mean(self, start: Int, end: Int) -> Int? {
  (try ledger.total(@rates, start, end)) / (end - start)
}
