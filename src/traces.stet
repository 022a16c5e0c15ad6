// What each scale read in a period, which is ten minutes of its line's running.
import ./dips { Dips }
import ./ledger
import ./medians
import ./scale_log { ScaleLog, trickle }
import ./stops { Stops }
import ./windows
import ./yard { Line, Scale, Yard }

pub const period_seconds = 600

// It takes this many readings to call a scale stuck or jumpy, or its load a phantom.
pub const enough_readings = 5

// Ten minutes of one line's running, which end with the second `last`.
pub data Period { line: read Line, standing: read Stops, last: Int }

// How many running seconds before a period bear on it.
pub fn lookback_seconds(scope: Yard) -> Size { max(windows.longest_way(scope), period_seconds) }

// What one scale did in a period. Amounts are in kg/h.
pub data Trace {
  readings: List<Int>,
  // The rate in each running second. It begins early, for what was already on its way.
  rates: List<Int?>,
  // How many of the period's seconds have a rate.
  covered: Size,
  // For how many of those seconds, at the end, its latest reading is all there is to go by.
  overrun: Int,
  // This goes by the clock, since a scale logs while the yard stands too.
  is_silent: Bool,
  phantom_load: Int?,
  level: F64,
  // The distance from its lowest load to its highest, among those that may still be on their way.
  swing: F64,
  usual_step: F64,
  tolerance: F64,
}

pub fn Trace.new(log: ScaleLog, period: Period, lookback: Size, scale: Scale) -> Trace {
  (standing, last, timeout) = (period.standing, period.last, period.line.as_yard.timeout_seconds)

  // The last reading before the period bears on its first seconds.
  runs = standing.runs(last, period_seconds)
  first = runs[0].start
  before = standing.readings(log, scale.name, first - 1, timeout)
  within = standing.readings(log, scale.name, last, period_seconds)
  readings = (before.last_items(1) + within).map(each => Int(each.rate))
  unread_from = within.last().map(latest => latest.second + 1) else first

  var steps = List<F64>()
  for at in 1..readings.size { steps.push(F64((readings[at] - readings[at - 1]).abs())) }
  rates = standing.rates(log, scale.name, last, lookback + period_seconds, timeout)

  // Within a period, a change has reached the scales further on. On a longer way, it may not have.
  on_the_way = if lookback > period_seconds {
    standing.readings(log, scale.name, last, rates.size).map(each => Int(each.rate))
  } else {
    readings
  }

  Trace {
    swing: range(medians.smoothed(on_the_way)),
    covered: rates[lookback..].count(rate => rate is not none),
    rates,
    overrun: runs.sum(run => max(run.end - max(run.start, unread_from), 0)),
    is_silent: log.is_silent(scale.name, last, timeout),
    phantom_load: phantom_load(log, standing, scale, first, last),
    level: F64(readings.sum()) / F64(max(readings.size, 1)),
    usual_step: medians.midway(steps) else 0.0,
    tolerance: scale.tolerance,
    readings,
  }
}

// The load that a scale usually read toward the end of a stop between these seconds, if any.
fn phantom_load(log: ScaleLog, standing: Stops, scale: Scale, first: Int, last: Int) -> Int? {
  for stop in reverse standing.spans {
    if stop.end <= first or stop.start > last { continue }
    end = min(stop.end, last + 1)
    readings = log.between(scale.name, max(stop.start, end - period_seconds), end)
    if readings.size < enough_readings { continue }
    usual = try medians.lower(readings.map(each => Int(each.rate)))
    if F64(usual) > trickle { return usual }
  }

  none
}

// The usual time between its readings.
pub fn Trace.gap(self) -> Int { @covered.ceil_div(max(@readings.size - 1, 1)) }

// The position after the last gap in the rates.
pub fn Trace.resumed(self) -> Int {
  @rates.find_last_where(rate => rate is none).map(gap => gap + 1) else 0
}

pub fn Trace.dips(self, gap: Int) -> Dips { Dips.new(@rates, @rates.size - 1 - @overrun, gap) }

pub fn Trace.mean(self, start: Int, end: Int) -> Int? {
  (try ledger.total(@rates, start, end)) / (end - start)
}

pub fn range(rates: [Int]) -> F64 {
  (some(lowest), some(highest)) = (rates.min(), rates.max()) else return 0.0
  F64(highest - lowest)
}
