// How the yard stood at one moment, going by the hour of the log before it.
import ./flows { Flows }
import ./inspection { Condition, Finding, period_seconds }
import ./ledger { Ledger }
import ./network { Weighing }
import ./scale_log { ScaleLog }
import ./yard { Yard }

const periods = 6
const hour = periods * period_seconds
const average_minutes = 5

pub data ScaleReport {
  belt: Size,
  name: Text,
  // Its own average over the seconds of the current ledger, in t/h.
  reading: F64?,
  // Its condition in each period, oldest first.
  history: List<Condition>,
}

pub fn ScaleReport.condition(self) -> Condition { @history[@history.size - 1] }

pub type Report {
  // The last few minutes for which the flows are complete, and the last second of those.
  pub readonly current: Ledger,
  pub readonly settled_at: Int,
  pub readonly scales: List<ScaleReport>,
  adjusted: Flows,
}

pub fn Report.new(site: Yard, log: ScaleLog, last: Int) -> Report {
  first = last + 1 - hour
  findings = List.filled_by(
    periods,
    period => inspection.inspect(site, log, first + (period + 1) * period_seconds - 1),
  )
  readings = site.belts.map(belt => {
    scale = belt.scale else return List<Int?>.filled(hour, none)
    log.rates(scale.name, first, last, site.timeout_seconds)
  })

  weighings = List.filled_by(site.belts.size, belt => List.filled_by(hour, second => {
    trusted(readings[belt][second], findings[second / period_seconds][belt])
  }))

  adjusted = flows.reconcile(site, hour, weighings)
  current = current_ledger(site, adjusted)
  var scales = List<ScaleReport>()
  for at, belt in site.belts {
    scale = belt.scale else continue
    amount = ledger.total(readings[at], adjusted.settled - current.seconds, adjusted.settled)
    history = findings.filter_map(period => period[at]?.condition)
    scales.push(ScaleReport {
      belt: at,
      name: scale.name,
      reading: current.tons_per_hour(amount),
      history,
    })
  }

  Report { current, settled_at: first + adjusted.settled - 1, scales, adjusted }
}

fn trusted(rate: Int?, finding: Finding?) -> Weighing? {
  found = try finding
  if found.condition.is_set_aside() { return none }
  Weighing { flow: try rate, variance: found.variance }
}

// Averages over fewer minutes if that makes more known, as when a scale has just come back.
fn current_ledger(site: Yard, adjusted: Flows) -> Ledger {
  longest_first = List.filled_by(average_minutes, dropped => {
    Ledger.new(
      site,
      adjusted,
      adjusted.settled - 60 * (average_minutes - dropped),
      adjusted.settled,
    )
  })

  longest_first.min_by(unknown_count) else panic("there's at least one minute")
}

fn unknown_count(totals: Ledger) -> Int {
  totals.entries.count(entry => entry.loaded is none)
    + totals.entries.count(entry => entry.delivered is none)
}

// Cuts the hour into ledgers of this many seconds each, oldest first.
pub fn Report.history(self, site: Yard, seconds: Size) -> List<Ledger> {
  count = hour / seconds
  List.filled_by(count, at => {
    start = @adjusted.settled - (count - at) * seconds
    Ledger.new(site, @adjusted, start, start + seconds)
  })
}

// In t/h, like the next two.
pub fn Report.saleable(self) -> F64? { @current.tons_per_hour(@current.saleable()) }

pub fn Report.flow(self, belt: Size) -> F64? {
  @current.tons_per_hour(@current.entries[belt].loaded)
}

// The flow that was loaded this many seconds before `settled_at`.
pub fn Report.flow_at_age(self, belt: Size, age: Size) -> F64? {
  rate = try @adjusted.loaded[belt].get(@adjusted.settled - 1 - age)
  F64(try rate) / 1000.0
}
