// How the yard stood at one moment, going by the hour of the log before it.
import ./findings { Condition }
import ./flows { Flows }
import ./judging { hour }
import ./jumps { Jumps, Steps }
import ./ledger { Ledger }
import ./scale_log { Reading, ScaleLog }
import ./stops { Stops }
import ./trust { Trust }
import ./yard { Belt, Line, Yard }

const average_minutes = 5

pub data ScaleReport {
  belt: Size,
  name: Text,
  // Its own average over the seconds of the current ledger, in t/h.
  reading: F64?,
  // Its condition in each period, oldest first.
  history: List<Condition>,
}

pub fn ScaleReport.condition(self) -> Condition { @history[@history.size - 1] }

pub type Report {
  // The last few minutes for which the flows are complete, and the last second of those.
  pub readonly current: Ledger,
  pub readonly settled_at: Int,
  pub readonly scales: List<ScaleReport>,
  pub readonly lines: List<LineReport>,
  // How many of the hour's seconds are complete on every line.
  settled: Size,
}

// Each line stands by itself, and so has running seconds of its own. Belts are known here by their
// positions in `line.as_yard`.
pub type LineReport {
  pub readonly line: Line,
  // The flows of the last hour of running, which reaches further back than an hour of the clock if
  // the line has stood.
  pub readonly adjusted: Flows,
  pub readonly jumps: Jumps,
  // How many of those running seconds had gone by at the start of each second of the clock's last
  // hour, and at its end.
  run_by: List<Int>,
  // For each belt, whether it had a working scale in each second of that hour.
  is_weighed: List<List<Bool>>,
}

pub fn Report.new(site: Yard, log: ScaleLog, last: Int) -> Report {
  // The figures come from a log that has nothing of a scale while it was set aside, going by the
  // same findings that the foreman is shown.
  claim any Balanced.new(_, _, heeded, trust, _, _) returned balanced {
    heeded.has_only(site, (belt, second) => trust.is_in_use(belt, second))
      and identical(result.lines, balanced.lines)
      and identical(result.current, balanced.current)
      and trust.is_unbroken()
      and is_shown_by(trust, site, result.scales)
  }

  // So do the stops that they allow for.
  claim before Balanced.new(_, _, _, trust, standing, _) {
    any Trust.stops(asked, _, _, _, _) returned found {
      identical(asked, trust) and found == standing
    }
  }

  lines = site.lines()
  trust = judging.last_hour(site, lines, log, last)

  // The stops are found again, since the scales that have been set aside have no say in them.
  standing = trust.stops(lines, log, last, hour)
  first_run =
    standing.map(each => each.runs(last, hour)[0].start).min() else panic("a yard has belts")
  from = first_run - site.timeout_seconds
  heeded = log.excerpt(site, from, last, (belt, second) => trust.has_say(belt, second))
  balanced = Balanced.new(site, lines, heeded, trust, standing, last)
  scales = scale_reports(trust, site, log, last, balanced)
  Balanced { current, lines: by_line, settled } = take balanced
  Report { current, settled_at: last - hour + settled, scales, lines: by_line, settled }
}

// Whether every scale has a report, with what was found of it in each period.
spec fn is_shown_by(trust: Trust, site: Yard, scales: [ScaleReport]) -> Bool {
  every at, belt in site.belts {
    belt.scale is none or any shown in scales { is_report_of(trust, shown, at, belt) }
  }
}

spec fn is_report_of(trust: Trust, shown: ScaleReport, at: Int, belt: Belt) -> Bool {
  shown.belt == at
    and belt.scale?.name == shown.name
    and trust.marks.get(at) is some(marks)
    and shown.history == marks.map(mark => mark.finding.condition)
}

fn scale_reports(
  trust: Trust,
  site: Yard,
  log: ScaleLog,
  last: Int,
  balanced: Balanced,
) -> List<ScaleReport> {
  claim is_shown_by(trust, site, result)

  (current, settled) = (balanced.current, balanced.settled)
  var scales = List<ScaleReport>()
  for at, belt in site.belts {
    scale = belt.scale else continue
    rates = log.rates(scale.name, last + 1 - hour, last, site.timeout_seconds)
    scales.push(ScaleReport {
      belt: at,
      name: scale.name,
      reading: current.tons_per_hour(ledger.total(rates, settled - current.seconds, settled)),
      history: trust.marks[at].map(mark => mark.finding.condition),
    })
  }

  scales
}

// All of a report that's worked out by balancing.
data Balanced { current: Ledger, lines: List<LineReport>, settled: Size }

fn Balanced.new(
  site: Yard,
  lines: [Line],
  log: ScaleLog,
  trust: Trust,
  standing: [Stops],
  last: Int,
) -> Balanced {
  by_line =
    List.filled_by(lines.size, at => LineReport.new(lines[at], log, trust, standing[at], last))
  settled = settled_seconds(by_line)
  current = best_known(seconds => clock_ledger(site, by_line, settled - seconds, settled))
  Balanced { current, lines: by_line, settled }
}

fn LineReport.new(
  line: Line,
  log: ScaleLog,
  trust: Trust,
  standing: Stops,
  last: Int,
) -> LineReport {
  belts = line.as_yard.belts
  first = last + 1 - hour
  timeout = line.as_yard.timeout_seconds
  running = standing.runs(last, hour).flat_map(run => run.seconds())
  weighings = trust.weighings(line, log, standing, last, running)
  steps = List.filled_by(belts.size, belt => {
    var used = List<Reading>()
    if belts[belt].scale is some(scale) {
      for reading in standing.readings(log, scale.name, last, hour) {
        ran = running.partition_point(second => second < reading.second)
        if weighings[belt][ran] is not none { used.push(Reading { ..reading, second: ran }) }
      }
    }

    is_jumpy = trust.finding(line.positions[belt], last)?.condition == :jumpy
    Steps.new(used, weighings[belt], timeout, is_jumpy)
  })

  readings = belts.map(belt => {
    scale = belt.scale else return List<Int?>.filled(hour, none)
    log.rates(scale.name, first, last, timeout)
  })

  adjusted = flows.reconcile(line.as_yard, hour, weighings)
  run_by =
    List.filled_by(hour + 1, at => Int(running.partition_point(second => second < first + at)))
  is_weighed = List.filled_by(belts.size, belt => List.filled_by(hour, at => {
    readings[belt][at] is not none and trust.has_say(line.positions[belt], first + at)
  }))

  LineReport { line, adjusted, jumps: Jumps { belts: steps }, run_by, is_weighed }
}

fn settled_seconds(lines: [LineReport]) -> Size {
  for end in reverse 1..=hour {
    if lines.all(each => each.is_complete_by(end)) { return end }
  }

  0
}

// What stands on a belt may not be known until it has moved on to a scale. A whole minute of
// standing needn't wait for that.
fn LineReport.is_complete_by(self, end: Size) -> Bool {
  @run_by[end] <= @adjusted.settled or (end >= 60 and @run_by[end - 60] == @run_by[end])
}

// Covers the seconds of the clock's hour from `start` up to, but not including, `end`.
fn clock_ledger(site: Yard, lines: [LineReport], start: Int, end: Int) -> Ledger {
  var totals = Ledger.empty(site, end - start)
  for each in lines { totals.add(each.line.positions, each.ledger(start, end)) }
  totals
}

fn LineReport.ledger(self, start: Int, end: Int) -> Ledger {
  // Nothing is known from before the hour.
  if start < 0 { return Ledger.new(@adjusted, start - end, 0) }

  still = List.filled_by(end - start, at => start + at).filter(at => @run_by[at] == @run_by[at + 1])
  stood = still.first().map(stopped => {
    is_weighed = @is_weighed.map(belt => still.all(at => belt[at]))
    @adjusted.standstill(@run_by[stopped], still.size, is_weighed)
  })

  Ledger.new(@adjusted, @run_by[start], @run_by[end], stood)
}

// Averages over fewer minutes if that makes more known, as when a scale has just come back.
fn best_known(latest: fn(Size) -> Ledger) -> Ledger {
  longest_first =
    List.filled_by(average_minutes, dropped => latest(60 * (average_minutes - dropped)))
  longest_first.min_by(unknown_count) else panic("there's at least one minute")
}

fn unknown_count(totals: Ledger) -> Int {
  totals.entries.count(entry => entry.loaded is none)
    + totals.entries.count(entry => entry.delivered is none)
}

// Cuts the hour into ledgers of this many seconds each, oldest first.
pub fn Report.history(self, site: Yard, seconds: Size) -> List<Ledger> {
  count = hour / seconds
  List.filled_by(count, at => {
    start = @settled - (count - at) * seconds
    clock_ledger(site, @lines, start, start + seconds)
  })
}

// Like `history`, but for one line, as if it had never stood.
pub fn LineReport.running_history(self, seconds: Size) -> List<Ledger> {
  count = hour / seconds
  List.filled_by(count, at => {
    start = @adjusted.settled - (count - at) * seconds
    Ledger.new(@adjusted, start, start + seconds)
  })
}

// In t/h, like the next three.
pub fn Report.saleable(self) -> F64? { @current.tons_per_hour(@current.saleable()) }

pub fn Report.flow(self, belt: Size) -> F64? {
  @current.tons_per_hour(@current.entries[belt].loaded)
}

// The most that a belt's flow may have been, for all the log says of when the loads around it
// jumped.
pub fn Report.highest_flow(self, belt: Size) -> F64? {
  amount = try @current.entries[belt].loaded
  (line, at) = @locate(belt)
  own = @lines[line]
  (start, end) = (own.run_by[@settled - @current.seconds], own.run_by[@settled])
  @current.tons_per_hour(amount + own.jumps.allowance(own.line.as_yard, at, start, end))
}

// The flow that was loaded this many running seconds before the last that's complete.
pub fn Report.flow_at_age(self, belt: Size, age: Size) -> F64? {
  (line, at) = @locate(belt)
  adjusted = @lines[line].adjusted
  rate = try adjusted.loaded[at].get(adjusted.settled - 1 - age)
  F64(try rate) / 1000.0
}

// Which line a belt is on, and its position there.
fn Report.locate(self, belt: Size) -> (Size, Size) {
  for number, each in @lines {
    if each.line.positions.find(belt) is some(at) { return (number, at) }
  }

  panic("every belt is on a line")
}
