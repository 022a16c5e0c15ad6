// Decides how far each scale can be trusted, ten minutes of running at a time.
//
// Each scale is traced, and looked at for faults of its own. Those that are still working are then
// compared. Blame from that comparison outranks being jumpy.
import ./comparison
import ./cross_check { Judgment }
import ./findings { Condition, Finding }
import ./freezing
import ./own_faults
import ./scale_errors
import ./scale_log { ScaleLog }
import ./traces { Period, Trace, period_seconds }
import ./yard { Line, Yard }

// A finding for each belt that has a scale, and the belts of each group of suspects that's in use.
pub data Inspection { findings: List<Finding?>, ties: List<List<Size>> }

// Inspects a period of each of the yard's lines.
pub fn inspect(site: Yard, log: ScaleLog, periods: [Period]) -> Inspection {
  var traced: List<Trace?> = List.filled(site.belts.size, none)
  for period in periods {
    // Nothing is to be had from before the log.
    logged = period.last - (log.start() else period.last)
    lookback = min(traces.lookback_seconds(period.line.as_yard), max(logged, period_seconds))
    for at in period.line.positions {
      scale = site.belts[at].scale else continue
      traced[at] = Trace.new(log, period, lookback, scale)
    }
  }

  var findings: List<Finding?> = List.filled(traced.size, none), ties = List<List<Size>>()
  for period in periods {
    belts = period.line.positions
    own = inspect_line(
      period.line,
      traced,
      freezing.stuck_rates(period.line.as_yard, log, period.last),
    )
    for at, finding in own.findings { findings[belts[at]] = finding }
    for tie in own.ties { ties.push(tie.map(at => belts[at])) }
  }

  Inspection { findings, ties }
}

// Takes the whole yard's traces, and answers for the line's own belts. If it's frozen, `frozen` has
// the readings that they're stuck at.
fn inspect_line(line: Line, traced: [Trace?], frozen: List<Int?>?) -> Inspection {
  faults = List.filled_by(line.positions.size, at => {
    if frozen?.get(at) is some(some(rate)) {
      some(Condition.stuck(rate))
    } else {
      own_faults.find(line, traced, line.positions[at])
    }
  })

  working = List.filled_by(faults.size, at => {
    is_broken = faults[at] is some(fault) and fault.is_set_aside()

    // One that came back during a stop has nothing to compare until the belts move.
    own = traced[line.positions[at]]
    if is_broken or own?.rates.last() is some(none) { none } else { own }
  })

  Judgment { verdicts, ties } = comparison.compare(line.as_yard, working)
  findings = List.filled_by(faults.size, at => {
    checked = Condition.checked(verdicts[at])
    condition = if checked.needs_attention() { checked } else { faults[at] else checked }
    traced[line.positions[at]].map(seen => Finding {
      condition,
      variance: scale_errors.noise_variance(seen, seen.level, F64(seen.readings.size)),
    })
  })

  Inspection { findings, ties }
}
