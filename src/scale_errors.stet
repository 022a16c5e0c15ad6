// How far out a good scale's average can be, from its tolerance, its noise and the time between its
// readings.
import ./cross_check { Average }
import ./network { Weighing }
import ./traces { Trace }
import ./windows { Window }

// The standard deviation of what a scale reads for an empty belt, in kg/h.
pub const zero_error = 300.0

// The variance of an average of so many readings. A tolerance is two standard deviations, and the
// usual step is about one of the noise's.
pub fn noise_variance(seen: Trace, level: F64, count: F64) -> F64 {
  (seen.tolerance / 2.0 * level).powi(2)
    + seen.usual_step.powi(2) / max(count, 1.0)
    + zero_error.powi(2)
}

// `missed` is how far out a brief pause may have put the sum of the scale's rates.
pub fn average(working: Trace?, window: Window, yard_change: F64, missed: F64) -> Average {
  Window { loading, delivery, seconds } = window
  (early, late) = (window.earlier_start(), window.later_start())
  on_belt = min(F64(late - early) / F64(seconds), 1.0)
  unseen = yard_change * on_belt
  var build_up = Weighing { flow: 0, variance: unseen.powi(2) + zero_error.powi(2) }
  seen = working else return Average { loaded: none, build_up }
  loaded = seen.mean(loading, loading + seconds) else return Average { loaded: none, build_up }

  // A stretch between pauses carries more than the period's level, and so can be further out.
  load = max(seen.level, F64(loaded))
  count = max(F64(seen.readings.size) * F64(seconds) / F64(seen.covered), 1.0)
  squared_seconds = F64(seconds).powi(2)
  if seen.mean(delivery, delivery + seconds) is some(delivered) {
    // Only what was on the belt at the start and at the end makes the difference.
    at_ends = timing_variance(seen, early, late, yard_change)
      + timing_variance(seen, early + seconds, late + seconds, yard_change)
    noise = 2.0 * on_belt * max(seen.usual_step, seen.tolerance * load).powi(2) / count
    build_up = Weighing {
      flow: loaded - delivered,
      variance: at_ends / squared_seconds + noise + zero_error.powi(2),
    }
  }

  timing = timing_variance(seen, loading, loading + seconds, yard_change)
  variance = noise_variance(seen, load, count) + max(timing, missed.powi(2)) / squared_seconds

  // A scale may have changed just before the period, where the yard's change doesn't take it in.
  Average {
    loaded: Weighing { flow: loaded, variance },
    build_up,
    unseen: max(unseen, F64(build_up.flow.abs())),
  }
}

// The variance of the sum of these seconds' rates, given that the flow may have changed at any time
// between two readings. A lone spike is taken for a real change only as far as the
// yard's flows really did change.
fn timing_variance(seen: Trace, start: Int, end: Int, yard_change: F64) -> F64 {
  gap = seen.gap()
  var squares = 0.0
  for second in max(start, gap)..min(end + gap, seen.rates.size) {
    (some(before), some(after)) = (seen.rates[second - gap], seen.rates[second]) else continue
    squares += min(F64((after - before).abs()), yard_change).powi(2)
  }

  // A jump at a random moment of a gap has a variance of (jump × gap)² / 12, and adds two thirds of
  // jump² × gap to the squares. One since the latest reading counts as three standard deviations.
  missed = min(traces.range(seen.readings), yard_change)
    * F64(max(end - (seen.rates.size - seen.overrun), 0))
  squares * F64(gap) / 8.0 + (missed / 3.0).powi(2)
}
