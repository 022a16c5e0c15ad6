// Finds the faults that show without any balancing: a scale that's silent, stuck or jumpy, or that
// read a load while its line stood.
import ./dips
import ./findings { Condition }
import ./medians
import ./scale_log { trickle }
import ./sticking
import ./traces { Trace, enough_readings, period_seconds }
import ./yard { Line }

// A scale is jumpy if its usual step between readings is this fraction of its average, and this
// many times as large as the others'.
const jumpy_fraction = 0.2
const jumpy_factor = 4.0

// `traced` has an item for each of the whole yard's belts, and `belt` is one of the line's.
pub fn find(line: Line, traced: [Trace?], belt: Size) -> Condition? {
  own = try traced[belt]
  if own.is_silent { return :silent }
  fault = running_fault(line, traced, belt)
  if fault is not some(:stuck(_)) and own.phantom_load is some(rate) {
    :phantom(rate)
  } else {
    fault
  }
}

fn running_fault(line: Line, traced: [Trace?], belt: Size) -> Condition? {
  own = try traced[belt]
  if not is_running(own) { return none }

  // Another line's scale shows how a working one behaves. But if it read zero, that may have been a
  // stop that was never found, so it only counts when this line has nothing better.
  is_alone = line.positions.all(at => at == belt or not has_enough_readings(traced[at]))
  var others = List<List<Int>>(), jumpinesses = List<F64>()
  for at, other in traced {
    seen = other else continue
    if at == belt or not has_enough_readings(other) { continue }
    was_empty = seen.readings.any(rate => F64(rate) <= trickle)
    if was_empty and not is_alone and not line.positions.has(at) { continue }
    others.push(seen.readings)
    if is_running(seen) { jumpinesses.push(jumpiness(seen)) }
  }

  if sticking.is_stuck(own.readings, others, own.covered == period_seconds) {
    return :stuck(own.readings[0])
  }

  usual = try medians.midway(jumpinesses)
  is_jumpy = jumpiness(own) > max(jumpy_fraction, jumpy_factor * usual) and zigzags(own)
  if not is_jumpy { return none }

  // With slow readings, a few brief pauses are enough to make a zigzag.
  pausing = line.positions.filter(at => {
    traced[at] is some(seen) and dips.has_a_few(seen.readings, seen.level)
  })

  if pausing.has(belt) and pausing.size > 1 { none } else { :jumpy }
}

fn has_enough_readings(seen: Trace?) -> Bool {
  seen is some(logged) and logged.readings.size >= enough_readings
}

// Whether a third of the readings stick out from both of their neighbors. A load that fills or
// fades takes large steps too, between slow readings, but they all go one way.
fn zigzags(seen: Trace) -> Bool {
  var turns = 0
  for at, smooth in medians.smoothed(seen.readings) {
    if F64((seen.readings[at] - smooth).abs()) > jumpy_fraction / 2.0 * seen.level { turns += 1 }
  }

  3 * turns >= seen.readings.size
}

fn is_running(seen: Trace) -> Bool {
  seen.readings.size >= enough_readings and seen.level > trickle
}

fn jumpiness(seen: Trace) -> F64 { seen.usual_step / seen.level }
