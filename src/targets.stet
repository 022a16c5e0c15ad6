// How a shift's saleable compares with its target.
import ./shift_sheet { Total, amount_per_ton }
import ./shifts { Target }

// Whole tons ahead of what's due, or behind if they're negative. Whatever was sold in unknown time
// would add to them, so then there's only a least that they could be.
pub type Lead = exactly(Int) | at_least(Int) | unknown

// `sold` covers as much of the shift as the figures do, and that much of the target is due.
pub fn lead(target: Target, shift_seconds: Int, sold: Total) -> Lead {
  require shift_seconds > 0
  claim match result {
    :exactly(tons) => sold.known_seconds > 0
      and sold.unknown_seconds == 0
      and is_nearest(tons, target, shift_seconds, sold)
    :at_least(tons) => sold.known_seconds > 0
      and sold.unknown_seconds > 0
      and is_nearest(tons, target, shift_seconds, sold)
    :unknown => sold.known_seconds == 0
  }

  // A crew that has sold its whole target is never behind, and one that has sold nothing is never
  // ahead.
  claim if result is :exactly(tons) | :at_least(tons) {
    (if sold.amount >= 1000 * 3600 * target
        and sold.known_seconds + sold.unknown_seconds <= shift_seconds {
      tons >= 0
    }) and (if sold.amount <= 0 { tons <= 0 })
  }

  if sold.known_seconds == 0 { return :unknown }

  // Both are multiplied by the shift's length, so that only their difference is rounded.
  made = i128(sold.amount) * shift_seconds
  due = i128(target) * amount_per_ton * (sold.known_seconds + sold.unknown_seconds)
  tons = (made - due).div_round(i128(amount_per_ton) * shift_seconds, :half_even) else never
  if sold.unknown_seconds == 0 { :exactly(Int(tons)) } else { :at_least(Int(tons)) }
}

// What was sold, less what's due, is within half a ton of `tons`. Nothing is divided, so it's
// exact.
spec fn is_nearest(tons: Int, target: Int, shift_seconds: Int, sold: Total) -> Bool {
  ton = 1000 * 3600
  elapsed = sold.known_seconds + sold.unknown_seconds
  error = (sold.amount - tons * ton) * shift_seconds - target * ton * elapsed
  -ton * shift_seconds <= 2 * error <= ton * shift_seconds
}
