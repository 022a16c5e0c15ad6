// What's reported of one shift.
import ./block { Block }
import ./figures
import ./history { History }
import ./shifts { Turn }
import ./stops { Span }
import ./yard { Yard }

// `amount` is the sum of a figure's rates in kg/h, over the seconds in which it's known.
pub data Total { amount: Int = 0, known_seconds: Size = 0, unknown_seconds: Size = 0 }

pub data Sheet {
  turn: Turn,
  // As much of the shift as the figures cover.
  span: Span,
  // One for each of the yard's figures.
  totals: List<Total>,
}

// Covers the shift up to, but not including, the second `end`.
pub fn Sheet.new(site: Yard, past: History, take turn: Turn, end: Int) -> Sheet {
  span = Span { start: turn.start, end: end.clamp(turn.start, turn.end) }
  totals = List.filled_by(figures.all(site).size, figure => total(past.blocks, figure, span))
  Sheet { turn, span, totals }
}

fn total(blocks: [Block], figure: Size, span: Span) -> Total {
  var amount = 0, known_seconds: Size = 0
  for each in blocks {
    for rate in during(each.rates[figure], each.span.start, span) {
      amount += rate else continue
      known_seconds += 1
    }
  }

  Total { amount, known_seconds, unknown_seconds: span.end - span.start - known_seconds }
}

// The items that fall in a span, out of one for each second from `first`.
fn during<T>(items: [T], first: Int, span: Span) -> [T] {
  items[(span.start - first).clamp(0, items.size)..(span.end - first).clamp(0, items.size)]
}
