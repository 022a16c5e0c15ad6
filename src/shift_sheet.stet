// What's reported of one shift.
import ./block { Block }
import ./doubts { Doubt }
import ./figures
import ./history { History }
import ./scale_log { ScaleLog, trickle }
import ./shifts { Turn }
import ./stops { Span }
import ./yard { Yard }

// `amount` is the sum of a figure's rates in kg/h, over the seconds in which it's known.
pub data Total { amount: Int = 0, known_seconds: Size = 0, unknown_seconds: Size = 0 }

pub data LostTime { first_belt: Size, stood_seconds: Size, stops: Size, unfed_seconds: Size }

pub data DoubtedScale { name: Text, set_aside_seconds: Size, compromise_seconds: Size }

pub data Sheet {
  turn: Turn,
  // As much of the shift as the figures cover.
  span: Span,
  // One for each of the yard's figures.
  totals: List<Total>,
  // One for each line.
  lost: List<LostTime>,
  scales: List<DoubtedScale>,
}

// Covers the shift up to, but not including, the second `end`.
pub fn Sheet.new(site: Yard, log: ScaleLog, past: History, take turn: Turn, end: Int) -> Sheet {
  span = Span { start: turn.start, end: end.clamp(turn.start, turn.end) }
  totals = List.filled_by(figures.all(site).size, figure => total(past.blocks, figure, span))
  lines = site.lines()
  lost = List.filled_by(lines.size, at => {
    stops = past.standing[at].spans
    LostTime {
      first_belt: lines[at].belts[0],
      stood_seconds: stops.sum(stop => stop.overlap(span)),
      stops: stops.count(
        stop => span.has(stop.start) and was_loaded(lines[at].site, log, stop.start)
      ),
      unfed_seconds: past.blocks.sum(each => {
        during(each.is_unfed[at], each.span.start, span).count(is_unfed => is_unfed)
      }),
    }
  })

  Sheet { turn, span, totals, lost, scales: doubted_scales(site, past.blocks, span) }
}

fn doubted_scales(site: Yard, blocks: [Frozen<Block>], span: Span) -> List<DoubtedScale> {
  var found = List<DoubtedScale>()
  for at, belt in site.belts {
    scale = belt.scale else continue
    set_aside_seconds = seconds_in_doubt(blocks, at, span, :set_aside)
    compromise_seconds = seconds_in_doubt(blocks, at, span, :compromise)
    if set_aside_seconds + compromise_seconds > 0 {
      found.push(DoubtedScale { name: scale.name, set_aside_seconds, compromise_seconds })
    }
  }

  found
}

fn seconds_in_doubt(blocks: [Frozen<Block>], belt: Size, span: Span, kind: Doubt) -> Size {
  blocks.sum(each => during(each.doubts[belt], each.span.start, span).count(doubt => doubt == kind))
}

// Whether a line's last readings before a second show a load. If not, a stop that's found from that
// second had begun earlier, before a gap or before the log did.
fn was_loaded(line: Yard, log: ScaleLog, second: Int) -> Bool {
  latest = line.belts.filter_map(belt => log.reading_by(try belt.scale?.name, second - 1))
  newest = latest.map(reading => reading.second).max() else return false
  latest.any(
    reading => newest - reading.second <= line.timeout_seconds and F64(reading.rate) > trickle
  )
}

fn total(blocks: [Frozen<Block>], figure: Size, span: Span) -> Total {
  var amount = 0, known_seconds: Size = 0
  for each in blocks {
    for rate in during(each.rates[figure], each.span.start, span) {
      amount += rate else continue
      known_seconds += 1
    }
  }

  Total { amount, known_seconds, unknown_seconds: span.end - span.start - known_seconds }
}

// The items that fall in a span, out of one for each second from `first`.
fn during<T>(items: [T], first: Int, span: Span) -> [T] {
  items[(span.start - first).clamp(0, items.size)..(span.end - first).clamp(0, items.size)]
}
