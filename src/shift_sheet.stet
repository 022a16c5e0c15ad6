// What's reported of one shift.
import ./block { Block }
import ./doubts { Doubt }
import ./figures
import ./history { History }
import ./scale_log { ScaleLog, trickle }
import ./shifts { Turn }
import ./stops { Span }
import ./yard { Yard }

// A ton is 1,000 kg/h for 3,600 seconds.
pub const amount_per_ton = 3_600_000

// `amount` is the sum of a figure's rates in kg/h, over the seconds in which it's known.
pub data Total { amount: Int = 0, known_seconds: Size = 0, unknown_seconds: Size = 0 }

pub data LostTime { first_belt: Size, stood_seconds: Size, stops: Size, unfed_seconds: Size }

pub data DoubtedScale { name: Text, set_aside_seconds: Size, compromise_seconds: Size }

pub data Sheet {
  turn: Turn,
  // As much of the shift as the figures cover.
  span: Span,
  // One for each of the yard's figures.
  totals: List<Total>,
  // One for each line.
  lost: List<LostTime>,
  scales: List<DoubtedScale>,
}

// Covers the shift up to, but not including, the second `end`.
pub fn Sheet.new(site: Yard, log: ScaleLog, past: History, take turn: Turn, end: Int) -> Sheet {
  claim result.span.start == turn.start and result.span.end == max(min(end, turn.end), turn.start)
  claim every figure, sum in result.totals {
    is_total(sum, past, figure, result.span.start, result.span.end)
  }

  span = Span { start: turn.start, end: end.clamp(turn.start, turn.end) }
  totals = List.filled_by(figures.all(site).size, figure => total(past, figure, span))
  lines = site.lines()
  lost = List.filled_by(lines.size, at => {
    stops = past.standing[at].spans
    LostTime {
      first_belt: lines[at].positions[0],
      stood_seconds: stops.sum(stop => stop.overlap(span)),
      stops: stops.count(
        stop => span.has(stop.start) and was_loaded(lines[at].as_yard, log, stop.start)
      ),
      unfed_seconds: past.blocks.sum(each => {
        during(each.is_unfed[at], each.span.start, span).count(is_unfed => is_unfed)
      }),
    }
  })

  Sheet { turn, span, totals, lost, scales: doubted_scales(site, past.blocks, span) }
}

fn doubted_scales(site: Yard, blocks: [Frozen<Block>], span: Span) -> List<DoubtedScale> {
  var found = List<DoubtedScale>()
  for at, belt in site.belts {
    scale = belt.scale else continue
    set_aside_seconds = seconds_in_doubt(blocks, at, span, :set_aside)
    compromise_seconds = seconds_in_doubt(blocks, at, span, :compromise)
    if set_aside_seconds + compromise_seconds > 0 {
      found.push(DoubtedScale { name: scale.name, set_aside_seconds, compromise_seconds })
    }
  }

  found
}

fn seconds_in_doubt(blocks: [Frozen<Block>], belt: Size, span: Span, kind: Doubt) -> Size {
  blocks.sum(each => during(each.doubts[belt], each.span.start, span).count(doubt => doubt == kind))
}

// Whether a line's last readings before a second show a load. If not, a stop that's found from that
// second had begun earlier, before a gap or before the log did.
fn was_loaded(line: Yard, log: ScaleLog, second: Int) -> Bool {
  latest = line.belts.filter_map(belt => log.reading_by(try belt.scale?.name, second - 1))
  newest = latest.map(reading => reading.second).max() else return false
  latest.any(
    reading => newest - reading.second <= line.timeout_seconds and F64(reading.rate) > trickle
  )
}

fn total(past: History, figure: Size, span: Span) -> Total {
  require span.start <= span.end
  claim is_total(result, past, figure, span.start, span.end)

  var sum = Total {}
  for second in span.start..span.end {
    invariant is_total(sum, past, figure, span.start, second)

    if past.rate(figure, second) is some(rate) {
      sum.amount += rate
      sum.known_seconds += 1
    } else {
      sum.unknown_seconds += 1
    }
  }

  sum
}

// Each second is either added up or counted as unknown, and just once.
spec fn is_total(sum: Total, past: History, figure: Size, start: Int, end: Int) -> Bool {
  sum.amount == amount_in(past, figure, start, end)
    and sum.unknown_seconds == unknown_in(past, figure, start, end)
    and sum.known_seconds + sum.unknown_seconds == end - start
}

spec fn amount_in(past: History, figure: Size, start: Int, end: Int) -> Int {
  range_list(start, end).sum(second => history.rate_in(past, figure, second) else 0)
}

spec fn unknown_in(past: History, figure: Size, start: Int, end: Int) -> Int {
  range_list(start, end).count(second => history.rate_in(past, figure, second) is none)
}

// A change of shift at any second moves tons and unknown time from one shift to the other, and
// neither loses nor adds any.
pub proof fn shifts_add_up(past: History, figure: Size, start: Int, change: Int, end: Int) {
  require start <= change <= end
  claim amount_in(past, figure, start, change) + amount_in(past, figure, change, end)
    == amount_in(past, figure, start, end)
  claim unknown_in(past, figure, start, change) + unknown_in(past, figure, change, end)
    == unknown_in(past, figure, start, end)
}

// The items that fall in a span, out of one for each second from `first`.
fn during<T>(items: [T], first: Int, span: Span) -> [T] {
  items[(span.start - first).clamp(0, items.size)..(span.end - first).clamp(0, items.size)]
}
