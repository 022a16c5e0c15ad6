// What happened in each second of one round of the clock.
//
// A second is always worked out in the same block, wherever the shifts change.
import ./doubts { Coverage, Doubt }
import ./figures
import ./flows { Standstill }
import ./ledger
import ./network { Weighing }
import ./scale_log { ScaleLog, trickle }
import ./stops { Span, Stops }
import ./track_record { round_seconds }
import ./trust { Trust }
import ./yard { Line, Yard }

// Once a line has run for this long from a block's start, no later reading bears on the block.
pub const settling_seconds = 1800

// The screen's figures don't look further back either.
const longest_margin = 3600

// An adjustment spreads along the belts and around the loops, and has all but faded after this
// long.
const fading_seconds = 600

// A line's last so many running seconds by `last`, which are balanced together.
data Batch { standing: Stops, last: Int, seconds: Size }

// All that a block is worked out from, but for the log up to the second `last`.
pub data Basis { span: Span, last: Int, batches: List<Batch>, trust: Trust }

// Each inner list has an item for each second.
pub data Block {
  span: Span,
  // For each of the yard's figures, in kg/h.
  rates: List<List<Int?>>,
  // For each line, whether it ran without feed.
  is_unfed: List<List<Bool>>,
  // For each belt. One with no scale has an empty list.
  doubts: List<List<Doubt?>>,
}

// How many running seconds on either side of a block bear on a line's flows. A belt is deduced by
// way of the others that aren't weighed, and then one that is.
fn margin_seconds(line: Yard, is_weighed: fn(Size) -> Bool) -> Size {
  var unweighed = 0, longest = 0
  for at, belt in line.belts {
    if is_weighed(at) {
      longest = max(longest, belt.travel_seconds)
    } else {
      unweighed += belt.travel_seconds
    }
  }

  min(unweighed + longest + fading_seconds, longest_margin)
}

// That's the margin if no scale works.
pub fn widest_margin(line: Yard) -> Size { margin_seconds(line, _ => false) }

// Goes by what was logged by the second `now`.
pub fn Basis.new(lines: [Line], standing: [Stops], trust: Trust, span: Span, now: Int) -> Basis {
  timeout = lines[0].as_yard.timeout_seconds

  // A margin depends on which scales are in use throughout it. So they're chosen over the widest
  // that it could be, which keeps them in use throughout the narrower one that they allow.
  widest = List.filled_by(lines.size, at => {
    Batch.new(lines[at].as_yard, standing[at], span, widest_margin(lines[at].as_yard), now)
  })

  nearby = trust.during(spans_used(span, widest, timeout))
  batches = List.filled_by(lines.size, at => {
    line = lines[at]
    margin = margin_seconds(line.as_yard, belt => nearby.always_has_say(line.positions[belt]))
    Batch.new(line.as_yard, standing[at], span, margin, now)
  })

  var last = min(span.end - 1 + round_seconds, now)
  for batch in batches { last = max(last, batch.last) }
  Basis { span, last, batches, trust: nearby.during(spans_used(span, batches, timeout)) }
}

// The seconds whose readings bear on a block. Those include the reading before each run.
fn spans_used(span: Span, batches: [Batch], timeout: Size) -> List<Span> {
  runs = [span] + batches.flat_map(batch => batch.runs())
  runs.map(run => Span { ..run, start: run.start - timeout })
}

fn Batch.new(line: Yard, standing: Stops, span: Span, margin: Size, now: Int) -> Batch {
  end = if standing.running_seconds(span) == 0 {
    span.end
  } else {
    // What's found of the scales can change until the end of a round.
    limit = track_record.round_start(standing.after(span.start, settling_seconds))
    min(min(standing.after(span.end, margin), limit), now + 1)
  }

  seconds = margin + standing.running_seconds(Span { start: span.start, end })
  runs = standing.runs(end - 1, seconds)
  last = runs[runs.size - 1].end - 1
  Batch { standing: standing.within(runs[0].start - line.timeout_seconds, last), last, seconds }
}

fn Batch.runs(self) -> List<Span> { @standing.runs(@last, @seconds) }

pub fn Block.new(site: Yard, lines: [Line], log: ScaleLog, basis: Basis) -> Block {
  span = basis.span
  logged = Coverage.new(site, log, span, basis.last)
  shown = figures.all(site)
  var rates = List.filled(shown.size, List<Int?>.filled(span.end - span.start, 0))
  var is_unfed = List<List<Bool>>()
  for number, line in lines {
    batch = basis.batches[number]
    weighed = basis.weighed_belts(line, logged)
    rows = basis.line_rates(line, log, batch, weighed)
    runs = batch.runs()
    is_unfed.push(List.filled_by(weighed.size, at => {
      runs.any(run => run.has(span.start + at))
        and weighed[at].has(true)
        and has_no_feed(line.as_yard, rows, at)
    }))

    for at, figure in shown {
      for second, part in figure.rates(line.as_yard, rows) {
        rates[at][second] = ledger.plus(rates[at][second], part)
      }
    }
  }

  doubts = List.filled_by(site.belts.size, belt => {
    if site.belts[belt].scale is none { return List<Doubt?>() }
    span.seconds().map(second => logged.doubt(basis.trust, belt, second))
  })

  Block { span, rates, is_unfed, doubts }
}

fn has_no_feed(line: Yard, rows: [List<Int?>], second: Size) -> Bool {
  every at, belt in line.belts {
    line.places[belt.from].kind is not :feed
      or (rows[at][second] is some(rate) and F64(rate) <= trickle)
  }
}

// The rate at which each of a line's belts was loaded in each second of the clock, and then that of
// all its product belts together.
fn Basis.line_rates(
  self,
  line: Line,
  log: ScaleLog,
  batch: Batch,
  weighed: [List<Bool>],
) -> List<List<Int?>> {
  running = batch.runs().flat_map(run => run.seconds())
  weighings = @weighings(line, log, batch, running)
  adjusted = flows.reconcile(line.as_yard, batch.seconds, weighings)

  var rows = List.filled(line.positions.size + 1, List<Int?>())
  var stood: (Size, List<Bool>, Standstill)? = none
  for at, is_weighed in weighed {
    second = @span.start + at
    ran = running.partition_point(each => each < second)
    if running.get(ran) == second {
      for belt, rates in adjusted.loaded { rows[belt].push(rates[ran]) }
      rows[line.positions.size].push(adjusted.products[ran])
      continue
    }

    if not (stood is some((since, scales, _)) and since == ran and scales == is_weighed) {
      stood = (ran, is_weighed, adjusted.standstill(ran, 1, is_weighed))
    }

    (_, _, still) = stood else panic("it was just set")
    for belt, is_known in still.is_belt_known { rows[belt].push(nil_if(is_known)) }
    rows[line.positions.size].push(nil_if(still.are_products_known))
  }

  rows
}

fn nil_if(is_known: Bool) -> Int? {
  if is_known { 0 } else { none }
}

fn Basis.weighings(
  self,
  line: Line,
  log: ScaleLog,
  batch: Batch,
  running: [Int],
) -> List<List<Weighing?>> {
  // A belt counts as unweighed while its scale is set aside.
  claim every belt, row in result {
    every at, weighing in row {
      weighing is none or @trust.is_in_use(line.positions[belt], running[at])
    }
  }

  // Nor is a reading from then joined to the others.
  claim before Stops.rates(_, heeded, _, _, _, _) {
    heeded.has_only(line.as_yard, (at, second) => {
      line.positions.get(at) is some(belt) and @trust.is_in_use(belt, second)
    })
  }

  from = running[0] - line.as_yard.timeout_seconds
  heeded = log.excerpt(line.as_yard, from, batch.last, (belt, second) => {
    @trust.has_say(line.positions[belt], second)
  })

  @trust.weighings(line, heeded, batch.standing, batch.last, running)
}

// For each second of the clock, which of a line's belts had a working scale.
fn Basis.weighed_belts(self, line: Line, logged: Coverage) -> List<List<Bool>> {
  @span.seconds().map(second => line.positions.map(belt => {
    logged.has(belt, second) and @trust.has_say(belt, second)
  }))
}
