// When a line stood still, and the scales' log with those times taken out. Each line stands by
// itself.
//
// A standing belt keeps its load, so only running seconds are travel time. README.md gives the rule
// that tells a standing yard from an empty one.
import ./scale_log { Reading, ScaleLog, trickle }
import ./yard { Yard }

// It takes this much missing from a scale, in kg/h, to show that the belts are standing.
const clear_load = 5000.0

// Seconds of the clock, from `start` up to, but not including, `end`.
pub data Span { start: Int, end: Int }

pub fn Span.seconds(self) -> List<Int> { List.filled_by(@end - @start, at => @start + at) }

pub fn Span.has(self, second: Int) -> Bool { @start <= second < @end }

pub fn Span.overlap(self, other: Span) -> Size {
  max(min(@end, other.end) - max(@start, other.start), 0)
}

// Each span ends before any later one starts.
spec fn is_in_order(spans: [Span]) -> Bool {
  every at, span in spans {
    span.start <= span.end and every earlier in 0..at { spans[earlier].end <= span.start }
  }
}

spec fn covers(spans: [Span], second: Int) -> Bool {
  any span in spans { span.start <= second < span.end }
}

pub type Stops { pub readonly spans: List<Span> }
  claim is_in_order(@spans)

// Going by what was logged by `last`, finds the stops among its last `count` running seconds.
// `has_say` is given a belt and the second of one of its scale's readings.
pub fn find(
  line: Yard,
  log: ScaleLog,
  last: Int,
  count: Size,
  has_say: fn(Size, Int) -> Bool,
) -> Stops {
  // A reading that has no say is never looked at.
  claim before changes_between(_, heeded, _, _) { heeded.has_only(line, has_say) }
  claim before Stops.consider(_, _, heeded, _, _) { heeded.has_only(line, has_say) }

  search(line, log, last + 1, last, count, has_say).standing
}

// `reach` is the first second whose readings bear on the stops that were asked for. `is_complete`
// is whether they all began late enough to be seen whole.
pub data Search { standing: Stops, reach: Int, is_complete: Bool }

// Like `find`, but for every second from `first`, and the last `count` running seconds before it.
// Only its beginning shows whether a lull is a stop, so this looks back as far as that takes.
pub fn search(
  line: Yard,
  log: ScaleLog,
  first: Int,
  last: Int,
  count: Size,
  has_say: fn(Size, Int) -> Bool,
) -> Search {
  claim before changes_between(_, heeded, _, _) { heeded.has_only(line, has_say) }
  claim before Stops.consider(_, _, heeded, _, _) { heeded.has_only(line, has_say) }

  var from = first - 1 - count - 2 * margin_seconds(line)
  loop {
    found = search_since(from, line, log, first, last, count, has_say)
    if found.is_complete or log.last_by(from - 1) is none { return found }
    from -= last - from
  }
}

// Like `search`, but it only looks for lulls from the second `from` on.
pub fn search_since(
  from: Int,
  line: Yard,
  log: ScaleLog,
  first: Int,
  last: Int,
  count: Size,
  has_say: fn(Size, Int) -> Bool,
) -> Search {
  claim before changes_between(_, heeded, _, _) { heeded.has_only(line, has_say) }
  claim before Stops.consider(_, _, heeded, _, _) { heeded.has_only(line, has_say) }

  // A lull is judged by a few readings of the scales further back, from one travel time earlier.
  upstream_seconds = line.belts.sum(belt => belt.travel_seconds) + 4 * line.timeout_seconds
  heeded = log.excerpt(line, from - upstream_seconds, last, has_say)
  changes = changes_between(line, heeded, from, last)
  lulls = find_lulls(line, changes, last)
  var stops = Stops { spans: [] }
  for lull in lulls { stops.consider(line, heeded, changes, lull) }

  needed = stops.runs(first - 1, count)[0].start
  earliest = min(needed, lulls.first_where(lull => lull.end >= needed)?.start else needed)
  seen_from = earliest - margin_seconds(line)
  Search { standing: stops, reach: seen_from - upstream_seconds, is_complete: seen_from > from }
}

// Every scale that's logging has been read twice in this long before a lull.
fn margin_seconds(line: Yard) -> Size { 2 * line.timeout_seconds }

type Signal = silent | empty | loaded

// A scale's signal changed at `second`. `previous` is when it last gave the old one.
data Change { belt: Size, previous: Int, second: Int, was: Signal, now: Signal }

fn Change.gap(self) -> Size { @second - @previous }

fn Change.scale(self, line: Yard) -> Str {
  line.belts[@belt].scale?.name else panic("only a scale has changes")
}

// Every scale's changes, in order of time.
fn changes_between(line: Yard, log: ScaleLog, from: Int, last: Int) -> List<Change> {
  var changes = List<Change>()
  for at, belt in line.belts {
    scale = belt.scale else continue
    readings = log.between(scale.name, from, last + 1)
    var was = Signal.silent, previous = from
    for position, reading in readings {
      now: Signal = if F64(reading.rate) > trickle { :loaded } else { :empty }
      if now != was {
        changes.push(Change { belt: at, previous, second: reading.second, was, now })
      }

      was = now
      previous = reading.second

      // A scale that turns out to have gone silent says nothing of the time since its last reading.
      overdue = previous + line.timeout_seconds + 1
      if overdue < (readings.get(position + 1)?.second else last + 1) {
        changes.push(Change { belt: at, previous, second: previous + 1, was, now: :silent })
        was = :silent
      }
    }
  }

  changes.sort_by_int(change => change.second)
  changes
}

// A time when the scales showed nothing moving, whether the yard was standing or empty.
// `first_load` is when one of them first said otherwise.
data Lull { start: Int, end: Int, first_load: Int? = none }

fn find_lulls(line: Yard, changes: [Change], last: Int) -> List<Lull> {
  var signals = List.filled(line.belts.size, Signal.silent), lulls = List<Lull>()
  var open: Lull? = none
  for batch in changes.chunks_by(change => change.second) {
    second = batch[0].second
    for change in batch { signals[change.belt] = change.now }

    // One scale can be outvoted, so that a stuck one can't hide a stop, or a knock end one.
    loaded = signals.count(signal => signal is :loaded)
    if loaded <= 1 and signals.count(signal => signal is :empty) > loaded {
      var lull = open else Lull { start: second, end: last + 1 }
      if loaded > 0 { lull.first_load = lull.first_load else second }
      open = lull
    } else if open.take() is some(lull) {
      lulls.push(Lull { ..lull, end: second })
    }
  }

  if open is some(lull) { lulls.push(lull) }
  lulls
}

// Adds a lull if it's a stop. Those before it have been considered.
fn Stops.consider(edit self, line: Yard, log: ScaleLog, changes: [Change], lull: Lull) {
  falls = together(line, changes, lull.start, :loaded, :empty)
  rises = together(line, changes, lull.end, :empty, :loaded)
  is_stop = if falls.is_empty() {
    // The lull's beginning wasn't logged. No scale is outvoted here, since its load could be what
    // reached the others.
    rises.first() is some(earliest)
      and earliest.second <= (lull.first_load else lull.end)
      and not too_soon(line, rises).is_empty()
  } else {
    reach = falls.map(fall => fall.gap()).max() else 0
    too_soon(line, falls).any(fall => @load_due(line, log, fall, reach) > clear_load)
  }

  if not is_stop { return }

  start = max(midway(falls) else lull.start, @spans.last()?.end else Int.min_value())
  end = midway(rises) else lull.end
  if start < end { @spans.push(Span { start, end }) }
}

fn during(changes: [Change], first: Int, last: Int) -> [Change] {
  start = changes.partition_point(change => change.second < first)
  changes[start..changes.partition_point(change => change.second <= last)]
}

// The changes of one kind that may have happened at the same moment as one logged in `second`.
fn together(line: Yard, changes: [Change], second: Int, was: Signal, now: Signal) -> List<Change> {
  nearby = during(changes, second - line.timeout_seconds, second + line.timeout_seconds)
    .filter(change => change.was == was and change.now == now)
  logged = nearby.first_where(change => change.second == second) else return []
  nearby.filter(change => change.previous < second and change.second > logged.previous)
}

// The best guess at when that moment was.
fn midway(changes: [Change]) -> Int? {
  before = try changes.map(change => change.previous).max()
  after = try changes.map(change => change.second).filter(second => second > before).min()
  after - (after - before) / 2
}

// On moving belts, a change takes a travel time to get from one scale to the next. These came
// sooner than that after another of them.
fn too_soon(line: Yard, changes: [Change]) -> List<Change> {
  travel = changes.map(change => line.travel_from(change.belt))
  changes.filter(change => any at, upstream in changes {
    upstream.belt != change.belt
      and travel[at][line.belts[change.belt].from] is some(seconds)
      and change.second <= upstream.previous + seconds
  })
}

// In kg/h, what a scale should have read when it fell, had the belts been moving. That's its
// earlier load, less whatever fraction the scales before it had lost one travel time earlier.
// `reach` is the time between readings.
fn Stops.load_due(self, line: Yard, log: ScaleLog, fall: Change, reach: Size) -> F64 {
  var earlier = 0, due = 0, was_logged = false
  for at, belt in line.belts {
    if at == fall.belt { continue }
    scale = belt.scale else continue
    travel = line.travel_from(at)[line.belts[fall.belt].from] else continue
    loaded_at = @runs(fall.second - 1, travel)[0].start
    weighed = @readings(log, scale.name, loaded_at + reach - 1, 4 * reach)
      .map(reading => max(Int(reading.rate), 0))
    if not weighed.is_empty() { was_logged = true }
    earlier += weighed.max() else 0
    due += weighed.last_items(2).min() else 0
  }

  // The last reading before a stop may cover some of it.
  carried = log.between(fall.scale(line), fall.previous - reach, fall.previous + 1)
      .map(reading => Int(reading.rate))
      .max()
    else panic("it fell from a reading")
  if not was_logged { return F64(carried) }
  if earlier == 0 { 0.0 } else { F64(due) * min(F64(carried) / F64(earlier), 1.0) }
}

pub fn Stops.has(self, second: Int) -> Bool { @spans.any(stop => stop.start <= second < stop.end) }

pub fn Stops.running_seconds(self, span: Span) -> Size {
  span.end - span.start - @spans.sum(stop => stop.overlap(span))
}

// The second by whose start the line had run for `count` seconds since the start of `first`.
pub fn Stops.after(self, first: Int, count: Size) -> Int {
  var end = first + count
  for stop in @spans {
    if stop.end > first and stop.start < end { end += stop.end - max(stop.start, first) }
  }

  end
}

// The stops that reach the second `first`, as far as they had got by `last`.
pub fn Stops.within(self, first: Int, last: Int) -> Stops {
  kept = @spans.filter(stop => stop.end >= first and stop.start <= last)
  Stops { spans: kept.map(stop => Span { ..stop, end: min(stop.end, last + 1) }) }
}

// The spans that make up the last `count` running seconds by `last`, oldest first.
pub fn Stops.runs(self, last: Int, count: Size) -> List<Span> {
  // However long the stops, no running second is lost or added.
  claim result.sum(run => run.end - run.start) == count
  claim result.size > 0 and is_in_order(result)

  // From their start up to `last`, they have every second that's in no stop, and they have no
  // other.
  claim every second: Int {
    covers(result, second) == (result[0].start <= second <= last and not covers(@spans, second))
  }

  var runs = List<Span>(), end = last + 1, left: Int = count
  for at, stop in reverse @spans {
    invariant runs.sum(run => run.end - run.start) + left == count
    invariant left >= 0 and end <= last + 1
    invariant every later in at..@spans.size { end <= @spans[later].start }
    invariant every position, run in runs {
      end <= run.start <= run.end and every later in 0..position { run.end <= runs[later].start }
    }

    invariant every second: Int {
      covers(runs, second) == (end <= second <= last and not covers(@spans, second))
    }

    if stop.start >= end { continue }
    if end - stop.end >= left { break }
    if stop.end < end {
      runs.push(Span { start: stop.end, end })
      left -= end - stop.end
    }

    end = stop.start
  }

  runs.push(Span { start: end - left, end })
  runs.reversed()
}

// What a scale logged in the last `count` running seconds by `last`.
pub fn Stops.readings(self, log: ScaleLog, scale: Str, last: Int, count: Size) -> List<Reading> {
  @runs(last, count).flat_map(run => log.between(scale, run.start, run.end))
}

// A scale's rate in each of the last `count` running seconds by `last`. Belts stop and start at
// once, so the readings on either side of a stop aren't joined to its zeros.
pub fn Stops.rates(
  self,
  log: ScaleLog,
  scale: Str,
  last: Int,
  count: Size,
  timeout: Size,
) -> List<Int?> {
  var rates = List<Int?>()
  for run in @runs(last, count) {
    var joined = log.rates(scale, run.start, run.end - 1, timeout)
    if log.between(scale, run.start - timeout, run.start).last() is some(before)
        and @has(before.second) {
      // Until the scale's next reading is in, it has the load that it stopped with.
      next = log.between(scale, run.start, run.end).first()
      resumed = next.map(reading => Int(reading.rate)) else rates.last() else none
      for edit rate in joined[..(next?.second else run.end) - run.start] {
        if rate is not none { rate = resumed }
      }
    }

    rates.append(joined)
  }

  rates
}
