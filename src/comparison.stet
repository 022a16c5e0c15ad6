// Sets a line's working scales against each other, over one period.
//
// That takes up to three passes, which differ in the seconds that they compare. `passes` chooses
// them, and they run in its order. Their verdicts are put together like this:
// - The first pass to blame a scale has the last word on it, since later ones go on without it.
// - A scale that one pass finds to agree can still be blamed by a later one.
// - A scale is unchecked only if no pass could check it.
import ./cross_check { Average, Judgment, Verdict }
import ./dips { Dips, Sighting }
import ./scale_errors { zero_error }
import ./traces { Trace, period_seconds }
import ./windows { Offsets, Window }
import ./yard { Yard }

// A line is unsteady if its flows changed by over this fraction of their level.
const unsteady_fraction = 0.2

// The clearest stretch is of this length, and one is tried at each step.
const stretch_seconds = 150
const stretch_step = 30

// A loop that returns 95% of its load carries this many times its feed.
const loop_factor = 20.0

type Pass = same_material | same_seconds | clearest_stretch

type Comparison {
  // For each belt, its scale if no pass has blamed that yet. Every trace has `seconds` rates.
  working: List<Trace?>,
  seconds: Size,
  found: Judgment,
  // The rest are of all the scales that were working before the first pass. `logged_since` is the
  // earliest position from which one of them has logged without a break.
  logged_since: Int,
  swing: F64,
  level: F64,
  slowest_gap: Int,
  dips: List<Dips?>,
}

// `working` has an item for each belt.
pub fn compare(line: Yard, take working: List<Trace?>) -> Judgment {
  found = Judgment { verdicts: List.filled(working.size, Verdict.unchecked) }
  logged_since = working.filter_map(each => each?.resumed()).min() else return found
  slowest_gap = working.filter_map(each => each?.gap()).max() else panic("one is working")
  var compared = Comparison {
    seconds: working.filter_map(each => each?.rates.size)[0],
    found,
    logged_since,
    swing: largest(line, working.map(each => each?.swing)),
    level: largest(line, working.map(each => each?.level)),
    slowest_gap,
    dips: working.map(each => each?.dips(slowest_gap)),
    working,
  }

  for pass in compared.passes(line) {
    match pass {
      :same_material => compared.judge_same_material(line)
      :same_seconds => compared.judge_same_seconds(line)
      :clearest_stretch => compared.judge_clearest_stretch(line)
    }
  }

  compared.found
}

fn Comparison.passes(self, line: Yard) -> List<Pass> {
  is_unsteady = @swing > unsteady_fraction * @level
  Pass.all.filter(pass => match pass {
    // If an unweighed belt is long or the feed changes, what may have built up on it can hide a
    // fault, or spread the blame for it. Following the material leaves no such doubt, so this is
    // first.
    :same_material => is_unsteady or @offsets(line).is_long()
    // Only the same seconds everywhere can take in every scale's latest reading.
    :same_seconds => true
    // With slow readings, jumps and dips leave too much in doubt, but the time between doesn't.
    :clearest_stretch => is_unsteady or @dips.any(each => each?.is_empty() == false)
  })
}

fn Comparison.judge_same_material(edit self, line: Yard) {
  offsets = @offsets(line)

  // With no belt to follow, this would be the pass over the same seconds.
  if offsets == Offsets.zero(line) { return }
  for start in @starts(line, offsets) {
    changes = @changes(line)
    @judge(line, offsets, start, @seconds, (at, _) => changes[at])
  }
}

fn Comparison.judge_same_seconds(edit self, line: Yard) {
  offsets = Offsets.zero(line)
  (logged_since, swing, widest) = (@logged_since, @swing, @widest_change())
  for start in @starts(line, offsets) {
    // With no scale to say so, a belt's flow may have changed as much as any on the line did. And
    // while nothing was being logged, it may have been empty.
    @judge(line, offsets, start, @seconds, (_, window) => {
      if window.delivery < logged_since { widest } else { swing }
    })
  }
}

fn Comparison.judge_clearest_stretch(edit self, line: Yard) {
  offsets = @offsets(line)
  changes = @changes(line)
  ends = List.filled_by((period_seconds - stretch_seconds) / stretch_step + 1, steps => {
    @seconds - steps * stretch_step
  })

  clearest = ends.max_by(end => {
    clarity(@averages(line, offsets, end - stretch_seconds, end, (at, _) => changes[at]))
  }) else panic("a period has a stretch")

  @judge(line, offsets, clearest - stretch_seconds, clearest, (at, _) => changes[at])
}

// Compares the seconds from `start` up to, but not including, `end`. `change` is given a belt and
// its window, and returns how much its flow may have changed.
fn Comparison.judge(
  edit self,
  line: Yard,
  offsets: Offsets,
  start: Int,
  end: Int,
  change: fn(Size, Window) -> F64,
) {
  judged = cross_check.judge(line, @averages(line, offsets, start, end, change), belt => {
    var following = copy offsets
    earlier_by = try following.follow(line, @is_weighed(), line.belts[belt])

    // This keeps to the same readings, unless that would leave too few of them.
    later = if earlier_by > windows.long_way { start } else { start + earlier_by }
    if later < end { @averages(line, following, later, end, change) } else { none }
  })

  @found.ties.append(judged.ties)
  for at, verdict in judged.verdicts {
    if verdict is not :unchecked { @found.verdicts[at] = verdict }
    if verdict is :off(_, _) | :suspect(_) { @working[at] = none }
  }
}

// How many standard deviations the scales' loads come to.
fn clarity(averages: [Average]) -> F64 {
  var load = 0.0, variance = zero_error.powi(2)
  for each in averages {
    loaded = each.loaded else continue
    load += F64(loaded.flow)
    variance += loaded.variance + each.build_up.variance
  }

  load / variance.sqrt()
}

fn Comparison.is_weighed(self) -> List<Bool> { @working.map(each => each is not none) }
fn Comparison.offsets(self, line: Yard) -> Offsets { Offsets.along_unweighed(line, @is_weighed()) }

// How much each belt's flow may have changed, for a pass that follows the material.
fn Comparison.changes(self, line: Yard) -> List<F64> {
  List.filled_by(line.belts.size, at => {
    is_unseen_loop = @working[at] is none and line.is_return(line.belts[at])
    if is_unseen_loop { loop_factor * @widest_change() } else { @widest_change() }
  })
}

// The belts may have been empty, as well as having swung as they were seen to.
fn Comparison.widest_change(self) -> F64 { max(@swing, @level) }

fn Comparison.averages(
  self,
  line: Yard,
  offsets: Offsets,
  start: Int,
  end: Int,
  change: fn(Size, Window) -> F64,
) -> List<Average> {
  spans = line.belts.map(belt => offsets.window(belt, start, end))
  sightings = @sightings(line, spans)
  List.filled_by(line.belts.size, at => {
    // A scale that logs more often misses less.
    missed = @working[at].map(seen => {
      dips.doubt(sightings, max(seen.level, 0.0), @slowest_gap) * F64(seen.gap())
        / F64(@slowest_gap)
    })

    scale_errors.average(@working[at], spans[at], change(at, spans[at]), missed else 0.0)
  })
}

// The dips that the trusted scales saw in their belts' windows.
fn Comparison.sightings(self, line: Yard, spans: [Window]) -> List<Sighting> {
  var found = List<Sighting>()
  for at, window in spans {
    (some(seen), some(own)) = (@working[at], @dips[at]) else continue

    // What a belt delivers to a pile isn't compared with anything.
    is_to_pile = line.places[line.belts[at].to].kind.is_pile
    first = if is_to_pile { window.loading } else { window.earlier_start() }
    end = window.later_start() + window.seconds
    if own.during(first, end, seen.level) is some(sighting) { found.push(sighting) }
  }

  found
}

// The positions from which a belt's delivery is known without a break, as well as its loading.
// Scales can only be compared over seconds that they all cover. So those that have been logging the
// longest are judged first, and then again with each that has come back from a silence. It's worth
// giving up half of the seconds to compare more scales at once.
fn Comparison.starts(self, line: Yard, offsets: Offsets) -> List<Int> {
  var waiting = List<Int>(), starts = List<Int>()
  for at, belt in line.belts {
    resumed = @working[at]?.resumed() else continue
    delivering = resumed - offsets.window(belt, 0, 0).earlier_start()
    waiting.push(
      max(if delivering < @seconds { delivering } else { resumed }, @seconds - period_seconds)
    )
  }

  var limit = 0
  for start in waiting.sorted() {
    if start <= limit { _ = starts.pop() } else { limit = (start + @seconds) / 2 }
    starts.push(start)
  }

  starts
}

// The largest amount of any one belt, of all the feeds together, or of all the piles together.
fn largest(line: Yard, amounts: [F64?]) -> F64 {
  var single = 0.0, feeds = 0.0, piles = 0.0
  for at, belt in line.belts {
    amount = amounts[at] else continue
    single = max(single, amount)
    if line.places[belt.from].kind is :feed { feeds += amount }
    if line.places[belt.to].kind.is_pile { piles += amount }
  }

  max(single, max(feeds, piles))
}
