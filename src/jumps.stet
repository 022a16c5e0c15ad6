// How far out a belt's tons can be, given that the log doesn't say just when a load jumped between
// two readings. README.md gives the rule.
//
// Seconds are the running seconds of the flows, and amounts are like a ledger's.
import ./medians
import ./network { Weighing }
import ./scale_log { Reading, trickle }
import ./yard { Belt, Yard }

// A step between readings is a jump if it's over this fraction of the load, or this many times the
// scale's usual step. Any other may well be noise.
const jump_fraction = 0.2
const jump_factor = 5.0

// Balancing spreads a little of any scale's error to every belt, so every jump counts for a tenth.
const far_divisor = 10

data Step { before: Reading, after: Reading }

fn Step.seconds(self) -> Int { @after.second - @before.second }
fn Step.size(self) -> Int { (@after.rate - @before.rate).abs() }
fn Step.higher(self) -> Int { max(@before.rate, @after.rate) }

// What one belt's scale logged while it was in use.
pub type Steps {
  steps: List<Step>,
  // The largest fraction of the load that isn't a jump.
  noise: F64,
  // It's been in use without a break from this second. That's none if it isn't in use now.
  since: Int?,
  // How many seconds the flows have.
  seconds: Size,
  is_jumpy: Bool,
}

pub fn Steps.new(
  readings: [Reading],
  weighings: [Weighing?],
  timeout: Size,
  is_jumpy: Bool,
) -> Steps {
  var steps = List<Step>()
  for at in 1..readings.size {
    step = Step { before: readings[at - 1], after: readings[at] }
    if step.seconds() <= timeout { steps.push(step) }
  }

  loaded = steps.filter(step => F64(min(step.before.rate, step.after.rate)) > trickle)
  fractions = loaded.map(step => F64(step.size()) / F64(step.higher()))
  usual = medians.midway(fractions) else 0.0
  since = weighings.find_last_where(each => each is none).map(gap => gap + 1) else 0
  Steps {
    steps,
    noise: min(jump_fraction, jump_factor * usual),
    since: if since < weighings.size { since } else { none },
    seconds: weighings.size,
    is_jumpy,
  }
}

// Those that bear on the seconds from `start` up to, but not including, `end`.
fn Steps.during(self, start: Int, end: Int) -> [Step] {
  later = @steps[@steps.partition_point(step => step.after.second < start)..]
  later[..later.partition_point(step => step.before.second < end)]
}

fn Steps.jump(self, step: Step) -> Int {
  load = F64(step.higher())
  if load > trickle and F64(step.size()) > @noise * load { step.size() } else { 0 }
}

// A load that fades by small steps, as a loop's does, can still make one jump in all.
fn Steps.jumped(self, start: Int, end: Int) -> Int {
  steps = @during(start, end)
  first = steps.first() else return 0
  whole = Step { before: first.before, after: steps[steps.size - 1].after }
  max(steps.sum(step => @jump(step)), @jump(whole))
}

// For how many seconds before `end` its latest reading is all there is to go by. Seconds that are
// still to come have no bearing on any figure.
fn Steps.overrun(self, end: Int) -> Int {
  if @since is not none and @steps.last() is some(latest) {
    max(min(end, @seconds) - 1 - latest.after.second, 0)
  } else {
    0
  }
}

// An item for each belt.
pub data Jumps { belts: List<Steps> }

// A belt's scale, read this many seconds after the belt in question was loaded.
data Source { belt: Size, delay: Int }

// The most that jumps could have taken from what a belt was loaded with in these seconds.
pub fn Jumps.allowance(self, line: Yard, belt: Size, start: Int, end: Int) -> Int {
  (sources, _) = @sources_around(line, belt, ends(line.belts[belt]), start)

  // A jumpy scale's steps are no sign that the feed changed, unless another bears them out.
  is_borne_out = @jumped(sources.filter(source => not @belts[source.belt].is_jumpy), start, end) > 0
  near = if is_borne_out { @jumped(sources, start, end) } else { 0 }
  anywhere =
    @belts.sum(scale => if scale.is_jumpy { 0 } else { scale.jumped(start, Int.max_value()) })
  (near + anywhere / far_divisor) * @leeway(sources, start, end)
}

// How far out those tons could be either way, going only by the belt's own scale. A belt that's
// deduced goes by the scales at whichever of its ends tells more.
pub fn Jumps.doubt(self, line: Yard, belt: Size, start: Int, end: Int) -> Int {
  if @is_weighed(belt, start) { return @doubt_from([Source { belt, delay: 0 }], start, end) }

  both = ends(line.belts[belt])
  (around, _) = @sources_around(line, belt, both, start)
  sides = both.filter_map(side => {
    (sources, is_enclosed) = @sources_around(line, belt, [side], start)
    if not is_enclosed { return none }

    // The latest load may not have got to these scales yet.
    seen_by = @belts[belt].seconds - (sources.map(source => source.delay).max() else 0)
    unseen = if seen_by < end { @doubt_from(around, seen_by, end) } else { 0 }
    @doubt_from(sources, start, end) + unseen
  })

  sides.min() else @doubt_from(around, start, end)
}

fn Jumps.doubt_from(self, sources: [Source], start: Int, end: Int) -> Int {
  @jumped(sources, start, end) * @leeway(sources, start, end)
}

// Whether a belt has had a scale in use ever since `start`.
pub fn Jumps.is_weighed(self, belt: Size, start: Int) -> Bool {
  @belts[belt].since is some(since) and since <= start
}

// A place, and the seconds that a load takes to get there from the belt in question.
data End { place: Size, delay: Int }

fn ends(belt: Belt) -> List<End> {
  [End { place: belt.from, delay: 0 }, End { place: belt.to, delay: belt.travel_seconds }]
}

// The belts that meet these ends of one, and those beyond any of them that wasn't weighed. Also
// returns whether scales cover every other way in or out.
fn Jumps.sources_around(
  self,
  line: Yard,
  belt: Size,
  take waiting: List<End>,
  start: Int,
) -> (List<Source>, Bool) {
  var sources = List<Source>(), seen = Set<Size>(), is_enclosed = true
  while waiting.pop() is some(End { place, delay }) {
    if line.places[place].kind is not :junction {
      is_enclosed = false
      continue
    }

    if not seen.add(place) { continue }
    for at, other in line.belts {
      if other.from == place {
        sources.push(Source { belt: at, delay })
        if at != belt and not @is_weighed(at, start + delay) {
          waiting.push(End { place: other.to, delay: delay + other.travel_seconds })
        }
      }

      if other.to == place {
        earlier = delay - other.travel_seconds
        sources.push(Source { belt: at, delay: earlier })
        if at != belt and not @is_weighed(at, start + earlier) {
          waiting.push(End { place: other.from, delay: earlier })
        }
      }
    }
  }

  (sources, is_enclosed)
}

fn Jumps.jumped(self, sources: [Source], start: Int, end: Int) -> Int {
  sources.sum(source => @belts[source.belt].jumped(start + source.delay, end + source.delay))
}

// How many seconds out a jump can be. The flows put it midway between two readings, and a scale
// that hasn't been read since may have missed it altogether. The slowest scale sets the pace, since
// they're all adjusted together.
fn Jumps.leeway(self, sources: [Source], start: Int, end: Int) -> Int {
  var gap = 0, overrun = 0
  for scale in @belts {
    for step in scale.during(start, end) { gap = max(gap, step.seconds()) }
  }

  for source in sources {
    overrun = max(overrun, @belts[source.belt].overrun(end + source.delay))
  }

  gap.ceil_div(2) + overrun
}
