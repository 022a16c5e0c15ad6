// How far out a belt's tons can be, given that the log doesn't say just when a load jumped between
// two readings. README.md gives the rule.
//
// Seconds are the running seconds of the flows, and amounts are like a ledger's.
import sorted
import ./network { Weighing }
import ./scale_log { Reading, trickle }
import ./yard { Yard }

// A step between readings is a jump if it's over this fraction of the load, or this many times the
// scale's usual step. Any other may well be noise.
const jump_fraction = 0.2
const jump_factor = 5.0

// Balancing spreads a little of any scale's error to every belt, so every jump counts for a tenth.
const far_divisor = 10

data Step { before: Reading, after: Reading }

fn Step.seconds(self) -> Int { @after.second - @before.second }
fn Step.size(self) -> Int { (@after.rate - @before.rate).abs() }
fn Step.higher(self) -> Int { max(@before.rate, @after.rate) }

// What one belt's scale logged while it was in use.
pub type Steps {
  steps: List<Step>,
  // The largest fraction of the load that isn't a jump.
  noise: F64,
  // It's been in use without a break from this second. That's none if it isn't in use now.
  since: Int?,
  is_jumpy: Bool,
}

pub fn Steps.new(
  readings: [Reading],
  weighings: [Weighing?],
  timeout: Size,
  is_jumpy: Bool,
) -> Steps {
  var steps = List<Step>()
  for at in 1..readings.size {
    step = Step { before: readings[at - 1], after: readings[at] }
    if step.seconds() <= timeout { steps.push(step) }
  }

  loaded = steps.filter(step => F64(min(step.before.rate, step.after.rate)) > trickle)
  fractions = loaded.map(step => F64(step.size()) / F64(step.higher()))
  usual = sorted.quantiles(fractions, [0.5]).map(medians => medians[0]) else 0.0
  since = weighings.find_last_where(each => each is none).map(gap => gap + 1) else 0
  Steps {
    steps,
    noise: min(jump_fraction, jump_factor * usual),
    since: if since < weighings.size { since } else { none },
    is_jumpy,
  }
}

// Those that bear on the seconds from `start` up to, but not including, `end`.
fn Steps.during(self, start: Int, end: Int) -> [Step] {
  later = @steps[@steps.partition_point(step => step.after.second < start)..]
  later[..later.partition_point(step => step.before.second < end)]
}

fn Steps.jump(self, step: Step) -> Int {
  load = F64(step.higher())
  if load > trickle and F64(step.size()) > @noise * load { step.size() } else { 0 }
}

// A load that fades by small steps, as a loop's does, can still make one jump in all.
fn Steps.jumped(self, start: Int, end: Int) -> Int {
  steps = @during(start, end)
  first = steps.first() else return 0
  whole = Step { before: first.before, after: steps[steps.size - 1].after }
  max(steps.sum(step => @jump(step)), @jump(whole))
}

// For how many seconds before `end` its latest reading is all there is to go by.
fn Steps.overrun(self, end: Int) -> Int {
  if @since is not none and @steps.last() is some(latest) {
    max(end - 1 - latest.after.second, 0)
  } else {
    0
  }
}

// An item for each belt.
pub data Jumps { belts: List<Steps> }

// A belt's scale, read this many seconds after the belt in question was loaded.
data Source { belt: Size, delay: Int }

// The most that jumps could have taken from what a belt was loaded with in these seconds.
pub fn Jumps.allowance(self, site: Yard, belt: Size, start: Int, end: Int) -> Int {
  sources = @sources_around(site, belt, start)

  // A jumpy scale's steps are no sign that the feed changed, unless another bears them out.
  is_borne_out = @jumped(sources.filter(source => not @belts[source.belt].is_jumpy), start, end) > 0
  near = if is_borne_out { @jumped(sources, start, end) } else { 0 }
  anywhere =
    @belts.sum(scale => if scale.is_jumpy { 0 } else { scale.jumped(start, Int.max_value()) })
  (near + anywhere / far_divisor) * @leeway(sources, start, end)
}

// Whether a belt has had a scale in use ever since `start`.
fn Jumps.is_weighed(self, belt: Size, start: Int) -> Bool {
  @belts[belt].since is some(since) and since <= start
}

// The belts that meet this one's ends, and those beyond any of them that wasn't weighed.
fn Jumps.sources_around(self, site: Yard, belt: Size, start: Int) -> List<Source> {
  own = site.belts[belt]
  var sources = List<Source>(), seen = Set<Size>()
  var waiting: List<(Size, Int)> = [(own.from, 0), (own.to, own.travel_seconds)]
  while waiting.pop() is some((place, delay)) {
    if site.places[place].kind is not :junction or not seen.add(place) { continue }
    for at, other in site.belts {
      if other.from == place {
        sources.push(Source { belt: at, delay })
        if not @is_weighed(at, start + delay) {
          waiting.push((other.to, delay + other.travel_seconds))
        }
      }

      if other.to == place {
        earlier = delay - other.travel_seconds
        sources.push(Source { belt: at, delay: earlier })
        if not @is_weighed(at, start + earlier) { waiting.push((other.from, earlier)) }
      }
    }
  }

  sources
}

fn Jumps.jumped(self, sources: [Source], start: Int, end: Int) -> Int {
  sources.sum(source => @belts[source.belt].jumped(start + source.delay, end + source.delay))
}

// How many seconds out a jump can be. The flows put it midway between two readings, and a scale
// that hasn't been read since may have missed it altogether. The slowest scale sets the pace, since
// they're all adjusted together.
fn Jumps.leeway(self, sources: [Source], start: Int, end: Int) -> Int {
  var gap = 0, overrun = 0
  for scale in @belts {
    for step in scale.during(start, end) { gap = max(gap, step.seconds()) }
  }

  for source in sources {
    overrun = max(overrun, @belts[source.belt].overrun(end + source.delay))
  }

  gap.ceil_div(2) + overrun
}
