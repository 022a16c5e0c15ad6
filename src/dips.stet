// How far out the scales can be, if a pause was so brief that some caught it and others didn't.
// README.md gives the rule.
//
// Dips are looked for in two ways. `Dips` measures what they took from each second's rate, for
// comparing the scales. `has_a_few` counts the readings that dipped, so that a pause isn't taken
// for a jumpy scale.
//
// Rates are in kg/h, and an amount is a sum of each second's rate.
import ./medians
import ./scale_log { trickle }

// A dip has to take over this fraction of the load.
const dip_fraction = 0.2

// Junctions and loops spread a pause out, so it may have taken this many times what a dip shows.
const spread_factor = 3.0

// A few brief pauses can make this many of a scale's readings dip.
const few_dips = 4

// `load` is the rate that it dipped from.
data Dip { second: Int, depth: Int, load: Int }

// The seconds in which a scale's rate was well below what it was both `gap` seconds before and
// after. For one reading of zero, their depths add up to half of what it took from the scale's
// amount.
pub type Dips { dips: List<Dip>, gap: Int }

// The latest reading is in the second `latest`. A fall that it hasn't come back from may be a dip
// too, unless it fell from a lone spike.
pub fn Dips.new(rates: [Int?], latest: Int, gap: Int) -> Dips {
  var dips = List<Dip>()
  for second in gap..rates.size {
    beside = if second + gap <= latest { second + gap } else { second - 3 * gap }
    (some(rate), some(before), some(some(other))) =
      (rates[second], rates[second - gap], rates.get(beside)) else continue
    load = min(before, other)
    if F64(load) > trickle and F64(load - rate) > dip_fraction * F64(load) {
      dips.push(Dip { second, depth: load - rate, load })
    }
  }

  Dips { dips, gap }
}

pub fn Dips.is_empty(self) -> Bool { @dips.is_empty() }

// The amount of one scale's dips, the highest load that it dipped from, and its average rate.
pub data Sighting { amount: F64, load: F64, level: F64 }

// Covers the dips that bear on the seconds from `start` up to, but not including, `end`. A low
// reading lowers the rates for half a gap on either side of its dip.
pub fn Dips.during(self, start: Int, end: Int, level: F64) -> Sighting? {
  near = @dips.filter(dip => start - @gap / 2 <= dip.second < end + @gap / 2)
  load = try near.map(dip => dip.load).max()
  Sighting { amount: F64(near.sum(dip => dip.depth)), load: F64(load), level: max(level, trickle) }
}

// The standard deviation of the amount of a scale at this level, whether or not it saw the dips.
// They count for one pause, or for more if a second scale bears them out. So a scale that keeps
// dropping out is still found.
pub fn doubt(sightings: [Sighting], level: F64, gap: Int) -> F64 {
  // A pause can only take what the belts were carrying, so it takes less from a thinner one.
  one_pause = sightings.map(seen => {
    min(spread_factor * seen.amount, min(seen.load / seen.level, 1.0) * level * F64(gap) / 2.0)
  })

  shares = sightings.map(seen => seen.amount * min(level / seen.level, 1.0))
  max(one_pause.max() else 0.0, shares.sorted_by(share => -share).get(1) else 0.0)
}

// Whether some of a scale's readings dip below both of their neighbors, but no more than brief
// pauses would explain. `level` is their average.
pub fn has_a_few(readings: [Int], level: F64) -> Bool {
  var count = 0
  for at, smooth in medians.smoothed(readings) {
    if F64(smooth - readings[at]) > max(dip_fraction * level, trickle) { count += 1 }
  }

  1 <= count <= few_dips
}
