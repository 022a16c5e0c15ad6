// What part of its junction's load each belt takes, and the share that a loop would settle at if
// those parts stayed as they are.
//
// All that leaves a junction does so at once, so no change in the feed can alter the parts.
import ./report { LineReport }
import ./scale_errors { zero_error }
import ./scale_log { trickle }
import ./stops { Span }
import ./yard { Yard }

// Parts are taken over five minutes of running. If the load wasn't there all the while, they reach
// back until they cover as many tons as four minutes at its peak.
const least_seconds = 300
const seconds_at_peak = 240

// With no earlier parts to go by, each junction has to have had this many seconds' worth of its
// peak.
const ample_seconds = 120

// Enough for a loop that returns 95% of its load to settle.
const laps = 100

// Rates are in kg/h, for each running second that's complete. They aren't figures to show, since
// some only stand in for ones that are unknown.
pub type Splits {
  // For each belt.
  taken: List<List<Int?>>,
  // For each place. Only a junction's means anything.
  loads: List<Load>,
}

// What a junction had to share out, and the belts that were added up to get that. It isn't whole
// if some of it left on a belt that's unknown.
data Load { rates: List<Int?>, belts: List<Size> = [], is_whole: Bool = true }

fn Load.add(edit self, belt: Size, rates: [Int?], delay: Size) {
  @belts.push(belt)
  for second, edit sum in @rates {
    rate = rates.get(second - delay) else none
    sum = if sum is some(so_far) { rate.map(known => so_far + known) } else { none }
  }
}

// A load that has only just begun to arrive is too little to show how it's shared out.
fn Load.is_ample(self, span: Span) -> Bool {
  known = @rates[span.start..span.end].filter_map(rate => rate)
  known.max() is some(peak) and F64(peak) > trickle and known.sum() >= ample_seconds * peak
}

pub fn Splits.new(line: Yard, latest: LineReport) -> Splits {
  seconds = latest.adjusted.settled
  empty = Load { rates: List.filled(seconds, 0) }
  var taken = latest.adjusted.loaded.map(rates => copy rates[..seconds])
  var loads = List.filled(line.places.size, empty)
  for place in line.flow_order {
    if line.places[place].kind is not :junction { continue }
    edit load = loads[place]
    for at, belt in line.belts {
      if belt.to == place { load.add(at, taken[at], belt.travel_seconds) }
    }

    if is_known(load.rates) {
      // An unknown belt that's the only way to its junction is taken to carry the whole load. The
      // part of the next known belt makes up for that.
      for at, belt in line.belts {
        if belt.from != place or line.belts.count(other => other.to == belt.to) > 1 { continue }
        for second, edit rate in taken[at] { rate = rate else load.rates[second] }
      }
    } else {
      // The known belts that leave can still be set against each other.
      load = empty
      for at, belt in line.belts {
        if belt.from != place { continue }
        if is_known(taken[at]) {
          load.add(at, taken[at], 0)
        } else if belt.to != place {
          load.is_whole = false
        }
      }
    }
  }

  Splits { taken, loads }
}

fn is_known(rates: [Int?]) -> Bool { rates.last() is some(some(_)) }

// The seconds before `end` that say how a junction's loop was doing then.
pub fn Splits.span(self, junction: Size, end: Size) -> Span {
  var amount = 0, peak = 0
  for start in reverse 0..end {
    rate = @loads[junction].rates[start] else return Span { start: start + 1, end }
    amount += rate
    peak = max(peak, rate)
    if end - start >= least_seconds and F64(peak) > trickle and amount >= seconds_at_peak * peak {
      return Span { start, end }
    }
  }

  Span { start: 0, end }
}

// Which way to take what the scales leave in doubt.
pub type Lean = low | likely | high

fn Splits.part(self, line: Yard, latest: LineReport, belt: Size, span: Span, lean: Lean) -> F64? {
  // Material is taken to go on along an unknown belt, but never to come back on one.
  if not is_known(@taken[belt]) {
    return if line.is_return(line.belts[belt]) { 0.0 } else { 1.0 }
  }

  load = @loads[line.belts[belt].from]
  var taken = 0, all = 0, seconds = 0
  for second in span.start..span.end {
    (some(rate), some(whole)) = (@taken[belt][second], load.rates[second]) else continue
    taken += rate
    all += whole
    seconds += 1
  }

  if seconds == 0 { return none }
  if all > 0 and taken == all { return 1.0 }

  // An idle junction shares out nothing, and any doubt then lets a part be anything.
  total = F64(max(all, 1))
  likely = (F64(taken) / total).clamp(0.0, 1.0)
  if lean is :likely { return likely }

  // A load that's deduced can be out by far more than the belt's own scale would suggest.
  jumps = latest.jumps
  deduced = load.belts.filter(each => {
    is_known(latest.adjusted.loaded[each][..span.end]) and not jumps.is_weighed(each, span.start)
  })

  doubt = F64(jumps.doubt(line, belt, span.start, span.end))
    + likely * F64(deduced.sum(each => jumps.doubt(line, each, span.start, span.end)))
    + zero_error * F64(seconds)
  (if lean is :low { likely - doubt / total } else { likely + doubt / total }).clamp(0.0, 1.0)
}

// The belts on which material can get from a junction back to it.
pub type Circuit {
  junction: Size,
  belts: List<Size>,
  // The other belts that lead onto it.
  entries: List<Size>,
  // For each place, the hour's average of what they bring there, in kg/h.
  feeds: List<F64>,
}

pub fn Splits.circuit(self, line: Yard, junction: Size) -> Circuit {
  closing = line.belts.find_where(belt => belt.to == junction and line.is_return(belt))
    else panic("the junction has a return belt")
  onward = line.travel_from(closing)
  var belts = List<Size>(), entries = List<Size>(), feeds = List.filled(line.places.size, 0.0)
  for place in line.flow_order {
    for at, belt in line.belts {
      if belt.from != place or onward[belt.to] is none or line.travel_from(at)[junction] is none {
        continue
      }

      if onward[place] is not none {
        belts.push(at)
      } else {
        entries.push(at)
        known = @taken[at].filter_map(rate => rate)
        feeds[belt.to] += F64(known.sum()) / F64(max(known.size, 1))
      }
    }
  }

  Circuit { junction, belts, entries, feeds }
}

// The share that a loop would settle at with the parts of this span, on the hour's average feed.
pub fn Splits.settled_share(
  self,
  line: Yard,
  latest: LineReport,
  circuit: Circuit,
  span: Span,
  lean: Lean,
) -> F64? {
  var parts = List<F64>()
  for belt in circuit.belts { parts.push(try @part(line, latest, belt, span, lean)) }
  circuit.share(line, parts, circuit.feeds)
}

// Like `settled_share`, which is only good for setting one span against another. This is the least
// that the share could be, whichever feeds run and whatever the unknown belts carry.
pub fn Splits.least_share(
  self,
  line: Yard,
  latest: LineReport,
  circuit: Circuit,
  span: Span,
  lean: Lean,
) -> F64? {
  var parts = List<F64>()
  for belt in circuit.belts {
    load = @loads[line.belts[belt].from]
    is_sure = is_known(@taken[belt]) and load.is_whole and load.is_ample(span)
    parts.push(if is_sure { try @part(line, latest, belt, span, lean) } else { 0.0 })
  }

  if @shared_out(line, latest, circuit, span, lean) is some(feeds)
      and circuit.share(line, parts, feeds) is some(share) {
    return share
  }

  // What joins further on comes back without having been fresh here, and so only adds to the share.
  var feeds = List.filled(line.places.size, 0.0)
  feeds[circuit.junction] = 1.0
  circuit.share(line, parts, feeds)
}

// If one junction shares out all that enters a circuit, the part that it sends to each place. The
// feed can't change those either.
fn Splits.shared_out(
  self,
  line: Yard,
  latest: LineReport,
  circuit: Circuit,
  span: Span,
  lean: Lean,
) -> List<F64>? {
  source = line.belts[circuit.entries[0]].from
  if line.places[source].kind is not :junction { return none }

  var feeds = List.filled(line.places.size, 0.0)
  for at in circuit.entries {
    belt = line.belts[at]
    if belt.from != source or not is_known(@taken[at]) { return none }
    is_direct = belt.to == circuit.junction
    feeds[belt.to] += try @part(line, latest, at, span, if is_direct { :likely } else { lean })
  }

  feeds
}

// The share that it settles at, given a part for each of its belts and a feed for each place.
fn Circuit.share(self, line: Yard, parts: [F64], feeds: [F64]) -> F64? {
  var loads = copy feeds, carried = List.filled(parts.size, 0.0)
  for _ in 0..laps {
    for at, belt in @belts {
      rate = parts[at] * loads[line.belts[belt].from]
      loads[line.belts[belt].to] += rate - carried[at]
      carried[at] = rate
    }
  }

  var returned = 0.0
  for at, belt in @belts {
    if line.belts[belt].to == @junction and line.is_return(line.belts[belt]) {
      returned += carried[at]
    }
  }

  if loads[@junction] > 0.0 { returned / loads[@junction] } else { none }
}
