// Which seconds of each belt's load are set against each other, when scales are compared.
//
// A junction balances over any seconds, so each may have its own. If they follow the material along
// a belt, that belt delivers just what it was loaded with, however the feed has changed.
import ./yard { Belt, Yard }

// A way that takes longer than this holds too much for its ends to be compared at the same time.
pub const long_way = 150

// For each place, how many seconds early its balance is taken.
pub type Offsets { seconds: List<Int> }

pub fn Offsets.zero(line: Yard) -> Offsets { Offsets { seconds: List.filled(line.places.size, 0) } }

// These follow the unweighed belts from one junction on to another. Of several that leave a
// junction, they follow the longest way. All that comes before a long way is taken early with it.
pub fn Offsets.along_unweighed(scope: Yard, is_weighed: [Bool]) -> Offsets {
  var seconds = List.filled(scope.places.size, 0)
  for place in reverse scope.flow_order {
    if scope.places[place].kind is not :junction { continue }
    for at, belt in scope.belts {
      if belt.from != place
          or scope.places[belt.to].kind is not :junction
          or scope.is_return(belt) {
        continue
      }

      if not is_weighed[at] {
        seconds[place] = max(seconds[place], seconds[belt.to] + belt.travel_seconds)
      } else if seconds[belt.to] > long_way {
        seconds[place] = max(seconds[place], seconds[belt.to])
      }
    }
  }

  Offsets { seconds }
}

pub fn Offsets.is_long(self) -> Bool { @seconds.any(offset => offset > long_way) }

// The most seconds that a load may have to be followed back from a junction, whichever scales work.
pub fn longest_way(scope: Yard) -> Int {
  offsets = Offsets.along_unweighed(scope, List.filled(scope.belts.size, false))
  onward = scope.belts.filter(belt => scope.places[belt.to].kind is :junction)
  onward.map(belt => belt.travel_seconds + offsets.seconds[belt.to]).max() else 0
}

// Makes these follow one more belt, by taking one of its ends earlier, along with the junctions
// that unweighed belts join to that end. Returns by how many seconds, or none if it can't be done.
pub fn Offsets.follow(edit self, line: Yard, is_weighed: [Bool], belt: Belt) -> Int? {
  short_by = @seconds[belt.to] + belt.travel_seconds - @seconds[belt.from]
  (earlier, other) = if short_by > 0 { (belt.from, belt.to) } else { (belt.to, belt.from) }
  var moved = Set<Size>(), waiting: List<Size> = [earlier]
  while waiting.pop() is some(place) {
    if line.places[place].kind is not :junction or not moved.add(place) { continue }
    for at, joining in line.belts {
      if is_weighed[at] { continue }
      if joining.from == place { waiting.push(joining.to) }
      if joining.to == place { waiting.push(joining.from) }
    }
  }

  if moved.is_empty() or moved.has(other) { return none }
  for place in moved { @seconds[place] += short_by.abs() }
  short_by.abs()
}

// So many seconds of one belt. What its near end gave out was loaded from the second `loading`, and
// what its far end took in was loaded from the second `delivery`.
pub data Window { loading: Int, delivery: Int, seconds: Int }

pub fn Offsets.window(self, belt: Belt, start: Int, end: Int) -> Window {
  Window {
    loading: start - @seconds[belt.from],
    delivery: start - @seconds[belt.to] - belt.travel_seconds,
    seconds: end - start,
  }
}

pub fn Window.earlier_start(self) -> Int { min(@loading, @delivery) }
pub fn Window.later_start(self) -> Int { max(@loading, @delivery) }
