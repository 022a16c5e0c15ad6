// What it means for a yard to balance after travel time. Only claims use this.
import ./network { Weighing }
import ./yard { Belt, Yard }

// A steady flow balances as if the belts took no time.
pub type Travel = timed | instant

pub spec fn Travel.seconds(self, belt: Belt) -> Int {
  if self is :timed { belt.travel_seconds } else { 0 }
}

// One way that the yard could have run, with nothing unknown. It has a row for each belt, and one
// more for all the products together. `before` counts back from the second before the first.
pub spec data Loads { during: List<List<Int>>, before: List<List<Int>> }

// The rate at which a row was loaded in a second.
pub spec fn Loads.rate(self, row: Int, second: Int) -> Int {
  if second >= 0 {
    @during.get(row)?.get(second) else 0
  } else {
    @before.get(row)?.get(-1 - second) else 0
  }
}

// What a belt drops at a place in one second, less what it takes from there. It drops what it was
// loaded with one travel time earlier.
pub spec fn Loads.gain(self, line: Yard, travel: Travel, at: Int, place: Int, second: Int) -> Int {
  belt = line.belts.get(at) else return 0
  (if belt.to == place { @rate(at, second - travel.seconds(belt)) } else { 0 })
    - (if belt.from == place { @rate(at, second) } else { 0 })
}

pub spec fn Loads.surplus(self, line: Yard, travel: Travel, place: Int, second: Int) -> Int {
  range_list(0, line.belts.size).sum(at => @gain(line, travel, at, place, second))
}

pub spec fn ends_at_product(line: Yard, at: Int) -> Bool {
  line.belts.get(at) is some(belt) and line.places.get(belt.to)?.kind == :product
}

pub spec fn Loads.sold(self, line: Yard, second: Int) -> Int {
  range_list(0, line.belts.size)
    .sum(at => if ends_at_product(line, at) { @rate(at, second) } else { 0 })
}

// In each of these seconds, no junction gains or loses anything, and the last row is what was sold.
pub spec fn Loads.balances(self, line: Yard, travel: Travel, seconds: Int) -> Bool {
  every second in 0..seconds {
    @rate(line.belts.size, second) == @sold(line, second) and every at, place in line.places {
      place.kind is not :junction or @surplus(line, travel, at, second) == 0
    }
  }
}

pub spec fn is_weighed_in(weighings: [List<Weighing?>], belt: Int, second: Int) -> Bool {
  weighings.get(belt) is some(row) and row.get(second) is some(some(_))
}

// Whether this much more could have gone through the yard, in balance, with no scale noticing.
pub spec fn Loads.is_unseen(
  self,
  line: Yard,
  travel: Travel,
  seconds: Int,
  weighings: [List<Weighing?>],
) -> Bool {
  @balances(line, travel, seconds) and every at in 0..line.belts.size {
    every second in 0..seconds {
      not is_weighed_in(weighings, at, second) or @rate(at, second) == 0
    }
  }
}

// Whether the weighings leave only one rate that a row can have had in a second.
pub spec fn is_determined(
  line: Yard,
  travel: Travel,
  seconds: Int,
  weighings: [List<Weighing?>],
  row: Int,
  second: Int,
) -> Bool {
  every extra: Loads {
    not extra.is_unseen(line, travel, seconds, weighings) or extra.rate(row, second) == 0
  }
}

// The same for a steady flow, with scales on these belts.
pub spec fn is_determined_if_steady(line: Yard, is_weighed: [Bool], row: Int) -> Bool {
  every extra: Loads {
    not extra.balances(line, :instant, 1)
      or (any at in 0..line.belts.size { is_weighed.get(at) == true and extra.rate(at, 0) != 0 })
      or extra.rate(row, 0) == 0
  }
}

// Whether each of these rates that's known is the row's.
pub spec fn Loads.fills_in(self, row: Int, rates: [Int?]) -> Bool {
  every second, rate in rates { rate is none or rate == @rate(row, second) }
}
