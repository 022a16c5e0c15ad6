// Works out the flow of each of a line's belts, second by second, allowing for travel time.
//
// These are running seconds, since nothing travels while the line stands.
import ./layout
import ./loads { Loads }
import ./network { Edge, Weighing, outside }
import ./yard { Yard }

// Seconds count from the first that was reconciled. Rates are in kg/h, and none is unknown.
pub type Flows {
  pub readonly line: Yard,
  // The rate at which each belt was loaded in each second.
  pub readonly loaded: List<List<Int?>>,
  // The same for all the product belts together, which can be known when they singly aren't.
  pub readonly products: List<Int?>,
  // How many seconds are complete. A belt that's deduced from scales further on isn't known until
  // its material has reached them.
  pub readonly settled: Size,
}
  claim @loaded.size == @line.belts.size and every rates in @loaded { rates.size == @products.size }
  // The known rates all belong to one way that the yard could have run, in balance.
  claim any all: Loads { is_part_of(all, @line, @loaded, @products) }

pub spec fn is_part_of(all: Loads, line: Yard, loaded: [List<Int?>], products: [Int?]) -> Bool {
  all.balances(line, :timed, products.size)
    and all.fills_in(line.belts.size, products)
    and every at, rates in loaded { all.fills_in(at, rates) }
}

// The rows are the belts, and then all the products together.
pub spec fn Flows.is_known(self, row: Int, second: Int) -> Bool {
  if @loaded.get(row) is some(rates) {
    rates.get(second) is some(some(_))
  } else {
    @products.get(second) is some(some(_))
  }
}

// Which belts had a working scale in a second.
spec fn weighed_belts(weighings: [List<Weighing?>], second: Int) -> [Bool] {
  weighings.map(belt => belt.get(second) is some(some(_)))
}

// Whether each belt, and then the products' total, follows from scales on these belts if every flow
// is steady.
fn deducible(line: Yard, is_weighed: [Bool]) -> List<Bool> {
  claim result.size == line.belts.size + 1
  claim every row, follows in result {
    follows == loads.is_determined_if_steady(line, is_weighed, row)
  }

  layout.reconcile(line, :instant, 1, nil_weighings(is_weighed, 1))
    .map(rates => rates[0] is not none)
}

// What's known depends only on which belts are weighed, and not on what their scales read.
fn nil_weighings(is_weighed: [Bool], seconds: Size) -> List<List<Weighing?>> {
  is_weighed.map(has_scale => {
    List<Weighing?>.filled(
      seconds,
      if has_scale { Weighing { flow: 0, variance: 1.0 } } else { none },
    )
  })
}

// Seconds in which the yard stood, and which of its flows the working scales show to have been nil.
pub data Standstill { seconds: Size, is_belt_known: List<Bool>, are_products_known: Bool }

// `weighings` has a list for each belt, with an item for each of the seconds.
pub fn reconcile(line: Yard, seconds: Size, weighings: [List<Weighing?>]) -> Flows {
  require seconds > 0
  claim identical(result.line, line) and result.products.size == seconds

  // A rate is known just if the scales determine it, and those that worked right then would
  // determine a steady flow too.
  claim every row in 0..line.belts.size + 1 {
    every second in 0..seconds {
      result.is_known(row, second)
        == (loads.is_determined(line, :timed, seconds, weighings, row, second)
          and loads.is_determined_if_steady(line, weighed_belts(weighings, second), row))
    }
  }

  // So a belt is known whenever its own scale works.
  claim every at in 0..line.belts.size {
    every second in 0..seconds {
      not loads.is_weighed_in(weighings, at, second) or result.is_known(at, second)
    }
  }

  var rates = layout.reconcile(line, :timed, seconds, weighings)
  forget_carried_rates(line, seconds, weighings, edit rates)
  settled =
    complete_seconds(line, seconds, weighings.map(belt => belt[seconds - 1] is not none), rates)
  products = rates.pop() else panic("the last route carries the products")
  Flows { line, loaded: rates, products, settled }
}

// It's only worth waiting for a rate that the scales which are working now will make known. How
// long that takes shows in a yard that has always had just those scales.
fn complete_seconds(line: Yard, seconds: Size, is_weighed: [Bool], rates: [List<Int?>]) -> Size {
  if rates.all(route => route[seconds - 1] is not none) { return seconds }

  var complete = seconds
  for at, route in rates_with(line, seconds, is_weighed) {
    last_known =
      seconds - route.size + (route.find_last_where(rate => rate is not none) else continue)
    if rates[at][last_known] is not none { complete = min(complete, last_known + 1) }
  }

  complete
}

// Each row's rates in an empty yard with scales on these belts, for as long as it takes to show
// which are known, up to so many seconds.
fn rates_with(line: Yard, seconds: Size, is_weighed: [Bool]) -> List<List<Int?>> {
  span = min(1 + line.belts.sum(belt => min(belt.travel_seconds, seconds)), seconds)
  layout.reconcile(line, :timed, span, nil_weighings(is_weighed, span))
}

// Whether scales on these belts make each belt known within so many seconds, and then the products'
// total.
pub fn knowable(line: Yard, seconds: Size, is_weighed: [Bool]) -> List<Bool> {
  is_deducible = deducible(line, is_weighed)
  rates = rates_with(line, seconds, is_weighed)
  List.filled_by(rates.size, row => is_deducible[row] and rates[row].any(rate => rate is not none))
}

// When the last scale in a loop fails, the loop's flow can still be carried forward lap by lap, but
// each lap adds the other scales' errors. So it has to follow from those that work right then.
fn forget_carried_rates(
  line: Yard,
  seconds: Size,
  weighings: [List<Weighing?>],
  edit rates: List<List<Int?>>,
) {
  proved require every route in rates { route.size == seconds }
  claim are_kept_until(line, weighings, old rates, rates, seconds)

  var is_deducible = List<Bool>()
  for second in 0..seconds {
    // The seconds before this one are done, and the rest are as they were.
    invariant are_kept_until(line, weighings, old rates, rates, second)
    invariant every row, follows in is_deducible {
      follows == loads.is_determined_if_steady(line, weighed_belts(weighings, second - 1), row)
    }

    if second == 0 or weighings.any(belt => (belt[second] is none) != (belt[second - 1] is none)) {
      is_weighed = weighings.map(belt => belt[second] is not none)
      is_deducible = deducible(line, is_weighed)
    }

    for at in 0..rates.size {
      invariant every row, route in rates {
        is_kept_until(
          line,
          weighings,
          row,
          (old rates)[row],
          route,
          if row < at { second + 1 } else { second },
        )
      }

      if not is_deducible[at] { rates[at][second] = none }
    }
  }
}

spec fn are_kept_until(
  line: Yard,
  weighings: [List<Weighing?>],
  before: [List<Int?>],
  after: [List<Int?>],
  end: Int,
) -> Bool {
  after.size == before.size
    and every row, route in after { is_kept_until(line, weighings, row, before[row], route, end) }
}

// Whether a row has lost just those of its rates before `end` that a steady flow leaves open.
spec fn is_kept_until(
  line: Yard,
  weighings: [List<Weighing?>],
  row: Int,
  before: [Int?],
  after: [Int?],
  end: Int,
) -> Bool {
  after.size == before.size and every second, rate in after {
    if second >= end or loads.is_determined_if_steady(line, weighed_belts(weighings, second), row) {
      rate == before[second]
    } else {
      rate is none
    }
  }
}

// The yard stood for so many seconds after `ran` of these, with working scales on these belts.
pub fn Flows.standstill(self, ran: Size, seconds: Size, is_weighed: [Bool]) -> Standstill {
  claim result.seconds == seconds and result.is_belt_known.size == @loaded.size

  // A stop makes no unweighed belt known that wasn't, or that the working scales leave open.
  claim every at, is_known in result.is_belt_known {
    is_known
      == (is_weighed.get(at) == true
        or (loads.is_determined_if_steady(@line, is_weighed, at)
          and @is_known(at, min(ran, @settled) - 1)))
  }

  claim result.are_products_known
    == (loads.is_determined_if_steady(@line, is_weighed, @loaded.size)
      and @is_known(@loaded.size, min(ran, @settled) - 1))

  is_deducible = deducible(@line, is_weighed)

  // A loop with no scale isn't assumed steady here either, so what it hid before stays hidden.
  before = min(ran, @settled) - 1
  Standstill {
    seconds,
    is_belt_known: List.filled_by(@loaded.size, at => {
      is_weighed[at] or (is_deducible[at] and @loaded[at].get(before) is some(some(_)))
    }),
    are_products_known: is_deducible[@loaded.size] and @products.get(before) is some(some(_)),
  }
}
