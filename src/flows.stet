// Works out every belt's flow, second by second, allowing for travel time.
//
// These are running seconds, since nothing travels while the yard stands.
import ./layout
import ./network { Edge, Weighing, outside }
import ./yard { Yard }

// Seconds count from the first that was reconciled. Rates are in kg/h, and none is unknown.
pub data Flows {
  // The rate at which each belt was loaded in each second.
  loaded: List<List<Int?>>,
  // The same for all the product belts together, which can be known when they singly aren't.
  products: List<Int?>,
  // How many seconds are complete. A belt that's deduced from scales further on isn't known until
  // its material has reached them.
  settled: Size,
}

// Whether each belt, and then the products' total, follows from scales on these belts if every flow
// is steady.
fn deducible(site: Yard, is_weighed: [Bool]) -> List<Bool> {
  weighings = is_weighed.map(has_scale => {
    List<Weighing?>.filled(1, if has_scale { Weighing { flow: 0, variance: 1.0 } } else { none })
  })

  layout.reconcile(site, :instant, 1, weighings).map(rates => rates[0] is not none)
}

// Seconds in which the yard stood, and which of its flows the working scales show to have been nil.
pub data Standstill { seconds: Size, is_belt_known: List<Bool>, are_products_known: Bool }

// `weighings` has a list for each belt, with an item for each of the seconds.
pub fn reconcile(site: Yard, seconds: Size, weighings: [List<Weighing?>]) -> Flows {
  require seconds > 0

  var rates = layout.reconcile(site, :timed, seconds, weighings)

  // When the last scale in a loop fails, the loop's flow can still be carried forward lap by lap,
  // but each lap adds the other scales' errors. So it has to follow from those that work right
  // then.
  var is_deducible = List<Bool>()
  for second in 0..seconds {
    if second == 0 or weighings.any(belt => (belt[second] is none) != (belt[second - 1] is none)) {
      is_deducible = deducible(site, weighings.map(belt => belt[second] is not none))
    }

    for at, edit route in rates {
      if not is_deducible[at] { route[second] = none }
    }
  }

  longest_wait = site.belts.sum(belt => min(belt.travel_seconds, seconds))
  var settled = seconds
  for at, route in rates {
    last_known = route.find_last_where(rate => rate is not none) else continue
    if is_deducible[at] and last_known + 1 >= seconds - longest_wait {
      settled = min(settled, last_known + 1)
    }
  }

  products = rates.pop() else panic("the last route carries the products")
  Flows { loaded: rates, products, settled }
}

// The yard stood for so many seconds after `ran` of these, with working scales on these belts.
pub fn Flows.standstill(
  self,
  site: Yard,
  ran: Size,
  seconds: Size,
  is_weighed: [Bool],
) -> Standstill {
  is_deducible = deducible(site, is_weighed)

  // A loop with no scale isn't assumed steady here either, so what it hid before stays hidden.
  before = min(ran, @settled) - 1
  Standstill {
    seconds,
    is_belt_known: List.filled_by(@loaded.size, at => {
      is_weighed[at] or (is_deducible[at] and @loaded[at].get(before) is some(some(_)))
    }),
    are_products_known: is_deducible[@loaded.size] and @products.get(before) is some(some(_)),
  }
}
