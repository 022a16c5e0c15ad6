// Works out every belt's flow, second by second, allowing for travel time.
//
// The yard is unrolled into a network that has a node for each junction in each second. What's
// loaded onto a belt in one second is an edge to the second in which it falls off the other end.
// These are running seconds, since nothing travels while the yard stands.
import ./network { Edge, Weighing, outside }
import ./yard { Yard }

// Seconds count from the first that was reconciled. Rates are in kg/h, and none is unknown.
pub data Flows {
  // The rate at which each belt was loaded in each second.
  loaded: List<List<Int?>>,
  // The same for all the product belts together, which can be known when they singly aren't.
  products: List<Int?>,
  // How many seconds are complete. A belt that's deduced from scales further on isn't known until
  // its material has reached them.
  settled: Size,
}

// A belt, as the network sees it. Its ends are stations, or none for the outside.
data Route { from: Size?, to: Size?, delay: Size }

// Each junction is a station. One more stands for all the products, and the last route leaves it.
data Layout { station_count: Size, routes: List<Route> }

fn Layout.new(site: Yard) -> Layout {
  products: Size = 0
  var stations = List<Size?>(), station_count: Size = 1
  for place in site.places {
    match place.kind {
      :feed | :waste => stations.push(none)
      :product => stations.push(products)
      :junction => {
        stations.push(station_count)
        station_count += 1
      }
    }
  }

  // Product counts from when it's loaded onto its last belt.
  var routes = site.belts.map(belt => Route {
    from: stations[belt.from],
    to: stations[belt.to],
    delay: if site.is_saleable(belt) { 0 } else { belt.travel_seconds },
  })

  routes.push(Route { from: products, to: none, delay: 0 })
  Layout { station_count, routes }
}

// Whatever happens after the last second is outside too.
fn Layout.node(self, station: Size?, second: Size, seconds: Size) -> Size {
  if station is some(at) and second < seconds { 1 + second * @station_count + at } else { outside }
}

// Returns each route's flow in each second.
fn Layout.reconcile(self, seconds: Size, weigh: fn(Size, Size) -> Weighing?) -> List<List<Int?>> {
  var edges = List<Edge>()
  for at, route in @routes {
    is_belt = at < @routes.size - 1
    for second in 0..seconds {
      edges.push(Edge {
        from: @node(route.from, second, seconds),
        to: @node(route.to, second + route.delay, seconds),
        weighing: if is_belt { weigh(at, second) } else { none },
      })
    }
  }

  // Nothing is known of what was already on the belts in the first second.
  for route in @routes {
    for second in 0..min(route.delay, seconds) {
      edges.push(Edge { from: outside, to: @node(route.to, second, seconds), weighing: none })
    }
  }

  flows = network.reconcile(1 + seconds * @station_count, edges)
  List.filled_by(@routes.size, at => copy flows[at * seconds..(at + 1) * seconds])
}

// Which routes follow from scales on these belts, if every flow is steady.
fn Layout.deducible(self, is_weighed: [Bool]) -> List<Bool> {
  steady = Layout { ..self, routes: @routes.map(route => Route { ..route, delay: 0 }) }
  flows = steady.reconcile(1, (belt, _) => if is_weighed[belt] {
    Weighing { flow: 0, variance: 1.0 }
  } else {
    none
  })

  flows.map(flow => flow[0] is not none)
}

// Seconds in which the yard stood, and which of its flows the working scales show to have been nil.
pub data Standstill { seconds: Size, is_belt_known: List<Bool>, are_products_known: Bool }

// `weighings` has a list for each belt, with an item for each of the seconds.
pub fn reconcile(site: Yard, seconds: Size, weighings: [List<Weighing?>]) -> Flows {
  require seconds > 0

  layout = Layout.new(site)
  var rates = layout.reconcile(seconds, (belt, second) => weighings[belt][second])

  // When the last scale in a loop fails, the loop's flow can still be carried forward lap by lap,
  // but each lap adds the other scales' errors. So it has to follow from those that work right
  // then.
  var is_deducible = List<Bool>()
  for second in 0..seconds {
    if second == 0 or weighings.any(belt => (belt[second] is none) != (belt[second - 1] is none)) {
      is_deducible = layout.deducible(weighings.map(belt => belt[second] is not none))
    }

    for at, edit route in rates {
      if not is_deducible[at] { route[second] = none }
    }
  }

  longest_wait = site.belts.sum(belt => min(belt.travel_seconds, seconds))
  var settled = seconds
  for at, route in rates {
    last_known = route.find_last_where(rate => rate is not none) else continue
    if is_deducible[at] and last_known + 1 >= seconds - longest_wait {
      settled = min(settled, last_known + 1)
    }
  }

  products = rates.pop() else panic("the last route carries the products")
  Flows { loaded: rates, products, settled }
}

// The yard stood for so many seconds after `ran` of these, with working scales on these belts.
pub fn Flows.standstill(
  self,
  site: Yard,
  ran: Size,
  seconds: Size,
  is_weighed: [Bool],
) -> Standstill {
  is_deducible = Layout.new(site).deducible(is_weighed)

  // A loop with no scale isn't assumed steady here either, so what it hid before stays hidden.
  before = min(ran, @settled) - 1
  Standstill {
    seconds,
    is_belt_known: List.filled_by(@loaded.size, at => {
      is_weighed[at] or (is_deducible[at] and @loaded[at].get(before) is some(some(_)))
    }),
    are_products_known: is_deducible[@loaded.size] and @products.get(before) is some(some(_)),
  }
}
