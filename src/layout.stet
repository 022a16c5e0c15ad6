// Unrolls a line into a network that has a node for each junction in each second. What's loaded
// onto a belt in one second is an edge to the second in which it falls off the other end.
part proofs/layout

import ./loads { Loads, Travel }
import ./network { Amounts, Edge, Weighing, outside }
import ./yard { Yard }

// Returns each belt's flow in each second, and then that of all the products together. `weighings`
// has a list for each belt, with an item for each of the seconds.
pub fn reconcile(
  line: Yard,
  travel: Travel,
  seconds: Size,
  weighings: [List<Weighing?>],
) -> List<List<Int?>> {
  claim result.size == line.belts.size + 1 and every rates in result { rates.size == seconds }
  claim any all: Loads {
    all.balances(line, travel, seconds) and every row, rates in result { all.fills_in(row, rates) }
  }

  claim every row, rates in result {
    every second, rate in rates {
      (rate is not none) == loads.is_determined(line, travel, seconds, weighings, row, second)
    }
  }

  layout = Layout.new(line, travel, seconds)
  edges = layout.edges(weighings)
  flows = network.reconcile(1 + seconds * layout.station_count, edges)
  rows = List.filled_by(layout.routes.size, at => copy flows[at * seconds..(at + 1) * seconds])
  proof rows_balance(line, travel, layout, weighings, edges, flows, rows)
  proof known_rows_are_determined(line, travel, layout, weighings, edges, flows, rows)
  proof unknown_rows_are_not(line, travel, layout, weighings, edges, flows, rows)
  rows
}

// A belt, as the network sees it. Its ends are stations, or none for the outside.
data Route { from: Size?, to: Size?, delay: Size }

// Each junction is a station. One more stands for all the products, and the last route leaves it.
data Layout { station_count: Size, routes: List<Route>, seconds: Size }

fn Layout.new(line: Yard, travel: Travel, seconds: Size) -> Layout {
  claim result.lays_out(line, travel) and result.seconds == seconds

  products: Size = 0
  var stations = List<Size?>(), station_count: Size = 1
  for at, place in line.places {
    invariant stations.size == at and station_count == 1 + junctions_before(line, at)
    invariant every earlier, station in stations { number(station) == station_of(line, earlier) }

    match place.kind {
      :feed | :waste => stations.push(none)
      :product => stations.push(products)
      :junction => {
        stations.push(station_count)
        station_count += 1
      }
    }
  }

  // Product counts from when it's loaded onto its last belt.
  var routes = line.belts.map(belt => Route {
    from: stations[belt.from],
    to: stations[belt.to],
    delay: if travel is :instant or line.is_saleable(belt) { 0 } else { belt.travel_seconds },
  })

  routes.push(Route { from: products, to: none, delay: 0 })
  Layout { station_count, routes, seconds }
}

// Whatever happens after the last second is outside too.
fn Layout.node(self, station: Size?, second: Size) -> Size {
  claim result == @node_of(number(station), second)

  if station is some(at) and second < @seconds { 1 + second * @station_count + at } else { outside }
}

fn Layout.edges(self, weighings: [List<Weighing?>]) -> List<Edge> {
  claim @unrolls_to(result, weighings)

  var edges = List<Edge>()
  for at, route in @routes {
    // Each route's edges follow those of the route before, and adding an edge disturbs no other.
    invariant edges.size == @first_edge(at)
    invariant every row in 0..at { @has_loading(edges, weighings, row, @seconds) }

    is_belt = at < @routes.size - 1
    for second in 0..@seconds {
      invariant edges.size == @first_edge(at) + second
        and @has_loading(edges, weighings, at, second)
      invariant every row in 0..at { @has_loading(edges, weighings, row, @seconds) }

      edges.push(Edge {
        from: @node(route.from, second),
        to: @node(route.to, second + route.delay),
        weighing: if is_belt { weighings[at][second] } else { none },
      })
    }
  }

  // Nothing is known of what was already on the belts in the first second.
  for at, route in @routes {
    invariant every row in 0..@routes.size { @has_loading(edges, weighings, row, @seconds) }
    invariant every row in 0..at { @has_early(edges, row, @early_seconds(row)) }

    for second in 0..min(route.delay, @seconds) {
      invariant edges.size == @first_early_edge(at) + second and @has_early(edges, at, second)
      invariant every row in 0..@routes.size { @has_loading(edges, weighings, row, @seconds) }

      edges.push(Edge { from: outside, to: @node(route.to, second), weighing: none })
    }
  }

  edges
}
