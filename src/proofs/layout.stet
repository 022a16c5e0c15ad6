// Why the network balances just when the yard does. A way that the yard could have run gives a flow
// for each edge, and the other way around, and each node then has its junction's surplus.
part of layout

// The stations

// The outside is -1.
spec fn number(station: Size?) -> Int {
  if station is some(at) { at } else { -1 }
}

spec fn junctions_before(line: Yard, place: Int) -> Int {
  claim result >= 0

  if place <= 0 { return 0 }
  junctions_before(line, place - 1)
    + if line.places.get(place - 1)?.kind == :junction { 1 } else { 0 }
}

spec fn station_of(line: Yard, place: Int) -> Int {
  match line.places.get(place)?.kind {
    some(:junction) => 1 + junctions_before(line, place)
    some(:product) => 0
    else => -1
  }
}

spec fn Layout.from(self, row: Int) -> Int {
  if @routes.get(row) is some(route) { number(route.from) } else { -1 }
}

spec fn Layout.to(self, row: Int) -> Int {
  if @routes.get(row) is some(route) { number(route.to) } else { -1 }
}

spec fn Layout.delay(self, row: Int) -> Int {
  if @routes.get(row) is some(route) { route.delay } else { 0 }
}

spec fn Layout.lays_out(self, line: Yard, travel: Travel) -> Bool {
  last = line.belts.size
  @station_count == 1 + junctions_before(line, line.places.size)
    and @routes.size == last + 1
    and @from(last) == 0
    and @to(last) == -1
    and every at, belt in line.belts {
      @from(at) == station_of(line, belt.from)
        and @to(at) == station_of(line, belt.to)
        and @delay(at) == if loads.ends_at_product(line, at) { 0 } else { travel.seconds(belt) }
    }
}

spec fn Layout.gain(self, all: Loads, row: Int, station: Int, second: Int) -> Int {
  (if @to(row) == station { all.rate(row, second - @delay(row)) } else { 0 })
    - (if @from(row) == station { all.rate(row, second) } else { 0 })
}

// What the first so many routes bring to a station in one second, less what they take.
spec fn Layout.surplus(self, all: Loads, rows: Int, station: Int, second: Int) -> Int {
  range_list(0, rows).sum(row => @gain(all, row, station, second))
}

spec fn Layout.balances(self, all: Loads) -> Bool {
  every second in 0..@seconds {
    every station in 0..@station_count { @surplus(all, @routes.size, station, second) == 0 }
  }
}

proof fn junction_is_station(
  line: Yard,
  travel: Travel,
  layout: Layout,
  all: Loads,
  place: Int,
  second: Int,
) {
  require layout.lays_out(line, travel), line.places.get(place)?.kind == :junction
  claim 1 <= station_of(line, place) < layout.station_count
  claim layout.surplus(all, layout.routes.size, station_of(line, place), second)
    == all.surplus(line, travel, place, second)

  station = station_of(line, place)
  prove every at in 0..line.belts.size {
    layout.gain(all, at, station, second) == all.gain(line, travel, at, place, second)
  }
}

proof fn products_are_station(line: Yard, travel: Travel, layout: Layout, all: Loads, second: Int) {
  require layout.lays_out(line, travel)
  claim layout.surplus(all, layout.routes.size, 0, second)
    == all.sold(line, second) - all.rate(line.belts.size, second)

  prove every at in 0..line.belts.size {
    layout.gain(all, at, 0, second)
      == if loads.ends_at_product(line, at) { all.rate(at, second) } else { 0 }
  }
}

proof fn each_station_is_a_junction(
  line: Yard,
  travel: Travel,
  layout: Layout,
  all: Loads,
  places: Int,
  second: Int,
) {
  require layout.lays_out(line, travel), all.balances(line, travel, layout.seconds)
  require 0 <= places <= line.places.size, 0 <= second < layout.seconds
  claim every station in 0..1 + junctions_before(line, places) {
    layout.surplus(all, layout.routes.size, station, second) == 0
  }

  if places == 0 {
    products_are_station(line, travel, layout, all, second)
  } else {
    each_station_is_a_junction(line, travel, layout, all, places - 1, second)
    if line.places[places - 1].kind is :junction {
      junction_is_station(line, travel, layout, all, places - 1, second)
    }
  }
}

proof fn stations_balance_like_yard(line: Yard, travel: Travel, layout: Layout, all: Loads) {
  require layout.lays_out(line, travel)
  claim layout.balances(all) == all.balances(line, travel, layout.seconds)

  if all.balances(line, travel, layout.seconds) {
    prove every second in 0..layout.seconds {
      every station in 0..layout.station_count {
        layout.surplus(all, layout.routes.size, station, second) == 0
      }
    } by {
      each_station_is_a_junction(line, travel, layout, all, line.places.size, second)
    }
  }

  if layout.balances(all) {
    prove every second in 0..layout.seconds {
      all.rate(line.belts.size, second) == all.sold(line, second)
    } by {
      products_are_station(line, travel, layout, all, second)
    }

    prove every second in 0..layout.seconds {
      every at, place in line.places {
        if place.kind is :junction { all.surplus(line, travel, at, second) == 0 }
      }
    } by {
      junction_is_station(line, travel, layout, all, at, second)
    }
  }
}

spec fn Layout.has_its_stations(self) -> Bool {
  every row in 0..@routes.size { @from(row) < @station_count and @to(row) < @station_count }
}

// The edges. Each route has one for each second of its loading. After all of those, it has an early
// edge for each second in which it drops what it was loaded with before the first.

spec fn Layout.node_count(self) -> Int { 1 + @seconds * @station_count }

spec fn Layout.node_of(self, station: Int, second: Int) -> Int {
  if station >= 0 and second < @seconds { 1 + second * @station_count + station } else { outside }
}

spec fn Layout.first_edge(self, row: Int) -> Int { row * @seconds }
spec fn Layout.early_seconds(self, row: Int) -> Int { min(@delay(row), @seconds) }

spec fn Layout.first_early_edge(self, row: Int) -> Int {
  claim result >= @first_edge(@routes.size)

  if row <= 0 {
    @first_edge(@routes.size)
  } else {
    @first_early_edge(row - 1) + @early_seconds(row - 1)
  }
}

spec fn Layout.has_loading(
  self,
  edges: [Edge],
  weighings: [List<Weighing?>],
  row: Int,
  count: Int,
) -> Bool {
  first = @first_edge(row)
  0 <= first and first + count <= edges.size and every at in first..first + count {
    edges[at].from == @node_of(@from(row), at - first)
      and edges[at].to == @node_of(@to(row), at - first + @delay(row))
      and (edges[at].weighing is not none)
        == (row < @routes.size - 1 and loads.is_weighed_in(weighings, row, at - first))
  }
}

spec fn Layout.has_early(self, edges: [Edge], row: Int, count: Int) -> Bool {
  first = @first_early_edge(row)
  0 <= first and first + count <= edges.size and every at in first..first + count {
    edges[at].from == outside
      and edges[at].to == @node_of(@to(row), at - first)
      and edges[at].weighing is none
  }
}

spec fn Layout.unrolls_to(self, edges: [Edge], weighings: [List<Weighing?>]) -> Bool {
  edges.size == @first_early_edge(@routes.size) and every row in 0..@routes.size {
    @has_loading(edges, weighings, row, @seconds) and @has_early(edges, row, @early_seconds(row))
  }
}

spec fn Layout.loading_matches(self, all: Loads, amounts: Amounts, row: Int) -> Bool {
  first = @first_edge(row)
  every at in first..first + @seconds { amounts.on(at) == all.rate(row, at - first) }
}

spec fn Layout.early_matches(self, all: Loads, amounts: Amounts, row: Int) -> Bool {
  first = @first_early_edge(row)
  every at in first..first + @early_seconds(row) {
    amounts.on(at) == all.rate(row, at - first - @delay(row))
  }
}

// Whether the network's edges carry just what the yard's belts do.
spec fn Layout.matches(self, all: Loads, amounts: Amounts) -> Bool {
  every row in 0..@routes.size {
    @loading_matches(all, amounts, row) and @early_matches(all, amounts, row)
  }
}

spec fn Layout.loads_of(self, amounts: Amounts) -> Loads {
  claim @matches(result, amounts)

  rows = range_list(0, @routes.size)
  Loads {
    during: rows.map(
      row => range_list(0, @seconds).map(second => amounts.on(@first_edge(row) + second))
    ),
    before: rows.map(
      row => range_list(0, @delay(row))
        .map(age => amounts.on(@first_early_edge(row) + @delay(row) - 1 - age))
    ),
  }
}

spec fn Layout.loading_amounts(self, all: Loads, rows: Int) -> Amounts {
  require rows >= 0
  claim result.flows.size == @first_edge(rows)
  claim every row in 0..rows {
    0 <= @first_edge(row)
      and @first_edge(row) + @seconds <= result.flows.size
      and @loading_matches(all, result, row)
  }

  if rows == 0 { return Amounts { flows: [] } }
  Amounts {
    flows: @loading_amounts(all, rows - 1).flows
      + range_list(0, @seconds).map(second => all.rate(rows - 1, second)),
  }
}

// These have every route's loading, and the early edges of the first so many.
spec fn Layout.amounts_of(self, all: Loads, rows: Int) -> Amounts {
  require rows >= 0
  claim result.flows.size == @first_early_edge(rows)
  claim every row in 0..@routes.size {
    0 <= @first_edge(row)
      and @first_edge(row) + @seconds <= result.flows.size
      and @loading_matches(all, result, row)
  }

  claim every row in 0..rows {
    @first_early_edge(row) + @early_seconds(row) <= result.flows.size
      and @early_matches(all, result, row)
  }

  if rows == 0 { return @loading_amounts(all, @routes.size) }
  row = rows - 1
  early = range_list(0, @early_seconds(row)).map(second => all.rate(row, second - @delay(row)))
  Amounts { flows: @amounts_of(all, row).flows + early }
}

// The nodes

proof fn nodes_differ(layout: Layout, station: Int, second: Int, other: Int, time: Int) {
  require 0 <= station < layout.station_count, other < layout.station_count
  require 0 <= second < layout.seconds, time >= 0
  claim 1 <= layout.node_of(station, second) < layout.node_count()
  claim (layout.node_of(other, time) == layout.node_of(station, second))
    == (other == station and time == second)
}

// A yard's loads and the same in its network, as the next lemmas need them.
spec data Unrolled {
  layout: Layout,
  weighings: List<List<Weighing?>>,
  edges: List<Edge>,
  all: Loads,
  amounts: Amounts,
}

spec fn Unrolled.is_faithful(self) -> Bool {
  @layout.has_its_stations()
    and @layout.unrolls_to(@edges, @weighings)
    and @layout.matches(@all, @amounts)
}

// What the first so many edges bring to a station in one second, less what they take.
spec fn Unrolled.surplus(self, count: Int, station: Int, second: Int) -> Int {
  @amounts.surplus(@edges, count, @layout.node_of(station, second))
}

spec fn Unrolled.has_node(self, station: Int, second: Int) -> Bool {
  0 <= station < @layout.station_count and 0 <= second < @layout.seconds
}

proof fn loading_adds(both: Unrolled, row: Int, count: Int, station: Int, second: Int) {
  require both.is_faithful(), both.has_node(station, second)
  require 0 <= row < both.layout.routes.size, 0 <= count <= both.layout.seconds

  spec layout = both.layout
  spec first = layout.first_edge(row)
  spec sent = second - layout.delay(row)
  claim both.surplus(first + count, station, second) - both.surplus(first, station, second)
    == (if layout.to(row) == station and 0 <= sent < count { both.all.rate(row, sent) } else { 0 })
      - (if layout.from(row) == station and second < count {
        both.all.rate(row, second)
      } else {
        0
      })

  if count > 0 {
    loading_adds(both, row, count - 1, station, second)
    prove layout.has_loading(both.edges, both.weighings, row, layout.seconds)
    prove layout.loading_matches(both.all, both.amounts, row)
    prove both.amounts.on(first + count - 1) == both.all.rate(row, count - 1)
    nodes_differ(layout, station, second, layout.from(row), count - 1)
    nodes_differ(layout, station, second, layout.to(row), count - 1 + layout.delay(row))
  }
}

proof fn early_edges_add(both: Unrolled, row: Int, count: Int, station: Int, second: Int) {
  require both.is_faithful(), both.has_node(station, second)
  require 0 <= row < both.layout.routes.size, 0 <= count <= both.layout.early_seconds(row)

  spec layout = both.layout
  spec first = layout.first_early_edge(row)
  claim both.surplus(first + count, station, second) - both.surplus(first, station, second)
    == if layout.to(row) == station and second < count {
      both.all.rate(row, second - layout.delay(row))
    } else {
      0
    }

  if count > 0 {
    early_edges_add(both, row, count - 1, station, second)
    prove layout.early_matches(both.all, both.amounts, row)
    nodes_differ(layout, station, second, layout.to(row), count - 1)
  }
}

proof fn node_is_station(both: Unrolled, rows: Int, station: Int, second: Int) {
  require both.is_faithful(), both.has_node(station, second), 0 <= rows <= both.layout.routes.size

  spec layout = both.layout
  claim both.surplus(layout.first_edge(rows), station, second)
      + both.surplus(layout.first_early_edge(rows), station, second)
      - both.surplus(layout.first_early_edge(0), station, second)
    == layout.surplus(both.all, rows, station, second)

  if rows > 0 {
    node_is_station(both, rows - 1, station, second)
    loading_adds(both, rows - 1, layout.seconds, station, second)
    early_edges_add(both, rows - 1, layout.early_seconds(rows - 1), station, second)
  }
}

proof fn nodes_balance_like_stations(both: Unrolled) {
  require both.is_faithful(), both.layout.station_count > 0

  spec layout = both.layout
  claim both.amounts.balances(layout.node_count(), both.edges) == layout.balances(both.all)

  if layout.balances(both.all) {
    prove every node in 1..layout.node_count() {
      both.amounts.surplus(both.edges, both.edges.size, node) == 0
    } by {
      station = (node - 1) % layout.station_count
      second = (node - 1) / layout.station_count
      node_is_station(both, layout.routes.size, station, second)
    }
  }

  if both.amounts.balances(layout.node_count(), both.edges) {
    prove every second in 0..layout.seconds {
      every station in 0..layout.station_count {
        layout.surplus(both.all, layout.routes.size, station, second) == 0
      }
    } by {
      node_is_station(both, layout.routes.size, station, second)
    }
  }
}

// The scales

spec fn Unrolled.misses_scales(self, count: Int) -> Bool {
  every at, edge in @edges { at >= count or edge.weighing is none or @amounts.on(at) == 0 }
}

spec fn Unrolled.row_misses_scales(self, row: Int) -> Bool {
  every second in 0..@layout.seconds {
    not loads.is_weighed_in(@weighings, row, second) or @all.rate(row, second) == 0
  }
}

proof fn loading_misses_scales(both: Unrolled, rows: Int) {
  require both.is_faithful(), 0 <= rows <= both.layout.routes.size
  require every row in 0..both.layout.routes.size - 1 { both.row_misses_scales(row) }
  claim both.misses_scales(both.layout.first_edge(rows))

  if rows > 0 { loading_misses_scales(both, rows - 1) }
}

proof fn early_edges_miss_scales(both: Unrolled, rows: Int) {
  require both.is_faithful(), 0 <= rows <= both.layout.routes.size
  require both.misses_scales(both.layout.first_early_edge(0))
  claim both.misses_scales(both.layout.first_early_edge(rows))

  if rows > 0 { early_edges_miss_scales(both, rows - 1) }
}

proof fn network_is_like_yard(line: Yard, travel: Travel, both: Unrolled) {
  spec layout = both.layout

  require layout.lays_out(line, travel), layout.unrolls_to(both.edges, both.weighings)
  require layout.matches(both.all, both.amounts)

  claim both.is_faithful()
  claim both.amounts.balances(layout.node_count(), both.edges)
    == both.all.balances(line, travel, layout.seconds)
  claim both.amounts.is_unseen(layout.node_count(), both.edges)
    == both.all.is_unseen(line, travel, layout.seconds, both.weighings)

  nodes_balance_like_stations(both)
  stations_balance_like_yard(line, travel, layout, both.all)
  if both.all.is_unseen(line, travel, layout.seconds, both.weighings) {
    loading_misses_scales(both, layout.routes.size)
    early_edges_miss_scales(both, layout.routes.size)
  }
}

// The result

spec fn Layout.are_rows_of(self, rows: [List<Int?>], flows: [Int?]) -> Bool {
  rows.size == @routes.size and every row, rates in rows {
    rates.size == @seconds
      and every second, rate in rates { flows.get(@first_edge(row) + second) == some(rate) }
  }
}

proof fn rows_balance(
  line: Yard,
  travel: Travel,
  layout: Layout,
  weighings: [List<Weighing?>],
  edges: [Edge],
  flows: [Int?],
  rows: [List<Int?>],
) {
  require layout.lays_out(line, travel),
    layout.unrolls_to(edges, weighings),
    layout.are_rows_of(rows, flows)
  require any amounts: Amounts {
    amounts.balances(layout.node_count(), edges) and amounts.fills_in(flows)
  }

  spec can_be_filled = any all: Loads {
    all.balances(line, travel, layout.seconds)
      and every row, rates in rows { all.fills_in(row, rates) }
  }

  claim can_be_filled

  prove every amounts: Amounts {
    if amounts.balances(layout.node_count(), edges) and amounts.fills_in(flows) { can_be_filled }
  } by {
    both = Unrolled { layout, weighings, edges, all: layout.loads_of(amounts), amounts }
    network_is_like_yard(line, travel, both)
  }
}

proof fn known_rows_are_determined(
  line: Yard,
  travel: Travel,
  layout: Layout,
  weighings: [List<Weighing?>],
  edges: [Edge],
  flows: [Int?],
  rows: [List<Int?>],
) {
  require layout.lays_out(line, travel),
    layout.unrolls_to(edges, weighings),
    layout.are_rows_of(rows, flows)
  require every amounts: Amounts {
    if amounts.is_unseen(layout.node_count(), edges) {
      every at, flow in flows { flow is none or amounts.on(at) == 0 }
    }
  }

  claim every row, rates in rows {
    every second, rate in rates {
      rate is none or loads.is_determined(line, travel, layout.seconds, weighings, row, second)
    }
  }

  prove every all: Loads {
    if all.is_unseen(line, travel, layout.seconds, weighings) {
      every row, rates in rows {
        every second, rate in rates { rate is none or all.rate(row, second) == 0 }
      }
    }
  } by {
    both = Unrolled {
      layout,
      weighings,
      edges,
      all,
      amounts: layout.amounts_of(all, layout.routes.size),
    }

    network_is_like_yard(line, travel, both)
  }
}

proof fn unknown_rows_are_not(
  line: Yard,
  travel: Travel,
  layout: Layout,
  weighings: [List<Weighing?>],
  edges: [Edge],
  flows: [Int?],
  rows: [List<Int?>],
) {
  require layout.lays_out(line, travel),
    layout.unrolls_to(edges, weighings),
    layout.are_rows_of(rows, flows)
  require any amounts: Amounts {
    amounts.is_unseen(layout.node_count(), edges)
      and every at, flow in flows { flow is not none or amounts.on(at) != 0 }
  }

  spec can_vary = every row, rates in rows {
    every second, rate in rates {
      rate is not none
        or not loads.is_determined(line, travel, layout.seconds, weighings, row, second)
    }
  }

  claim can_vary

  prove every amounts: Amounts {
    if amounts.is_unseen(layout.node_count(), edges)
        and (every at, flow in flows { flow is not none or amounts.on(at) != 0 }) {
      can_vary
    }
  } by {
    both = Unrolled { layout, weighings, edges, all: layout.loads_of(amounts), amounts }
    network_is_like_yard(line, travel, both)
  }
}
