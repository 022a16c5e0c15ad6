// The yard's places, and the belts between them. Both are known by their positions in its lists.
//
// A Yard can also stand for just one of the yard's lines. So throughout the program, a Yard called
// `site` is the whole yard, one called `line` is a single line, and one called `scope` may be
// either.
import graph
import ./shifts { Shift, whole_day }

pub table Kind | is_pile: Bool {
  feed         | false
  junction     | false
  product      | true
  waste        | true
}

// `usual_share` is the fraction of its load that usually comes back to a junction that starts a
// loop.
pub data Place { name: Text, kind: Kind, usual_share: F64? = none }

// A scale weighs material as it's loaded onto its belt. In good order, its average is right to
// within `tolerance`, which is a fraction of the flow.
pub data Scale { name: Text, tolerance: F64 }

pub data Belt { name: Text, from: Size, to: Size, travel_seconds: Size, scale: Scale? = none }

pub type Flaw =
  | no_product
  | leaves_pile(belt: Text)
  | enters_feed(belt: Text)
  | never_fed(place: Text)
  | dead_end(place: Text)

pub fn Flaw.message(self) -> Text {
  match self {
    :no_product => "the yard needs at least one product"
    :leaves_pile(belt) => "belt {belt} starts at a pile, so its material could be counted twice"
    :enters_feed(belt) => "belt {belt} ends at a feed, but a return belt has to end at a junction"
    :never_fed(place) => "no belts lead from a feed to {place}"
    :dead_end(place) => "no belts lead from {place} to a product or to waste"
  }
}

pub type Yard {
  pub readonly places: List<Place>,
  pub readonly belts: List<Belt>,
  // The places in the order that material first meets them. Only return belts lead backward in it.
  pub readonly flow_order: List<Size>,
  // A scale that gives no reading for longer than this is silent.
  pub readonly timeout_seconds: Size,
  // There's at least one.
  pub readonly shifts: List<Shift>,
}
  claim every belt in @belts { belt.from < @places.size and belt.to < @places.size }
  // What has reached a pile can never ride another belt.
  claim every belt in @belts { not @places[belt.from].kind.is_pile }
  claim every belt in @belts { @places[belt.to].kind is not :feed }

pub fn Yard.new(
  take places: List<Place>,
  take belts: List<Belt>,
  timeout_seconds: Size,
  named: [Shift] = [],
) -> Yard {
  require belts.all(belt => belt.from < places.size and belt.to < places.size)

  if not places.any(place => place.kind is :product) { fail Flaw.no_product }
  if belts.first_where(belt => places[belt.from].kind.is_pile) is some(wrong) {
    fail Flaw.leaves_pile(wrong.name)
  }

  if belts.first_where(belt => places[belt.to].kind is :feed) is some(wrong) {
    fail Flaw.enters_feed(wrong.name)
  }

  flow_order = order_places(places, belts)
  Yard {
    places,
    belts,
    flow_order,
    timeout_seconds,
    shifts: if named.is_empty() { whole_day } else { named },
  }
}

// Fails unless every place is on a route from a feed to a pile.
fn order_places(places: [Place], belts: [Belt]) -> List<Size> {
  routes = graph.Graph.from_edges(places.size, belts.map(belt => (Int(belt.from), Int(belt.to))))
    else panic("every belt joins two places")
  var feeds = List<Int>(), piles = List<Int>(), products = List<Int>()
  for at, place in places {
    if place.kind is :feed { feeds.push(at) }
    if place.kind.is_pile { piles.push(at) }
    if place.kind is :product { products.push(at) }
  }

  is_fed = routes.reached(feeds)
  is_drained = routes.reversed().reached(piles)
  for at, place in places {
    if not is_fed[at] { fail Flaw.never_fed(place.name) }
    if not is_drained[at] { fail Flaw.dead_end(place.name) }
  }

  var onward = copy routes
  all = List.filled_by(places.size, at => Int(at))
  open_loops(edit onward, all, routes, routes.reversed().reached(products))

  // allow(slow-guard): it only looks at the feeds, once for each yard.
  onward.postorder(feeds.reversed()).reversed().map(place => Size(place))
}

// Cuts each loop among these places where it gets back to its start, and then the loops within it.
fn open_loops(
  edit onward: graph.Graph,
  among: [Int],
  routes: graph.Graph,
  leads_to_product: [Bool],
) {
  inner = onward.filter_edges((from, edge) => among.has(from) and among.has(edge.target))
  for ring in inner.strongly_connected_components().to_lists() {
    if ring.size == 1 { continue }

    // Fresh material may join it at several places. If it starts at the one that's furthest from a
    // way out to a product, its return belt carries none.
    outsiders = among.filter(place => not ring.has(place))
    joins = ring.filter(place => outsiders.any(from => inner.successors(from).has(u32(place))))
    exits = ring.filter(place => {
      routes.successors(place).any(to => leads_to_product[to] and not ring.has(to))
    })

    start = joins.min_by(place => (-steps_to(inner, place, exits), place))
      else panic("every place is reached from a feed")
    onward = onward.filter_edges((from, edge) => edge.target != start or not ring.has(from))
    open_loops(edit onward, ring, routes, leads_to_product)
  }
}

// The fewest belts that lead from a place to one of these, or 0 if none do.
fn steps_to(routes: graph.Graph, from: Size, goals: [Int]) -> Int {
  if goals.has(from) { return 0 }
  routes.shortest_path(from, place => goals.has(place)).map(path => path.size - 1) else 0
}

pub fn Yard.is_saleable(self, belt: Belt) -> Bool { @places[belt.to].kind is :product }

// Whether this belt closes a loop. If the way back takes several belts, only the last of them does.
pub fn Yard.is_return(self, belt: Belt) -> Bool { @rank(belt.to) <= @rank(belt.from) }

pub fn Yard.starts_loop(self, place: Size) -> Bool {
  @belts.any(belt => belt.to == place and @is_return(belt))
}

fn Yard.rank(self, place: Size) -> Size {
  @flow_order.find(place) else panic("every place is reached from a feed")
}

// For each place, the least time that material takes to get there from a belt's loading end.
pub fn Yard.travel_from(self, first: Size) -> List<Int?> {
  var seconds: List<Int?> = List.filled(@places.size, none)
  var waiting: List<(Size, Int)> = [(first, 0)]
  while waiting.find_min_by(((belt, loaded)) => loaded + @belts[belt].travel_seconds)
      is some(next) {
    (belt, loaded) = waiting.swap_remove(next)
    place = @belts[belt].to
    if seconds[place] is not none { continue }
    arrived = loaded + @belts[belt].travel_seconds
    seconds[place] = arrived
    for at, onward in @belts {
      if onward.from == place { waiting.push((at, arrived)) }
    }
  }

  seconds
}

// Belts that meet at a junction are on the same line. Sharing a feed or a pile doesn't join them.
pub type Line {
  // The line as a yard of its own. So that places keep their positions, the other lines' junctions
  // are left in as waste piles that nothing reaches.
  pub readonly as_yard: Yard,
  // The position of each of its belts in the whole yard.
  pub readonly positions: List<Size>,
}

pub fn Yard.lines(self) -> List<Line> {
  // Every belt is on just one line, as it is in the yard.
  claim every belt in 0..@belts.size {
    any line in result { line.positions.has(belt) }
  }

  claim every number, line in result {
    every belt in line.positions {
      every other in 0..number { not result[other].positions.has(belt) }
    }
  }

  claim every line in result {
    identical(line.as_yard.belts, line.positions.map(belt => @belts[belt]))
  }

  // The belts are numbered first, and then the places.
  var joined = graph.UnionFind.new()
  for at, belt in @belts {
    for end in [belt.from, belt.to] {
      if @places[end].kind is :junction { _ = joined.union(at, @belts.size + end) }
    }
  }

  labels = joined.labels(@belts.size)
  all = List.filled_by(@belts.size, at => Size(at))
  Set.of(labels).map(label => @line_of(all.filter(at => labels[at] == label)))
}

fn Yard.line_of(self, take positions: List<Size>) -> Line {
  belts = positions.map(at => @belts[at])
  places = List.filled_by(@places.size, at => {
    place = @places[at]
    is_elsewhere =
      place.kind is :junction and not belts.any(belt => belt.from == at or belt.to == at)
    if is_elsewhere { Place { name: place.name, kind: :waste } } else { place }
  })

  Line { as_yard: Yard { ..self, places, belts }, positions: positions }
}
