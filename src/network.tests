import random

fn weighed(from: Size, to: Size, flow: Int, variance: F64 = 1.0) -> Edge {
  Edge { from, to, weighing: Weighing { flow, variance } }
}

fn unweighed(from: Size, to: Size) -> Edge { Edge { from, to, weighing: none } }

test "two scales in a row meet in the middle, or nearer the better one" {
  expect reconcile(2, [weighed(0, 1, 100), weighed(1, 0, 120)]) == [110, 110]
  expect reconcile(2, [weighed(0, 1, 100), weighed(1, 0, 120, 3.0)]) == [105, 105]
}

test "an unweighed branch gets what's left" {
  expect reconcile(2, [weighed(0, 1, 100), weighed(1, 0, 70), unweighed(1, 0)]) == [100, 70, 30]
}

test "a loop with no scale in it is unknown, but what passes through it isn't" {
  edges = [weighed(0, 1, 100), unweighed(1, 2), unweighed(2, 1), unweighed(2, 0)]
  expect reconcile(3, edges) == [100, none, none, 100]
}

const nodes = 6

fn random_network(seed: u32) -> List<Edge> {
  var rng = random.new(seed), ends = List<(Int, Int)>()
  for node in 1..nodes {
    other = rng.below(node)
    ends.push(if rng.chance(0.5) { (node, other) } else { (other, node) })
  }

  for _ in 0..rng.below(8) { ends.push((rng.below(nodes), rng.below(nodes))) }
  rng.shuffle(edit ends)

  ends.map(((from, to)) => {
    if rng.chance(0.4) { return unweighed(from, to) }
    weighed(from, to, rng.below(500_000), 1.0 + 9.0 * rng.float())
  })
}

// The nodes that can be reached from where an edge starts by the other unweighed edges.
fn side_of(edges: [Edge], without: Size) -> Set<Size> {
  var side = Set.of([edges[without].from])
  for _ in 0..nodes {
    for at, edge in edges {
      if at != without and edge.weighing is none and (side.has(edge.from) or side.has(edge.to)) {
        side.extend([edge.from, edge.to])
      }
    }
  }

  side
}

test "an edge is unknown just when material could get around it unweighed" (seed: u32) {
  edges = random_network(seed)
  for at, flow in reconcile(nodes, edges) {
    expect (flow is none) == (edges[at].weighing is none and side_of(edges, at).has(edges[at].to))
  }
}

test "every set of nodes whose border is known is in balance" (seed: u32) {
  edges = random_network(seed)
  flows = reconcile(nodes, edges)
  for members in 0..(1 << nodes) by 2 {
    var surplus = 0, is_known = true
    for at, edge in edges {
      direction = ((members >> edge.to) & 1) - ((members >> edge.from) & 1)
      if direction == 0 { continue }
      if flows[at] is some(flow) { surplus += direction * flow } else { is_known = false }
    }

    expect surplus == 0 or not is_known
  }
}

// Returns true if a unit along each edge in these directions would leave every node in balance.
fn is_circulation(edges: [Edge], directions: [Int]) -> Bool {
  var surplus = [0; nodes]
  for at, edge in edges {
    surplus[edge.to] += directions[at]
    surplus[edge.from] -= directions[at]
  }

  surplus.all(amount => amount == 0)
}

test "sending material around a cycle never fits the scales better" (seed: u32) {
  edges = random_network(seed)
  flows = reconcile(nodes, edges)
  var rng = random.new(seed)
  for _ in 0..1000 {
    directions = edges.map(_ => rng.below(3) - 1)
    if not is_circulation(edges, directions) { continue }
    var slope = 0.0
    for at, edge in edges {
      weighing = edge.weighing else continue
      flow = flows[at] else panic("a weighed edge is known")
      slope += F64(directions[at] * (flow - weighing.flow)) / weighing.variance
    }

    // The exact minimum has a slope of 0, and each flow is rounded to a whole unit.
    expect slope.abs() <= F64(edges.size)
  }
}
