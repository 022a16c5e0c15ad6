// Reconciles the flows of a connected network, of which only some edges are weighed.
import graph
import ./least_squares { Measurement }
import ./spanning_tree { Arc, Tree }

// The node that everything comes from and goes to. It's the only one that needn't balance.
pub const outside = 0

pub data Weighing { flow: Int, variance: F64 }
pub data Edge { from: Size, to: Size, weighing: Weighing? }

// Returns each edge's adjusted flow, or none if the weighings don't determine it.
pub fn reconcile(node_count: Size, edges: [Edge]) -> List<Int?> {
  var arcs = adjust_weighed(node_count, edges)
  tree = Tree.new(node_count, arcs, edges.map(edge => edge.weighing is none))

  // This fills in the unweighed edges, and takes up what rounding left over on the weighed ones.
  tree.settle(edit arcs)
  is_unknown = find_unknown(tree, edges)
  List.filled_by(edges.size, at => if is_unknown[at] { none } else { some(arcs[at].flow) })
}

// An unweighed edge can carry whatever it takes, so the nodes that such edges connect only have to
// balance as a group. Those edges are left with a flow of 0.
fn adjust_weighed(node_count: Size, edges: [Edge]) -> List<Arc> {
  (groups, group_count) = find_groups(node_count, edges)
  var measurements = List<Measurement>(), measured_edges = List<Size>()
  for at, edge in edges {
    weighing = edge.weighing else continue
    if groups[edge.from] == groups[edge.to] { continue }
    measured_edges.push(at)
    measurements.push(Measurement {
      from: groups[edge.from],
      to: groups[edge.to],
      value: F64(weighing.flow),
      variance: weighing.variance,
    })
  }

  var arcs =
    edges.map(edge => Arc { from: edge.from, to: edge.to, flow: edge.weighing?.flow else 0 })
  for at, flow in least_squares.adjust(group_count, measurements) {
    arcs[measured_edges[at]].flow = flow.round().to_int() else panic("adjusted flows are finite")
  }

  arcs
}

// Returns each node's group, and how many there are. The outside is in group 0.
fn find_groups(node_count: Size, edges: [Edge]) -> (List<Size>, Size) {
  var sets = graph.UnionFind.new()
  for edge in edges {
    if edge.weighing is none { _ = sets.union(edge.from, edge.to) }
  }

  var groups = List<Size>(), count: Size = 0
  for node, lowest in sets.labels(node_count) {
    if lowest == node {
      groups.push(count)
      count += 1
    } else {
      groups.push(groups[lowest])
    }
  }

  (groups, count)
}

// An edge is unknown if it's on a cycle of unweighed edges, since any amount could go around that
// cycle without a scale noticing. This sends a unit around each cycle that an unweighed edge makes
// with the tree. They all go down the tree, so they can't cancel out.
fn find_unknown(tree: Tree, edges: [Edge]) -> List<Bool> {
  is_in_tree = tree.members(edges.size)
  var probes = edges.map(edge => Arc { from: edge.from, to: edge.to, flow: 0 })
  for at, edge in edges {
    if edge.weighing is none and not is_in_tree[at] {
      probes[at].flow = if tree.ranks[edge.from] > tree.ranks[edge.to] { 1 } else { -1 }
    }
  }

  tree.settle(edit probes)
  probes.map(probe => probe.flow != 0)
}
