// Reconciles the flows of a connected network, of which only some edges are weighed.
part proofs/network

import graph
import ./least_squares { Measurement }
import ./spanning_tree { Arc, Tree }

// The node that everything comes from and goes to. It's the only one that needn't balance.
pub const outside = 0

pub data Weighing { flow: Int, variance: F64 }
pub data Edge { from: Size, to: Size, weighing: Weighing? }

// A flow for each edge.
pub spec data Amounts { flows: List<Int> }

pub spec fn Amounts.on(self, edge: Int) -> Int { @flows.get(edge) else 0 }

pub spec fn Edge.gain(self, flow: Int, node: Int) -> Int {
  (if @to == node { flow } else { 0 }) - (if @from == node { flow } else { 0 })
}

// What the first so many edges bring to a node, less what they take.
pub spec fn Amounts.surplus(self, edges: [Edge], count: Int, node: Int) -> Int {
  range_list(0, count)
    .sum(at => if edges.get(at) is some(edge) { edge.gain(@on(at), node) } else { 0 })
}

pub spec fn Amounts.balances(self, node_count: Int, edges: [Edge]) -> Bool {
  every node in 1..node_count { @surplus(edges, edges.size, node) == 0 }
}

// Whether this could be added to the flows with no scale noticing, and no node out of balance.
pub spec fn Amounts.is_unseen(self, node_count: Int, edges: [Edge]) -> Bool {
  @balances(node_count, edges) and every at, edge in edges { edge.weighing is none or @on(at) == 0 }
}

pub spec fn Amounts.fills_in(self, known: [Int?]) -> Bool {
  every at, flow in known { flow is none or flow == @on(at) }
}

// Returns each edge's adjusted flow, or none if the weighings don't determine it.
pub fn reconcile(node_count: Size, edges: [Edge]) -> List<Int?> {
  claim result.size == edges.size
  claim any all: Amounts { all.balances(node_count, edges) and all.fills_in(result) }

  // An edge is unknown just if it could carry more or less with no scale noticing.
  claim every extra: Amounts {
    if extra.is_unseen(node_count, edges) {
      every at, flow in result { flow is none or extra.on(at) == 0 }
    }
  }

  claim any extra: Amounts {
    extra.is_unseen(node_count, edges)
      and every at, flow in result { flow is not none or extra.on(at) != 0 }
  }

  var arcs = adjust_weighed(node_count, edges)
  tree = Tree.new(node_count, arcs, edges.map(edge => edge.weighing is none))

  // This fills in the unweighed edges, and takes up what rounding left over on the weighed ones.
  tree.settle(edit arcs)
  probes = probe(tree, edges)
  pieces = tree.pieces(probes)
  if not is_conclusive(tree, edges, probes, pieces) { panic("the probes find every unknown edge") }

  proof settled_arcs_balance(node_count, edges, arcs)
  proof settled_arcs_balance(node_count, edges, probes)
  prove every extra: Amounts {
    if extra.is_unseen(node_count, edges) {
      every at, arc in probes { arc.flow != 0 or extra.on(at) == 0 }
    }
  } by {
    only_probed_edges_vary(tree, edges, probes, pieces, extra, 1)
  }

  flows =
    List.filled_by(edges.size, at => if probes[at].flow != 0 { none } else { some(arcs[at].flow) })
  flows
}

// An unweighed edge can carry whatever it takes, so the nodes that such edges connect only have to
// balance as a group. Those edges are left with a flow of 0.
fn adjust_weighed(node_count: Size, edges: [Edge]) -> List<Arc> {
  claim has_same_ends(result, edges)

  (groups, group_count) = find_groups(node_count, edges)
  var measurements = List<Measurement>(), measured_edges = List<Size>()
  for at, edge in edges {
    weighing = edge.weighing else continue
    if groups[edge.from] == groups[edge.to] { continue }
    measured_edges.push(at)
    measurements.push(Measurement {
      from: groups[edge.from],
      to: groups[edge.to],
      value: F64(weighing.flow),
      variance: weighing.variance,
    })
  }

  var arcs =
    edges.map(edge => Arc { from: edge.from, to: edge.to, flow: edge.weighing?.flow else 0 })
  for at, flow in least_squares.adjust(group_count, measurements) {
    arcs[measured_edges[at]].flow = flow.round().to_int() else panic("adjusted flows are finite")
  }

  arcs
}

// Returns each node's group, and how many there are. The outside is in group 0.
fn find_groups(node_count: Size, edges: [Edge]) -> (List<Size>, Size) {
  var sets = graph.UnionFind.new()
  for edge in edges {
    if edge.weighing is none { _ = sets.union(edge.from, edge.to) }
  }

  var groups = List<Size>(), count: Size = 0
  for node, lowest in sets.labels(node_count) {
    if lowest == node {
      groups.push(count)
      count += 1
    } else {
      groups.push(groups[lowest])
    }
  }

  (groups, count)
}

// An edge is unknown if it's on a cycle of unweighed edges, since any amount could go around that
// cycle without a scale noticing. This sends a unit around each cycle that an unweighed edge makes
// with the tree. They all go down the tree, so they can't cancel out.
fn probe(tree: Tree, edges: [Edge]) -> List<Arc> {
  claim has_same_ends(result, edges)
  claim every node in 1..tree.ranks.size { spanning_tree.surplus_at(result, node) == 0 }

  is_in_tree = tree.members(edges.size)
  var probes = edges.map(edge => Arc { from: edge.from, to: edge.to, flow: 0 })
  for at, edge in edges {
    if edge.weighing is none and not is_in_tree[at] {
      probes[at].flow = if tree.ranks[edge.from] > tree.ranks[edge.to] { 1 } else { -1 }
    }
  }

  tree.settle(edit probes)
  probes
}

// Whether the probes kept off the scales and within pieces of the network, and each unweighed edge
// that they missed is the one such edge from some piece to an earlier one.
fn is_conclusive(tree: Tree, edges: [Edge], probes: [Arc], pieces: [Size]) -> Bool {
  pieces.size == tree.ranks.size
    and pieces.get(outside) == 0
    and probes.size == edges.size
    and every at, edge in edges {
      edge.from < pieces.size
        and edge.to < pieces.size
        and if probes[at].flow != 0 {
          edge.weighing is none and pieces[edge.from] == pieces[edge.to]
        } else {
          edge.weighing is not none
            or (pieces[edge.from] != pieces[edge.to]
              and tree.arc_to(max(pieces[edge.from], pieces[edge.to])) == at)
        }
    }
}
