// Why the reconciled flows balance, and why the probes find just the edges that are unknown.
part of network

spec fn has_same_ends(arcs: [Arc], edges: [Edge]) -> Bool {
  arcs.size == edges.size
    and every at, arc in arcs { arc.from == edges[at].from and arc.to == edges[at].to }
}

spec fn amounts_of(arcs: [Arc]) -> Amounts { Amounts { flows: arcs.map(arc => arc.flow) } }

proof fn settled_arcs_balance(node_count: Int, edges: [Edge], arcs: [Arc]) {
  require has_same_ends(arcs, edges)
  require every node in 1..node_count { spanning_tree.surplus_at(arcs, node) == 0 }
  claim amounts_of(arcs).balances(node_count, edges)

  prove every node in 1..node_count { amounts_of(arcs).surplus(edges, edges.size, node) == 0 } by {
    surpluses_agree(edges, arcs, edges.size, node)
  }
}

proof fn surpluses_agree(edges: [Edge], arcs: [Arc], count: Int, node: Int) {
  require has_same_ends(arcs, edges), 0 <= count <= arcs.size
  claim amounts_of(arcs).surplus(edges, count, node)
    == spanning_tree.surplus_at(arcs[..count], node)

  if count > 0 { surpluses_agree(edges, arcs, count - 1, node) }
}

// What an edge brings to those of the first `count` nodes that are in a piece, less what it takes.
spec fn crossing(
  edges: [Edge],
  extra: Amounts,
  pieces: [Size],
  piece: Int,
  count: Int,
  at: Int,
) -> Int {
  edge = edges.get(at) else return 0
  (if edge.to < count and pieces.get(edge.to) == piece { extra.on(at) } else { 0 })
    - (if edge.from < count and pieces.get(edge.from) == piece { extra.on(at) } else { 0 })
}

spec fn inflow(
  edges: [Edge],
  extra: Amounts,
  pieces: [Size],
  piece: Int,
  count: Int,
  end: Int,
) -> Int {
  range_list(0, end).sum(at => crossing(edges, extra, pieces, piece, count, at))
}

proof fn one_more_node(
  edges: [Edge],
  extra: Amounts,
  pieces: [Size],
  piece: Int,
  node: Int,
  end: Int,
) {
  claim inflow(edges, extra, pieces, piece, node + 1, end)
      - inflow(edges, extra, pieces, piece, node, end)
    == if pieces.get(node) == piece { extra.surplus(edges, end, node) } else { 0 }

  if end > 0 { one_more_node(edges, extra, pieces, piece, node, end - 1) }
}

proof fn pieces_balance(edges: [Edge], extra: Amounts, pieces: [Size], piece: Int, count: Int) {
  require extra.balances(pieces.size, edges),
    pieces.get(outside) != piece,
    0 <= count <= pieces.size
  claim inflow(edges, extra, pieces, piece, count, edges.size) == 0

  if count > 0 {
    pieces_balance(edges, extra, pieces, piece, count - 1)
    one_more_node(edges, extra, pieces, piece, count - 1, edges.size)
  }
}

// Going back from the last piece, each has only one edge left by which anything unseen could cross
// its border. It balances, so nothing does.
proof fn only_probed_edges_vary(
  tree: Tree,
  edges: [Edge],
  probes: [Arc],
  pieces: [Size],
  extra: Amounts,
  piece: Int,
) {
  require is_conclusive(tree, edges, probes, pieces),
    extra.is_unseen(pieces.size, edges),
    piece >= 1
  decreases (1 << 56) + 1 - piece
  claim every at, edge in edges {
    if probes[at].flow == 0 and max(pieces[edge.from], pieces[edge.to]) >= piece {
      extra.on(at) == 0
    }
  }

  if piece <= 1 << 56 {
    only_probed_edges_vary(tree, edges, probes, pieces, extra, piece + 1)
    if tree.arc_to(piece) is some(bridge) and bridge < edges.size {
      pieces_balance(edges, extra, pieces, piece, pieces.size)

      // Every other edge is weighed, stays within a piece, or leads to a later one.
      prove every at in 0..edges.size {
        at == bridge or crossing(edges, extra, pieces, piece, pieces.size, at) == 0
      }
    }
  }
}
