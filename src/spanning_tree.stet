// Makes the flows of a network balance exactly, by passing each node's surplus along a spanning
// tree to node 0, which is the only one that needn't balance.

pub data Arc { from: Size, to: Size, flow: Int }

// A node, and the arc that joins it to an earlier node of the tree.
data Branch { node: Size, arc: Size }

// The root has rank 0, and the node of `branches[n]` has rank n + 1.
pub type Tree { pub readonly ranks: List<Size>, branches: List<Branch> }

// Any nodes that preferred arcs connect are joined by preferred arcs alone, depth first. So a
// preferred arc that's left out always joins a node to one of its ancestors, or to itself.
pub fn Tree.new(node_count: Size, arcs: [Arc], is_preferred: [Bool]) -> Tree {
  claim result.ranks.size == node_count

  var neighbors = List.filled_by(node_count, _ => List<Branch>())
  for at, arc in arcs {
    neighbors[arc.from].push(Branch { node: arc.to, arc: at })
    neighbors[arc.to].push(Branch { node: arc.from, arc: at })
  }

  var ranks: List<Size?> = List.filled(node_count, none)
  var branches = List<Branch>(), waiting = Deque<Branch>()
  ranks[0] = 0
  enqueue(edit waiting, neighbors[0], is_preferred)
  while waiting.pop_front() is some(branch) {
    if ranks[branch.node] is not none { continue }
    branches.push(branch)
    ranks[branch.node] = branches.size
    enqueue(edit waiting, neighbors[branch.node], is_preferred)
  }

  Tree { ranks: ranks.map(rank => rank else panic("the network is connected")), branches }
}

fn enqueue(edit waiting: Deque<Branch>, branches: [Branch], is_preferred: [Bool]) {
  for branch in branches {
    if is_preferred[branch.arc] { waiting.push_front(branch) } else { waiting.push_back(branch) }
  }
}

// A flag for each arc, which is set if the arc is part of the tree.
pub fn Tree.members(self, arc_count: Size) -> List<Bool> {
  var is_member = List.filled(arc_count, false)
  for branch in @branches { is_member[branch.arc] = true }
  is_member
}

// The arc that joins the node of this rank to the tree. The root has none.
pub fn Tree.arc_to(self, rank: Size) -> Size? { @branches.get(rank - 1)?.arc }

// Cuts the tree at each arc that has no flow. Returns for each node the lowest rank in its piece.
pub fn Tree.pieces(self, arcs: [Arc]) -> List<Size> {
  var pieces = copy @ranks
  for branch in @branches {
    arc = arcs[branch.arc]
    if arc.flow != 0 { pieces[branch.node] = min(pieces[arc.from], pieces[arc.to]) }
  }

  pieces
}

pub spec fn gain(arc: Arc, node: Int) -> Int {
  (if arc.to == node { arc.flow } else { 0 }) - (if arc.from == node { arc.flow } else { 0 })
}

pub spec fn surplus_at(arcs: [Arc], node: Int) -> Int { arcs.sum(arc => gain(arc, node)) }

fn surpluses(node_count: Size, arcs: [Arc]) -> List<Int> {
  claim result.size == node_count
  claim every node in 0..node_count { result[node] == surplus_at(arcs, node) }

  var surplus = List.filled(node_count, 0)
  for arc in arcs {
    surplus[arc.to] += arc.flow
    surplus[arc.from] -= arc.flow
  }

  surplus
}

// Whether every node has a branch, and each branch's arc leads to an earlier node.
fn Tree.spans(self, arcs: [Arc]) -> Bool {
  (every node in 1..@ranks.size {
    1 <= @ranks[node] <= @branches.size and @branches[@ranks[node] - 1].node == node
  })
    and every at, branch in @branches {
      branch.arc < arcs.size
        and @leads_back(at + 1, branch.node, arcs[branch.arc].from, arcs[branch.arc].to)
    }
}

fn Tree.leads_back(self, rank: Int, node: Size, from: Size, to: Size) -> Bool {
  from < @ranks.size
    and to < @ranks.size
    and ((from == node and @ranks[to] < rank) or (to == node and @ranks[from] < rank))
    and @ranks[node] == rank
}

// Changes the flows of the tree's arcs, and no others.
pub fn Tree.settle(self, edit arcs: List<Arc>) {
  require @spans(arcs)
  claim arcs.size == old arcs.size
  claim every at, arc in arcs {
    arc.from == (old arcs)[at].from and arc.to == (old arcs)[at].to
  }

  // What arrives at a node is exactly what leaves it.
  claim every node in 1..@ranks.size { surplus_at(arcs, node) == 0 }

  var surplus = surpluses(@ranks.size, arcs)
  for position, branch in reverse @branches {
    invariant every node in 0..@ranks.size { surplus[node] == surplus_at(arcs, node) }
    invariant every node in 1..@ranks.size {
      if @ranks[node] > position { surplus[node] == 0 }
    }

    arc = arcs[branch.arc]
    extra = if arc.from == branch.node { surplus[branch.node] } else { -surplus[branch.node] }
    arcs[branch.arc] = Arc { ..arc, flow: arc.flow + extra }
    surplus[arc.to] += extra
    surplus[arc.from] -= extra
  }
}
