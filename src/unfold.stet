// Unfolds a network of nodes and edges into trees, with each node in a column. The heaviest tree
// has its root in column 0, and spreads both ways. Any others hang below it, on one side each.
//
// Nothing here is recursive, since a daisy chain makes a tree as deep as it is long.
import graph

pub type NodeId = Size
pub type EdgeId = Size

// An edge, seen from its inner end. Every edge is one node's branch. If it closes a loop, the node
// that it leads to hangs from some other branch.
pub data Branch { edge: EdgeId, to: NodeId, closes_loop: Bool }

pub data Forest {
  // Negative on the left. A branch always leads farther from 0, and never across it.
  columns: List<Int>,
  // Each node's branches, from top to bottom.
  branches: List<List<Branch>>,
  // The heaviest tree's root is first.
  roots: List<NodeId>,
  // Every node, after all the nodes that have a branch to it.
  order: List<NodeId>,
}

type Neighbor { edge: EdgeId, node: NodeId }

// A node's weight is about how much height it takes, and is used to balance the two sides.
pub fn unfold(weights: [Int], edges: [(NodeId, NodeId)]) -> Forest {
  var neighbors: List<List<Neighbor>> = List.filled(weights.size, [])
  for edge, (a, b) in edges {
    neighbors[a].push(Neighbor { edge, node: b })
    neighbors[b].push(Neighbor { edge, node: a })
  }

  roots = centers(weights, neighbors)
  var forest = grow(roots, neighbors)
  if not roots.is_empty() { forest.choose_sides(forest.subtree_weights(weights)) }
  forest.sort_branches()
  forest
}

// Searches breadth first from each start that hasn't been reached yet. The columns are depths.
fn grow(starts: [NodeId], neighbors: [List<Neighbor>]) -> Forest {
  size = neighbors.size
  var forest = Forest {
    columns: List.filled(size, 0),
    branches: List.filled(size, []),
    roots: [],
    order: [],
  }

  var is_reached = List.filled(size, false), is_done = List.filled(size, false), next = 0
  for start in starts {
    if is_reached[start] { continue }
    is_reached[start] = true
    forest.roots.push(start)
    forest.order.push(start)
    while next < forest.order.size {
      node = forest.order[next]
      next += 1
      is_done[node] = true
      for neighbor in neighbors[node] {
        to = neighbor.node
        if is_done[to] { continue }
        forest.branches[node].push(Branch { edge: neighbor.edge, to, closes_loop: is_reached[to] })
        forest.columns[to] = max(forest.columns[to], forest.columns[node] + 1)
        if not is_reached[to] { forest.order.push(to) }
        is_reached[to] = true
      }
    }
  }

  forest
}

fn Forest.children(self, node: NodeId) -> List<NodeId> {
  @branches[node].filter(branch => not branch.closes_loop).map(branch => branch.to)
}

fn Forest.subtree_weights(self, weights: [Int]) -> List<Int> {
  var totals = copy weights
  for node in reverse @order { totals[node] += @children(node).sum(child => totals[child]) }
  totals
}

// For each connected part, heaviest first, the node that splits its weight most evenly.
fn centers(weights: [Int], neighbors: [List<Neighbor>]) -> List<NodeId> {
  draft = grow(List.filled_by(weights.size, node => NodeId(node)), neighbors)
  totals = draft.subtree_weights(weights)
  draft.roots.sorted_by(root => -totals[root]).map(root => {
    var center = root
    while draft.children(center).first_where(child => 2 * totals[child] > totals[root])
        is some(child) {
      center = child
    }

    center
  })
}

// Turns depths into columns.
fn Forest.choose_sides(edit self, totals: [Int]) {
  // All that's joined without the main root stays on one side, so that no loop has to cross over.
  main = @roots[0]
  var groups = graph.UnionFind.new()
  for node in @order {
    if node == main { continue }
    for branch in @branches[node] { _ = groups.union(node, branch.to) }
  }

  var limbs = Map<Size, Int>(), depths = Map<Size, Int>()
  for child in @children(main) { limbs.get_or_insert(groups.find(child), 0) += totals[child] }
  for node in @order {
    edit depth = depths.get_or_insert(groups.find(node), 0)
    depth = max(depth, @columns[node])
  }

  // Each group goes on the lighter side, and the other trees are moved out to its edge.
  var left = Wing { sign: -1 }, right = Wing { sign: 1 }, placed = Map<Size, (Int, Int)>()
  var queue = limbs.entry_list().sorted_by(limb => -limb.value).map(limb => (limb.key, limb.value))
  for root in @roots[1..] { queue.push((groups.find(root), totals[root])) }
  for (group, weight) in queue {
    edit wing = if left.weight < right.weight { left } else { right }
    depth = depths.get(group) else panic("every group has a depth")
    shift = if limbs.has(group) { 0 } else { max(1, wing.depth - depth) }
    placed[group] = (wing.sign, shift)
    wing.weight += weight
    wing.depth = max(wing.depth, depth + shift)
  }

  // Leaves line up in the outermost columns, which keeps the inner ones narrow.
  for node in @order[1..] {
    (sign, shift) = placed.get(groups.find(node)) else panic("every group is placed")
    outermost = if sign < 0 { left.depth } else { right.depth }
    @columns[node] = sign
      * if @branches[node].is_empty() { outermost } else { @columns[node] + shift }
  }

  // Limbs that a loop joins go next to each other.
  @branches[main].sort_by_int(branch => groups.find(branch.to))
}

type Wing { sign: Int, weight: Int = 0, depth: Int = 0 }

// Puts a branch that closes a loop among the others according to where its far end is.
fn Forest.sort_branches(edit self) {
  var positions = List.filled(@columns.size, 0), stack = @roots.reversed(), count = 0
  while stack.pop() is some(node) {
    positions[node] = count
    count += 1
    stack.append(@children(node).reversed())
  }

  for edit branches in @branches { branches.sort_by_int(branch => positions[branch.to]) }
}
