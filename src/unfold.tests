test "a star spreads evenly to both sides of its hub" {
  forest = unfold([5, 5, 1, 5, 5], [(0, 2), (1, 2), (3, 2), (4, 2)])
  expect forest.roots == [2] and forest.columns == [1, -1, 0, 1, -1]
}

test "a loop stays on one side, and a lone node goes on the other" {
  forest = unfold([1, 1, 1, 1], [(0, 1), (1, 2), (2, 0)])
  expect forest.roots == [0, 3] and forest.columns == [0, 1, 2, -1]
  expect forest.branches[1] == [Branch { edge: 1, to: 2, closes_loop: true }]
}

test "nothing unfolds to nothing" { expect unfold([], []).order.is_empty() }

type Node = Size where it < 12

test "any network becomes trees that lead outward" (pairs: List<(Node, Node)>, weights: [u8; 12]) {
  edges = pairs.filter(((a, b)) => a != b).map(((a, b)) => (NodeId(a), NodeId(b)))
  forest = unfold(weights.map(weight => Int(weight)), edges)
  expect forest.order.sorted() == List.filled_by(12, node => NodeId(node))

  branches = forest.branches.flat_map(each => copy each)
  expect branches.map(branch => branch.edge).sorted()
    == List.filled_by(edges.size, id => EdgeId(id))
  for node, column in forest.columns {
    parents = branches.count(branch => branch.to == node and not branch.closes_loop)
    expect parents == if forest.roots.has(node) { 0 } else { 1 }
    expect (column == 0) == (node == forest.roots[0])
    for branch in forest.branches[node] {
      far = forest.columns[branch.to]
      expect edges[branch.edge] == (node, branch.to) or edges[branch.edge] == (branch.to, node)
      expect far.abs() > column.abs() and far * column >= 0
    }
  }
}
