import random

fn overlap(a: Frame, b: Frame) -> Bool {
  a.left < b.left + b.width
    and b.left < a.left + a.width
    and a.top < b.top + b.height
    and b.top < a.top + a.height
}

fn holds(outer: Frame, inner: Frame) -> Bool {
  outer.left <= inner.left
    and inner.left + inner.width <= outer.left + outer.width
    and outer.top <= inner.top
    and inner.top + inner.height <= outer.top + outer.height
}

fn touches(frame: Frame, point: Point) -> Bool {
  (point.x == frame.left or point.x == frame.left + frame.width)
    and frame.top < point.y < frame.top + frame.height
}

fn level_piece(a: Int, b: Int, y: Int, thickness: Int) -> Frame {
  Frame { left: min(a, b), top: y - thickness / 2, width: (a - b).abs(), height: thickness }
}

// The straight pieces of a trace. Even ones are horizontal.
fn pieces(trace: Trace, thickness: Int) -> List<Frame> {
  var frames = List<Frame>(), at = trace.start
  for jog in trace.jogs {
    frames.push(level_piece(at.x, jog.x, at.y, thickness))
    top = min(at.y, jog.to_y)
    frames.push(Frame {
      left: jog.x - thickness / 2,
      top,
      width: thickness,
      height: (at.y - jog.to_y).abs(),
    })

    at = Point { x: jog.x, y: jog.to_y }
  }

  frames.push(level_piece(at.x, trace.end_x, at.y, thickness))
  frames
}

fn label_frame(trace: Trace, edge: Edge) -> Frame {
  half = edge.thickness / 2 + label_room
  Frame {
    left: trace.label.x - edge.label_width / 2,
    top: trace.label.y - half,
    width: edge.label_width,
    height: 2 * half,
  }
}

fn random_network(edit rng: random.Rng) -> (List<Node>, List<Edge>) {
  var nodes = List<Node>(), edges = List<Edge>()
  for _ in 0..1 + rng.below(14) {
    nodes.push(Node { width: 10 + rng.below(200), height: 10 + rng.below(2) * rng.below(300) })
  }

  for _ in 0..rng.below(2 * nodes.size) {
    (from, to) = (rng.below(nodes.size), rng.below(nodes.size))
    edge = Edge { from, to, thickness: 2 + rng.below(44), label_width: 40 + rng.below(60) }
    if from != to { edges.push(edge) }
  }

  (nodes, edges)
}

test "nothing covers a node or a label, and each edge joins its own two nodes" (seed: Int) {
  var rng = random.new(seed)
  (nodes, edges) = random_network(edit rng)
  layout = lay_out(nodes, edges, [])
  labels = List.filled_by(edges.size, id => label_frame(layout.traces[id], edges[id]))
  solids = layout.frames + labels
  for at, solid in solids {
    expect holds(layout.bounds, solid) and not solids[..at].any(other => overlap(solid, other))
  }

  for id, edge in edges {
    trace = layout.traces[id]
    (from, to) = (layout.frames[edge.from], layout.frames[edge.to])
    expect (touches(from, trace.start) and touches(to, trace.end()))
      or (touches(to, trace.start) and touches(from, trace.end()))
    for piece in pieces(trace, edge.thickness) {
      expect holds(layout.bounds, piece)
      for at, solid in solids { expect at == nodes.size + id or not overlap(piece, solid) }
    }
  }
}

test "edges never run along each other, and cross only to close a loop" (seed: Int) {
  var rng = random.new(seed)
  (nodes, edges) = random_network(edit rng)
  layout = lay_out(nodes, edges, [])
  all = List.filled_by(edges.size, id => pieces(layout.traces[id], edges[id].thickness))
  for id, own in all {
    for others in all[..id] {
      for i, a in own {
        for j, b in others {
          // Only a trace that closes a loop has a fourth piece.
          if overlap(a, b) { expect (i == 3 and j % 2 == 0) or (j == 3 and i % 2 == 0) }
        }
      }
    }
  }
}

test "an empty network has an empty layout" { expect lay_out([], [], []).bounds.height == 0 }

test "a loose wire drops clear of every node and label, in a lane of its own" (seed: Int) {
  var rng = random.new(seed)
  (nodes, edges) = random_network(edit rng)
  var hooks = List<Hook>()
  for _ in 0..6 { hooks.push(Hook { node: rng.below(nodes.size), depth: 5 }) }

  layout = lay_out(nodes, edges, hooks.chunks(2).map(pair => [pair[0], pair[1]]))
  drops = layout.drops.flat_map(pair => copy pair[..])
  solids =
    layout.frames + List.filled_by(edges.size, id => label_frame(layout.traces[id], edges[id]))
  expect Set.of(drops.map(drop => drop.lane_x)).size == hooks.size
  for at, drop in drops {
    expect touches(layout.frames[hooks[at].node], drop.start)
    height = layout.bounds.top + layout.bounds.height - drop.start.y
    lane = Frame { left: drop.lane_x - 2, top: drop.start.y, width: 4, height }
    for piece in [lane, level_piece(drop.start.x, drop.lane_x, drop.start.y, 4)] {
      expect holds(layout.bounds, piece) and not solids.any(solid => overlap(piece, solid))
    }
  }
}
