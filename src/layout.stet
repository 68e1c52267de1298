// Gives the nodes and edges of an unfolded network their places on the page.
//
// Each branch has a horizontal band to itself, and each column has a gutter on its inner side. In
// a gutter, edges first fan out to their bands, then have room for a label, and last, if they close
// a loop, bend over to their far end. So only those last bends can cross anything, and nothing runs
// through a node or a label. Loose wires drop down lanes of their own, just outside each column.
import ./svg { Point }
import ./unfold { Branch, EdgeId, Forest, NodeId, unfold }

// A node grows taller than this if its edges need it to.
pub data Node { width: Int, height: Int }
pub data Edge { from: NodeId, to: NodeId, thickness: Int, label_width: Int }

// Where a loose wire leaves a node, measured down from its top.
pub data Hook { node: NodeId, depth: Int }

pub Hook is Ordered

pub data Frame { left: Int, top: Int, width: Int, height: Int }

// A vertical step in a line that's otherwise horizontal.
pub data Jog { x: Int, to_y: Int }

// An edge's center line. Its label is centered on the line at `label`.
pub data Trace { start: Point, jogs: List<Jog>, end_x: Int, label: Point }

pub fn Trace.end(self) -> Point { Point { x: @end_x, y: @jogs.last()?.to_y else @start.y } }

// A loose wire's way from its hook across to a lane, which is clear down to the bottom.
pub data Drop { start: Point, lane_x: Int }

// The main root is centered on the origin, and `bounds` holds everything.
pub data Layout { frames: List<Frame>, traces: List<Trace>, drops: List<[Drop; 2]>, bounds: Frame }

// A label may reach this far above and below its edge.
pub const label_room = 16

const band_gap = 14
const track_gap = 7
const lead_in = 16
const lane_width = 14

// The room that a band takes above and below its middle.
type Extent { above: Int, below: Int }

// The heights at which an edge leaves its inner node, runs along its band, and meets its outer
// node.
type Levels { start: Int = 0, band: Int = 0, end: Int = 0 }

// The widths of a column and of the parts of its gutter, and how far from the origin that begins.
type Strip {
  start: Int = 0,
  fan: Int = 0,
  labels: Int = 0,
  joins: Int = 0,
  nodes: Int = 0,
  lanes: Int = 0,
}

fn Strip.joins_start(self) -> Int { @start + @fan + @labels }
fn Strip.nodes_start(self) -> Int { @joins_start() + @joins + lead_in }

// Branches that leave one node on one side, and the column that they fan out in.
type Fan { column: Int, branches: List<Branch> }

type Drafter {
  nodes: List<Node>,
  edges: List<Edge>,
  forest: Forest,
  arrivals: List<List<Branch>>,
  middles: List<Int>,
  levels: List<Levels>,
  strips: Map<Int, Strip> = Map(),
}

// `hooks` has the two ends of each loose wire, and the layout has a pair of drops for each.
pub fn lay_out(nodes: [Node], edges: [Edge], hooks: [[Hook; 2]]) -> Layout {
  forest =
    unfold(nodes.map(node => node.height + band_gap), edges.map(edge => (edge.from, edge.to)))
  var arrivals: List<List<Branch>> = List.filled(nodes.size, [])
  for branches in forest.branches {
    for branch in branches { arrivals[branch.to].push(branch) }
  }

  var drafter = Drafter {
    nodes,
    edges,
    forest,
    arrivals,
    middles: List.filled(nodes.size, 0),
    levels: List.filled(edges.size, Levels {}),
  }

  if nodes.is_empty() {
    return Layout {
      frames: [],
      traces: [],
      drops: [],
      bounds: Frame { left: 0, top: 0, width: 0, height: 0 },
    }
  }

  drafter.grow_nodes()
  (top, bottom) = drafter.place_bands()
  drafter.place_ports()
  fan_tracks = drafter.assign_fan_tracks()
  join_tracks = drafter.assign_join_tracks()
  lanes = drafter.assign_lanes(hooks)
  (left, right) = drafter.place_strips()

  frames = List.filled_by(nodes.size, node => drafter.frame(node))
  Layout {
    traces: drafter.traces(frames, fan_tracks, join_tracks),
    drops: List.filled_by(hooks.size, wire => {
      [drafter.drop(hooks[wire][0], lanes[wire][0]), drafter.drop(hooks[wire][1], lanes[wire][1])]
    }),
    frames,
    bounds: Frame { left, top, width: right - left, height: bottom - top },
  }
}

fn Drafter.fans(self, node: NodeId) -> List<Fan> {
  [-1, 1].filter_map(sign => {
    branches = @forest.branches[node].filter(branch => @forest.columns[branch.to].sign() == sign)
    if branches.is_empty() { none } else { Fan { column: @forest.columns[node] + sign, branches } }
  })
}

// The room that an edge takes beside others.
fn Drafter.pitch(self, edge: EdgeId) -> Int { @edges[edge].thickness.round_up(2) + track_gap + 1 }

fn Drafter.stack_height(self, branches: [Branch]) -> Int {
  branches.sum(branch => @pitch(branch.edge))
}

fn Drafter.grow_nodes(edit self) {
  for node in 0..@nodes.size {
    var height = max(@nodes[node].height, @stack_height(@arrivals[node]))
    for fan in @fans(node) { height = max(height, @stack_height(fan.branches)) }
    @nodes[node].height = height.round_up(2)
  }
}

// Sets each node's middle and each edge's band, and returns the top and the bottom of them all.
fn Drafter.place_bands(edit self) -> (Int, Int) {
  // Bands are first measured from the middle of their inner node.
  var extents = List.filled(@nodes.size, Extent { above: 0, below: 0 })
  var main_bottoms = Map<Int, Int>()
  for node in @forest.order.reversed() {
    half = max(@nodes[node].height / 2, @stack_height(@arrivals[node]) / 2 + label_room)
    var extent = Extent { above: half, below: half }
    for fan in @fans(node) {
      spread = @spread(fan.branches, extents)
      extent = Extent {
        above: max(extent.above, spread.above),
        below: max(extent.below, spread.below),
      }

      if node == @forest.roots[0] { main_bottoms[fan.column] = spread.below + 2 * band_gap }
    }

    extents[node] = extent
  }

  main = extents[@forest.roots[0]]
  var bottom = main.below
  for root in @forest.roots[1..] {
    edit free = main_bottoms.get_or_insert(@forest.columns[root].sign(), -main.above)
    @middles[root] = free + extents[root].above
    bottom = max(bottom, @middles[root] + extents[root].below)
    free = @middles[root] + extents[root].below + 2 * band_gap
  }

  for node in @forest.order {
    for branch in @forest.branches[node] {
      @levels[branch.edge].band += @middles[node]
      if not branch.closes_loop { @middles[branch.to] = @levels[branch.edge].band }
    }
  }

  (-main.above, bottom)
}

// Stacks the branches' bands, with 0 halfway between the first and the last.
fn Drafter.spread(edit self, branches: [Branch], extents: [Extent]) -> Extent {
  var middles = List<Int>(), top = 0
  for branch in branches {
    half = @pitch(branch.edge) / 2 + label_room
    extent = if branch.closes_loop {
      Extent { above: half, below: half }
    } else {
      extents[branch.to]
    }

    middles.push(top + extent.above)
    top += extent.above + extent.below + band_gap
  }

  center = (middles[0] + middles[middles.size - 1]) / 2
  for at, branch in branches { @levels[branch.edge].band = middles[at] - center }
  Extent { above: center, below: top - band_gap - center }
}

// The heights of edges that meet one side of a node. They don't touch, since they may hold wires
// that have to be kept apart.
fn Drafter.ports(self, node: NodeId, branches: [Branch]) -> List<Int> {
  var heights = List<Int>(), top = @middles[node] - @stack_height(branches) / 2
  for branch in branches {
    heights.push(top + @pitch(branch.edge) / 2)
    top += @pitch(branch.edge)
  }

  heights
}

fn Drafter.place_ports(edit self) {
  for node in 0..@nodes.size {
    arrivals = @arrivals[node].sorted_by(branch => @levels[branch.edge].band)
    for at, height in @ports(node, arrivals) {
      edit levels = @levels[arrivals[at].edge]
      levels.end = height
      if not arrivals[at].closes_loop { levels.band = height }
    }

    for fan in @fans(node) {
      for at, height in @ports(node, fan.branches) { @levels[fan.branches[at].edge].start = height }
    }
  }
}

fn Drafter.strip(edit self, column: Int) -> edit Strip { @strips.get_or_insert(column, Strip {}) }

// Returns how far into its fan each edge turns. The outermost ones turn first, so none cross.
fn Drafter.assign_fan_tracks(edit self) -> List<Int> {
  var tracks = List.filled(@edges.size, 0)
  for node in 0..@nodes.size {
    for fan in @fans(node) {
      rising = fan.branches.filter(branch => @levels[branch.edge].band < @levels[branch.edge].start)
      falling = fan.branches[rising.size..].reversed()
      for branches in [rising, falling] {
        var used = lead_in
        for branch in branches {
          tracks[branch.edge] = used + @pitch(branch.edge) / 2
          used += @pitch(branch.edge)
        }

        edit strip = @strip(fan.column)
        strip.fan = max(strip.fan, used + lead_in)
      }
    }
  }

  tracks
}

// Returns how far into the joins each edge that closes a loop turns. Shorter bends are nested
// inside longer ones.
fn Drafter.assign_join_tracks(edit self) -> List<Int> {
  var tracks = List.filled(@edges.size, 0)
  loops = @arrivals.flat_map(branches => branches.filter(branch => branch.closes_loop))
  for branch in loops.sorted_by(each => (@levels[each.edge].band - @levels[each.edge].end).abs()) {
    pitch = @pitch(branch.edge)
    edit strip = @strip(@forest.columns[branch.to])
    strip.joins = max(strip.joins, lead_in) + pitch
    tracks[branch.edge] = strip.joins - pitch / 2
  }

  tracks
}

// Returns how far outside its column each hook's lane is. Lower hooks get nearer lanes, so that
// loose wires don't cross as they leave.
fn Drafter.assign_lanes(edit self, hooks: [[Hook; 2]]) -> List<[Int; 2]> {
  var queue = List<(Size, Size, Int)>()
  for wire, pair in hooks {
    for end, hook in pair { queue.push((wire, end, @top(hook.node) + hook.depth)) }
  }

  queue.sort_by_int(((_, _, height)) => -height)
  var lanes = List.filled(hooks.size, [0, 0])
  for (wire, end, _) in queue {
    edit strip = @strip(@forest.columns[hooks[wire][end].node])
    lanes[wire][end] = max(strip.lanes, lane_width) + lane_width / 2
    strip.lanes = lanes[wire][end] + lane_width / 2
  }

  lanes
}

// Returns the left and the right edge of them all.
fn Drafter.place_strips(edit self) -> (Int, Int) {
  for node in 0..@nodes.size {
    width = @nodes[node].width
    label_width = @arrivals[node].map(branch => @edges[branch.edge].label_width).max() else 0
    edit strip = @strip(@forest.columns[node])
    strip.nodes = max(strip.nodes, width)
    strip.labels = max(strip.labels, label_width)
  }

  (-@line_up(-1), @line_up(1))
}

// Places one side's strips, and returns how far they reach.
fn Drafter.line_up(edit self, sign: Int) -> Int {
  center = @placed_strip(0)
  var reach = center.nodes.ceil_div(2) + if sign > 0 { center.lanes } else { 0 }
  deepest = @forest.columns.map(column => column * sign).max() else 0
  for depth in 1..=deepest {
    edit strip = @strip(sign * depth)
    strip.start = reach
    reach = strip.nodes_start() + strip.nodes + strip.lanes
  }

  reach
}

fn Drafter.placed_strip(self, column: Int) -> Strip {
  @strips.get(column) else panic("every column has been placed")
}

fn Drafter.top(self, node: NodeId) -> Int { @middles[node] - @nodes[node].height / 2 }

// A leaf sits at the inner side of its column, and any other node next to its fan.
fn Drafter.frame(self, id: NodeId) -> Frame {
  node = @nodes[id]
  column = @forest.columns[id]
  strip = @placed_strip(column)
  inner = strip.nodes_start()
    + if @forest.branches[id].is_empty() { 0 } else { strip.nodes - node.width }
  left = match column.sign() {
    0 => -node.width / 2
    1 => inner
    else => -inner - node.width
  }

  Frame { left, top: @top(id), width: node.width, height: node.height }
}

fn Frame.side(self, sign: Int) -> Int {
  if sign < 0 { @left } else { @left + @width }
}

fn Drafter.traces(self, frames: [Frame], fan_tracks: [Int], join_tracks: [Int]) -> List<Trace> {
  var traces = List<(EdgeId, Trace)>()
  for node in 0..@nodes.size {
    for fan in @fans(node) {
      sign = fan.column.sign()
      for branch in fan.branches {
        levels = @levels[branch.edge]
        last = @placed_strip(@forest.columns[branch.to])
        fan_x = @placed_strip(fan.column).start + fan_tracks[branch.edge]
        var jogs: List<Jog> = [Jog { x: sign * fan_x, to_y: levels.band }]
        if branch.closes_loop {
          jogs.push(Jog {
            x: sign * (last.joins_start() + join_tracks[branch.edge]),
            to_y: levels.end,
          })
        }

        trace = Trace {
          start: Point { x: frames[node].side(sign), y: levels.start },
          jogs,
          end_x: frames[branch.to].side(-sign),
          label: Point { x: sign * (last.joins_start() - last.labels / 2), y: levels.band },
        }

        traces.push((branch.edge, trace))
      }
    }
  }

  traces.sort_by_int(((edge, _)) => edge)
  traces.map(((_, trace)) => trace)
}

// The center column has its lanes on the right.
fn Drafter.drop(self, hook: Hook, lane: Int) -> Drop {
  column = @forest.columns[hook.node]
  strip = @placed_strip(column)
  sign = if column < 0 { -1 } else { 1 }
  edge = if column == 0 { strip.nodes.ceil_div(2) } else { strip.nodes_start() + strip.nodes }
  frame = @frame(hook.node)
  Drop {
    start: Point { x: frame.side(sign), y: frame.top + hook.depth },
    lane_x: sign * (edge + lane),
  }
}
