// Splits the runs into parts that can never meet in a channel, so that each can be searched alone.
//
// Draw a line straight between each run's two ends. With any way that the run could take, that line
// makes a loop. So two runs can share a channel only if their lines are in one block, which is a
// set of edges that loops tie together by more than a single place.
import graph
import ./design { Airframe, Cable, ChannelId, PlaceId }
import ./plan { Bulk, Run, RunId }
import ./sizes { Packing }
import ./taken { Taken }

// Some runs, and all the channels that they could take. It may lack room if its runs compete for
// it.
pub data Part {
  runs: List<RunId> = [],
  channels: List<ChannelId> = [],
  may_lack_room: Bool = false,
}

// Leaves out the runs that can't be in a conflict: jumpers, and those that have no side and always
// fit. Without their lines, the blocks may be smaller than in `bulks_of`.
pub fn split(airframe: Airframe, runs: [Run]) -> List<Part> {
  ids = List
    .filled_by(runs.size, id => RunId(id))
    .filter(id => runs[id].from != runs[id].to)
    .filter(id => not runs[id].sides.is_empty() or runs[id].bulk is :competes(_))
  blocks = Blocks.new(airframe, ids.map(id => (runs[id].from, runs[id].to)))

  var parts = Map<Size, Part>()
  for line, id in ids {
    edit part = parts.get_or_insert(blocks.of_lines[line], Part {})
    part.runs.push(id)
    if runs[id].bulk is :competes(_) { part.may_lack_room = true }
  }

  for channel, block in blocks.of_channels {
    if edit parts.get(block) is some(part) { part.channels.push(channel) }
  }

  parts.values()
}

// A cable competes for room if its block has a bore that wouldn't hold all of the block's cables at
// once, along with what's taken there.
pub fn bulks_of(airframe: Airframe, taken: [Taken], cables: [read Cable]) -> List<Bulk> {
  if not airframe.has_bores() { return List.filled(cables.size, :always_fits) }
  blocks = Blocks.new(airframe, cables.map(cable => cable.ends()))

  // Only a jumper has no diameter, and its line is a block by itself.
  var packings = blocks.filled(Packing.new()), is_tight = blocks.filled(false)
  for line, block in blocks.of_lines {
    if cables[line].diameter is some(diameter) { packings[block] = packings[block].plus(diameter) }
  }

  for id, block in blocks.of_channels {
    bore = airframe.channels[id].bore else continue
    var packing = packings[block]
    for diameter in taken[id].diameters { packing = packing.plus(diameter) }
    if packing.diameter() > bore { is_tight[block] = true }
  }

  List.filled_by(cables.size, line => match cables[line].diameter {
    some(diameter) if is_tight[blocks.of_lines[line]] => Bulk.competes(diameter)
    else => :always_fits
  })
}

// The number of the block that each line is in, and each of the airframe's channels.
type Blocks { of_lines: List<Size>, of_channels: List<Size> }

fn Blocks.new(airframe: Airframe, lines: [(PlaceId, PlaceId)]) -> Blocks {
  channels = airframe.channels.map(channel => (channel.from, channel.to))
  var of_lines = blocks_of(airframe.places.size, lines + channels)
  of_channels = of_lines.split_off(lines.size)
  Blocks { of_lines, of_channels }
}

// A list that has this value for every block.
fn Blocks.filled<T: Copy + Owned>(self, value: T) -> List<T> {
  List.filled(@of_lines.size + @of_channels.size, value)
}

// The edge by which a spanning tree reaches a place, and the place at its other end.
type Stem { edge: Size, parent: PlaceId, depth: Int }

// Numbers the edges, so that two have the same number just when some loop has them both.
fn blocks_of(place_count: Size, edges: [(PlaceId, PlaceId)]) -> List<Size> {
  stems = spanning_trees(place_count, edges)
  var blocks = graph.UnionFind.new()

  // Each edge is tied to the way through the tree between its two ends.
  for edge, ends in edges {
    var deeper = ends.0, other = ends.1
    while deeper != other {
      if (stems[deeper]?.depth else 0) < (stems[other]?.depth else 0) {
        swap(edit deeper, edit other)
      }

      stem = stems[deeper] else panic("an edge's ends have the same root")
      _ = blocks.union(edge, stem.edge)
      deeper = stem.parent
    }
  }

  blocks.labels(edges.size)
}

// A root has no stem. The search is breadth first, which keeps the ways through the trees short.
fn spanning_trees(place_count: Size, edges: [(PlaceId, PlaceId)]) -> List<Stem?> {
  var neighbors: List<List<(Size, PlaceId)>> = List.filled(place_count, [])
  for edge, (a, b) in edges {
    neighbors[a].push((edge, b))
    neighbors[b].push((edge, a))
  }

  var stems: List<Stem?> = List.filled(place_count, none), queue = Deque<(PlaceId, Int)>()
  for root in 0..place_count {
    if stems[root] is none { queue.push_back((root, 0)) }
    while queue.pop_front() is some((parent, depth)) {
      for (edge, place) in neighbors[parent] {
        if place == root or stems[place] is not none { continue }
        stems[place] = Stem { edge, parent, depth: depth + 1 }
        queue.push_back((place, depth + 1))
      }
    }
  }

  stems
}
