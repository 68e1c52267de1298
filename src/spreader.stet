// Spreads like cables over the ways between two connectors, when one way hasn't room for them all.
//
// Taking the shortest way for each in turn isn't enough, since the first may fill a channel that
// the others can't do without. It's a flow of least cost.
import graph
import ./design { Airframe, ChannelId, PlaceId, Route }
import ./pathfinder { Way }

// One direction of a channel.
type Arc { channel: ChannelId, from: PlaceId, to: PlaceId, leads_to_junction: Bool }

pub type Spreader {
  arcs: List<Arc>,
  lengths: List<u32>,
  nodes: Map<PlaceId, Size>,
  network: graph.Network,
}

// It knows only these channels, so its work doesn't grow with the rest of the airframe.
pub fn Spreader.new(airframe: Airframe, channels: [ChannelId]) -> Spreader {
  var arcs = List<Arc>(), lengths = List<u32>()
  var nodes = Map<PlaceId, Size>(), edges = List<(Int, Int)>()
  for id in channels {
    channel = airframe.channels[id]
    for (from, to) in [(channel.from, channel.to), (channel.to, channel.from)] {
      arcs.push(Arc { channel: id, from, to, leads_to_junction: airframe.places[to].is_junction() })
      lengths.push(u32(channel.length))
      start = Int(nodes.get_or_insert(from, nodes.size))
      edges.push((start, Int(nodes.get_or_insert(to, nodes.size))))
    }
  }

  network = graph.Network.from_edges(nodes.size, edges) else panic("every end has a node")
  Spreader { arcs, lengths, nodes, network }
}

pub fn Spreader.arc_count(self) -> Size { @arcs.size }

fn Spreader.node(self, place: PlaceId) -> Size {
  @nodes.get(place) else panic("one of the channels reaches the place")
}

// Returns a way for as many of `count` cables as there's room for, with the least length in all.
pub fn Spreader.spread(
  self,
  from: PlaceId,
  to: PlaceId,
  count: Size,
  room_in: fn(ChannelId) -> Int,
) -> List<Way> {
  capacities = @arcs.map(arc => {
    if arc.leads_to_junction or arc.to == to { u32(min(room_in(arc.channel), count)) } else { 0 }
  })

  var flow = @network.min_cost_flow(@node(from), @node(to), capacities, @lengths, count)
  List.filled_by(flow.total, _ => @take_way(edit flow.edge_flows, from, to))
}

// Lengths are positive, so the flow has no loop, and uses each channel in only one direction.
fn Spreader.take_way(self, edit flows: [u32], from: PlaceId, to: PlaceId) -> Way {
  var way = Way { route: Route { places: [from], channels: [] }, length: 0 }, place = from
  while place != to {
    edge = @network.out_edges(@node(place)).first_where(each => flows[each] > 0)
      else panic("what flows into a junction flows out")
    flows[edge] -= 1
    place = @arcs[edge].to
    way.route.places.push(place)
    way.route.channels.push(@arcs[edge].channel)
    way.length += @lengths[edge]
  }

  way
}
