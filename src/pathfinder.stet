// Finds the shortest way between two connectors.
import graph
import ./design { Airframe, ChannelId, PlaceId, Route }

pub data Way { route: Route, length: Int }

pub type Pathfinder {
  airframe: Airframe,
  network: graph.Network,
  components: graph.Components,
  search: graph.Search,
  // How many channels it has looked at, as a measure of time that's the same on every machine.
  pub readonly steps: Int = 0,
}

pub fn Pathfinder.new(airframe: Airframe) -> Pathfinder {
  ends = airframe.channels.map(channel => (Int(channel.from), Int(channel.to)))
  network = graph.Network.undirected(airframe.places.size, ends)
    else panic("a channel joins two of the airframe's places")
  components = network.graph.connected_components()
  Pathfinder { airframe, components, search: graph.Search.new(network.graph.node_count), network }
}

// Whether channels join the two places, even if only by way of connectors.
pub fn Pathfinder.are_joined(self, a: PlaceId, b: PlaceId) -> Bool {
  @components.labels[a] == @components.labels[b]
}

// Uses only the channels that are open, and never passes through a connector on the way.
pub fn Pathfinder.shortest(
  edit self,
  from: PlaceId,
  to: PlaceId,
  is_open: fn(ChannelId) -> Bool,
) -> Way? {
  // allow(slow-guard): the list that it checks has one item.
  @search.start([graph.Step { to: from, cost: 0 }])
  while @search.next() is some((place, _)) {
    if place == to { return @way_to(to) }
    for edge in @network.out_edges(place) {
      @steps += 1
      channel = @airframe.channels[edge]
      next = channel.other_end(place)
      if (next == to or @airframe.places[next].is_junction()) and is_open(edge) {
        _ = @search.relax(graph.Step { to: next, cost: u32(channel.length), edge })
      }
    }
  }

  none
}

fn Pathfinder.way_to(self, place: PlaceId) -> Way {
  path = @search.paths.path(place) else panic("the search has reached this place")
  route = Route {
    places: path.nodes.map(n => PlaceId(n)),
    channels: path.edges.map(e => ChannelId(e)),
  }

  Way { route, length: path.cost }
}
