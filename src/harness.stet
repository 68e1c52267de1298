// The routed harness. A router may propose any route, and only this module decides what's laid.
import ./design { Airframe, Cable, ChannelId, Margins, PlaceId, Route, Side, Wire }
import ./sizes { Packing, fit_by_diameter, fit_within, is_diameter_of }

part harness_proofs

// Why a cable has no route.
pub type Obstacle =
  | no_channels
  | through_connector
  | blocked
  // the way that it wants: its route by hand, or else the shortest that isn't blocked
  | no_room(Route)
  | twisted_elsewhere
  | twisted_with_incompatible
  | twisted_with_other_route
  // those on the route that it was given by hand that have an incompatible wire
  | route_blocked(List<ChannelId>)

pub type Placement = routed(Route) | loose(Obstacle)

pub data Laid { cable: Cable, placement: Placement }

pub fn Laid.channels(self) -> [ChannelId] {
  claim if @placement is :routed(route) { result == route.channels } else { result.is_empty() }

  match @placement {
    :routed(route) => route.channels
    :loose(_) => []
  }
}

// The channels that the cable runs through, or would if they had room for it.
pub fn Laid.wanted_channels(self) -> [ChannelId] {
  match @placement {
    :routed(route) | :loose(:no_room(route)) => route.channels
    :loose(_) => []
  }
}

pub type Harness {
  pub readonly airframe: Airframe,
  pub readonly laid: List<Laid> = [],
  // Which sides run through each channel, so that laying a cable needn't look at every other one.
  occupied: Set<(ChannelId, Side)> = Set(),
  // What's in each channel, or none if it has a wire with no diameter.
  packings: List<Packing?>,
}
  // Incompatible wires never share a channel, whether or not they're in the same cable.
  claim every one in @laid {
    every other in @laid { not clash(one, other) }
  }

  // A routed wire runs unbroken from one of its connectors to the other, with no detour through a
  // third, and never doubles back.
  claim every one in @laid {
    if one.placement is :routed(route) { is_unbroken(@airframe, route, one.cable) }
  }

  // A wire that was routed by hand takes no other way.
  claim every one in @laid { is_as_given(one) }

  // The wires in a channel never exceed its bore.
  claim every channel in 0..@airframe.channels.size { is_within_bore(@airframe, @laid, channel) }

  claim is_index_of(@occupied, @laid)
  claim @packings.size == @airframe.channels.size
  claim every channel, packing in @packings { is_packing_of(packing, @laid, channel) }

// The diameters of the cables that run through the channel.
spec fn things_in(laid: [Laid], channel: ChannelId) -> [Int] {
  laid.filter(one => one.channels().has(channel)).map(one => one.cable.diameter else 0)
}

spec fn is_all_sized(laid: [Laid], channel: ChannelId) -> Bool {
  every one in laid {
    if one.channels().has(channel) { one.cable.diameter is not none }
  }
}

spec fn is_within_bore(airframe: Airframe, laid: [Laid], channel: ChannelId) -> Bool {
  bore = airframe.channels.get(channel)?.bore else return true
  is_all_sized(laid, channel) and fit_within(things_in(laid, channel), bore)
}

// Whether this is the diameter of the wires that run through the channel, or none if it's unknown.
pub spec fn is_diameter_in(diameter: Int?, laid: [Laid], channel: ChannelId) -> Bool {
  known = diameter else return not is_all_sized(laid, channel)
  is_all_sized(laid, channel) and is_diameter_of(known, things_in(laid, channel))
}

spec fn is_packing_of(packing: Packing?, laid: [Laid], channel: ChannelId) -> Bool {
  known = packing else return not is_all_sized(laid, channel)
  is_all_sized(laid, channel) and known.things == things_in(laid, channel)
}

spec fn is_index_of(occupied: Set<(ChannelId, Side)>, laid: [Laid]) -> Bool {
  every channel: ChannelId {
    every side: Side {
      occupied.has((channel, side)) == any one in laid { puts(one, channel, side) }
    }
  }
}

// This is written from the input's words, and doesn't rely on `Side.opposite`.
spec fn are_opposed(a: Side, b: Side) -> Bool {
  match (a, b) {
    (:noisy, :sensitive) | (:sensitive, :noisy) => true
    (:before_from(x), :after_from(y)) | (:after_from(x), :before_from(y)) => x == y
    else => false
  }
}

pub spec fn are_incompatible(a: Wire, b: Wire) -> Bool {
  any one in a.sides {
    any other in b.sides { are_opposed(one, other) }
  }
}

spec fn clash(one: Laid, other: Laid) -> Bool {
  (any channel in one.channels() { other.channels().has(channel) }) and any a in one.cable.wires {
    any b in other.cable.wires { are_incompatible(a, b) }
  }
}

// Whether the route is a path between the connectors of each of the wires.
spec fn is_unbroken(airframe: Airframe, route: Route, cable: Cable) -> Bool {
  is_path(airframe, route) and every wire in cable.wires {
    same_ends(
      (wire.from.place, wire.to.place),
      (route.places[0], route.places[route.channels.size]),
    )
  }
}

// Whether the cable is loose, or else on the very route that any of its wires was given by hand.
spec fn is_as_given(one: Laid) -> Bool {
  :routed(route) = one.placement else return true
  every wire in one.cable.wires {
    if wire.by_hand is some(given) { route == given.route }
  }
}

// Whether the route is a chain of channels that has connectors at its ends and only junctions
// between them, and repeats no place or channel.
pub spec fn is_path(airframe: Airframe, route: Route) -> Bool {
  last = route.channels.size
  is_chain(airframe, route.places, route.channels)
    and (every at, id in route.places {
      airframe.places.get(id) is some(place) and (place.connector is none) == (0 < at < last)
    })
    and has_no_repeats(route.places)
    and has_no_repeats(route.channels)
}

// Whether each channel joins the place at its own position to the next.
pub spec fn is_chain(airframe: Airframe, places: [PlaceId], channels: [ChannelId]) -> Bool {
  places.size == channels.size + 1 and every at in 0..channels.size {
    airframe.channels.get(channels[at]) is some(channel)
      and same_ends((channel.from, channel.to), (places[at], places[at + 1]))
  }
}

pub spec fn has_no_repeats(ids: [Size]) -> Bool {
  every later in 0..ids.size {
    every earlier in 0..later { ids[earlier] != ids[later] }
  }
}

spec fn same_ends(a: (PlaceId, PlaceId), b: (PlaceId, PlaceId)) -> Bool {
  a == b or a == (b.1, b.0)
}

spec fn puts(one: Laid, channel: ChannelId, side: Side) -> Bool {
  one.channels().has(channel) and any wire in one.cable.wires { wire.sides.has(side) }
}

pub fn Harness.new(airframe: Airframe) -> Harness {
  claim result.laid.is_empty() and result.airframe == airframe

  Harness { airframe, packings: List.filled(airframe.channels.size, Packing.new()) }
}

// The diameter of the wires in the channel. It's unknown if one of them has none.
pub fn Harness.diameter_in(self, channel: ChannelId) -> Int? {
  claim is_diameter_in(result, @laid, channel)

  @packings[channel]?.diameter()
}

// Channels that have the same cables in them have the same diameter.
pub proof fn same_diameter(laid: [Laid], a: ChannelId, b: ChannelId) {
  require every one in laid { one.channels().has(a) == one.channels().has(b) }
  claim things_in(laid, a) == things_in(laid, b) and is_all_sized(laid, a) == is_all_sized(laid, b)
}

fn with_cable(packing: Packing?, cable: Cable) -> Packing? {
  claim is_with_cable(result, packing, cable)

  packing?.plus(try cable.diameter)
}

// Whether the channel has a wire on this side in it.
pub fn Harness.carries(self, channel: ChannelId, side: Side) -> Bool {
  claim result == has_wire_on(self, channel, side)

  @occupied.has((channel, side))
}

pub spec fn has_wire_on(harness: Harness, channel: ChannelId, side: Side) -> Bool {
  any one in harness.laid { puts(one, channel, side) }
}

// No channel of any harness has both a noisy wire and a sensitive one.
pub proof fn noise_stays_apart(harness: Harness, channel: ChannelId) {
  claim not (has_wire_on(harness, channel, :noisy) and has_wire_on(harness, channel, :sensitive))
}

fn is_link(airframe: Airframe, id: ChannelId, a: PlaceId, b: PlaceId) -> Bool {
  channel = airframe.channels.get(id) else return false
  (channel.from == a and channel.to == b) or (channel.from == b and channel.to == a)
}

fn serves(airframe: Airframe, route: Route, cable: Cable) -> Bool {
  claim result == is_unbroken(airframe, route, cable)

  if route.places.size != route.channels.size + 1 { return false }
  for at, id in route.channels {
    if not is_link(airframe, id, route.places[at], route.places[at + 1]) { return false }
  }

  last = route.channels.size
  for at, id in route.places {
    place = airframe.places.get(id) else return false
    if place.is_junction() == (at == 0 or at == last) { return false }
  }

  // A chain can only repeat a channel by repeating a place.
  are_distinct(route.places)
    and cable.wires.all(wire => wire.joins(route.places[0], route.places[last]))
}

fn are_distinct(places: [PlaceId]) -> Bool {
  claim result == has_no_repeats(places)

  var seen = Set<PlaceId>()
  for at, place in places {
    invariant every each: PlaceId { seen.has(each) == places[..at].has(each) }

    if seen.has(place) { return false }
    seen.add(place)
  }

  true
}

// Each channel that the cable runs through, paired with each side that its wires are on.
fn footprint(new: Laid) -> Set<(ChannelId, Side)> {
  claim every channel: ChannelId {
    every side: Side { result.has((channel, side)) == puts(new, channel, side) }
  }

  sides = new.cable.wires.flat_map(wire => wire.sides)
  Set.of(new.channels().flat_map(channel => sides.map(side => (channel, side))))
}

// Whether any of the cable's wires would meet its opposite among `others`.
fn meets_opposite(new: Laid, others: Set<(ChannelId, Side)>) -> Bool {
  new.channels().any(channel => new.cable.wires.any(wire => {
    wire.sides.any(side => others.has((channel, side.opposite())))
  }))
}

pub fn Harness.has_room(self, channel: ChannelId, new: Laid) -> Bool {
  claim if new.channels().has(channel) {
    result == is_within_bore(@airframe, @laid + [new], channel)
  }

  bore = @airframe.channels[channel].bore else return true
  packing = with_cable(@packings[channel], new.cable) else return false
  diameter = packing.diameter()
  proof fit_by_diameter(packing.things, diameter, bore)
  diameter <= bore
}

fn pack(edit packings: [Packing?], new: Laid) {
  proved require has_no_repeats(new.channels())
  claim every channel, packing in packings {
    if new.channels().has(channel) {
      is_with_cable(packing, (old packings)[channel], new.cable)
    } else {
      identical(packing, (old packings)[channel])
    }
  }

  for channel in new.channels() { packings[channel] = with_cable(packings[channel], new.cable) }
}

// Adds the cable to the harness. If that would break a rule, returns false and changes nothing.
pub fn Harness.lay(edit self, take new: Laid) -> Bool {
  claim @airframe == old @airframe
  claim @laid == if result { old @laid + [new] } else { old @laid }

  // Nothing else is refused.
  claim result
    or clash(new, new)
    or (any one in old @laid { clash(new, one) })
    or (new.placement is :routed(route) and not is_unbroken(@airframe, route, new.cable))
    or not is_as_given(new)
    or any channel in new.channels() { not is_within_bore(@airframe, old @laid + [new], channel) }

  if new.placement is :routed(route) and not serves(@airframe, route, new.cable) { return false }
  if new.placement is :routed(route) and not new.cable.may_take(route) { return false }
  if not new.channels().all(channel => @has_room(channel, new)) { return false }
  own = footprint(new)
  proof clash_by_footprint(new, own)
  proof clash_by_occupied(new, @laid, @occupied)
  if meets_opposite(new, own) or meets_opposite(new, @occupied) { return false }

  pack(edit @packings, new)
  @occupied.add_all(own)
  @laid.push(new)
  true
}

// The length to cut each of a cable's wires to, in millimeters. A loose cable has none.
pub fn cutting_length(airframe: Airframe, laid: Laid, margins: Margins) -> Int? {
  claim (result is none) == (laid.placement is :loose(_))

  // The wire reaches, with the allowance left over at both ends.
  claim if result is some(cut) { cut >= way_length(airframe, laid) + 2 * margins.allowance }

  // The slack is added in full, and rounded up by less than a millimeter.
  claim if result is some(cut) {
    twist = if laid.cable.wires.size >= 2 { margins.twist_slack } else { 0 }
    exact = way_length(airframe, laid) * (100 + margins.slack + twist) + 200 * margins.allowance
    exact <= 100 * cut < exact + 100
  }

  :routed(route) = laid.placement else return none
  length = route.channels.sum(id => Int(airframe.channels[id].length))
  slack = margins.slack + if laid.cable.is_twisted() { margins.twist_slack } else { 0 }
  length + (length * slack).ceil_div(100) + 2 * margins.allowance
}

spec fn way_length(airframe: Airframe, laid: Laid) -> Int {
  laid.channels().sum(id => airframe.channels.get(id)?.length else 0)
}
