// What the drone maker describes: the airframe, and the wires that have to run through it.
import ./sizes { Diameter, Packing, is_diameter_of }

// Positions in an Airframe's lists.
pub type PlaceId = Size
pub type ChannelId = Size

// A kilometer is far beyond any airframe, and lets a length be the cost of an edge in a graph.
pub const max_length = 1_000_000

// Lengths are in millimeters.
pub type Length = Int where 1 <= it <= max_length
pub type Allowance = Int where 0 <= it <= max_length
pub type Percent = Int where 0 <= it <= 100

pub data Connector { label: Text, pins: List<Text> }

// Wires end at connectors, and pass through junctions, which are the places with no connector.
pub data Place { name: Text, connector: Connector? = none }

pub fn Place.is_junction(self) -> Bool { @connector is none }

// A channel has no direction. One with no bore holds anything.
pub data Channel { name: Text, from: PlaceId, to: PlaceId, length: Length, bore: Diameter? = none }

pub fn Channel.reaches(self, place: PlaceId) -> Bool { place == @from or place == @to }

pub fn Channel.other_end(self, place: PlaceId) -> PlaceId {
  if place == @from { @to } else { @from }
}

pub data Airframe { places: List<Place> = [], channels: List<Channel> = [] }

pub fn Airframe.has_bores(self) -> Bool { @channels.any(channel => channel.bore is not none) }

// `channels[i]` leads from `places[i]` to `places[i + 1]`. A jumper between two pins of one
// connector has one place and no channels.
pub data Route { places: List<PlaceId>, channels: List<ChannelId> }

// What a `route` line gives a wire. The route begins at whichever of the wire's connectors was
// declared first, so two lines that give the same way give equal routes.
pub data HandRoute { route: Route, line: Int }

// One side of a rule that keeps wires apart. Each `apart` line is a rule, known by its line number.
pub type Side = noisy | sensitive | before_from(Int) | after_from(Int)

pub fn Side.opposite(self) -> Side {
  match self {
    :noisy => :sensitive
    :sensitive => :noisy
    :before_from(rule) => :after_from(rule)
    :after_from(rule) => :before_from(rule)
  }
}

pub table Color | paint: Str {
  black         | "#1c1c1e"
  brown         | "#8a5a2b"
  red           | "#dc2f2f"
  orange        | "#f58a1f"
  yellow        | "#f5d327"
  green         | "#2f9e44"
  blue          | "#2b6fdb"
  violet        | "#8b4fd1"
  gray          | "#9aa0a6"
  white         | "#ffffff"
  pink          | "#f49ac1"
}

// American Wire Gauge.
pub type Gauge = Int where 0 <= it <= 50

// `pin` is a position in the connector's list of pins.
pub data Terminal { place: PlaceId, pin: Size }

pub data Wire {
  name: Text,
  from: Terminal,
  to: Terminal,
  color: Color? = none,
  gauge: Gauge? = none,
  diameter: Diameter? = none,
  sides: List<Side> = [],
  by_hand: HandRoute? = none,
}

pub fn Wire.joins(self, a: PlaceId, b: PlaceId) -> Bool {
  (@from.place == a and @to.place == b) or (@from.place == b and @to.place == a)
}

// A single wire, or several that are twisted together. Routes belong to cables and not to wires,
// so there's no way to give the wires of a twisted pair different ones.
pub type Cable { pub readonly wires: List<Wire>, pub readonly diameter: Int? } where wires.size >= 1
  // Its diameter is that of its wires together, and is unknown if one of them has none.
  claim (@diameter is none) == any wire in @wires { wire.diameter is none }
  claim if @diameter is some(diameter) { is_diameter_of(diameter, diameters_of(@wires)) }

spec fn diameters_of(wires: [Wire]) -> [Int] { wires.map(wire => Int(wire.diameter else 0)) }

pub fn Cable.new(wires: [Wire]) -> Cable {
  claim result.wires == wires

  var packing = Packing.new()
  for at, wire in wires {
    invariant packing.things == diameters_of(wires[..at])

    diameter = wire.diameter else return Cable { wires, diameter: none }
    packing = packing.plus(diameter)
  }

  Cable { wires, diameter: packing.diameter() }
}

pub fn Cable.is_twisted(self) -> Bool { @wires.size > 1 }

// The connectors of its first wire, in the order declared.
pub fn Cable.ends(self) -> (PlaceId, PlaceId) {
  first = @wires[0]
  (min(first.from.place, first.to.place), max(first.from.place, first.to.place))
}

// Each side that one of its wires is on.
pub fn Cable.sides(self) -> List<Side> { Set.of(@wires.flat_map(wire => wire.sides)).keys() }

// Whether none of its wires was given another route by hand.
pub fn Cable.may_take(self, route: Route) -> Bool {
  not @wires.any(wire => wire.by_hand is some(given) and given.route != route)
}

// The first route that one of its wires was given by hand. The others have to go along.
pub fn Cable.hand_route(self) -> HandRoute? {
  @wires.filter_map(wire => wire.by_hand).min_by(given => given.line)
}

// What's added to the length of a route to get a cutting length.
pub data Margins { allowance: Allowance = 10, slack: Percent = 3, twist_slack: Percent = 5 }

pub data Design { title: Text, airframe: Airframe, cables: List<Cable>, margins: Margins }

pub fn Airframe.pin_name(self, terminal: Terminal) -> Str {
  connector = @places[terminal.place].connector else panic("a wire ends at a connector")
  connector.pins[terminal.pin]
}

// Names a terminal as the input does, such as GPS.TX.
pub fn Airframe.terminal_name(self, terminal: Terminal) -> Text {
  "{@places[terminal.place].name}.{@pin_name(terminal)}"
}
