// Works out how far to drill the channels that loose wires have no room in.
import ./design { Cable, ChannelId, Side }
import ./harness { Harness }
import ./sizes { Packing }

// A channel to drill out, and the diameter that it has to hold.
pub data Need { channel: ChannelId, figure: Int }

// What each of the harness's cables needs, in the order that the channels were declared.
pub fn needs_of(harness: Harness) -> List<List<Need>> {
  kinds = harness.laid.map(laid => kind_of(laid.cable))
  var needs = List.filled(harness.laid.size, List<Need>())
  for channel, users in users_of(harness) {
    bore = harness.airframe.channels[channel].bore else continue
    rivals =
      users.map(at => Rival { kind: kinds[at], diameter: diameter_of(harness.laid[at].cable) })

    // Thousands of cables may want one channel, so a figure is worked out once for each kind.
    var figures = Map<Kind, Int>()
    for at in users {
      if harness.laid[at].placement is :routed(_) { continue }
      figure = figures.get_or_insert_by(kinds[at], () => figure_among(rivals, kinds[at]))
      if figure > bore { needs[at].push(Need { channel, figure }) }
    }
  }

  needs
}

// All that decides whether one cable counts in another's figure.
type Kind { sides: List<Side>, is_by_hand: Bool }

// A cable that's routed in a channel, or wants it.
type Rival { kind: Kind, diameter: Int }

fn kind_of(cable: Cable) -> Kind {
  Kind { sides: cable.sides(), is_by_hand: cable.wires.any(wire => wire.by_hand is not none) }
}

fn diameter_of(cable: Cable) -> Int {
  cable.diameter else panic("with bores, only a jumper has no diameter")
}

// For each channel, the positions of the cables that are routed in it or want it.
fn users_of(harness: Harness) -> List<List<Size>> {
  var users = List.filled(harness.airframe.channels.size, List<Size>())
  for at, laid in harness.laid {
    for channel in laid.wanted_channels() { users[channel].push(at) }
  }

  users
}

fn figure_among(rivals: [Rival], own: Kind) -> Int {
  var packing = Packing.new()
  for rival in rivals {
    if own.counts(rival.kind) { packing = packing.plus(rival.diameter) }
  }

  packing.diameter()
}

// The router's cables would make way for one that was routed by hand, and no drilling would let
// incompatible ones in together.
fn Kind.counts(self, other: Kind) -> Bool {
  (other.is_by_hand or not @is_by_hand) and not @sides.any(side => other.sides.has(side.opposite()))
}
