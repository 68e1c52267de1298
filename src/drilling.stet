// Works out how far to drill the channels that loose wires have no room in.
import ./design { Cable, ChannelId, Side }
import ./harness { Harness, Laid, are_incompatible }
import ./sizes {
  Diameter, Packing, fit_by_diameter, fit_within, is_diameter_of, pairs_fit, squares_of,
}

part drilling_proofs

// The channels to drill out for one cable, in the order declared, each with its figure.
pub type Needs = Map<ChannelId, Int>

// Whether the cable is loose for lack of room, and the channel is on the way that it wants.
spec fn wants(one: Laid, channel: ChannelId) -> Bool {
  one.placement is :loose(:no_room(way)) and way.channels.has(channel)
}

// The cables that are routed in the channel, or want it.
spec fn users_in(laid: [Laid], channel: ChannelId) -> [Laid] {
  laid.filter(one => one.channels().has(channel) or wants(one, channel))
}

spec fn is_by_hand(cable: Cable) -> Bool {
  any wire in cable.wires { wire.by_hand is not none }
}

spec fn are_apart(one: Cable, other: Cable) -> Bool {
  any a in one.wires {
    any b in other.wires { are_incompatible(a, b) }
  }
}

spec fn counts_for(own: Cable, other: Cable) -> Bool {
  not are_apart(own, other) and (is_by_hand(other) or not is_by_hand(own))
}

spec fn diameters_of(laid: [Laid]) -> [Int] { laid.map(one => one.cable.diameter else 0) }

// The diameters that go into the cable's figure for a channel with these users.
spec fn things_for(own: Cable, users: [Laid]) -> [Int] {
  diameters_of(users.filter(other => counts_for(own, other.cable)))
}

// A cable names just the channels that it wants whose figure exceeds the bore.
spec fn is_need(need: Int?, harness: Harness, one: Laid, channel: ChannelId) -> Bool {
  bore = harness.airframe.channels.get(channel)?.bore else return need is none
  if not wants(one, channel) { return need is none }
  things = things_for(one.cable, users_in(harness.laid, channel))
  figure = need else return fit_within(things, bore)
  is_diameter_of(figure, things) and figure > bore
}

spec fn are_needs_of(needs: [Needs], harness: Harness) -> Bool {
  needs.size == harness.laid.size and every at, one in harness.laid {
    every channel: ChannelId { is_need(needs[at].get(channel), harness, one, channel) }
  }
}

// What each of the harness's cables needs.
pub fn needs_of(harness: Harness) -> List<Needs> {
  claim are_needs_of(result, harness)

  var crowds = rivals_of(harness).map(rivals => Crowd { rivals }), needs = List<Needs>()
  for one in harness.laid { needs.push(needs_for(harness, one, edit crowds)) }

  needs
}

// Whether the router put the cable in a channel that one which was routed by hand wants.
spec fn makes_way(one: Laid, laid: [Laid]) -> Bool {
  not is_by_hand(one.cable) and any channel in one.channels() {
    any mine in laid { is_by_hand(mine.cable) and wants(mine, channel) }
  }
}

// If no wires are incompatible, a channel that's drilled to its largest figure holds all that are
// routed in it or want it, together, once the router's make way.
pub proof fn drilling_makes_room(
  harness: Harness,
  needs: [Needs],
  channel: ChannelId,
  drilled: Int,
) {
  require are_needs_of(needs, harness)
  require every one in harness.laid {
    every other in harness.laid { not are_apart(one.cable, other.cable) }
  }

  require harness.airframe.channels.get(channel)?.bore is some(bore) and bore <= drilled
  require every named in needs {
    if named.get(channel) is some(figure) { figure <= drilled }
  }

  claim fit_within(
    diameters_of(users_in(harness.laid, channel).filter(one => not makes_way(one, harness.laid))),
    drilled,
  )

  laid = harness.laid
  users = users_in(laid, channel)

  // The largest figure is that of one of the router's cables, or else of one routed by hand.
  widest = laid.find_where(one => wants(one, channel) and not is_by_hand(one.cable))
    else laid.find_where(one => wants(one, channel))
  if widest is some(at) {
    own = laid[at].cable
    prove is_need(needs[at].get(channel), harness, laid[at], channel)
    prove fit_within(things_for(own, users), drilled)
    fewer_fit(users, one => counts_for(own, one.cable), one => not makes_way(one, laid), drilled)
  } else {
    prove fit_within(diameters_of(users), drilled)
    fewer_fit(users, _ => true, one => not makes_way(one, laid), drilled)
  }
}

fn needs_for(harness: Harness, one: Laid, edit crowds: [Crowd]) -> Needs {
  proved require are_crowds_of(crowds, harness)
  claim are_crowds_of(crowds, harness)
  claim every channel: ChannelId { is_need(result.get(channel), harness, one, channel) }

  var needs = Map<ChannelId, Int>()
  :loose(:no_room(way)) = one.placement else return needs
  own = kind_of(one.cable)
  wanted = way.channels.sorted()
  for done, channel in wanted {
    invariant are_crowds_of(crowds, harness)
    invariant every each in wanted[..done] { is_need(needs.get(each), harness, one, each) }
    invariant every each, _ in needs { wanted[..done].has(each) }

    bore = harness.airframe.channels[channel].bore else continue
    figure = crowds[channel].figure_for(own)
    proof same_things(crowds[channel].rivals, users_in(harness.laid, channel), own, one.cable)
    proof fit_by_diameter(things_among(crowds[channel].rivals, own), figure, bore)
    if figure > bore { needs[channel] = figure }
  }

  needs
}

// All that decides whether one cable counts in another's figure.
type Kind { sides: List<Side>, is_by_hand: Bool }

fn kind_of(cable: Cable) -> Kind {
  claim is_kind_of(result, cable)

  Kind { sides: cable.sides(), is_by_hand: cable.wires.any(wire => wire.by_hand is not none) }
}

// The router's cables would make way for one that was routed by hand, and no drilling would let
// incompatible ones in together.
fn Kind.counts(self, other: Kind) -> Bool {
  (other.is_by_hand or not @is_by_hand) and not @sides.any(side => other.sides.has(side.opposite()))
}

// A cable that's routed in a channel, or wants it.
type Rival { kind: Kind, diameter: Int? }

fn rivals_of(harness: Harness) -> List<List<Rival>> {
  claim result.size == harness.airframe.channels.size
  claim every channel, rivals in result { stand_for(rivals, users_in(harness.laid, channel)) }

  var found = List.filled(harness.airframe.channels.size, List<Rival>())
  for at, one in harness.laid {
    invariant every channel, rivals in found {
      stand_for(rivals, users_in(harness.laid[..at], channel))
    }

    add_rival(edit found, Set.of(one.wanted_channels()), Rival {
      kind: kind_of(one.cable),
      diameter: one.cable.diameter,
    })
  }

  found
}

fn add_rival(edit found: [List<Rival>], channels: Set<ChannelId>, rival: Rival) {
  claim every channel, rivals in found {
    rivals
      == if channels.has(channel) { (old found)[channel] + [rival] } else { (old found)[channel] }
  }

  for channel in channels {
    invariant every each, rivals in found {
      is_done = channels.has(each) and not _rest.has(each)
      rivals == if is_done { (old found)[each] + [rival] } else { (old found)[each] }
    }

    found[channel].push(rival)
  }
}

// One channel's rivals. There may be thousands, so a figure is worked out once for each kind.
type Crowd { rivals: List<Rival>, figures: Map<Kind, Int> = Map() }
  claim every kind, figure in @figures { is_diameter_of(figure, things_among(@rivals, kind)) }

fn Crowd.figure_for(edit self, own: Kind) -> Int {
  claim @rivals == old @rivals and is_diameter_of(result, things_among(@rivals, own))

  if @figures.get(own) is some(known) { return known }
  var packing = Packing.new()
  for done, rival in @rivals {
    invariant packing.things == things_among(@rivals[..done], own)

    diameter = rival.diameter else panic("with bores, only a jumper has no diameter")
    if own.counts(rival.kind) { packing = packing.plus(diameter) }
  }

  figure = packing.diameter()
  @figures[own] = figure
  figure
}
