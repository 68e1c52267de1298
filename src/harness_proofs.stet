// Why looking up opposite sides in an index finds exactly the clashes between cables, and why a
// channel's packing stays true to the cables in it.
part of harness

// Whether `other` has a wire in some channel on the opposite side to one of `one`'s.
spec fn opposes(one: Laid, other: Laid) -> Bool {
  any channel in one.channels() {
    any wire in one.cable.wires {
      any side in wire.sides { puts(other, channel, side.opposite()) }
    }
  }
}

proof fn clash_by_sides(one: Laid, other: Laid) {
  claim clash(one, other) == opposes(one, other)
  claim clash(one, other) == clash(other, one)
}

proof fn clash_by_footprint(new: Laid, own: Set<(ChannelId, Side)>) {
  require every channel: ChannelId {
    every side: Side { own.has((channel, side)) == puts(new, channel, side) }
  }

  claim clash(new, new) == meets_opposite(new, own)

  clash_by_sides(new, new)
}

proof fn clash_by_occupied(new: Laid, laid: [Laid], occupied: Set<(ChannelId, Side)>) {
  require is_index_of(occupied, laid)
  claim meets_opposite(new, occupied) == any one in laid { clash(new, one) }
  claim every one in laid { clash(one, new) == clash(new, one) }

  // The index only knows sides, so each clash is first restated in terms of those.
  prove every one in laid {
    clash(new, one) == opposes(new, one) and clash(one, new) == opposes(new, one)
  } by {
    // That's the lemma above, for each cable that's laid.
    clash_by_sides(new, one)
  }
}

spec fn is_with_cable(after: Packing?, before: Packing?, cable: Cable) -> Bool {
  if before is some(packing) and cable.diameter is some(added) {
    after is some(sum) and sum.things == packing.things + [added]
  } else {
    after is none
  }
}
