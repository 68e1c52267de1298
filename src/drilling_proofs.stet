// Why comparing kinds picks out just the cables that count in a figure.
part of drilling

spec fn is_kind_of(kind: Kind, cable: Cable) -> Bool {
  kind.is_by_hand == is_by_hand(cable) and every side: Side {
    kind.sides.has(side) == any wire in cable.wires { wire.sides.has(side) }
  }
}

spec fn stand_for(rivals: [Rival], users: [Laid]) -> Bool {
  rivals.size == users.size and every at, rival in rivals {
    is_kind_of(rival.kind, users[at].cable) and rival.diameter == users[at].cable.diameter
  }
}

spec fn are_crowds_of(crowds: [Crowd], harness: Harness) -> Bool {
  crowds.size == harness.airframe.channels.size
    and every channel, crowd in crowds { stand_for(crowd.rivals, users_in(harness.laid, channel)) }
}

spec fn things_among(rivals: [Rival], own: Kind) -> [Int] {
  rivals.filter(rival => own.counts(rival.kind)).map(rival => rival.diameter else 0)
}

proof fn counts_by_kinds(own: Kind, cable: Cable, kind: Kind, other: Cable) {
  require is_kind_of(own, cable), is_kind_of(kind, other)
  claim own.counts(kind) == counts_for(cable, other)

  prove are_apart(cable, other) == any a in cable.wires {
    any side in a.sides {
      any b in other.wires { b.sides.has(side.opposite()) }
    }
  }

  prove every a in cable.wires {
    every side in a.sides { own.sides.has(side) }
  }

  prove every b in other.wires {
    every side in b.sides { kind.sides.has(side) }
  }
}

proof fn same_things(rivals: [Rival], users: [Laid], own: Kind, cable: Cable) {
  require stand_for(rivals, users), is_kind_of(own, cable)
  claim things_among(rivals, own) == things_for(cable, users)

  if users.size > 0 {
    last = users.size - 1
    counts_by_kinds(own, cable, rivals[last].kind, users[last].cable)
    same_things(rivals[..last], users[..last], own, cable)
  }
}
