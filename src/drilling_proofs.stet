// Why comparing kinds picks out just the cables that count in a figure, and why leaving cables
// out never takes more room.
part of drilling

spec fn is_kind_of(kind: Kind, cable: Cable) -> Bool {
  kind.is_by_hand == is_by_hand(cable) and every side: Side {
    kind.sides.has(side) == any wire in cable.wires { wire.sides.has(side) }
  }
}

spec fn stand_for(rivals: [Rival], users: [Laid]) -> Bool {
  rivals.size == users.size and every at, rival in rivals {
    is_kind_of(rival.kind, users[at].cable) and rival.diameter == users[at].cable.diameter
  }
}

spec fn are_crowds_of(crowds: [Crowd], harness: Harness) -> Bool {
  crowds.size == harness.airframe.channels.size
    and every channel, crowd in crowds { stand_for(crowd.rivals, users_in(harness.laid, channel)) }
}

spec fn things_among(rivals: [Rival], own: Kind) -> [Int] {
  rivals.filter(rival => own.counts(rival.kind)).map(rival => rival.diameter else 0)
}

proof fn counts_by_kinds(own: Kind, cable: Cable, kind: Kind, other: Cable) {
  require is_kind_of(own, cable), is_kind_of(kind, other)
  claim own.counts(kind) == counts_for(cable, other)

  prove are_apart(cable, other) == any a in cable.wires {
    any side in a.sides {
      any b in other.wires { b.sides.has(side.opposite()) }
    }
  }
}

proof fn same_things(rivals: [Rival], users: [Laid], own: Kind, cable: Cable) {
  require stand_for(rivals, users), is_kind_of(own, cable)
  claim things_among(rivals, own) == things_for(cable, users)

  if users.size > 0 {
    last = users.size - 1
    counts_by_kinds(own, cable, rivals[last].kind, users[last].cable)
    same_things(rivals[..last], users[..last], own, cable)
  }
}

proof fn fewer_fit(laid: [Laid], more: fn(Laid) -> Bool, fewer: fn(Laid) -> Bool, bore: Int) {
  require every one in laid {
    if fewer(one) { more(one) }
  }

  require fit_within(diameters_of(laid.filter(more)), bore)
  claim fit_within(diameters_of(laid.filter(fewer)), bore)

  fewer_take_less(laid, more, fewer, bore)
}

spec fn takes_less(fewer: [Int], more: [Int], bore: Int) -> Bool {
  fewer.size <= more.size
    and squares_of(fewer) <= squares_of(more)
    and (every thing in fewer { more.has(thing) })
    and (pairs_fit(fewer, bore) or not pairs_fit(more, bore))
}

proof fn fewer_take_less(laid: [Laid], more: fn(Laid) -> Bool, fewer: fn(Laid) -> Bool, bore: Int) {
  require every one in laid {
    if fewer(one) { more(one) }
  }

  claim takes_less(diameters_of(laid.filter(fewer)), diameters_of(laid.filter(more)), bore)

  if laid.last() is some(last) {
    rest = laid[..laid.size - 1]
    fewer_take_less(rest, more, fewer, bore)
    one_more(
      diameters_of(rest.filter(fewer)),
      diameters_of(rest.filter(more)),
      last.cable.diameter else 0,
      bore,
    )
  }
}

proof fn one_more(fewer: [Int], more: [Int], added: Int, bore: Int) {
  require takes_less(fewer, more, bore)
  claim takes_less(fewer, more + [added], bore)
  claim takes_less(fewer + [added], more + [added], bore)
}
