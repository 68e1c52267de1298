// Why following the channels from each place where wires part finds every bundle, and finds it
// once.
part of bundles

// Whether the place is a junction that just these two channels bring wires to.
spec fn runs_on(harness: Harness, place: PlaceId, a: ChannelId, b: ChannelId) -> Bool {
  harness.airframe.places.get(place) is some(junction)
    and junction.connector is none
    and a != b
    and reaches(harness, a, place)
    and reaches(harness, b, place)
    and every other: ChannelId {
      if reaches(harness, other, place) { other == a or other == b }
    }
}

spec fn stops_at(harness: Harness, place: PlaceId, channel: ChannelId) -> Bool {
  every next: ChannelId { not runs_on(harness, place, channel, next) }
}

spec fn are_counts_of(counts: [Int], harness: Harness) -> Bool {
  counts.size == harness.airframe.channels.size
    and every channel in 0..counts.size { counts[channel] == wires_through(harness.laid, channel) }
}

// Whether each place lists, once each, those of the first `count` channels that reach it.
spec fn lists_channels_before(by_place: [List<ChannelId>], harness: Harness, count: Int) -> Bool {
  by_place.size == harness.airframe.places.size and every place, channels in by_place {
    has_no_repeats(channels) and every channel: ChannelId {
      channels.has(channel) == (channel < count and reaches(harness, channel, place))
    }
  }
}

spec fn is_traffic_of(traffic: Traffic, harness: Harness) -> Bool {
  are_counts_of(traffic.counts, harness)
    and lists_channels_before(traffic.channels_at, harness, harness.airframe.channels.size)
}

// Whether each channel runs on into the next.
spec fn is_joined_up(harness: Harness, channels: [ChannelId]) -> Bool {
  every at in 1..channels.size {
    any place: PlaceId { runs_on(harness, place, channels[at - 1], channels[at]) }
  }
}

// Whether none of the channels runs on into one that isn't among them.
spec fn is_closed(harness: Harness, channels: [ChannelId]) -> Bool {
  every a in channels {
    every place: PlaceId {
      every b: ChannelId {
        if runs_on(harness, place, a, b) { channels.has(b) }
      }
    }
  }
}

// The same for a bundle that's still growing, from the end of `last` that's at `end`.
spec fn is_open_only_at(
  harness: Harness,
  channels: [ChannelId],
  last: ChannelId,
  end: PlaceId,
) -> Bool {
  every a in channels {
    every place: PlaceId {
      every b: ChannelId {
        if runs_on(harness, place, a, b) { channels.has(b) == (a != last or place != end) }
      }
    }
  }
}

spec fn is_closed_set(harness: Harness, taken: Set<ChannelId>) -> Bool {
  every place: PlaceId {
    every a: ChannelId {
      every b: ChannelId {
        if runs_on(harness, place, a, b) { taken.has(a) == taken.has(b) }
      }
    }
  }
}

// Whether `taken` is the channels of some whole bundles, none of which overlap.
spec fn is_gathered(harness: Harness, bundles: [Bundle], taken: Set<ChannelId>) -> Bool {
  is_closed_set(harness, taken) and every channel: ChannelId {
    holders(bundles, channel) == (if taken.has(channel) { 1 } else { 0 })
      and if taken.has(channel) { is_in_use(harness, channel) }
  }
}

// Whether all of these channels that stop at the place have been taken.
spec fn has_ends(
  harness: Harness,
  taken: Set<ChannelId>,
  place: PlaceId,
  channels: [ChannelId],
) -> Bool {
  every channel in channels {
    if stops_at(harness, place, channel) { taken.has(channel) }
  }
}

proof fn counted_if_in_use(harness: Harness, channel: ChannelId) {
  claim (wires_through(harness.laid, channel) != 0) == is_in_use(harness, channel)
}

proof fn runs_on_between_two(
  harness: Harness,
  place: PlaceId,
  channels: [ChannelId],
  a: ChannelId,
  b: ChannelId,
) {
  require has_no_repeats(channels)
  require every channel: ChannelId { channels.has(channel) == reaches(harness, channel, place) }
  claim if runs_on(harness, place, a, b) { channels.size == 2 }

  if channels.size > 2 {
    prove reaches(harness, channels[0], place)
      and reaches(harness, channels[1], place)
      and reaches(harness, channels[2], place)
  }
}

// A route never ends at a junction, so it leaves by another channel.
proof fn passes_through(harness: Harness, laid: Laid, channel: ChannelId, place: PlaceId) {
  require harness.laid.has(laid), laid.channels().has(channel), reaches(harness, channel, place)
  require harness.airframe.places.get(place) is some(junction) and junction.connector is none
  claim any next in laid.channels() { next != channel and reaches(harness, next, place) }

  if laid.placement is :routed(route) and route.channels.find(channel) is some(at) {
    prove is_path(harness.airframe, route)
  }
}

proof fn same_wires_run_on(harness: Harness, place: PlaceId, a: ChannelId, b: ChannelId) {
  require runs_on(harness, place, a, b)
  claim have_same_wires(harness, a, b)
  claim wires_through(harness.laid, a) == wires_through(harness.laid, b)

  prove every laid in harness.laid { laid.channels().has(a) == laid.channels().has(b) } by {
    if laid.channels().has(a) { passes_through(harness, laid, a, place) }
    if laid.channels().has(b) { passes_through(harness, laid, b, place) }
  }
}

// At a junction the wires leave by a second channel, so it takes a third to stop the bundle.
proof fn stops_at_a_stop(harness: Harness, place: PlaceId, channel: ChannelId) {
  require reaches(harness, channel, place), stops_at(harness, place, channel)
  claim is_stop(harness, place)

  if harness.airframe.places[place].connector is none
      and harness.laid.first_where(each => each.channels().has(channel)) is some(laid) {
    passes_through(harness, laid, channel, place)
  }
}

// A growing bundle never comes back on itself.
proof fn stays_open(
  harness: Harness,
  channels: [ChannelId],
  last: ChannelId,
  end: PlaceId,
  next: ChannelId,
  next_end: PlaceId,
) {
  require channels.has(last), is_open_only_at(harness, channels, last, end)
  require runs_on(harness, end, last, next)
  require harness.airframe.channels.get(next)?.other_end(end) == next_end
  claim not channels.has(next) and reaches(harness, next, next_end)
  claim is_open_only_at(harness, channels + [next], next, next_end)

  prove every place: PlaceId {
    every b: ChannelId {
      runs_on(harness, place, next, b) == runs_on(harness, place, b, next)
    }
  }
}

proof fn closed_both_ways(harness: Harness, channels: [ChannelId]) {
  require is_closed(harness, channels)
  claim every place: PlaceId {
    every a: ChannelId {
      every b: ChannelId {
        if runs_on(harness, place, a, b) { channels.has(a) == channels.has(b) }
      }
    }
  }
}

proof fn all_or_none_taken(harness: Harness, taken: Set<ChannelId>, channels: [ChannelId]) {
  require is_closed_set(harness, taken), is_joined_up(harness, channels)
  claim every channel in channels { taken.has(channel) == taken.has(channels[0]) }

  if channels.size > 1 {
    all_or_none_taken(harness, taken, channels[..channels.size - 1])
  }
}

spec fn has_all_ends(harness: Harness, taken: Set<ChannelId>) -> Bool {
  every place in 0..harness.airframe.places.size {
    every channel: ChannelId {
      if reaches(harness, channel, place) and stops_at(harness, place, channel) {
        taken.has(channel)
      }
    }
  }
}

proof fn all_taken(harness: Harness, taken: Set<ChannelId>) {
  require is_closed_set(harness, taken), has_all_ends(harness, taken)
  claim every channel: ChannelId {
    if is_in_use(harness, channel) { taken.has(channel) }
  }

  prove every laid in harness.laid {
    every at, channel in laid.channels() { taken.has(channel) }
  } by {
    taken_along(harness, taken, laid, at)
  }
}

// A route begins at a connector, where its first channel stops. Each later one either stops too, or
// runs on from the one before.
proof fn taken_along(harness: Harness, taken: Set<ChannelId>, laid: Laid, at: Int) {
  require is_closed_set(harness, taken), has_all_ends(harness, taken)
  require harness.laid.has(laid), 0 <= at < laid.channels().size
  claim taken.has(laid.channels()[at])
  decreases at

  if laid.placement is :routed(route) {
    prove reaches(harness, route.channels[at], route.places[at])
    if at > 0 {
      taken_along(harness, taken, laid, at - 1)
      prove reaches(harness, route.channels[at - 1], route.places[at])
    }
  }
}
