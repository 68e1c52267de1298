// Derives the bundles from the routes. A bundle is a chain of channels that the same wires run
// through, and it ends at a connector or at a branch point, which is a junction where wires part.
import ./design { Airframe, ChannelId, PlaceId }
import ./harness {
  Harness, Laid, has_no_repeats, has_wire_on, is_diameter_in, is_path, noise_stays_apart,
  same_diameter,
}

part bundles_proofs

pub type BundleId = Size

// What a bundle carries, beside plain wires. It can't have both.
pub type Load = plain | noisy | sensitive

// `channels` leads from `from` to `to`.
pub data Bundle { from: PlaceId, to: PlaceId, channels: List<ChannelId>, wire_count: Int }

pub spec fn wires_through(cables: [Laid], channel: ChannelId) -> Int {
  cables.sum(laid => if laid.channels().has(channel) { laid.cable.wires.size } else { 0 })
}

pub spec fn is_in_use(harness: Harness, channel: ChannelId) -> Bool {
  any laid in harness.laid { laid.channels().has(channel) }
}

pub spec fn have_same_wires(harness: Harness, a: ChannelId, b: ChannelId) -> Bool {
  every laid in harness.laid { laid.channels().has(a) == laid.channels().has(b) }
}

// Whether the channels, taken in order, lead from one place to the other.
pub spec fn leads(airframe: Airframe, channels: [ChannelId], from: PlaceId, to: PlaceId) -> Bool {
  last = channels.last() else return from == to
  ends = airframe.channels.get(last) else return false
  rest = channels[..channels.size - 1]
  (to == ends.to and leads(airframe, rest, from, ends.from))
    or (to == ends.from and leads(airframe, rest, from, ends.to))
}

// Whether the channel has wires in it, and one of its ends is at this place.
pub spec fn reaches(harness: Harness, channel: ChannelId, place: PlaceId) -> Bool {
  is_in_use(harness, channel)
    and harness.airframe.channels.get(channel) is some(ends)
    and (ends.from == place or ends.to == place)
}

// Whether the place is a connector, or a junction that wires reach by three channels or more.
pub spec fn is_stop(harness: Harness, place: PlaceId) -> Bool {
  harness.airframe.places.get(place)?.connector is not none or any a: ChannelId {
    any b: ChannelId {
      any c: ChannelId {
        a != b
          and b != c
          and a != c
          and reaches(harness, a, place)
          and reaches(harness, b, place)
          and reaches(harness, c, place)
      }
    }
  }
}

// Whether the same wires run the bundle's whole length, from one stop to another.
pub spec fn is_whole(harness: Harness, bundle: Bundle) -> Bool {
  leads(harness.airframe, bundle.channels, bundle.from, bundle.to)
    and is_stop(harness, bundle.from)
    and is_stop(harness, bundle.to)
    and every channel in bundle.channels { have_same_wires(harness, bundle.channels[0], channel) }
}

pub fn wire_counts(harness: Harness) -> List<Int> {
  claim result.size == harness.airframe.channels.size
  claim every channel in 0..result.size { result[channel] == wires_through(harness.laid, channel) }

  var counts = List.filled(harness.airframe.channels.size, 0)
  for laid in harness.laid { add_cable(edit counts, laid) }

  counts
}

fn add_cable(edit counts: [Int], laid: Laid) {
  claim every channel in 0..counts.size {
    counts[channel]
      == (old counts)[channel]
        + if laid.channels().has(channel) { laid.cable.wires.size } else { 0 }
  }

  var counted = Set<ChannelId>()
  for done, channel in laid.channels() {
    invariant every each: ChannelId { counted.has(each) == laid.channels()[..done].has(each) }
    invariant every each in 0..counts.size {
      counts[each] == (old counts)[each] + if counted.has(each) { laid.cable.wires.size } else { 0 }
    }

    if counted.has(channel) { continue }
    counted.add(channel)
    counts[channel] += laid.cable.wires.size
  }
}

// The channels that have wires in them.
type Traffic { counts: List<Int>, channels_at: List<List<ChannelId>> }

// Where the wires in `channel` go on to from `place`, if they all go on together and none join.
fn Traffic.onward(self, harness: Harness, place: PlaceId, channel: ChannelId) -> ChannelId? {
  proved require is_traffic_of(self, harness) and reaches(harness, channel, place)
  claim if result is some(next) {
    runs_on(harness, place, channel, next)
  } else {
    stops_at(harness, place, channel)
  }

  prove every next: ChannelId {
    if runs_on(harness, place, channel, next) { @channels_at[place].size == 2 }
  } by {
    runs_on_between_two(harness, place, @channels_at[place], channel, next)
  }

  [a, b] = @channels_at[place] else return none
  if not harness.airframe.places[place].is_junction() { return none }
  if a == channel { b } else { a }
}

fn Traffic.follow(self, harness: Harness, from: PlaceId, first: ChannelId) -> Bundle {
  proved require is_traffic_of(self, harness) and reaches(harness, first, from)
  proved require stops_at(harness, from, first)
  claim result.channels.first() == first and has_no_repeats(result.channels)
  claim is_whole(harness, result)
  claim is_joined_up(harness, result.channels) and is_closed(harness, result.channels)
  claim every channel in result.channels {
    is_in_use(harness, channel) and result.wire_count == wires_through(harness.laid, channel)
  }

  var channels: List<ChannelId> = [first], last = first
  var to = harness.airframe.channels[first].other_end(from)
  wire_count = @counts[first]
  while @onward(harness, to, last) is some(next) {
    invariant channels.first() == first and channels.last() == last and reaches(harness, last, to)

    // Only its growing end leads anywhere new, which is why it never meets itself.
    invariant is_open_only_at(harness, channels, last, to)

    beyond = harness.airframe.channels[next].other_end(to)
    proof same_wires_run_on(harness, to, last, next)
    proof stays_open(harness, channels, last, to, next, beyond)
    channels.push(next)
    last = next
    to = beyond
  }

  // The wires run on at neither end, so each is a connector or a branch point.
  proof stops_at_a_stop(harness, from, first)
  proof stops_at_a_stop(harness, to, last)
  Bundle { from, to, channels, wire_count }
}

pub fn bundles_of(harness: Harness) -> List<Bundle> {
  // A bundle's count is the number of wires in each of its channels.
  claim every bundle in result {
    not bundle.channels.is_empty() and every channel in bundle.channels {
      bundle.wire_count == wires_through(harness.laid, channel)
    }
  }

  // Each channel in use is in exactly one bundle, just once, and no other channel is in any.
  claim every channel: ChannelId {
    holders(result, channel) == if is_in_use(harness, channel) { 1 } else { 0 }
  }

  claim every bundle in result { has_no_repeats(bundle.channels) }

  // A bundle is one chain with the same wires all along, and ends at connectors or branch points.
  claim every bundle in result { is_whole(harness, bundle) }

  counts = wire_counts(harness)
  traffic = Traffic { channels_at: used_channels_by_place(harness, counts), counts }
  var bundles = List<Bundle>(), taken = Set<ChannelId>()
  for place, channels in traffic.channels_at {
    invariant is_gathered(harness, bundles, taken)
    invariant every done in 0..place { has_ends(harness, taken, done, traffic.channels_at[done]) }

    for at, channel in channels {
      invariant is_gathered(harness, bundles, taken)
      invariant every done in 0..place { has_ends(harness, taken, done, traffic.channels_at[done]) }
      invariant has_ends(harness, taken, place, channels[..at])

      if taken.has(channel) or traffic.onward(harness, place, channel) is not none { continue }
      bundle = traffic.follow(harness, place, channel)
      proof all_or_none_taken(harness, taken, bundle.channels)
      proof closed_both_ways(harness, bundle.channels)
      taken.extend(bundle.channels)
      bundles.push(bundle)
    }
  }

  proof all_taken(harness, taken)
  bundles
}

pub spec fn holders(bundles: [Bundle], channel: ChannelId) -> Int {
  bundles.count(bundle => bundle.channels.has(channel))
}

fn used_channels_by_place(harness: Harness, counts: [Int]) -> List<List<ChannelId>> {
  proved require are_counts_of(counts, harness)
  claim lists_channels_before(result, harness, harness.airframe.channels.size)

  var by_place: List<List<ChannelId>> = List.filled(harness.airframe.places.size, [])
  for id, channel in harness.airframe.channels {
    invariant lists_channels_before(by_place, harness, id)

    proof counted_if_in_use(harness, id)
    if counts[id] == 0 { continue }
    by_place[channel.from].push(id)
    by_place[channel.to].push(id)
  }

  by_place
}

pub fn Bundle.length(self, harness: Harness) -> Int {
  @channels.sum(id => Int(harness.airframe.channels[id].length))
}

pub fn Bundle.diameter(self, harness: Harness) -> Int? {
  claim if is_whole(harness, self) {
    every channel in @channels { is_diameter_in(result, harness.laid, channel) }
  }

  diameter = harness.diameter_in(@channels[0])
  prove every channel in @channels {
    if have_same_wires(harness, @channels[0], channel) {
      is_diameter_in(diameter, harness.laid, channel)
    }
  } by {
    if have_same_wires(harness, @channels[0], channel) {
      same_diameter(harness.laid, @channels[0], channel)
    }
  }

  diameter
}

// The narrowest bore along the bundle, if any of its channels has one.
pub fn Bundle.bore(self, harness: Harness) -> Int? {
  claim every id in @channels {
    if harness.airframe.channels.get(id)?.bore is some(bore) {
      result is some(least) and least <= bore
    }
  }

  claim result is none or any id in @channels { harness.airframe.channels.get(id)?.bore == result }

  @channels.filter_map(id => harness.airframe.channels[id].bore).min()
}

// A harness keeps noisy and sensitive wires apart, so at most one of the two is ever found.
pub fn Bundle.load(self, harness: Harness) -> Load {
  claim if is_whole(harness, self) {
    every channel in @channels {
      (result == :noisy) == has_wire_on(harness, channel, :noisy)
        and (result == :sensitive) == has_wire_on(harness, channel, :sensitive)
    }
  }

  first = @channels[0]
  proof noise_stays_apart(harness, first)
  if harness.carries(first, :noisy) { return :noisy }
  if harness.carries(first, :sensitive) { :sensitive } else { :plain }
}
