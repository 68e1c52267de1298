// Derives the bundles from the routes. A bundle is a chain of channels that the same wires run
// through, and it ends at a connector or at a branch point, which is a junction where wires part.
import ./design { ChannelId, PlaceId }
import ./harness { Harness, Laid }

pub type BundleId = Size

// What a bundle carries, beside plain wires. It can't have both.
pub type Load = plain | noisy | sensitive

// `channels` leads from `from` to `to`.
pub data Bundle { from: PlaceId, to: PlaceId, channels: List<ChannelId>, wire_count: Int }

pub fn Bundle.other_end(self, place: PlaceId) -> PlaceId {
  if place == @from { @to } else { @from }
}

pub spec fn wires_through(cables: [Laid], channel: ChannelId) -> Int {
  cables.sum(laid => if laid.channels().has(channel) { laid.cable.wires.size } else { 0 })
}

fn wire_counts(harness: Harness) -> List<Int> {
  claim result.size == harness.airframe.channels.size
  claim every channel in 0..result.size { result[channel] == wires_through(harness.laid, channel) }

  var counts = List.filled(harness.airframe.channels.size, 0)
  for laid in harness.laid { add_cable(edit counts, laid) }

  counts
}

fn add_cable(edit counts: [Int], laid: Laid) {
  claim every channel in 0..counts.size {
    counts[channel]
      == (old counts)[channel]
        + if laid.channels().has(channel) { laid.cable.wires.size } else { 0 }
  }

  var counted = Set<ChannelId>()
  for done, channel in laid.channels() {
    invariant every each: ChannelId { counted.has(each) == laid.channels()[..done].has(each) }
    invariant every each in 0..counts.size {
      counts[each] == (old counts)[each] + if counted.has(each) { laid.cable.wires.size } else { 0 }
    }

    if counted.has(channel) { continue }
    counted.add(channel)
    counts[channel] += laid.cable.wires.size
  }
}

// The channels that have wires in them.
type Traffic { counts: List<Int>, channels_at: List<List<ChannelId>> }

// Where the wires in `channel` go on to from `place`, if they all go on together and none join.
fn Traffic.onward(self, harness: Harness, place: PlaceId, channel: ChannelId) -> ChannelId? {
  claim if result is some(next) { @counts[next] == @counts[channel] }

  [a, b] = @channels_at[place] else return none
  next = if a == channel { b } else { a }
  if harness.airframe.places[place].is_junction() and @counts[next] == @counts[channel] {
    next
  } else {
    none
  }
}

fn Traffic.follow(self, harness: Harness, from: PlaceId, first: ChannelId) -> Bundle {
  claim result.channels.has(first)
  claim every channel in result.channels { @counts.get(channel) == result.wire_count }

  var channels: List<ChannelId> = [first], last = first
  var to = harness.airframe.channels[first].other_end(from)
  wire_count = @counts[first]
  while @onward(harness, to, last) is some(next) {
    channels.push(next)
    last = next
    to = harness.airframe.channels[next].other_end(to)
  }

  Bundle { from, to, channels, wire_count }
}

pub fn bundles_of(harness: Harness) -> List<Bundle> {
  // A bundle's count is the number of wires in each of its channels.
  claim every bundle in result {
    not bundle.channels.is_empty() and every channel in bundle.channels {
      bundle.wire_count == wires_through(harness.laid, channel)
    }
  }

  counts = wire_counts(harness)
  traffic = Traffic { channels_at: used_channels_by_place(harness, counts), counts }
  var bundles = List<Bundle>(), taken = Set<ChannelId>()
  for place, channels in traffic.channels_at {
    for channel in channels {
      if taken.has(channel) or traffic.onward(harness, place, channel) is not none { continue }
      bundle = traffic.follow(harness, place, channel)
      taken.extend(bundle.channels)
      bundles.push(bundle)
    }
  }

  bundles
}

fn used_channels_by_place(harness: Harness, counts: [Int]) -> List<List<ChannelId>> {
  var by_place: List<List<ChannelId>> = List.filled(harness.airframe.places.size, [])
  for id, channel in harness.airframe.channels {
    if counts[id] == 0 { continue }
    by_place[channel.from].push(id)
    by_place[channel.to].push(id)
  }

  by_place
}

pub fn Bundle.length(self, harness: Harness) -> Int {
  @channels.sum(id => Int(harness.airframe.channels[id].length))
}

// A harness keeps noisy and sensitive wires apart, so at most one of the two is ever found.
pub fn Bundle.load(self, harness: Harness) -> Load {
  if harness.carries(@channels[0], :noisy) { return :noisy }
  if harness.carries(@channels[0], :sensitive) { :sensitive } else { :plain }
}
