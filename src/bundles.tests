import ./parse { parse }
import ./router
import ./sketch { Scale, random_sketch }

test "a bundle runs on through a junction until its wires part" {
  design = parse("""
    connector A pins 1 2 3
    connector B pins 1 2
    connector C pins 1
    junction clip fork unused
    channel one clip A 10
    channel two clip fork 20
    channel spare clip unused 5
    channel b fork B 30
    channel c fork C 40
    wire x A.1 B.1
    wire y A.2 B.2
    wire z A.3 C.1 sensitive
    twist x y
    """)
  harness = router.route(design).harness
  bundles = bundles_of(harness)
  expect bundles == [
    Bundle { from: 0, to: 4, channels: [0, 1], wire_count: 3 },
    Bundle { from: 1, to: 4, channels: [3], wire_count: 2 },
    Bundle { from: 2, to: 4, channels: [4], wire_count: 1 },
  ]
  expect bundles.map(bundle => bundle.length(harness)) == [30, 30, 40]
  expect bundles.map(bundle => bundle.load(harness)) == [:sensitive, :plain, :sensitive]
}

fn wire_names_in(harness: Harness, channel: ChannelId) -> List<Text> {
  cables = harness.laid.filter(laid => laid.channels().has(channel))
  cables.flat_map(laid => laid.cable.wires.map(wire => wire.name))
}

test "each channel in use is in one bundle, and bundles end only where they have to" (seed: Int) {
  sketch = random_sketch(seed, Scale { connectors: 5, junctions: 9, links: 20, leads: 9 })
  harness = router.route(parse(sketch.text())).harness
  bundles = bundles_of(harness)
  for channel in 0..sketch.links.size {
    holders = bundles.filter(bundle => bundle.channels.has(channel))
    names = wire_names_in(harness, channel)
    expect holders.size == min(names.size, 1)
    for bundle in holders {
      expect bundle.wire_count == names.size and wire_names_in(harness, bundle.channels[0]) == names
    }
  }

  for bundle in bundles {
    var at = Int(bundle.from)
    for channel in bundle.channels {
      link = sketch.links[channel]
      expect at == link.from or at == link.to
      at = link.from + link.to - at
    }

    expect at == bundle.to and bundle.from != bundle.to
  }

  for junction in sketch.connector_count..sketch.place_count {
    meeting = bundles.count(bundle => bundle.from == junction or bundle.to == junction)
    expect meeting == 0 or meeting >= 3
  }
}
