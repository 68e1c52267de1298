import ./design { Design }
import ./parse { parse }

// A and B are joined by way of the hub, and also directly.
fn sample() -> Design {
  parse("""
    connector A pins 1 2
    connector B pins 1 2
    junction hub
    channel a A hub 100
    channel b B hub 101
    channel direct A B 500
    wire motor A.1 B.1 noisy
    wire gyro B.2 A.2 sensitive
    wire video A.1 B.2
    wire tx A.1 B.1
    wire rx B.2 A.2
    wire hum A.1 B.1 noisy
    wire hiss A.2 B.2 sensitive
    twist tx rx
    twist hum hiss
    apart video from rx
    wire mine A.1 B.1
    route mine via direct
    wire along A.1 B.1
    wire ours A.2 B.2
    twist along ours
    route ours via direct
    """)
}

const by_hub = Route { places: [0, 2, 1], channels: [0, 1] }
const direct = Route { places: [0, 1], channels: [2] }

fn along(route: Route, wire_name: Str) -> Laid {
  cables = sample().cables
  cable = cables.first_where(each => each.wires[0].name == wire_name) else panic("no such wire")
  Laid { cable, placement: :routed(route) }
}

test "a channel refuses a wire that's incompatible with one that's in it" {
  var harness = Harness.new(sample().airframe)
  expect harness.lay(along(by_hub, "motor"))
  expect not harness.lay(along(by_hub, "gyro"))
  expect harness.lay(along(direct, "gyro"))
  expect harness.lay(along(by_hub, "video"))
  expect not harness.lay(along(by_hub, "tx"))   // It's twisted with rx.
  expect not harness.lay(along(direct, "hum"))  // It's twisted with a sensitive wire.
  expect harness.laid.size == 3
}

test "a channel refuses a wire that would take it over its bore, or that has no diameter" {
  design = parse("""
    connector A pins 1 2
    connector B pins 1 2
    channel tube A B 10 bore 3
    wire a A.1 B.1 2mm
    wire b A.1 B.1 1.01mm
    wire c A.1 B.1 1mm
    """)
  route = Route { places: [0, 1], channels: [0] }
  bare = Cable.new([Wire { ..design.cables[2].wires[0], diameter: none }])
  var harness = Harness.new(design.airframe)
  expect not harness.lay(Laid { cable: bare, placement: :routed(route) })
  for cable in design.cables {
    expect harness.lay(Laid { cable, placement: :routed(route) }) == (cable.wires[0].name != "b")
  }

  expect harness.diameter_in(0) == 300
}

test "a wire that was routed by hand is refused on any other way, and so is its twist" {
  var harness = Harness.new(sample().airframe)
  name = each("mine", "along")
  expect not harness.lay(along(by_hub, name))
  expect harness.lay(along(direct, name))
}

test "a route has to be unbroken, and end at the wire's connectors" {
  var harness = Harness.new(sample().airframe)
  route = each(
    Route { places: [], channels: [] },
    Route { places: [0], channels: [] },
    Route { places: [0, 2], channels: [0] },
    Route { places: [0, 1], channels: [0] },
    Route { places: [0, 1], channels: [9] },
    Route { places: [0, 2, 1], channels: [1, 0] },
  )
  expect not harness.lay(along(route, "video"))
}

test "a route may not pass through a connector, or come back to a place" {
  design = parse("""
    connector A pins 1 2
    connector B pins 1
    connector C pins 1
    junction hub side
    channel a A hub 1
    channel b hub B 1
    channel ac A C 1
    channel cb C B 1
    channel out hub side 1
    channel back side hub 1
    wire video A.1 B.1
    wire jumper A.1 A.2
    """)
  (cable, places, channels): (Size, List<PlaceId>, List<ChannelId>) = each(
    (0, [0, 2, 1], [2, 3]),              // through C
    (0, [0, 3, 4, 3, 1], [0, 4, 4, 1]),  // out and back along one channel
    (0, [0, 3, 4, 3, 1], [0, 4, 5, 1]),  // around a loop
    (1, [0, 3, 0], [0, 0]),              // a jumper that leaves its connector
  )
  var harness = Harness.new(design.airframe)
  detour = Route { places, channels }
  expect not harness.lay(Laid { cable: design.cables[cable], placement: :routed(detour) })

  straight = Route { places: [0, 3, 1], channels: [0, 1] }
  expect harness.lay(Laid { cable: design.cables[0], placement: :routed(straight) })
}

test "a cutting length has its slack and both allowances, and a loose wire has none" {
  airframe = sample().airframe
  expect cutting_length(airframe, along(by_hub, "motor"), Margins {}) == 201 + 7 + 20
  expect cutting_length(airframe, along(direct, "tx"), Margins {}) == 500 + 40 + 20
  loose = Laid { ..along(direct, "tx"), placement: :loose(:blocked) }
  expect cutting_length(airframe, loose, Margins {}) is none
}
