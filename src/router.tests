import ./design { Route }
import ./parse { parse }
import ./samples { crowding, frame, like_wires, outcome, plugs, shortcut }
import ./sizes { size_text }

test "a wire takes the shortest way, and a jumper needs none" {
  expect outcome(frame + "channel far A B 201\nwire w A.1 B.1") == "w=a+b"
  expect outcome(frame + "channel near A B 199\nwire w A.1 B.1") == "w=near"
  expect outcome(frame + "wire w C.1 C.2") == "w="
}

test "a wire doesn't pass through another connector" {
  by_way_of_b = frame + "channel c B C 10\nwire w A.1 C.1\n"
  expect outcome(by_way_of_b) == "w:through_connector"
  expect outcome(frame + "wire w A.1 C.1") == "w:no_channels"
  expect outcome(by_way_of_b + "wire x A.2 B.2\ntwist w x")
    == "w:twisted_elsewhere x:twisted_elsewhere"
}

test "incompatible wires take different channels, or one is loose" {
  wires = each(
    "wire x A.1 B.1 noisy\nwire y A.2 B.2 sensitive\n",
    "wire x A.1 B.1\nwire y A.2 B.2\napart x from y\n",
  )
  expect outcome(frame + wires + "channel far A B 500") is "x=a+b y=far" | "x=far y=a+b"
  expect outcome(frame + wires) is "x=a+b y:blocked" | "x:blocked y=a+b"
}

test "a twisted pair detours together, even if its wires are written in opposite directions" {
  expect outcome(
    frame + """
      channel far A B 500
      wire m1 A.3 B.3 noisy
      wire m2 A.3 B.3 noisy
      wire m3 A.3 B.3 noisy
      wire tx A.1 B.1
      wire rx B.2 A.2 sensitive
      twist tx rx
      """
  ) == "m1=a+b m2=a+b m3=a+b tx=far rx=far"
}

test "a motor's three leads detour together, even if only the last has to" {
  expect outcome(
    frame + """
      channel far A B 500
      channel c C hub 5
      wire u A.1 B.1
      wire gyro A.1 C.1
      wire v B.2 A.2
      wire w A.3 B.3
      twist u v w
      apart gyro from w
      """
  ) == "u=far v=far w=far gyro=a+c"
}

test "a twist counts for all its wires, when it and others can't both be routed" {
  twist = "wire u A.1 B.1 noisy\nwire v A.2 B.2 noisy\nwire w A.3 B.3 noisy\ntwist u v w\n"
  two = "wire x A.1 B.2 sensitive\nwire y A.2 B.1 sensitive\n"
  expect outcome(frame + two + twist) == "x:blocked y:blocked u=a+b v=a+b w=a+b"

  four = two + "wire p A.1 B.3 sensitive\nwire q A.3 B.1 sensitive\n"
  expect outcome(frame + twist + four) == "u:blocked v:blocked w:blocked x=a+b y=a+b p=a+b q=a+b"
}

test "an `apart` line parts its two groups, and not the wires within a group" {
  expect outcome(
    frame + """
      channel far A B 500
      wire m1 A.1 B.1
      wire m2 A.2 B.2
      wire m3 A.3 B.3
      wire scl A.1 B.2
      wire sda A.2 B.1
      wire lamp A.3 B.1
      apart m1 m2 m3 from scl sda
      """
  ) == "m1=a+b m2=a+b m3=a+b scl=far sda=far lamp=a+b"
}

test "a twist that can't be made is loose" {
  expect outcome(frame + "channel c C hub 5\nwire x A.1 B.1\nwire y A.2 C.2\ntwist x y")
    == "x:twisted_elsewhere y:twisted_elsewhere"
  expect outcome(frame + "wire x A.1 B.1 noisy\nwire y A.2 B.2 sensitive\ntwist x y")
    == "x:twisted_with_incompatible y:twisted_with_incompatible"
}

test "a wire gives up its shortcut so that another can be routed" {
  expect outcome(shortcut) == "motor=a+b gyro=c+narrow+d"
}

test "a search that's cut short says so" {
  routing = route(parse(shortcut), step_limit: 0)
  expect not routing.has_fewest_loose and routing.harness.laid[1].placement == :loose(:blocked)
}

// Copies of `shortcut`, which each have one conflict that a detour resolves.
fn shortcuts(count: Int) -> Text {
  var text = ""
  for n in 0..count {
    for name in ["A", "B", "C", "D"] { text.add("connector {name}{n} pins 1\n") }
    text.add("""
      junction hub{n} side{n}
      channel a{n} A{n} hub{n} 100
      channel b{n} hub{n} B{n} 100
      channel c{n} C{n} side{n} 10
      channel d{n} D{n} hub{n} 10
      channel narrow{n} side{n} hub{n} 10
      channel cut{n} A{n} side{n} 10
      wire motor{n} A{n}.1 B{n}.1 noisy
      wire gyro{n} C{n}.1 D{n}.1 sensitive

      """)
  }

  text
}

// A long way around between each pair of connectors. They all share one channel, so they make the
// design one part, which has to be searched as a whole.
fn common_detour(from: Str, to: Str, count: Int) -> Text {
  var text = "junction left right\nchannel common left right 1000\n"
  for n in 0..count {
    text.add("channel left{n} {from}{n} left 1000\nchannel right{n} right {to}{n} 1000\n")
  }

  text
}

test "a search that ends with nothing blocked is sure, even if it ran out of steps on the way" {
  // Every wire can be routed, and only the larger limits are enough to find out how.
  design = parse(shortcuts(20) + common_detour("A", "B", 20))
  var outcomes = Set<Bool>()
  for step_limit in 0..20_000 by 500 {
    routing = route(design, step_limit)
    is_whole = routing.harness.laid.all(laid => laid.placement is :routed(_))
    expect routing.has_fewest_loose == is_whole
    outcomes.add(is_whole)
  }

  expect outcomes.size == 2
}

test "one hopeless conflict after many easy ones doesn't use up the search" {
  var text = ""
  for arm in 0..=30 {
    text.add("connector E{arm} pins 1 2\nconnector M{arm} pins 1 2\n")
    if arm < 30 {
      text.add("channel in{arm} E{arm} M{arm} 100\nchannel out{arm} E{arm} M{arm} 120\n")
    }

    text.add(
      "wire phase{arm} E{arm}.1 M{arm}.1 noisy\nwire hall{arm} E{arm}.2 M{arm}.2 sensitive\n"
    )
  }

  routing = route(parse(text + common_detour("E", "M", 31)), step_limit: 200_000)
  expect routing.has_fewest_loose
  expect routing.harness.laid.count(laid => laid.placement is :loose(_)) == 1
}

test "a thousand easy conflicts around one hub are all resolved" {
  spokes = List.filled_by(1000, n => "channel spoke{n} hub{n} core 200\n").join("")
  routing = route(parse(shortcuts(1000) + "junction core\n" + spokes))
  expect routing.harness.laid.count(laid => laid.placement is :loose(_)) == 0
}

test "sixteen arms that each have one channel for two incompatible wires don't stump the search" {
  var text = ""
  for arm in 0..16 {
    text.add("""
      connector E{arm} pins 1 2
      connector M{arm} pins 1 2
      channel arm{arm} E{arm} M{arm} 100
      wire phase{arm} E{arm}.1 M{arm}.1 noisy
      wire hall{arm} E{arm}.2 M{arm}.2 sensitive

      """)
  }

  routing = route(parse(text))
  expect routing.has_fewest_loose
  expect routing.harness.laid.count(laid => laid.placement is :loose(_)) == 16
}

test "a thick wire goes the long way, so that four thin ones needn't" {
  channels = "channel slot A B 30 bore 3\nchannel round A B 100\n"
  expect crowding(plugs + channels + like_wires("power", 1, "2mm") + like_wires("s", 4, "1mm"))
    == "slot 4 2.50 3.00; round 1 2.00 -"
}

test "like wires part to fit, and push an incompatible one out" {
  channels =
    "channel inside A B 100 bore 3.6\nchannel clips A B 150 bore 4\nchannel long A B 400 bore 1\n"
  wires = like_wires("sda", 1, "0.8mm sensitive") + like_wires("m", 3, "2mm noisy")
  expect crowding(plugs + channels + wires)
    == "inside 1 2.00 3.60; clips 2 4.00 4.00; long 1 0.80 1.00"
}

const keel_and_side = plugs + "channel keel A B 100 bore 5\nchannel side A B 140 bore 4\n"

test "forty like wires and two channels don't cut the search short" {
  expect crowding(keel_and_side + like_wires("w", 40, "1mm"))
    == "keel 16 5.00 5.00; side 10 3.96 4.00; no room: keel needs 6.85 mm"
}

test "twenty noisy wires and twenty sensitive ones in two channels don't cut the search short" {
  wires = like_wires("m", 20, "1mm noisy") + like_wires("s", 20, "0.9mm sensitive")
  expect crowding(keel_and_side + wires)
    == "keel 19 4.91 5.00; side 10 3.96 4.00; no room: side needs 5.60 mm; no room: keel needs 5.04 mm"
}

test "a wire that's too thick for any way leaves no doubt, however soon the search stops" {
  design = parse(
    keel_and_side
      + like_wires("w", 1, "3mm")
      + like_wires("x", 1, "2.5mm")
      + like_wires("fat", 1, "6mm")
  )
  routing = route(design, step_limit: 0)
  expect routing.has_fewest_loose
    and routing.harness.laid[2].placement
      == :loose(:no_room(Route { places: [0, 1], channels: [0] }))
}

// Forty wires from 1.39 mm down to 1 mm. The 22 thinnest take 26.95 of the 27.30 square
// millimeters that the two channels allow, and no 23 take less than 28.4.
fn unlike_wires() -> Text {
  wires = List.filled_by(40, n => "wire w{n} A.1 B.1 {size_text(139 - n)}mm\n")
  plugs + "channel keel A B 100 bore 5.1\nchannel side A B 140 bore 4.08\n" + wires.join("")
}

test "as many unlike wires are routed as fit, though there are too many mixes to try" {
  routing = route(parse(unlike_wires()), step_limit: 1_000_000)
  expect routing.harness.laid.count(laid => laid.placement is :routed(_)) == 22
  expect routing.has_fewest_loose
}

test "forty like wires from different connectors, and two channels, don't cut the search short" {
  var text = "junction A B\nchannel keel A B 100 bore 5\nchannel side A B 140 bore 4\n"
  for n in 0..40 {
    text.add("""
      connector F{n} pins 1
      connector T{n} pins 1
      channel f{n} F{n} A {10 + n}
      channel t{n} B T{n} 10
      wire w{n} F{n}.1 T{n}.1 1mm

      """)
  }

  // The wires that are left loose are the longest.
  routing = route(parse(text))
  expect routing.has_fewest_loose
  for n, laid in routing.harness.laid { expect (laid.placement is :routed(_)) == (n < 26) }
}

test "twists of thirty thousand of the thickest wires are just loose" {
  var text = unlike_wires()
  for prefix in ["x", "y"] {
    names = List.filled_by(30_000, n => "{prefix}{n}").join(" ")
    text.add(like_wires(prefix, 30_000, "1000mm") + "twist {names}\n")
  }

  routing = route(parse(text), step_limit: 1_000_000)
  expect routing.harness.laid.count(laid => laid.placement is :routed(_)) == 22
}

test "forty wires around one that was routed by hand don't cut the search short" {
  mine = like_wires("mine", 1, "2mm") + "route mine0 via keel\n"
  expect crowding(keel_and_side + like_wires("w", 40, "1mm") + mine)
    == "keel 13 5.00 5.00; side 10 3.96 4.00; no room: keel needs 7.29 mm"

  // That leaves 23.30 square millimeters. The 19 thinnest take 22.63, and the 20 thinnest 24.05.
  routing = route(parse(unlike_wires() + mine), step_limit: 1_000_000)
  expect routing.harness.laid.count(laid => laid.placement is :routed(_)) == 1 + 19
  expect routing.has_fewest_loose
}
