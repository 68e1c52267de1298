import random
import ./sketch { Scale, random_sketch }

const two_plugs = """
  connector A "Flight controller" pins 1 2 3.3V
  connector B pins 1 2 3
  junction hub

  """

test "reads every kind of statement" {
  design = parse(
    two_plugs + """
      title "Bob's quad"  # a comment
      allowance 15mm
      slack 2%
      twist-slack 8
      channel left A hub 120mm
      wire one A.1 B.1 Red 22AWG noisy
      wire two A.2 B.2
      wire three A.3.3V B.3 sensitive
      twist three one
      apart one two from three
      """
  )

  expect design.title == "Bob's quad"
  expect design.margins == Margins { allowance: 15, slack: 2, twist_slack: 8 }
  expect design.airframe.places.map(place => place.is_junction()) == [false, false, true]
  expect design.airframe.places[0].connector?.label == "Flight controller"
  expect design.airframe.channels == [Channel { name: "left", from: 0, to: 2, length: 120 }]
  expect design.cables.map(cable => cable.wires.map(wire => wire.name).join(" "))
    == ["one three", "two"]

  [one, three] = design.cables[0].wires else panic("that's a pair")
  expect one.color == :red and one.gauge == 22 and one.sides == [:noisy, :before_from(13)]
  expect three.sides == [:sensitive, :after_from(13)]
  expect design.airframe.terminal_name(three.from) == "A.3.3V"
}

test "a byte-order mark, CR LF and an empty file are fine" {
  expect parse("\u{feff}junction a\r\njunction b\r\n").airframe.places.size == 2
  expect parse("").cables.is_empty()
}

fn complaint(lines: Str) -> Text {
  _ = parse(two_plugs + "wire a A.1 B.1\nwire b A.2 B.2\n" + lines) catch mistake {
    return "{mistake.line}: {mistake.message}"
  }

  "accepted"
}

test "a mistake is reported with its line" {
  expect complaint("\nwier c") == "7: `wier` isn't a statement"
  expect complaint("title \"open") == "6: a quote is never closed, or the line ends in \\"
  expect complaint("title a\ntitle b") == "7: `title` is given twice"
  expect complaint("junction \"\"") == "6: there's nothing between two quotes"
  expect complaint("junction a\u{1}") == "6: there's a control character"
  expect complaint("slack 101") == "6: `101` isn't a whole percentage from 0 to 100"
  expect complaint("allowance -1").contains("from 0 to 1000000")
}

test "mistakes in the airframe" {
  expect complaint("junction A") == "6: `A` is already a place"
  expect complaint("connector C pins").contains("expected: connector")
  expect complaint("connector C.1 pins 1") == "6: a connector's name can't have a dot"
  expect complaint("connector C pins 1 1") == "6: `C` has two pins named `1`"
  expect complaint("channel c A nose 5") == "6: no connector or junction above is named `nose`"
  expect complaint("channel c A A 5") == "6: a channel has to join two different places"
  expect complaint("channel c A B 5\nchannel c A B 6") == "7: `c` is already a channel"
  expect complaint("channel c A B {each("0", "-5", "1.5", "1000001", "99999999999999999999")}")
    .contains("from 1 to 1000000")
}

test "mistakes in the wires" {
  expect complaint("wire a A.1 B.2") == "6: `a` is already a wire"
  expect complaint("wire from A.1 B.2").contains("can't be named")
  expect complaint("wire c A B.1") == "6: `A` isn't CONNECTOR.PIN"
  expect complaint("wire c hub.1 B.1") == "6: `hub` has no pin `1`"
  expect complaint("wire c A.1 A.1") == "6: a wire has to join two different pins"
  expect complaint("wire c A.1 B.1 noisy sensitive") == "6: say `noisy` or `sensitive` only once"
  expect complaint("wire c A.1 B.1 red blue") == "6: a wire has only one color"
  expect complaint("wire c A.1 B.1 1awg 2awg") == "6: a wire has only one gauge"
  expect complaint("wire c A.1 B.1 {each("nosy", "00awg", "51awg")}").contains("isn't noisy")
  expect complaint("twist a") == "6: expected: twist WIRE WIRE..."
  expect complaint("twist a a") == "6: `a` is already twisted"
  expect complaint("apart a from c") == "6: no wire above is named `c`"
  expect complaint("apart a b from a") == "6: `a` can't be kept apart from itself"
  expect complaint(each("apart a b", "apart from a", "apart a from")).contains("expected: apart")
}

test "a wire has its own diameter, or else its gauge's, wherever that's given" {
  design = parse(
    two_plugs + """
      diameter 22AWG 1.7
      wire early A.1 B.1 22awg
      wire late A.1 B.1 28awg
      wire own A.1 B.1 1.13mm 22awg
      wire unlisted A.1 B.1 30awg
      wire bare A.1 B.1
      diameter 28awg 0.8mm
      """
  )
  expect design.cables.map(cable => cable.diameter) == [170, 80, 113, none, none]
}

test "a twist has the diameter of its wires together, unless one has none" {
  pair = two_plugs + "wire a A.1 B.1 1.2mm\nwire b A.2 B.2 1mm\nwire c A.1 B.3\n"
  expect parse(pair + "twist a b").cables[0].diameter == 220
  expect parse(pair + "twist a b c").cables[0].diameter is none
}

test "mistakes in diameters" {
  expect complaint(each("diameter 22awg", "diameter 22awg 1 2"))
    == "6: expected: diameter GAUGE SIZE"
  expect complaint("diameter 22 1.7") == "6: `22` isn't 0awg to 50awg"
  expect complaint("diameter 22awg 1\ndiameter 22AWG 1") == "7: `22AWG` already has a diameter"
  expect complaint("wire c A.1 B.1 1mm 1mm") == "6: a wire has only one diameter"
  expect complaint("wire c A.1 B.1 1.13").contains("isn't noisy")

  size = each("0mm", "1000.01mm", "1.135mm", "mm", "1mmmm")
  expect complaint(each("diameter 22awg ", "wire c A.1 B.1 ") + size)
    == "6: `{size}` isn't from 0.01 to 1000 millimeters, with at most two decimals"
}

test "a channel may have a bore" {
  design = parse(two_plugs + "channel a A B 9 bore 4.5\nchannel b A B 9 bore 3mm\nchannel c A B 9")
  expect design.airframe.channels.map(channel => channel.bore) == [450, 300, none]
  expect complaint("channel c A B 9 {each("bore", "4.5", "bore 4 5", "hole 4")}")
    == "6: expected: channel NAME PLACE PLACE LENGTH [bore SIZE]"
  expect complaint("channel c A B 9 bore 0").contains("from 0.01 to 1000")
}

test "with a bore anywhere, the first wire that has no diameter is a mistake, unless it's a jumper" {
  text = two_plugs + """
    wire jumper A.1 A.2
    wire sized A.1 B.1 22awg
    wire bare A.1 B.1 28awg
    wire later A.1 B.1 28awg
    twist sized later
    diameter 22awg 1.7
    channel unused A hub 9 bore 6

    """
  expect parse(text) fails Mistake {
    line: 6,
    message: "`bare` needs a diameter, since a channel has a bore",
  }

  expect parse(text + "diameter 28awg 1") succeeds
  expect parse(text + "diamter 28awg 1") fails Mistake { line: 11, .. }
}

// These are lines 6 to 14, after the wires a and b.
const channels = """
  connector C pins 1
  junction side
  channel left A hub 10
  channel right B hub 10
  channel direct A B 10
  channel out hub side 10
  channel back side hub 10
  channel ac A C 10
  channel cb C B 10

  """

test "a route is the same from either end, whichever way its wire is written" {
  design = parse(
    two_plugs + channels + """
      wire a {each("A.1 B.1", "B.1 A.1")}
      wire b A.2 B.2
      route a via {each("left right", "right left")}
      """
  )
  expect design.cables.map(cable => cable.wires[0].by_hand)
    == [HandRoute { route: Route { places: [0, 2, 1], channels: [0, 1] }, line: 15 }, none]
}

test "a wire or a channel can be called `via`" {
  text = two_plugs + "channel via A B 10\nwire via A.1 B.1\nwire p A.2 B.2\nwire q A.1 B.2\n"
  design = parse(text + each("route via p via via", "route p via via\nroute via via via"))
  expect design.cables.map(cable => cable.wires[0].by_hand is not none) == [true, true, false]
  expect parse(text + "route p via via via") fails Mistake { line: 8, .. }
}

test "mistakes in a `route` line" {
  expect complaint(channels + "route {each("", "a", "a direct", "via direct", "a via", "via")}")
    == "15: expected: route WIRE... via CHANNEL..."
  expect complaint(channels + "route a c via direct\nwire c A.1 B.1")
    == "15: no wire above is named `c`"
  expect complaint(channels + "route a via late\nchannel late A B 5")
    == "15: no channel above is named `late`"
  expect complaint(channels + "route a b a via direct") == "15: `a` already has a route"
  expect complaint(channels + "route a b via direct\nroute b via {each("direct", "left right")}")
    == "16: `b` already has a route"
}

test "channels that aren't a wire's whole way are a mistake, which names the wire" {
  (line, wire, why) = each(
    ("a via out left", "a", "`out` reaches neither of its connectors"),
    ("a via left cb", "a", "`cb` doesn't go on from `hub`"),
    ("a via left", "a", "it ends at `hub`, and not at `B`"),
    ("a via cb", "a", "it ends at `C`, and not at `A`"),
    ("a via ac cb", "a", "it passes through the connector `C`"),
    ("a via direct right", "a", "it passes through the connector `B`"),
    ("a via left left direct", "a", "it reaches `A` twice"),
    ("a via left out back right", "a", "it reaches `hub` twice"),
    ("a c b via left right", "c", "it ends at `B`, and not at `C`"),
    ("jumper via left left", "jumper", "it's a jumper, and uses no channel"),
  )
  expect complaint(channels + "wire c A.1 C.1\nwire jumper A.1 A.2\nroute {line}")
    == "17: `{wire}` can't take this route: {why}"
}

test "a carriage return doesn't hide the next statement in a comment" {
  expect complaint("# keep the gyro clean\rapart a from b")
    == "6: there's a carriage return in the middle of the line"
}

test "however its lines end, a design means the same, or is refused for a lone CR" (seed: Int) {
  var rng = random.new(seed), text = ""
  plain = random_sketch(seed, Scale { connectors: 3, junctions: 2, links: 3, leads: 4 }).text()
  var first_lone_cr: Int? = none
  for index, line in plain.lines() {
    // A CR is only alone if a line comes after it.
    is_lone_cr = index + 1 < plain.lines().size and rng.chance(0.05)
    if is_lone_cr { first_lone_cr = first_lone_cr else index + 1 }
    text.add(line + ["", " # a note"][rng.below(2)])
    text.add(if is_lone_cr { "\r" } else { ["\n", "\r\n", "\r\r\n"][rng.below(3)] })
  }

  design = parse(text) catch mistake {
    expect mistake.line == first_lone_cr
    return
  }

  expect design == parse(plain)
}

test "after any statement, a comment is refused if it could be a number, and otherwise ignored" (
  seed: Int,
) {
  var rng = random.new(seed)
  sketch = random_sketch(seed, Scale { connectors: 3, junctions: 2, links: 5, leads: 4 })
  statements = sketch.with_routes(seed).text() + """
    title "arm #1"
    diameter 22awg 1.7
    junction '#2' \\#3 j#4 j\\ #5 $'\\' #6'
    """
  plain = parse(statements)
  tails: List<Text> = ["", "2 sensitive", "'s", " \\", " # 22", " see #22"]
  for index in 0..statements.lines().size {
    comment = "{rng.below(10)}{tails[rng.below(tails.size)]}"
    for (opening, is_number) in [
      (" #", true),
      ("\t#", true),
      (" # ", false),
      (" ##", false),
      (" #x", false),
    ] {
      var lines = statements.lines().map(line => copy line)
      lines[index].add(opening + comment)
      design = parse(lines.join("\n")) catch mistake {
        expect is_number and mistake.line == index + 1 and mistake.message.contains("`22awg`")
        continue
      }

      expect not is_number and design == plain
    }
  }
}

test "a number may begin a line that's only a comment, be quoted, or come later in a comment" {
  design = parse("""
      #1 arm
    #22
    connector FC pins "#22"
    connector ESC pins S # 22
    connector LED pins DIN # see #22
    channel stack FC ESC 25 #short
    channel arm ESC LED 120 #
    """)
  expect design.airframe.places.filter_map(place => place.connector?.pins.join(" "))
    == ["#22", "S", "DIN"]
}

test "a comment such as `#22` is the mistake, and not the lack of the words that it hides" {
  expect complaint("connector C pins #1 #2").starts_with("6: `#` and a digit")
}
