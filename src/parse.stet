// Reads a design from its text, which has one statement on each line. README.md has the format.
import shlex
import ./design {
  Airframe, Allowance, Cable, Channel, ChannelId, Color, Connector, Design, Gauge, HandRoute,
  Length, Margins, Percent, Place, PlaceId, Route, Side, Terminal, Wire, max_length,
}
import ./sizes { Diameter, read_size }

pub data Mistake { line: Int, message: Text }

// The design so far. A name has to be declared before it's used.
type Reader {
  line: Int = 0,
  title: Text = "Wiring harness",
  margins: Margins = Margins {},
  settings_seen: Set<Text> = Set(),
  airframe: Airframe = Airframe {},
  place_ids: Map<Text, PlaceId> = Map(),
  pin_numbers: Map<(PlaceId, Text), Size> = Map(),
  channel_ids: Map<Text, ChannelId> = Map(),
  gauge_diameters: Map<Gauge, Diameter> = Map(),
  wires: List<Wire> = [],
  wire_numbers: Map<Text, Size> = Map(),
  wire_lines: List<Int> = [],
  // The line that twists each wire, for those that are twisted.
  twist_lines: Map<Size, Int> = Map(),
}

pub fn parse(text: Str) -> Design {
  var reader = Reader {}
  for index, line in text.trim_prefix("\u{feff}").lines() {
    reader.line = index + 1
    reader.read_line(line)
  }

  reader.size_wires()
  cables = reader.cables()
  Design { title: reader.title, airframe: reader.airframe, cables, margins: reader.margins }
}

fn Reader.mistake(self, message: Str) -> Mistake { Mistake { line: @line, message } }

fn Reader.read_line(edit self, line: Str) {
  // Some editors begin a new line there, and others don't, so either reading could be wrong.
  if line.trim_end().has('\r') {
    fail @mistake("there's a carriage return in the middle of the line")
  }

  words = shlex.split(line, skip_comments: true)
    else fail @mistake("a quote is never closed, or the line ends in \\")
  for word in words {
    if word.is_blank() { fail @mistake("there's nothing between two quotes") }
    if not word.chars.all(c => fits_in_svg(c)) { fail @mistake("there's a control character") }
  }

  keyword = words.first() else return
  if has_number_as_comment(line, words) {
    fail @mistake(
      "`#` and a digit would begin a comment: "
        + "write a gauge as `22awg`, use quotes, or put a space after the `#`"
    )
  }

  rest = words[1..]
  match keyword {
    "title" => @title = @setting(keyword, rest)
    "allowance" => @margins.allowance = @allowance(@setting(keyword, rest))
    "slack" => @margins.slack = @percent(@setting(keyword, rest))
    "twist-slack" => @margins.twist_slack = @percent(@setting(keyword, rest))
    "diameter" => @read_diameter(rest)
    "connector" => @read_connector(rest)
    "junction" => @read_junctions(rest)
    "channel" => @read_channel(rest)
    "wire" => @read_wire(rest)
    "twist" => @read_twist(rest)
    "apart" => @read_apart(rest)
    "route" => @read_route(rest)
    else => fail @mistake("`{keyword}` isn't a statement")
  }
}

// Whether a comment after the line's words begins with `#` and a digit. Only shlex knows what's
// quoted, so this disguises each such `#`, and sees whether the line then goes on past its words.
fn has_number_as_comment(line: Str, words: [Text]) -> Bool {
  var disguised = copy line
  for digit in 0..=9 { disguised = disguised.replace("#{digit}", "_{digit}") }
  disguised != line and shlex.split(disguised, skip_comments: true)?.size != words.size
}

// XML has no way to write most of these, even with an escape.
fn fits_in_svg(c: Char) -> Bool { Int(c) is not (0..=0x1f | 0x7f..=0x9f | 0xfffe | 0xffff) }

// Returns the value of a statement that may appear only once.
fn Reader.setting(edit self, keyword: Str, words: [Text]) -> Text {
  [value] = words else fail @mistake("`{keyword}` takes one value, in quotes if it has spaces")
  if @settings_seen.has(keyword) { fail @mistake("`{keyword}` is given twice") }
  @settings_seen.add(keyword)
  value
}

fn number_with_unit(word: Str, unit: Str) -> Int? { (word.strip_suffix(unit) else word).to_int() }

fn Reader.allowance(self, word: Str) -> Allowance {
  if number_with_unit(word, "mm") is some(n) and Allowance.of(n) is some(length) { return length }
  fail @mistake("`{word}` isn't a whole number of millimeters from 0 to {max_length}")
}

fn Reader.length(self, word: Str) -> Length {
  if number_with_unit(word, "mm") is some(n) and Length.of(n) is some(length) { return length }
  fail @mistake("`{word}` isn't a whole number of millimeters from 1 to {max_length}")
}

fn Reader.percent(self, word: Str) -> Percent {
  if number_with_unit(word, "%") is some(n) and Percent.of(n) is some(percent) { return percent }
  fail @mistake("`{word}` isn't a whole percentage from 0 to 100")
}

fn Reader.millimeters(self, word: Str) -> Diameter {
  read_size(word.trim_suffix("mm"))
    else fail @mistake("`{word}` isn't from 0.01 to 1000 millimeters, with at most two decimals")
}

fn Reader.read_diameter(edit self, words: [Text]) {
  [name, size] = words else fail @mistake("expected: diameter GAUGE SIZE")
  gauge = gauge_of(name.lower_ascii()) else fail @mistake("`{name}` isn't 0awg to 50awg")
  if @gauge_diameters.has(gauge) { fail @mistake("`{name}` already has a diameter") }
  @gauge_diameters[gauge] = @millimeters(size)
}

fn Reader.add_place(edit self, take place: Place) {
  if @place_ids.has(place.name) { fail @mistake("`{place.name}` is already a place") }
  @place_ids[place.name] = @airframe.places.size
  @airframe.places.push(place)
}

fn Reader.read_connector(edit self, words: [Text]) {
  (label, first_pin) = match words {
    [_, "pins", _, ..] => ("", 2)
    [_, text, "pins", _, ..] => (text[..], 3)
    else => fail @mistake("expected: connector NAME [LABEL] pins PIN...")
  }

  name = words[0]
  if name.contains(".") { fail @mistake("a connector's name can't have a dot") }
  place = @airframe.places.size
  pins = words[first_pin..]
  @add_place(Place { name, connector: Connector { label, pins } })
  for number, pin in pins {
    if @pin_numbers.has((place, pin)) { fail @mistake("`{name}` has two pins named `{pin}`") }
    @pin_numbers[(place, pin)] = number
  }
}

fn Reader.read_junctions(edit self, names: [Text]) {
  if names.is_empty() { fail @mistake("expected: junction NAME...") }
  for name in names { @add_place(Place { name }) }
}

fn Reader.place(self, name: Str) -> PlaceId {
  @place_ids.get(name) else fail @mistake("no connector or junction above is named `{name}`")
}

fn Reader.read_channel(edit self, words: [Text]) {
  usage = "expected: channel NAME PLACE PLACE LENGTH [bore SIZE]"
  [name, from, to, length, ..] = words else fail @mistake(usage)
  bore: Diameter? = match words[4..] {
    [] => none
    ["bore", size] => @millimeters(size)
    else => fail @mistake(usage)
  }

  if @channel_ids.has(name) { fail @mistake("`{name}` is already a channel") }
  channel = Channel { name, from: @place(from), to: @place(to), length: @length(length), bore }
  if channel.from == channel.to { fail @mistake("a channel has to join two different places") }
  @channel_ids[name] = @airframe.channels.size
  @airframe.channels.push(channel)
}

fn Reader.terminal(self, word: Str) -> Terminal {
  (name, some(pin_name)) = word.cut('.') else fail @mistake("`{word}` isn't CONNECTOR.PIN")
  place = @place(name)
  pin = @pin_numbers.get((place, pin_name)) else fail @mistake("`{name}` has no pin `{pin_name}`")
  Terminal { place, pin }
}

fn Reader.read_wire(edit self, words: [Text]) {
  [name, from, to, ..] =
    words else fail @mistake("expected: wire NAME CONNECTOR.PIN CONNECTOR.PIN [DETAIL...]")
  if name == "from" {
    fail @mistake("a wire can't be named `from`, since `apart` uses that word")
  }

  if @wire_numbers.has(name) { fail @mistake("`{name}` is already a wire") }

  var wire = Wire { name, from: @terminal(from), to: @terminal(to) }
  if wire.from == wire.to { fail @mistake("a wire has to join two different pins") }
  for word in words[3..] { @read_detail(edit wire, word) }

  @wire_numbers[name] = @wires.size
  @wires.push(wire)
  @wire_lines.push(@line)
}

fn Reader.read_detail(self, edit wire: Wire, word: Str) {
  detail = word.lower_ascii()
  if detail is "noisy" | "sensitive" {
    if not wire.sides.is_empty() { fail @mistake("say `noisy` or `sensitive` only once") }
    wire.sides.push(if detail == "noisy" { :noisy } else { :sensitive })
  } else if Color.from_name(detail) is some(color) {
    if wire.color is not none { fail @mistake("a wire has only one color") }
    wire.color = color
  } else if gauge_of(detail) is some(gauge) {
    if wire.gauge is not none { fail @mistake("a wire has only one gauge") }
    wire.gauge = gauge
  } else if detail.ends_with("mm") {
    if wire.diameter is not none { fail @mistake("a wire has only one diameter") }
    wire.diameter = @millimeters(detail)
  } else {
    colors = Color.all.map(color => color.name).join(", ")
    fail @mistake(
      "`{word}` isn't noisy, sensitive, 0awg to 50awg, a size in mm or a color ({colors})"
    )
  }
}

fn gauge_of(word: Str) -> Gauge? {
  digits = try word.strip_suffix("awg")

  // 00 AWG is thicker than 0 AWG, so it mustn't be read as that.
  if digits.starts_with("00") { return none }
  Gauge.of(try digits.parse_digits(10))
}

fn Reader.wire_number(self, name: Str) -> Size {
  @wire_numbers.get(name) else fail @mistake("no wire above is named `{name}`")
}

fn Reader.read_twist(edit self, names: [Text]) {
  // This line twists every wire that it names, and undoes no earlier twist.
  claim if succeeds {
    every name in names {
      @wire_numbers.get(name) is some(number) and @twist_lines.get(number) == @line
    }
  }

  claim every number, line in old @twist_lines { @twist_lines.get(number) == line }

  if names.size < 2 { fail @mistake("expected: twist WIRE WIRE...") }
  for name in names {
    number = @wire_number(name)
    if @twist_lines.has(number) { fail @mistake("`{name}` is already twisted") }
    @twist_lines[number] = @line
  }
}

fn Reader.read_apart(edit self, words: [Text]) {
  // Every wire that the line names is put on its own side of `from`.
  claim if succeeds {
    words.find_where(word => word == "from") is some(middle) and every at, name in words {
      if at != middle {
        @is_on(name, if at < middle { :before_from(@line) } else { :after_from(@line) })
      }
    }
  }

  // No wire loses a side that it had.
  claim @wires.size == (old @wires).size
  claim every at, wire in old @wires {
    every side in wire.sides { @wires[at].sides.has(side) }
  }

  usage = "expected: apart WIRE... from WIRE..."
  split = words.find_where(word => word == "from") else fail @mistake(usage)
  if split == 0 or split == words.size - 1 { fail @mistake(usage) }
  for at, name in words {
    if at == split { continue }
    side: Side = if at < split { :before_from(@line) } else { :after_from(@line) }
    number = @wire_number(name)
    if @wires[number].sides.has(side.opposite()) {
      fail @mistake("`{name}` can't be kept apart from itself")
    }

    @wires[number].sides.push_unique(side)
  }
}

spec fn Reader.is_on(self, name: Text, side: Side) -> Bool {
  @wire_numbers.get(name) is some(number)
    and @wires.get(number) is some(wire)
    and wire.sides.has(side)
}

fn Reader.channel(self, name: Str) -> ChannelId {
  claim if succeeds { @channel_ids.get(name) == result }

  @channel_ids.get(name) else fail @mistake("no channel above is named `{name}`")
}

fn Reader.read_route(edit self, words: [Text]) {
  // Every wire that the line names is given just the channels that it names.
  claim if succeeds {
    words[1..].find_where(word => word == "via") is some(last_wire)
      and every name in words[..last_wire + 1] { @is_sent(name, @ids_of(words[last_wire + 2..])) }
  }

  // No wire loses a route that it had, or has it changed.
  claim @wires.size == (old @wires).size
  claim every at, wire in old @wires {
    if wire.by_hand is not none { @wires[at].by_hand == wire.by_hand }
  }

  usage = "expected: route WIRE... via CHANNEL..."
  if words.is_empty() { fail @mistake(usage) }

  // The first word is a wire's name, even if it's `via`.
  split = 1 + (words[1..].find_where(word => word == "via") else fail @mistake(usage))
  if split == words.size - 1 { fail @mistake(usage) }
  channels = words[split + 1..].map(name => @channel(name))
  prove channels == @ids_of(words[split + 1..])
  for done, name in words[..split] {
    invariant every each in words[..done] { @is_sent(each, channels) }

    number = @wire_number(name)
    if @wires[number].by_hand is not none { fail @mistake("`{name}` already has a route") }
    @wires[number].by_hand = HandRoute { route: @follow(@wires[number], channels), line: @line }
  }
}

spec fn Reader.ids_of(self, channel_names: [Text]) -> [ChannelId] {
  channel_names.map(name => @channel_ids.get(name) else 0)
}

spec fn Reader.is_sent(self, name: Text, ids: [ChannelId]) -> Bool {
  @wire_numbers.get(name) is some(number)
    and @wires.get(number)?.by_hand is some(given)
    and (given.route.channels == ids or given.route.channels == ids.reversed())
}

// Follows the channels from whichever of the wire's connectors the first one reaches.
fn Reader.follow(self, wire: Wire, channels: [ChannelId]) -> Route {
  claim if succeeds {
    result.channels == channels or result.channels == channels.reversed()
  }

  var start = wire.from.place, goal = wire.to.place
  if start == goal { fail @bad_route(wire, "it's a jumper, and uses no channel") }
  first = @airframe.channels[channels[0]]
  if not first.reaches(start) { swap(edit start, edit goal) }
  if not first.reaches(start) {
    fail @bad_route(wire, "`{first.name}` reaches neither of its connectors")
  }

  var places: List<PlaceId> = [start], seen = Set.of([start]), here = start
  for id in channels {
    channel = @airframe.channels[id]
    place = @airframe.places[here]
    if not channel.reaches(here) {
      fail @bad_route(wire, "`{channel.name}` doesn't go on from `{place.name}`")
    }

    if here != start and not place.is_junction() {
      fail @bad_route(wire, "it passes through the connector `{place.name}`")
    }

    here = channel.other_end(here)
    if seen.has(here) {
      fail @bad_route(wire, "it reaches `{@place_name(here)}` twice")
    }

    seen.add(here)
    places.push(here)
  }

  if here != goal {
    fail @bad_route(wire, "it ends at `{@place_name(here)}`, and not at `{@place_name(goal)}`")
  }

  if start < goal {
    Route { places, channels }
  } else {
    Route { places: places.reversed(), channels: channels.reversed() }
  }
}

fn Reader.place_name(self, place: PlaceId) -> Str { @airframe.places[place].name }

fn Reader.bad_route(self, wire: Wire, why: Str) -> Mistake {
  @mistake("`{wire.name}` can't take this route: {why}")
}

// This comes after the last line, since a `diameter` line or a bore may stand anywhere.
fn Reader.size_wires(edit self) {
  has_bores = @airframe.has_bores()
  for number, edit wire in @wires {
    if wire.diameter is none and wire.gauge is some(gauge) {
      wire.diameter = @gauge_diameters.get(gauge)
    }

    if has_bores and wire.diameter is none and wire.from.place != wire.to.place {
      message = "`{wire.name}` needs a diameter, since a channel has a bore"
      fail Mistake { line: @wire_lines[number], message }
    }
  }
}

// Groups the wires into cables, in the order of each cable's first wire.
fn Reader.cables(self) -> List<Cable> {
  // No wire is dropped, or listed twice.
  claim result.sum(cable => cable.wires.size) == @wires.size
  claim every wire in @wires {
    any cable in result { cable.wires.has(wire) }
  }

  // Wires that one line twists are in one cable, and so can have only one route.
  claim every a, one in @wires {
    every b, other in @wires {
      if @twist_lines.get(a) is some(line) and @twist_lines.get(b) == line {
        any cable in result { cable.wires.has(one) and cable.wires.has(other) }
      }
    }
  }

  var groups = List<List<Wire>>(), group_of_line = Map<Int, Size>()
  spec var homes: List<Int> = []
  for number, wire in @wires {
    invariant homes.size == number and groups.sum(wires => wires.size) == number
    invariant every done, home in homes {
      0 <= home < groups.size
        and groups[home].has(@wires[done])
        and if @twist_lines.get(done) is some(line) { group_of_line.get(line) == home }
    }

    var group: Size = groups.size
    if @twist_lines.get(number) is some(line) { group = group_of_line.get_or_insert(line, group) }
    if group == groups.size { groups.push([]) }
    groups[group].push(wire)
    spec homes = homes + [group]
  }

  groups.map(wires => Cable.new(wires))
}
