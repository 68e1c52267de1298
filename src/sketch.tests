// Small random designs for tests, kept in a form that owes nothing to the program's own types.
import random

pub type Noise = plain | noisy | sensitive

// Places are numbers, and the connectors come first.
pub data Link { from: Int, to: Int, length: Int, bore: Int? = none }

pub data Lead {
  from: Int,
  to: Int,
  from_pin: Text,
  to_pin: Text,
  noise: Noise,
  diameter: Int? = none,
}

// Every connector has these.
pub const pins: List<Text> = ["a", "b", "c"]

pub data Sketch {
  connector_count: Int,
  place_count: Int,
  links: List<Link> = [],
  leads: List<Lead> = [],
  twists: List<List<Int>> = [],
  aparts: List<(List<Int>, List<Int>)> = [],
  // Each `route` line's wire and links.
  routes: List<(Int, List<Int>)> = [],
  allowance: Int,
  slack: Int,
  twist_slack: Int,
}

// Each number is the most that a sketch may have.
pub data Scale { connectors: Int, junctions: Int, links: Int, leads: Int }

// The slow model can try every routing of a sketch this small.
pub const small = Scale { connectors: 4, junctions: 3, links: 9, leads: 5 }

// More wires between fewer connectors, so that they compete for room. It's still small enough for
// the slow model, and the search is never cut short.
pub const crowded = Scale { connectors: 3, junctions: 2, links: 7, leads: 6 }

pub const medium = Scale { connectors: 5, junctions: 4, links: 13, leads: 12 }

// So few channels that many wires are loose.
pub const sparse = Scale { connectors: 6, junctions: 3, links: 7, leads: 10 }

// Fewer still, so that many connectors are joined only by way of others, or not at all.
pub const disjointed = Scale { ..sparse, links: 6 }

pub fn random_sketch(seed: Int, scale: Scale) -> Sketch {
  var rng = random.new(seed)
  connector_count = 2 + rng.below(scale.connectors - 1)
  place_count = connector_count + rng.below(scale.junctions + 1)
  var sketch = Sketch {
    connector_count,
    place_count,
    allowance: rng.below(30),
    slack: rng.below(101),
    twist_slack: rng.below(101),
  }

  for _ in 0..scale.links {
    link = Link {
      from: rng.below(place_count),
      to: rng.below(place_count),
      length: 1 + rng.below(9),
    }

    if link.from != link.to { sketch.links.push(link) }
  }

  for _ in 0..scale.leads { sketch.leads.push(random_lead(edit rng, connector_count)) }

  // A twist has two to four wires, from anywhere in the list and in any order.
  var untwisted = shuffled(edit rng, scale.leads)
  while not untwisted.is_empty() {
    size = if rng.chance(0.25) { 2 + rng.below(3) } else { 1 }
    twist = untwisted.split_off(max(untwisted.size - size, 0))
    if twist.size == 1 { continue }
    for wire in twist[1..] {
      sketch.leads[wire] = partner_for(edit rng, sketch.leads[twist[0]], sketch.leads[wire])
    }

    sketch.twists.push(twist)
  }

  // An `apart` line has one to three wires on each side.
  for _ in 0..rng.below(4) {
    wires = shuffled(edit rng, scale.leads)
    split = 1 + rng.below(min(3, wires.size - 1))
    sketch.aparts.push((wires[..split], wires[split..].first_items(1 + rng.below(3))))
  }

  sketch
}

fn shuffled(edit rng: random.Rng, count: Int) -> List<Int> {
  var numbers = List.filled_by(count, number => Int(number))
  rng.shuffle(edit numbers)
  numbers
}

fn random_lead(edit rng: random.Rng, connector_count: Int) -> Lead {
  from = rng.below(connector_count)
  to = if rng.chance(0.05) {
    from
  } else {
    (from + 1 + rng.below(connector_count - 1)) % connector_count
  }

  // The pins differ, in case this becomes a jumper.
  order = shuffled(edit rng, pins.size)
  Lead {
    from,
    to,
    from_pin: pins[order[0]],
    to_pin: pins[order[1]],
    noise: Noise.all[rng.below(3)],
  }
}

// A twisted partner usually has the same ends, written either way around, and often the same noise.
fn partner_for(edit rng: random.Rng, first: Lead, take partner: Lead) -> Lead {
  if rng.chance(0.5) { partner.noise = first.noise }
  if rng.chance(0.1) { return partner }
  (from, to) = if rng.chance(0.5) { (first.from, first.to) } else { (first.to, first.from) }
  Lead { ..partner, from, to }
}

// Gives most of the wires a diameter.
pub fn Sketch.with_diameters(take self, seed: Int) -> Sketch {
  var rng = random.stream(seed, 1), sketch = self
  for edit lead in sketch.leads {
    if rng.chance(0.9) { lead.diameter = 1 + rng.below(500) }
  }

  sketch
}

// Gives every wire a diameter, and most links a bore that only a few wires fit in. So that like
// wires are common, there are few diameters, and some wires are copies of the one before.
pub fn Sketch.with_bores(take self, seed: Int) -> Sketch {
  var rng = random.stream(seed, 1), sketch = self
  diameters = List.filled_by(1 + rng.below(4), _ => 2 + rng.below(9))
  for at in 0..sketch.leads.size {
    sketch.leads[at].diameter = diameters[rng.below(diameters.size)]
    if at > 0 and sketch.twist_of(at).size == 1 and rng.chance(0.4) {
      sketch.leads[at] = sketch.leads[at - 1]
    }
  }

  for edit link in sketch.links {
    if rng.chance(0.8) { link.bore = diameters[0] - 1 + rng.below(3 * diameters[0]) }
  }

  sketch
}

// Every way from one place to another, as its links in order.
pub fn Sketch.ways(self, at: Int, goal: Int, visited: [Int] = []) -> List<List<Int>> {
  if at == goal { return [[]] }
  var found = List<List<Int>>()
  if not visited.is_empty() and at < @connector_count { return found }
  for id, link in @links {
    if link.from != at and link.to != at { continue }
    next = link.from + link.to - at
    if visited.has(next) { continue }
    for rest in @ways(next, goal, visited + [at]) { found.push([Int(id)] + rest) }
  }

  found
}

// Routes some of the wires by hand, in any order, from either end, and with no care for the rules.
pub fn Sketch.with_routes(take self, seed: Int) -> Sketch {
  var rng = random.stream(seed, 2), sketch = self
  for wire in shuffled(edit rng, sketch.leads.size) {
    ways = sketch.ways(sketch.leads[wire].from, sketch.leads[wire].to)
    var links = rng.choice(ways) else continue
    if links.is_empty() or rng.chance(0.65) { continue }
    if rng.chance(0.5) { links.reverse() }
    sketch.routes.push((wire, links))
  }

  sketch
}

// The wires that are twisted with this one, and itself.
pub fn Sketch.twist_of(self, wire: Int) -> List<Int> {
  @twists.first_where(twist => twist.has(wire)) else [wire]
}

pub fn Sketch.must_be_apart(self, a: Int, b: Int) -> Bool {
  (@leads[a].noise, @leads[b].noise) is (:noisy, :sensitive) | (:sensitive, :noisy)
    or @aparts.any(((one, other)) => (one.has(a) and other.has(b)) or (one.has(b) and other.has(a)))
}

fn names(wires: [Int]) -> Text { wires.map(wire => "w{wire}").join(" ") }

// Hundredths of a millimeter, as a design and a drawing have them.
pub fn decimal(size: Int) -> Text { "{size / 100}.{(size % 100).zero_pad(2)}" }

// Place 1 is named P1, link 1 is c1, and lead 1 is w1.
pub fn Sketch.text(self) -> Text {
  var text = "allowance {@allowance}\nslack {@slack}\ntwist-slack {@twist_slack}\n"
  for place in 0..@place_count {
    text.add(
      if place < @connector_count {
        "connector P{place} pins {pins.join(" ")}\n"
      } else {
        "junction P{place}\n"
      }
    )
  }

  for at, link in @links {
    bore = link.bore.map(size => "bore {decimal(size)}") else ""
    text.add("channel c{at} P{link.from} P{link.to} {link.length} {bore}\n")
  }

  for at, lead in @leads {
    noise = if lead.noise == :plain { "" } else { lead.noise.name }
    size = lead.diameter.map(diameter => "{decimal(diameter)}mm") else ""
    text.add("wire w{at} P{lead.from}.{lead.from_pin} P{lead.to}.{lead.to_pin} {noise} {size}\n")
  }

  for twist in @twists { text.add("twist {names(twist)}\n") }
  for (one, other) in @aparts { text.add("apart {names(one)} from {names(other)}\n") }
  for (wire, links) in @routes {
    text.add("route w{wire} via {links.map(link => "c{link}").join(" ")}\n")
  }

  text
}

// The number of the place, the link or the lead that has this name in a sketch's text.
pub fn number_of(name: Str) -> Int { name[1..].to_int() else panic("a sketch numbers its names") }

// The diameter of things that are bundled together, in hundredths of a millimeter.
pub fn bundled(things: [Int]) -> Int {
  [.., second, thickest] = things.sorted() else return things.sum()
  squares = things.sum(thing => thing * thing)
  var diameter = thickest + second
  while 100 * 100 * diameter * diameter < 125 * 125 * squares { diameter += 1 }
  diameter
}

// The diameter of these wires together, with each twist counted as one thing.
pub fn Sketch.diameter_of(self, wires: [Int]) -> Int? {
  if wires.any(wire => @leads[wire].diameter is none) { return none }
  twists = wires.filter(wire => @twist_of(wire)[0] == wire).map(wire => @twist_of(wire))
  bundled(twists.map(twist => bundled(twist.filter_map(wire => @leads[wire].diameter))))
}
