// Small random designs for tests, kept in a form that owes nothing to the program's own types.
import random

pub type Noise = plain | noisy | sensitive

// Places are numbers, and the connectors come first.
pub data Link { from: Int, to: Int, length: Int }
pub data Lead { from: Int, to: Int, noise: Noise }

pub data Sketch {
  connector_count: Int,
  place_count: Int,
  links: List<Link> = [],
  leads: List<Lead> = [],
  twists: List<(Int, Int)> = [],
  aparts: List<(Int, Int)> = [],
}

// Each number is the most that a sketch may have.
pub data Scale { connectors: Int, junctions: Int, links: Int, leads: Int }

pub fn random_sketch(seed: Int, scale: Scale) -> Sketch {
  var rng = random.new(seed)
  connector_count = 2 + rng.below(scale.connectors - 1)
  place_count = connector_count + rng.below(scale.junctions + 1)
  var sketch = Sketch { connector_count, place_count }
  for _ in 0..scale.links {
    link = Link {
      from: rng.below(place_count),
      to: rng.below(place_count),
      length: 1 + rng.below(9),
    }

    if link.from != link.to { sketch.links.push(link) }
  }

  while sketch.leads.size < scale.leads {
    sketch.leads.push(random_lead(edit rng, connector_count))
    if sketch.leads.size == scale.leads or not rng.chance(0.25) { continue }

    // A twisted partner usually has the same ends, written the other way around.
    first = sketch.leads.size - 1
    var partner = random_lead(edit rng, connector_count)
    if rng.chance(0.9) {
      partner = Lead { ..partner, from: sketch.leads[first].to, to: sketch.leads[first].from }
    }

    sketch.leads.push(partner)
    sketch.twists.push((first, first + 1))
  }

  for _ in 0..rng.below(4) {
    pair = (rng.below(scale.leads), rng.below(scale.leads))
    if pair.0 != pair.1 { sketch.aparts.push(pair) }
  }

  sketch
}

fn random_lead(edit rng: random.Rng, connector_count: Int) -> Lead {
  from = rng.below(connector_count)
  to = if rng.chance(0.05) {
    from
  } else {
    (from + 1 + rng.below(connector_count - 1)) % connector_count
  }

  Lead { from, to, noise: Noise.all[rng.below(3)] }
}

// Place 1 is named P1, link 1 is c1, and lead 1 is w1.
pub fn Sketch.text(self) -> Text {
  var text = ""
  for place in 0..@place_count {
    text.add(
      if place < @connector_count {
        "connector P{place} pins a b c\n"
      } else {
        "junction P{place}\n"
      }
    )
  }

  for at, link in @links {
    text.add("channel c{at} P{link.from} P{link.to} {link.length}\n")
  }

  for at, lead in @leads {
    noise = if lead.noise == :plain { "" } else { lead.noise.name }
    text.add("wire w{at} P{lead.from}.a P{lead.to}.b {noise}\n")
  }

  for (a, b) in @twists { text.add("twist w{a} w{b}\n") }
  for (a, b) in @aparts { text.add("apart w{a} from w{b}\n") }
  text
}
