// Designs that have been routed and drawn, for tests that compare the picture with the rest.
import ./harness { Placement }
import ./parse { parse }
import ./picture { Picture, read_picture }
import ./router { Routing }
import ./search { usual_step_limit }
import ./sheet
import ./sketch { Scale, Sketch, number_of, random_sketch }

pub data Drawing { routing: Routing, svg: Text }

// If `is_sure` is given, it overrides whether the search was sure of the fewest loose wires.
pub fn drawing_of(text: Str, step_limit: Int = usual_step_limit, is_sure: Bool? = none) -> Drawing {
  design = parse(text)
  var routing = router.route(design, step_limit)
  if is_sure is some(given) { routing.has_fewest_loose = given }
  svg = sheet.draw(design, routing)
  Drawing { routing, svg }
}

pub fn picture_of(text: Str) -> Picture { read_picture(drawing_of(text).svg) }

// A random design. `placements` has an entry for each of the sketch's leads.
pub data Specimen {
  sketch: Sketch,
  routing: Routing,
  placements: List<Placement>,
  picture: Picture,
}

const usual_scale = Scale { connectors: 6, junctions: 6, links: 16, leads: 10 }

pub fn random_specimen(seed: Int, scale: Scale = usual_scale) -> Specimen {
  specimen_of(random_sketch(seed, scale))
}

// Half of these have bores, and the others may have wires with no diameter.
pub fn sized_specimen(seed: Int) -> Specimen {
  sketch = random_sketch(seed, usual_scale)
  specimen_of(if seed % 2 == 0 { sketch.with_bores(seed) } else { sketch.with_diameters(seed) })
}

pub fn specimen_of(sketch: Sketch) -> Specimen {
  Drawing { routing, svg } = drawing_of(sketch.text())
  placements = List.filled_by(sketch.leads.size, number => {
    laid = routing.harness.laid.first_where(
      each => each.cable.wires.any(w => w.name == "w{number}")
    ) else panic("every wire is in the harness")
    laid.placement
  })

  Specimen { sketch, routing, placements, picture: read_picture(svg) }
}

// The numbers of the wires whose routes use this link.
pub fn Specimen.wires_in(self, link: Int) -> List<Int> {
  List.filled_by(@placements.size, wire => Int(wire)).filter(wire => {
    @placements[wire] is :routed(route) and route.channels.any(channel => channel == link)
  })
}

// Why a loose wire is loose, as the router has it.
pub fn Specimen.reason_for(self, wire: Int) -> Text {
  @routing.loose_wires.get("w{wire}")?.reason else panic("the wire is loose")
}

// The links that the sheet's list of bundles gives for this one.
pub fn Specimen.links_of(self, bundle_name: Str) -> List<Int> {
  row = @picture.rows("Bundles").first_where(each => each.under("BUNDLE") == bundle_name)
    else panic("every bundle is listed")
  row.under("CHANNELS").split_text(", ").map(name => number_of(name))
}

// The names of the two places where a chain of links ends, in alphabetical order.
pub fn Specimen.ends_of(self, links: [Int]) -> List<Text> {
  var places = List<Int>()
  for link in links {
    places.extend([@sketch.links[link].from, @sketch.links[link].to])
  }

  places.filter(place => places.count(each => each == place) == 1).map(place => "P{place}").sorted()
}

pub fn Specimen.length_of(self, links: [Int]) -> Int { links.sum(id => @sketch.links[id].length) }

// Whether a noisy or a sensitive wire is in this link.
pub fn Specimen.load_of(self, link: Int) -> Text {
  noises = @wires_in(link).map(wire => @sketch.leads[wire].noise)
  (noises.first_where(noise => noise != :plain) else :plain).name
}
