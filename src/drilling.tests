// These tests drill random designs out as their reasons say, and route them again.
import ./reasons_model { expect_true_reasons }
import ./sketch { Sketch, crowded, medium, number_of, random_sketch }
import ./specimen { Specimen, specimen_of }

// It has bores and routes by hand, and no incompatible wires.
fn compatible_specimen(seed: Int) -> Specimen {
  var sketch = random_sketch(seed, crowded).with_bores(seed).with_routes(seed)
  sketch.aparts.clear()
  for edit lead in sketch.leads { lead.noise = :plain }
  specimen_of(sketch)
}

fn all_wires(sketch: Sketch) -> List<Int> { List.filled_by(sketch.leads.size, wire => Int(wire)) }

// Each link that these wires' reasons name, with its figure.
fn figures_for(specimen: Specimen, wires: [Int]) -> List<(Int, Int)> {
  var figures = List<(Int, Int)>()
  for wire in wires {
    if specimen.placements[wire] is :routed(_) { continue }
    named = specimen.reason_for(wire).strip_prefix("no room: ") else continue
    for part in named.split_text(", ") {
      words = part.words().list()
      figure = words[2].replace(".", "").to_int() else panic("a figure has two decimals")
      figures.push((number_of(words[0]), figure))
    }
  }

  figures
}

// The sketch with each named link drilled to its largest figure.
fn drilled(specimen: Specimen) -> Sketch {
  var sketch = specimen.sketch
  for (link, figure) in figures_for(specimen, all_wires(sketch)).sorted() {
    sketch.links[link].bore = figure
  }

  sketch
}

// Whether the router put this wire on the route of one that was routed by hand and lacks room.
fn has_to_make_way(specimen: Specimen, wire: Int) -> Bool {
  routes = specimen.sketch.routes
  if routes.any(line => specimen.sketch.twist_of(wire).has(line.0)) { return false }
  routes.any(((mine, links)) => {
    figures_for(specimen, [mine]) != [] and links.any(link => specimen.wires_in(link).has(wire))
  })
}

test "drilling as told makes room for all the wires together, once the router's make way" (
  seed: Int,
) {
  specimen = compatible_specimen(seed)
  var sketch = drilled(specimen)
  for wire, edit lead in sketch.leads {
    // As a jumper, it takes up no room.
    if has_to_make_way(specimen, wire) { lead.to = lead.from }
  }

  expect figures_for(specimen_of(sketch), all_wires(sketch)) == []
}

test "wires that were routed by hand need all of what they're told to drill" (seed: Int) {
  specimen = compatible_specimen(seed)
  mine = specimen.sketch.routes.map(line => line.0)
  expect figures_for(specimen_of(drilled(specimen)), mine) == []
  for (link, figure) in figures_for(specimen, mine) {
    var sketch = drilled(specimen)
    sketch.links[link].bore = figure - 1
    expect figures_for(specimen_of(sketch), mine) != []
  }
}

test "the sheet says what to drill out, on the shortest way with no incompatible wire" (seed: Int) {
  expect_true_reasons(random_sketch(seed, medium).with_bores(seed))
}
