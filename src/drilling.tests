// The figures in a `no room` reason. Worked examples come first, and then the slow model. The last
// tests drill random designs out as their reasons say, and route them again.
import server/scenarios { run_command }
import ./main { Report, run_fit, with_tool }
import ./reasons_model { expect_true_reasons }
import ./samples { crowding, like_wires, plugs }
import ./sketch { Sketch, crowded, medium, number_of, random_sketch }
import ./specimen { Specimen, specimen_of }

test "a twist gives way to more wires, and is told of each channel in the order declared" {
  expect crowding(
    plugs
      + """
        diameter 28awg 1.2
        junction foot neck
        channel tube foot neck 140 bore 3.4
        channel cap neck B 10 bore 6
        channel deck A foot 40 bore 3.5
        wire tx A.1 B.1 28awg
        wire rx B.1 A.1 28awg
        twist tx rx

        """
      + like_wires("w", 3, "28awg")
  )
    == "tube 3 2.60 3.40; cap 3 2.60 6.00; deck 3 2.60 3.50; "
      + "no room: tube needs 3.97 mm, deck needs 3.97 mm"
}

const thin_slot = plugs + "channel slot A B 10 bore 1\n"

test "a figure leaves out incompatible wires, and the whole of their twists" {
  text = thin_slot + like_wires("m", 2, "2mm noisy") + like_wires("video", 1, "1.8mm sensitive")
  expect crowding(text)
    == "slot 0 0.00 1.00; no room: slot needs 4.00 mm; no room: slot needs 1.80 mm"
  expect crowding(text + like_wires("ground", 1, "1.2mm") + "twist video0 ground0")
    == "slot 0 0.00 1.00; no room: slot needs 4.00 mm; no room: slot needs 3.00 mm"
}

test "a loose wire that was routed by hand counts in the router's figures, and not the reverse" {
  expect crowding(thin_slot + like_wires("w", 2, "2mm") + "route w0 via slot")
    == "slot 0 0.00 1.00; no room: slot needs 2.00 mm; no room: slot needs 4.00 mm"
}

test "a wire from a later `route` line counts in a figure, unless it's incompatible" {
  (noise, figure) = each(("", "2.58"), ("sensitive", "2.00"))
  wires = like_wires("m", 1, "2mm noisy") + like_wires("s", 1, "0.5mm {noise}")
  expect crowding(thin_slot + wires + "route m0 via slot\nroute s0 via slot")
    == "slot 1 0.50 1.00; no room: slot needs {figure} mm"
}

test "a channel isn't named for a route by hand if only the router's wires crowd it" {
  channels = "junction hub\nchannel wide A hub 10 bore 3\nchannel thin hub B 10 bore 1\nchannel far hub B 50\n"
  expect crowding(plugs + channels + like_wires("w", 2, "2mm") + "route w0 via wide thin")
    == "wide 1 2.00 3.00; thin 0 0.00 1.00; far 1 2.00 -; no room: thin needs 2.00 mm"
}

test "a wire with no room is told which channels to drill out" with scenarios {
  with_tool(() => {
    result = run_command("--fit", input: """
      connector A pins 1 2 3
      connector B pins 1 2 3
      channel short A B 50 bore 10
      channel thin A B 80 bore 1.5
      wire m1 A.1 B.1 2mm noisy
      wire m2 A.2 B.2 2mm noisy
      wire video A.3 B.3 1.8mm sensitive
      """)
    expect result.stdout
      == "CHANNEL\tWIRES\tDIAMETER\tBORE\nshort\t2\t4.00\t10.00\nthin\t0\t0.00\t1.50\n"
    expect result.stderr == "harness: video is loose: no room: thin needs 1.80 mm\n"
  })
}

const four_pins = "connector A pins 1 2 3 4\nconnector B pins 1 2 3 4\n"

test "a wire that was routed by hand isn't told to make room for the router's" with scenarios {
  with_tool(() => {
    expect run_fit(
      four_pins + """
        channel slot A B 10 bore 2.5
        channel round A B 50
        wire big A.1 B.1 2.6mm
        wire m A.2 B.2 2.4mm
        route big via slot
        """
    )
      == Report {
        rows: ["slot 1 2.40 2.50", "round 0 0.00 -"],
        stderr: "harness: big is loose: no room: slot needs 2.60 mm\n",
      }
  })
}

test "loose wires that want one channel are told what they need together" with scenarios {
  with_tool(() => {
    result = run_fit(
      four_pins + """
        junction foot
        channel tube foot B 100 bore 4
        channel deck A foot 40 bore 4.5
        wire a A.1 B.1 2mm
        wire b A.2 B.2 2mm
        wire c A.3 B.3 2mm
        wire d A.4 B.4 2mm
        """
    )
    reason = "no room: tube needs 5.00 mm, deck needs 5.00 mm"
    warnings = ["c", "d"].map(wire => "harness: {wire} is loose: {reason}\n")
    expect result
      == Report { rows: ["tube 2 4.00 4.00", "deck 2 4.00 4.50"], stderr: warnings.join("") }
  })
}

test "the sheet says what to drill out, on the shortest way with no incompatible wire" (seed: Int) {
  expect_true_reasons(random_sketch(seed, medium).with_bores(seed))
}

// It has bores and routes by hand, and no incompatible wires.
fn compatible_specimen(seed: Int) -> Specimen {
  var sketch = random_sketch(seed, crowded).with_bores(seed).with_routes(seed)
  sketch.aparts.clear()
  for edit lead in sketch.leads { lead.noise = :plain }
  specimen_of(sketch)
}

fn all_wires(sketch: Sketch) -> List<Int> { List.filled_by(sketch.leads.size, wire => Int(wire)) }

// Each link that these wires' reasons name, with its figure.
fn figures_for(specimen: Specimen, wires: [Int]) -> List<(Int, Int)> {
  var figures = List<(Int, Int)>()
  for wire in wires {
    if specimen.placements[wire] is :routed(_) { continue }
    named = specimen.reason_for(wire).strip_prefix("no room: ") else continue
    for part in named.split_text(", ") {
      words = part.words().list()
      figure = words[2].replace(".", "").to_int() else panic("a figure has two decimals")
      figures.push((number_of(words[0]), figure))
    }
  }

  figures
}

// The sketch with each named link drilled to its largest figure.
fn drilled(specimen: Specimen) -> Sketch {
  var sketch = specimen.sketch
  for (link, figure) in figures_for(specimen, all_wires(sketch)).sorted() {
    sketch.links[link].bore = figure
  }

  sketch
}

// Whether the router put this wire on the route of one that was routed by hand and lacks room.
fn has_to_make_way(specimen: Specimen, wire: Int) -> Bool {
  routes = specimen.sketch.routes
  if routes.any(line => specimen.sketch.twist_of(wire).has(line.0)) { return false }
  routes.any(((mine, links)) => {
    figures_for(specimen, [mine]) != [] and links.any(link => specimen.wires_in(link).has(wire))
  })
}

test "drilling as told makes room for all the wires together, once the router's make way" (
  seed: Int,
) {
  specimen = compatible_specimen(seed)
  var sketch = drilled(specimen)
  for wire, edit lead in sketch.leads {
    // As a jumper, it takes up no room.
    if has_to_make_way(specimen, wire) { lead.to = lead.from }
  }

  expect figures_for(specimen_of(sketch), all_wires(sketch)) == []
}

test "wires that were routed by hand need all of what they're told to drill" (seed: Int) {
  specimen = compatible_specimen(seed)
  mine = specimen.sketch.routes.map(line => line.0)
  expect figures_for(specimen_of(drilled(specimen)), mine) == []
  for (link, figure) in figures_for(specimen, mine) {
    var sketch = drilled(specimen)
    sketch.links[link].bore = figure - 1
    expect figures_for(specimen_of(sketch), mine) != []
  }
}
