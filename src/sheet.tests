// These tests read the SVG's own text, to check what a person would see.
import ./parse { parse }
import ./picture { Area, Picture, read_picture }
import ./router
import ./sketch { Scale, random_sketch }
import ./specimen { random_specimen, sized_specimen }

fn svg_of(text: Str) -> Text {
  design = parse(text)
  draw(design, router.route(design))
}

// The contents of each text element.
fn texts_in(svg: Str) -> List<Text> {
  var texts = List<Text>()
  for piece in svg.split_text("</text>") {
    if piece.contains("<text") {
      texts.push(piece.cut_last('>').1 else panic("a tag is closed"))
    }
  }

  texts
}

// The rows of the table with this title, in all its panels. Cells are joined by bars.
fn rows_of(svg: Str, title: Str) -> List<Text> {
  panels = svg.split_text("on-banner strong'>{title}</text>").list()
  expect panels.size > 1
  panels[1..].flat_map(panel => {
    lines = panel.cut_text("border").0.lines().filter(line => line.starts_with("<g class='row'>"))
    lines[1..].map(line => texts_in(line).join("|"))
  })
}

const sample = """
  allowance 5
  slack 10
  connector A "Main board" pins 1 2 3 4
  connector B pins 1 2
  connector C pins 1 2
  junction clip fork
  channel one A clip 40
  channel two clip fork 60
  channel b fork B 100
  channel c fork C 50
  wire tx A.1 B.1 green 28awg
  wire motor A.3 C.1 noisy
  wire rx B.2 A.2 sensitive
  wire link A.3 A.1
  wire aux C.2 B.2
  twist tx rx
  channel spare A C 500
  """

test "the cutting list and the bundles" {
  svg = svg_of(sample)
  expect rows_of(svg, "Cutting list") == [
    "tx|240|green|28|T1|A.1|B.1|B1 B3",
    "rx|240|||T1|B.2|A.2|B3 B1",
    "motor|560||||A.3|C.1|B2",
    "link|10||||A.3|A.1|jumper",
    "aux|175||||C.2|B.2|B4 B3",
  ]
  expect rows_of(svg, "Bundles") == [
    "B1|2|100|sensitive|A|fork|one, two",
    "B2|1|500|noisy|A|C|spare",
    "B3|3|100|sensitive|B|fork|b",
    "B4|1|50||C|fork|c",
  ]
  expect not svg.contains("LOOSE") and not svg.contains("couldn")
}

test "the list of bundles has both columns of sizes if the design has any, and else neither" {
  texts = texts_in(svg_of(sample))
  expect not texts.has("DIA mm") and not texts.has("BORE mm")

  sized =
    texts_in(svg_of(each(sample + "\ndiameter 28awg 1", "junction a b\nchannel c a b 9 bore 4")))
  expect sized.has("DIA mm") and sized.has("BORE mm")
}

test "a loose wire has a flag and a reason in place of a length" {
  svg = svg_of(sample.replace("channel spare A C 500", ""))
  expect rows_of(svg, "Cutting list")[2]
    == "motor|LOOSE||||A.3|C.1|every way to its connector carries an incompatible wire"
  expect texts_in(svg).any(text => text.starts_with("1 wire couldn"))
}

test "a loose wire is flagged at both of its pins, and hangs between them" {
  svg = svg_of(sample.replace("channel spare A C 500", ""))
  expect rows_of(svg, "A")[3] == "3|motor||C.1|LOOSE"
    and rows_of(svg, "C")[0] == "1|motor|A.3|LOOSE"
  expect svg.count("class='line loose'") == 1 and texts_in(svg).has("motor is loose")
}

test "every wire of any design is listed once, and is either cut or drawn loose" (seed: Int) {
  sketch = random_sketch(seed, Scale { connectors: 6, junctions: 5, links: 14, leads: 10 })
  svg = svg_of(sketch.text())
  rows = rows_of(svg, "Cutting list").map(row => row.split('|').map(cell => Text(cell)))
  pin_rows = List.filled_by(sketch.connector_count, place => rows_of(svg, "P{place}"))
  texts = texts_in(svg)
  for number, lead in sketch.leads {
    [row] = rows.filter(cells => cells[0] == "w{number}") else panic("a wire is listed once")
    expect (row[1].to_int() is none) == texts.has("w{number} is loose")
    expect pin_rows[lead.from].any(pins => pins.starts_with("{lead.from_pin}|w{number}|"))
    expect pin_rows[lead.to].any(pins => pins.starts_with("{lead.to_pin}|w{number}|"))
  }

  expect svg.count("class='line loose'") == rows.count(cells => cells[1] == "LOOSE")

  // The count on each bundle is the number of wires whose listed route names it.
  for (caption, _) in drawn_bundles(svg) {
    [name, _, count, _] = caption.words().list() else panic("a caption has four words")
    expect count.to_int() == rows.count(cells => cells[cells.size - 1].words().has(name))
  }
}

test "names can't break out of the markup" {
  svg = svg_of("title '<script>&'\nconnector '<b>' pins 1 2\nwire '</text>' '<b>.1' '<b>.2'")
  expect not svg.contains("<script") and not svg.contains("<b>")
  expect rows_of(svg, "Cutting list") == ["&lt;/text&gt;|20|&lt;b&gt;.1|&lt;b&gt;.2|jumper"]
}

test "each connector has a pin table" {
  svg = svg_of(sample)
  expect rows_of(svg, "A") == [
    "1|tx|T1|B.1|B1",
    "1|link||A.3|jumper",
    "2|rx|T1|B.2|B1",
    "3|motor||C.1|B2",
    "3|link||A.1|jumper",
    "4|–|||",
  ]
  expect rows_of(svg, "B") == ["1|tx|T1|A.1|B3", "2|rx|T1|A.2|B3", "2|aux||C.2|B3"]
  expect rows_of(svg, "C") == ["1|motor|A.3|B2", "2|aux|B.2|B4"]
}

// Each bundle's upper caption, and the width of its innermost stroke.
fn drawn_bundles(svg: Str) -> List<(Text, F64)> {
  svg.lines().filter(line => line.contains("<g class='bundle'>")).map(line => {
    last = line.split_text("stroke-width='").last() else panic("a split has a part")
    (texts_in(line)[0], last.cut('\'').0.to_float() else panic("a width is a number"))
  })
}

test "a bundle's thickness shows its count" {
  expect drawn_bundles(svg_of(sample)).sorted_by(((caption, _)) => caption[..])
    == [("B1 · 2 wires", 6.0), ("B2 · 1 wire", 3.5), ("B3 · 3 wires", 8.5), ("B4 · 1 wire", 3.5)]
}

test "a very thick bundle is scaled down, along with the others" {
  var text = sample + "\n"
  for wire in 0..87 { text.add("wire extra{wire} B.1 C.1\n") }
  drawn = drawn_bundles(svg_of(text)).sorted_by(((caption, _)) => caption[..])
  expect drawn[2] == ("B3 · 90 wires", 45.0) and drawn[0].1 < drawn[3].1 < drawn[2].1
}

test "an empty design is still a drawing" { expect texts_in(svg_of("")).has("Wiring harness") }

const quad: Str = embed "../examples/quad.harness"

test "under a wide tree, the cutting list is split into panels that hold every wire" {
  svg = svg_of(quad)
  rows = rows_of(svg, "Cutting list")
  expect texts_in(svg).has("continued")
  expect rows.size == 41 and Set.of(rows).size == 41
  expect rows[0] == "bat+|143|red|12||BAT.+|PDB.IN+|B1 B2"
}

fn expect_no_overlap(areas: [Area]) {
  for at, area in areas {
    expect areas[..at].filter(other => other.overlaps(area)) == []
  }
}

fn expect_legible(picture: Picture) {
  texts = picture.labels.map(label => label.area)
  boxes = picture.areas("border") + picture.areas("branch-point") + picture.areas("tag")
  expect_no_overlap(texts)
  expect_no_overlap(boxes)
  for box in boxes {
    expect texts.filter(text => text.overlaps(box) and not box.holds(text)) == []
  }

  // A loose wire passes behind the tags, but no line touches any other box or a caption.
  captions = picture.labels.filter(label => label.style.starts_with("caption"))
  solids = picture.areas("border") + picture.areas("branch-point") + captions.map(each => each.area)
  lines = picture.lines.filter(line => line.style.ends_with("-edge") or line.style == "line loose")
  pieces = lines.flat_map(line => line.pieces())
  for piece in pieces { expect solids.filter(solid => solid.overlaps(piece)) == [] }
  expect (texts + boxes + pieces).filter(area => not picture.page.holds(area)) == []

  // No text is painted over. A table's border has no fill.
  for text in picture.labels {
    covers = picture.panels.filter(panel => panel.layer > text.layer and panel.style != "border")
    expect covers.filter(panel => panel.area.overlaps(text.area)) == []
    for line in lines {
      if line.layer > text.layer {
        expect not line.pieces().any(piece => piece.overlaps(text.area))
      }
    }
  }
}

test "everything is on the page, and nothing covers a table or any text" (seed: Int) {
  expect_legible(random_specimen(seed).picture)
}

test "sizes leave the sheet legible" (seed: Int) { expect_legible(sized_specimen(seed).picture) }

test "long names and thick bundles leave the sheet legible" {
  long = "x".repeat(150)
  text = each(
    Text(quad),
    "title {long}",
    sample.replace("Main board", long),
    sample.replace("fork", long),
    sample + "\nconnector D pins {long}\nwire {long} A.1 D.{long}",
    sample + List.filled_by(90, wire => "\nwire extra{wire} B.1 C.1").join(""),
  )
  expect_legible(read_picture(svg_of(text)))
}

test "the heading counts what's on the sheet, and the footnote has the margins" (seed: Int) {
  specimen = random_specimen(seed)
  sketch = specimen.sketch
  texts = specimen.picture.labels.map(label => label.text)
  bundles = specimen.picture.rows("Bundles").size.with_noun("bundle", "bundles")
  expect texts[1] == "{sketch.connector_count} connectors · {sketch.leads.size} wires · {bundles}"

  loose = specimen.placements.count(placement => placement is :loose(_))
  warning = "{loose.with_noun("wire", "wires")} couldn't be routed"
  expect texts.filter(text => text.contains("routed")) == if loose > 0 { [warning] } else { [] }
  expect texts.last()
    == "Cut = route + {sketch.slack}% slack (+ {sketch.twist_slack}% if twisted)"
      + " + {sketch.allowance} mm at each end, rounded up."
}

test "the sheet says so when the search was cut short, and only then" {
  design = parse(sample.replace("channel spare A C 500", ""))
  is_sure = each(true, false)
  svg = draw(design, Routing { ..router.route(design), has_fewest_loose: is_sure })
  picture = read_picture(svg)
  expect picture.labels[2].text
    == if is_sure {
      "1 wire couldn't be routed"
    } else {
      "1 wire couldn't be routed; the search was cut short, so other routes might leave fewer wires loose"
    }

  expect_legible(picture)
}

test "the legend shows each color and thickness beside its meaning" {
  picture = read_picture(svg_of(sample))
  group = picture.labels.first_where(label => label.text == "has neither")?.group
  meanings = picture.labels.filter(label => label.group == group)
  entries = meanings.map(meaning => {
    core = picture.lines.last_where(line => {
      line.group == group and line.spots[0].x < meaning.area.left
    }) else panic("a meaning follows its sample")

    "{meaning.text}: {core.style} {core.width else 0.0}"
  })

  expect entries == [
    "has noisy wires: line noisy 8.5",
    "has sensitive wires: line sensitive 8.5",
    "has neither: line plain 8.5",
    "1 wire: line plain 3.5",
    "5 wires: line plain 13.5",
    "10 wires: line plain 26",
  ]
}

test "the legend is scaled down with the bundles" {
  text = sample + List.filled_by(87, wire => "\nwire extra{wire} B.1 C.1").join("")
  picture = read_picture(svg_of(text))
  one_wire = picture.lines.filter(line => line.style == "line noisy")[0].width
  group = picture.labels.first_where(label => label.text == "1 wire")?.group
  samples = picture.lines.filter(line => line.group == group and line.style == "line plain")
  expect one_wire == 1.49 and samples[1].width == one_wire
}

test "the stylesheet gives each kind of line a color of its own" {
  svg = svg_of("")
  colors = ["plain", "noisy", "sensitive", "loose", "clearance"].map(style => {
    (svg.cut_text("\n.{style} \{ stroke: #").1 else panic("the style has a color")).first_bytes(6)
  })

  expect Set.of(colors.map(color => Text(color))).size == colors.size
}

test "a damaged design is refused with a line of its own, or drawn" (position: u16, new_byte: u8?) {
  var input = copy sample.bytes
  index = Int(position) % input.size
  if new_byte is some(byte) { input[index] = byte } else { input.truncate(index) }
  text = input.utf8_lossy()
  svg = svg_of(text) catch mistake {
    expect 1 <= mistake.line <= text.lines().size
    return
  }

  expect svg.ends_with("</svg>\n")
}
