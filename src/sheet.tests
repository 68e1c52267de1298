// These tests read the finished picture, to check what a person would see.
import ./picture { Area, Picture, read_picture }
import ./sketch { Scale, medium, number_of, random_sketch }
import ./specimen { drawing_of, picture_of, random_specimen, sized_specimen }

fn row_texts(picture: Picture, title: Str) -> List<Text> {
  picture.rows(title).map(row => row.text())
}

const sample = """
  allowance 5
  slack 10
  connector A "Main board" pins 1 2 3 4
  connector B pins 1 2
  connector C pins 1 2
  junction clip fork
  channel one A clip 40
  channel two clip fork 60
  channel b fork B 100
  channel c fork C 50
  wire tx A.1 B.1 green 28awg
  wire motor A.3 C.1 noisy
  wire rx B.2 A.2 sensitive
  wire link A.3 A.1
  wire aux C.2 B.2
  twist tx rx
  channel spare A C 500
  """

test "the cutting list and the list of bundles have the right rows for a small design" {
  svg = drawing_of(sample).svg
  picture = read_picture(svg)
  expect row_texts(picture, "Cutting list") == [
    "tx|240|green|28|T1|A.1|B.1|B1 B3",
    "rx|240|||T1|B.2|A.2|B3 B1",
    "motor|560||||A.3|C.1|B2",
    "link|10||||A.3|A.1|jumper",
    "aux|175||||C.2|B.2|B4 B3",
  ]
  expect row_texts(picture, "Bundles") == [
    "B1|2|100|sensitive|A|fork|one, two",
    "B2|1|500|noisy|A|C|spare",
    "B3|3|100|sensitive|B|fork|b",
    "B4|1|50||C|fork|c",
  ]
  expect not svg.contains("LOOSE") and not svg.contains("couldn")
}

test "the list of bundles has both columns of sizes if the design has any, and else neither" {
  texts = picture_of(sample).texts()
  expect not texts.has("DIA mm") and not texts.has("BORE mm")

  sized =
    picture_of(each(sample + "\ndiameter 28awg 1", "junction a b\nchannel c a b 9 bore 4")).texts()
  expect sized.has("DIA mm") and sized.has("BORE mm")
}

test "a loose wire has a flag and a reason in place of a length" {
  picture = picture_of(sample.replace("channel spare A C 500", ""))
  expect row_texts(picture, "Cutting list")[2]
    == "motor|LOOSE||||A.3|C.1|every way to its connector carries an incompatible wire"
  expect picture.texts().any(text => text.starts_with("1 wire couldn"))
}

test "a loose wire is flagged at both of its pins, and hangs between them" {
  picture = picture_of(sample.replace("channel spare A C 500", ""))
  expect row_texts(picture, "A")[3] == "3|motor||C.1|LOOSE"
    and row_texts(picture, "C")[0] == "1|motor|A.3|LOOSE"
  expect picture.loose_lines().size == 1 and picture.texts().has("motor is loose")
}

test "every wire of any design is listed once, and is either cut or drawn loose" (seed: Int) {
  specimen = random_specimen(seed, Scale { connectors: 6, junctions: 5, links: 14, leads: 10 })
  picture = specimen.picture
  rows = picture.rows("Cutting list")
  pin_rows =
    List.filled_by(specimen.sketch.connector_count, place => row_texts(picture, "P{place}"))
  texts = picture.texts()
  for number, lead in specimen.sketch.leads {
    [row] = rows.filter(each => each.under("WIRE") == "w{number}") else panic("it's listed once")
    expect (row.under("CUT mm").to_int() is none) == texts.has("w{number} is loose")
    expect pin_rows[lead.from].any(pins => pins.starts_with("{lead.from_pin}|w{number}|"))
    expect pin_rows[lead.to].any(pins => pins.starts_with("{lead.to_pin}|w{number}|"))
  }

  expect picture.loose_lines().size == rows.count(row => row.under("CUT mm") == "LOOSE")

  // The count on each bundle is the number of wires whose listed route names it.
  for bundle in picture.bundles() {
    [name, _, count, _] = bundle.above.text.words().list() else panic("a caption has four words")
    expect count.to_int() == rows.count(row => row.under("ROUTE").words().has(name))
  }
}

test "names can't break out of the markup" {
  text = "title '<script>&'\nconnector '<b>' pins 1 2\nwire '</text>' '<b>.1' '<b>.2'"
  svg = drawing_of(text).svg
  expect not svg.contains("<script") and not svg.contains("<b>")
  expect [">&lt;/text&gt;<", ">&lt;b&gt;.1<", ">&lt;b&gt;.2<"].all(cell => svg.contains(cell))
  expect row_texts(read_picture(svg), "Cutting list") == ["</text>|20|<b>.1|<b>.2|jumper"]
}

test "each connector has a pin table" {
  picture = picture_of(sample)
  expect row_texts(picture, "A") == [
    "1|tx|T1|B.1|B1",
    "1|link||A.3|jumper",
    "2|rx|T1|B.2|B1",
    "3|motor||C.1|B2",
    "3|link||A.1|jumper",
    "4|–|||",
  ]
  expect row_texts(picture, "B") == ["1|tx|T1|A.1|B3", "2|rx|T1|A.2|B3", "2|aux||C.2|B3"]
  expect row_texts(picture, "C") == ["1|motor|A.3|B2", "2|aux|B.2|B4"]
}

// Each bundle's upper caption and its thickness, in the order of their names.
fn thicknesses(picture: Picture) -> List<(Text, F64)> {
  picture.bundles().sorted_by(bundle => bundle.name[..]).map(bundle => {
    (bundle.above.text, bundle.core.width else panic("a bundle has a width"))
  })
}

test "a bundle's thickness shows its count" {
  expect thicknesses(picture_of(sample))
    == [("B1 · 2 wires", 6.0), ("B2 · 1 wire", 3.5), ("B3 · 3 wires", 8.5), ("B4 · 1 wire", 3.5)]
}

test "a very thick bundle is scaled down, along with the others" {
  var text = sample + "\n"
  for wire in 0..87 { text.add("wire extra{wire} B.1 C.1\n") }
  drawn = thicknesses(picture_of(text))
  expect drawn[2] == ("B3 · 90 wires", 45.0) and drawn[0].1 < drawn[3].1 < drawn[2].1
}

test "an empty design is still a drawing" { expect picture_of("").texts().has("Wiring harness") }

const quad: Str = embed "../examples/quad.harness"

test "under a wide tree, the cutting list is split into panels that hold every wire" {
  picture = picture_of(quad)
  rows = row_texts(picture, "Cutting list")
  expect picture.texts().has("continued")
  expect rows.size == 41 and Set.of(rows).size == 41
  expect rows[0] == "bat+|143|red|12||BAT.+|PDB.IN+|B1 B2"
}

fn expect_no_overlap(areas: [Area]) {
  for at, area in areas {
    expect areas[..at].filter(other => other.overlaps(area)) == []
  }
}

fn expect_legible(picture: Picture) {
  texts = picture.labels.map(label => label.area)
  boxes = picture.areas("border") + picture.areas("branch-point") + picture.areas("tag")
  expect_no_overlap(texts)
  expect_no_overlap(boxes)
  for box in boxes {
    expect texts.filter(text => text.overlaps(box) and not box.holds(text)) == []
  }

  // A loose wire passes behind the tags, but no line touches any other box or a caption.
  captions = picture.labels.filter(label => label.style.starts_with("caption"))
  solids = picture.areas("border") + picture.areas("branch-point") + captions.map(each => each.area)
  lines = picture.lines.filter(line => line.style.ends_with("-edge") or line.style == "line loose")
  pieces = lines.flat_map(line => line.pieces())
  for piece in pieces { expect solids.filter(solid => solid.overlaps(piece)) == [] }
  expect (texts + boxes + pieces).filter(area => not picture.page.holds(area)) == []

  // No text is painted over. A table's border has no fill.
  for text in picture.labels {
    covers = picture.panels.filter(panel => panel.layer > text.layer and panel.style != "border")
    expect covers.filter(panel => panel.area.overlaps(text.area)) == []
    for line in lines {
      if line.layer > text.layer {
        expect not line.pieces().any(piece => piece.overlaps(text.area))
      }
    }
  }
}

test "everything is on the page, and nothing covers a table or any text" (seed: Int) {
  expect_legible(random_specimen(seed).picture)
}

test "sizes leave the sheet legible" (seed: Int) { expect_legible(sized_specimen(seed).picture) }

test "long names and thick bundles leave the sheet legible" {
  long = "x".repeat(150)
  text = each(
    Text(quad),
    "title {long}",
    sample.replace("Main board", long),
    sample.replace("fork", long),
    sample + "\nconnector D pins {long}\nwire {long} A.1 D.{long}",
    sample + List.filled_by(90, wire => "\nwire extra{wire} B.1 C.1").join(""),
  )
  expect_legible(picture_of(text))
}

test "the heading counts what's on the sheet, and the footnote has the margins" (seed: Int) {
  specimen = random_specimen(seed)
  sketch = specimen.sketch
  texts = specimen.picture.texts()
  bundles = specimen.picture.rows("Bundles").size.with_noun("bundle", "bundles")
  expect texts[1] == "{sketch.connector_count} connectors · {sketch.leads.size} wires · {bundles}"

  loose = specimen.placements.count(placement => placement is :loose(_))
  warning = "{loose.with_noun("wire", "wires")} couldn't be routed"
  expect texts.filter(text => text.contains("routed")) == if loose > 0 { [warning] } else { [] }
  expect texts.last()
    == "Cut = route + {sketch.slack}% slack (+ {sketch.twist_slack}% if twisted)"
      + " + {sketch.allowance} mm at each end, rounded up."
}

test "the sheet says so when the search was cut short, and only then" {
  text = sample.replace("channel spare A C 500", "")
  is_sure = each(true, false)
  picture = read_picture(drawing_of(text, is_sure: is_sure).svg)
  expect picture.labels[2].text
    == if is_sure {
      "1 wire couldn't be routed"
    } else {
      "1 wire couldn't be routed; the search was cut short, so other routes might leave fewer wires loose"
    }

  expect_legible(picture)
}

test "the legend shows each color and thickness beside its meaning" {
  picture = picture_of(sample)
  group = picture.labels.first_where(label => label.text == "has neither")?.group
  meanings = picture.labels.filter(label => label.group == group)
  entries = meanings.map(meaning => {
    core = picture.lines.last_where(line => {
      line.group == group and line.spots[0].x < meaning.area.left
    }) else panic("a meaning follows its sample")

    "{meaning.text}: {core.style} {core.width else 0.0}"
  })

  expect entries == [
    "has noisy wires: line noisy 8.5",
    "has sensitive wires: line sensitive 8.5",
    "has neither: line plain 8.5",
    "1 wire: line plain 3.5",
    "5 wires: line plain 13.5",
    "10 wires: line plain 26",
  ]
}

test "the legend is scaled down with the bundles" {
  text = sample + List.filled_by(87, wire => "\nwire extra{wire} B.1 C.1").join("")
  picture = picture_of(text)
  one_wire = picture.lines.filter(line => line.style == "line noisy")[0].width
  group = picture.labels.first_where(label => label.text == "1 wire")?.group
  samples = picture.lines.filter(line => line.group == group and line.style == "line plain")
  expect one_wire == 1.49 and samples[1].width == one_wire
}

test "the stylesheet gives each kind of line a color of its own" {
  svg = drawing_of("").svg
  colors = ["plain", "noisy", "sensitive", "loose", "clearance"].map(style => {
    (svg.cut_text("\n.{style} \{ stroke: #").1 else panic("the style has a color")).first_bytes(6)
  })

  expect Set.of(colors.map(color => Text(color))).size == colors.size
}

test "a damaged design is refused with a line of its own, or drawn" (position: u16, new_byte: u8?) {
  var input = copy sample.bytes
  index = Int(position) % input.size
  if new_byte is some(byte) { input[index] = byte } else { input.truncate(index) }
  text = input.utf8_lossy()
  drawing = drawing_of(text) catch mistake {
    expect 1 <= mistake.line <= text.lines().size
    return
  }

  expect drawing.svg.ends_with("</svg>\n")
}

test "routing wires by hand as the router did changes nothing on the sheet" (seed: Int) {
  plain = random_sketch(seed, medium).with_bores(seed)

  // This leaves out the warning that the search was cut short, since routes by hand leave it less
  // to do.
  drawing = drawing_of(plain.text(), step_limit: 20_000, is_sure: true)
  var by_hand = copy plain
  for laid in drawing.routing.harness.laid {
    if laid.channels().is_empty() { continue }
    wire = number_of(laid.cable.wires[0].name)
    by_hand.routes.push((wire, laid.channels().map(id => Int(id))))
  }

  expect drawing_of(by_hand.text(), step_limit: 20_000, is_sure: true).svg == drawing.svg
}
