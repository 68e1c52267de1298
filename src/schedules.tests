// These tests read the tables off the finished picture, and compare them with the design.
import ./design { Color }
import ./picture { Picture, TableRow }
import ./sketch { Sketch, decimal, pins }
import ./specimen { Specimen, picture_of, random_specimen, sized_specimen }

fn cells_of(row: TableRow, headings: [Str]) -> Text {
  headings.map(heading => row.under(heading)).join("|")
}

// Twists are numbered in the order of their first wires.
fn twist_name(sketch: Sketch, wire: Int) -> Text {
  if sketch.twist_of(wire).size == 1 { return "" }
  "T{sketch.twists.count(twist => twist.sorted()[0] <= sketch.twist_of(wire).sorted()[0])}"
}

// The bundles that a routed wire runs through, from the connector `start`.
fn bundles_from(specimen: Specimen, wire: Int, start: Int) -> List<Text> {
  :routed(route) = specimen.placements[wire] else panic("the wire is routed")
  if route.channels.is_empty() { return ["jumper"] }
  all = specimen.picture.rows("Bundles").map(row => row.under("BUNDLE"))
  var names = List<Text>()
  for channel in route.channels {
    [name] = all.filter(each => specimen.links_of(each).has(channel))
      else panic("a channel in use is in one bundle")
    names.push_unique(name)
  }

  if route.places[0] == start { names } else { names.reversed() }
}

// The least whole number of millimeters that has the route, its slack and both allowances.
fn expected_cut(specimen: Specimen, wire: Int) -> Text {
  :routed(route) = specimen.placements[wire] else return "LOOSE"
  sketch = specimen.sketch
  percent = 100 + sketch.slack + if sketch.twist_of(wire).size > 1 { sketch.twist_slack } else { 0 }
  var cut = 0
  length = specimen.length_of(route.channels.map(id => Int(id)))
  while 100 * cut < length * percent { cut += 1 }
  "{cut + 2 * sketch.allowance}"
}

// A loose wire's row has a flag, and is in red on a red stripe. No other row has any of those.
fn expect_marks(picture: Picture, row: TableRow, is_loose: Bool) {
  expect picture.has_flag_in(row.area) == is_loose
  expect picture.areas("alarm-stripe").any(stripe => stripe.holds(row.area)) == is_loose
  expect picture.labels_in(row.area).all(cell => cell.style.words().has("alarm") == is_loose)
}

test "the cutting list has each wire's ends, length and route" (seed: Int) {
  specimen = random_specimen(seed)
  rows = specimen.picture.rows("Cutting list")
  expect rows.size == specimen.sketch.leads.size
  for wire, lead in specimen.sketch.leads {
    [row] = rows.filter(each => each.under("WIRE") == "w{wire}") else panic("it's listed once")
    expect cells_of(row, ["FROM", "TO"]) == "P{lead.from}.{lead.from_pin}|P{lead.to}.{lead.to_pin}"
    expect row.under("CUT mm") == expected_cut(specimen, wire)
    expect row.under("TWIST") == twist_name(specimen.sketch, wire)
    expect row.under("ROUTE") == match specimen.placements[wire] {
      :routed(_) => bundles_from(specimen, wire, lead.from).join(" ")
      :loose(_) => specimen.reason_for(wire)
    }

    expect_marks(specimen.picture, row, is_loose: specimen.placements[wire] is :loose(_))
  }
}

fn expected_pin_rows(specimen: Specimen, place: Int, pin: Str) -> List<Text> {
  var rows = List<Text>()
  for wire, lead in specimen.sketch.leads {
    ends = [(lead.from, lead.from_pin), (lead.to, lead.to_pin)]
    for at, here in ends {
      if here.0 != place or here.1 != pin { continue }
      there = ends[1 - at]
      via = match specimen.placements[wire] {
        :routed(_) => bundles_from(specimen, wire, place)[0]
        :loose(_) => "LOOSE"
      }

      rows.push("{pin}|w{wire}|{twist_name(specimen.sketch, wire)}|P{there.0}.{there.1}|{via}")
    }
  }

  if rows.is_empty() { ["{pin}|–|||"] } else { rows }
}

test "a pin table has a row for each wire on each pin, and no others" (seed: Int) {
  specimen = random_specimen(seed)
  for place in 0..specimen.sketch.connector_count {
    rows = specimen.picture.rows("P{place}")
    expected = pins.flat_map(pin => expected_pin_rows(specimen, place, pin))
    expect rows.map(row => cells_of(row, ["PIN", "WIRE", "TWIST", "TO", "VIA"])).sorted()
      == expected.sorted()
    expect rows.map(row => row.under("PIN")) == expected.map(row => Text(row.cut('|').0))
    for row in rows {
      expect_marks(specimen.picture, row, is_loose: row.under("VIA") == "LOOSE")
    }
  }
}

test "the list of bundles has each one's count, length, load and ends" (seed: Int) {
  specimen = random_specimen(seed)
  for at, row in specimen.picture.rows("Bundles") {
    links = specimen.links_of("B{at + 1}")
    expect [row.under("FROM"), row.under("TO")].sorted() == specimen.ends_of(links)
    expect specimen.ends_of(links[..1]).has(row.under("FROM"))
    expect row.under("mm") == "{specimen.length_of(links)}"
    for link in links {
      expect row.under("WIRES") == "{specimen.wires_in(link).size}"
      expect row.under("CARRIES") == specimen.load_of(link).replace("plain", "")
    }
  }
}

test "the list of bundles has each one's diameter and narrowest bore, or blanks" (seed: Int) {
  specimen = sized_specimen(seed)
  for row in specimen.picture.rows("Bundles") {
    links = specimen.links_of(row.under("BUNDLE"))
    bore = links.filter_map(link => specimen.sketch.links[link].bore).min()
    expect row.under("BORE mm") == (bore.map(size => decimal(size)) else "")
    for link in links {
      diameter = specimen.sketch.diameter_of(specimen.wires_in(link))
      expect row.under("DIA mm") == (diameter.map(size => decimal(size)) else "")
    }
  }
}

fn swatches_in(picture: Picture, title: Str) -> List<Text> {
  picture.rows(title).map(row => {
    picture.swatches.first_where(swatch => row.area.has(swatch.center))?.paint else "none"
  })
}

test "the tables show each wire's color, the connector's label and the number of wires" {
  color = each(Color.all)
  picture = picture_of("""
    connector A "Main board" pins 1 2
    connector B pins 1 2
    channel c A B 10
    wire x A.1 B.2 {color.name}
    wire y A.2 B.1
    twist x y
    """)
  expect swatches_in(picture, "A") == [color.paint, "none"]
  expect swatches_in(picture, "B") == ["none", color.paint]
  expect swatches_in(picture, "Cutting list") == [color.paint, "none"]
  expect picture.rows("Cutting list").map(row => row.under("COLOR")) == [color.name, ""]

  banners = picture.areas("banner").map(area => picture.labels_in(area).map(each => each.text))
  expect banners == [["A", "Main board"], ["B"], ["Cutting list", "2 wires"], ["Bundles"]]
}
