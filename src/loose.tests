// These tests follow each loose wire across the finished picture.
import ./picture { Line, Picture, Spot }
import ./sketch { sparse }
import ./specimen { picture_of, random_specimen }

// The row of a pin table that this spot is beside, such as "GPS.TX tx".
fn row_at(picture: Picture, spot: Spot) -> Text {
  for (name, frame) in picture.stops() {
    if not frame.has_on_side(spot) { continue }
    if picture.rows(name).first_where(row => row.area.top < spot.y < row.area.bottom) is some(row) {
      return "{name}.{row.under("PIN")} {row.under("WIRE")}"
    }
  }

  "nothing"
}

// What's written on the flagged tags at the bottom of the line's sag.
fn tags_on(picture: Picture, line: Line) -> List<Text> {
  bottom = line.spots.max_by(spot => spot.y) else panic("a line has a start")
  tags = picture.areas("tag").filter(tag => tag.has(bottom) and picture.has_flag_in(tag))
  tags.flat_map(tag => picture.labels_in(tag).map(label => label.text))
}

// Each loose wire's two ends, and then its tag.
fn hanging_wires(picture: Picture) -> List<Text> {
  described = picture.loose_lines().map(line => {
    (line.ends().map(end => row_at(picture, end)).sorted() + tags_on(picture, line)).join(", ")
  })

  described.sorted()
}

test "just the loose wires hang, each between its own two rows and with its own tag" (seed: Int) {
  specimen = random_specimen(seed, sparse)
  var expected = List<Text>()
  for wire, lead in specimen.sketch.leads {
    if specimen.placements[wire] is :routed(_) { continue }
    ends = ["P{lead.from}.{lead.from_pin} w{wire}", "P{lead.to}.{lead.to_pin} w{wire}"]
    expected.push("{ends.sorted().join(", ")}, w{wire} is loose")
  }

  expect hanging_wires(specimen.picture) == expected.sorted()
  expect specimen.picture.areas("tag").size == expected.size
}

test "a loose wire leaves from its own row, on a pin that it shares, and within one table" {
  picture = picture_of("""
    connector A pins 1 2 3
    connector B pins 1 2
    wire link A.1 A.3
    wire far A.3 B.2
    wire back A.2 A.1
    twist far back
    """)
  expect hanging_wires(picture)
    == ["A.1 back, A.2 back, back is loose", "A.3 far, B.2 far, far is loose"]
}
