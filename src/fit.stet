// The report that `--fit` gives in place of the drawing.
import ./bundles { wire_counts, wires_through }
import ./harness { Harness, is_diameter_in }
import ./sizes { size_text }

pub const heading = "CHANNEL\tWIRES\tDIAMETER\tBORE"

pub fn report(harness: Harness) -> Text {
  var text = "{heading}\n"
  for row in rows(harness) {
    text.add("{row.name}\t{row.wire_count}\t{field(row.diameter)}\t{field(row.bore)}\n")
  }

  text
}

type Row { name: Text, wire_count: Int, diameter: Int?, bore: Int? }

fn rows(harness: Harness) -> List<Row> {
  // Each channel has a row, in order, with the count and the diameter of the wires routed there.
  claim result.size == harness.airframe.channels.size
  claim every id, row in result {
    row.name == harness.airframe.channels[id].name
      and row.wire_count == wires_through(harness.laid, id)
      and is_diameter_in(row.diameter, harness.laid, id)
      and row.bore == harness.airframe.channels[id].bore
  }

  counts = wire_counts(harness)
  var found = List<Row>()
  for id, channel in harness.airframe.channels {
    diameter = harness.diameter_in(id)
    found.push(Row { name: channel.name, wire_count: counts[id], diameter, bore: channel.bore })
  }

  found
}

fn field(size: Int?) -> Text { size.map(known => size_text(known)) else "-" }
