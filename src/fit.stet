// The report that `--fit` gives in place of the drawing.
import ./bundles { wire_counts }
import ./harness { Harness }
import ./sizes { size_text }

pub fn report(harness: Harness) -> Text {
  var text = "CHANNEL\tWIRES\tDIAMETER\tBORE\n"
  for row in rows(harness) {
    text.add("{row.name}\t{row.wire_count}\t{field(row.diameter)}\t{field(row.bore)}\n")
  }

  text
}

type Row { name: Text, wire_count: Int, diameter: Int?, bore: Int? }

fn rows(harness: Harness) -> List<Row> {
  counts = wire_counts(harness)
  var found = List<Row>()
  for id, channel in harness.airframe.channels {
    diameter = harness.diameter_in(id)
    found.push(Row { name: channel.name, wire_count: counts[id], diameter, bore: channel.bore })
  }

  found
}

fn field(size: Int?) -> Text { size.map(known => size_text(known)) else "-" }
