// Puts the whole drawing on one page.
import markup
import ./design { Design, Margins }
import ./diagram
import ./router { Routing }
import ./schedules { Schedules }
import ./svg { Figure, label, text_width }

const margin = 40
const spacing = 32

pub const cut_short_warning =
  "the search was cut short, so other routes might leave fewer wires loose"

// Returns the text of an SVG file.
pub fn draw(design: Design, routing: Routing) -> Text {
  schedules = Schedules.new(routing.harness)
  tree = diagram.draw(schedules, routing.loose_wires)
  bundles = schedules.bundle_list().draw()
  cuts = schedules.cutting_list(design.margins, routing.loose_wires)
    .draw_panels(tree.width - spacing - bundles.width, spacing)
  page = stacked([
    heading(design, routing, schedules),
    tree,
    diagram.legend(diagram.scale_for(schedules.bundles)),
    side_by_side(cuts + [bundles]),
    footnote(design.margins),
  ])
  svg.document(design.title, page)
}

fn heading(design: Design, routing: Routing, schedules: Schedules) -> Figure {
  connectors = design.airframe.places.count(place => not place.is_junction())
  wires = design.cables.sum(cable => cable.wires.size)
  summary = [
    connectors.with_noun("connector", "connectors"),
    wires.with_noun("wire", "wires"),
    schedules.bundles.size.with_noun("bundle", "bundles"),
  ].join(" · ")
  var parts: List<Html> = [label(0, 20, "title", design.title), label(0, 42, "faint", summary)]
  var width = text_width(summary)

  loose = routing.loose_wires.size
  if loose > 0 {
    var warning = "{loose.with_noun("wire", "wires")} couldn't be routed"
    if not routing.has_fewest_loose { warning.add("; {cut_short_warning}") }
    parts.push(svg.flag(width + 20, 42))
    width += 20 + svg.flag_width
    parts.push(label(width, 42, "alarm", warning))
    width += text_width(warning)
  }

  Figure { width: max(width, text_width(design.title, 24)), height: 46, markup: Html.join(parts) }
}

fn footnote(margins: Margins) -> Figure {
  note = "Cut = route + {margins.slack}% slack (+ {margins.twist_slack}% if twisted)"
    + " + {margins.allowance} mm at each end, rounded up."
  Figure { width: text_width(note), height: 12, markup: label(0, 10, "faint", note) }
}

fn side_by_side(figures: [Figure]) -> Figure {
  var parts = List<Html>(), x = 0, height = 0
  for figure in figures {
    parts.push(figure.at(x, 0))
    x += figure.width + spacing
    height = max(height, figure.height)
  }

  Figure { width: x - spacing, height, markup: Html.join(parts) }
}

// One figure below another, with a margin around them all.
fn stacked(figures: [Figure]) -> Figure {
  var parts = List<Html>(), width = 0, y = margin
  for figure in figures {
    parts.push(figure.at(margin, y))
    width = max(width, figure.width)
    y += figure.height + spacing
  }

  Figure { width: width + 2 * margin, height: y - spacing + margin, markup: Html.join(parts) }
}
