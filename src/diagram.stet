// Draws the bundles as a tree, with a pin table at every connector.
import markup
import ./bundles { Bundle, BundleId, Load }
import ./design { PlaceId }
import ./loose
import ./layout { Edge, Frame, Jog, Node, Trace, lay_out }
import ./reasons { LooseWires }
import ./schedules { PinTable, Schedules, bundle_name }
import ./sizes { size_text }
import ./svg { Figure, label, rectangle, text_width }

// Bundles are drawn to scale, unless that would make the thickest one wider than this.
const max_thickness = 44.0
const thickness_per_wire = 2.5

// Keeps a single wire visible beside a bundle of hundreds.
const base_thickness = 1.0

pub data Scale { per_wire: F64 }

pub fn scale_for(bundles: [Bundle]) -> Scale {
  most = bundles.map(bundle => bundle.wire_count).max() else 1
  Scale { per_wire: min(thickness_per_wire, max_thickness / F64(most)) }
}

fn Scale.thickness(self, wire_count: Int) -> F64 { base_thickness + @per_wire * F64(wire_count) }

// The whole pixels that a bundle takes, with its outline.
fn Scale.room(self, wire_count: Int) -> Int {
  (@thickness(wire_count).ceil().to_int() else panic("a thickness is small")) + 2
}

// What's drawn at a place where bundles end.
type Stop = connector(Figure) | branch_point(Text)

fn Stop.node(self) -> Node {
  match self {
    :connector(pins) => Node { width: pins.width, height: pins.height }
    :branch_point(name) => Node { width: text_width(name, 10) + 14, height: 24 }
  }
}

fn Stop.draw(self, frame: Frame) -> Html {
  Frame { left, top, width, height } = frame
  match self {
    // The frame is taller than the table if the bundles are.
    :connector(pins) =>
      Html.join([rectangle(left, top, width, height, "shell"), pins.at(left, top)])
    :branch_point(name) => Html.join([
      rectangle(left, top, width, height, "branch-point", radius: 7),
      label(left + width / 2, top + height / 2 + 3, "small strong middle", name),
    ])
  }
}

// Every connector, and the junctions where a bundle ends.
fn stops(schedules: Schedules, pin_tables: Map<PlaceId, PinTable>) -> Map<PlaceId, Stop> {
  var found = Map<PlaceId, Stop>()
  for place, pins in pin_tables { found[place] = :connector(pins.grid.draw()) }
  for bundle in schedules.bundles {
    for place in [bundle.from, bundle.to] {
      if not found.has(place) {
        found[place] = :branch_point(schedules.harness.airframe.places[place].name)
      }
    }
  }

  found
}

// The lines above and below a bundle.
fn captions(schedules: Schedules, id: BundleId) -> (Text, Text) {
  bundle = schedules.bundles[id]
  diameter = bundle.diameter(schedules.harness).map(size => " · Ø {size_text(size)} mm") else ""
  (
    "{bundle_name(id)} · {bundle.wire_count.with_noun("wire", "wires")}",
    "{bundle.length(schedules.harness)} mm{diameter}",
  )
}

pub fn draw(schedules: Schedules, loose_wires: LooseWires) -> Figure {
  scale = scale_for(schedules.bundles)
  pin_tables = schedules.pin_tables(loose_wires)
  by_place = stops(schedules, pin_tables)
  var node_ids = Map<PlaceId, Size>(), edges = List<Edge>()
  for place, _ in by_place { node_ids[place] = node_ids.size }
  for id, bundle in schedules.bundles {
    (above, below) = captions(schedules, id)
    edges.push(Edge {
      from: node_ids.get(bundle.from) else panic("a bundle begins at a stop"),
      to: node_ids.get(bundle.to) else panic("a bundle ends at a stop"),
      thickness: scale.room(bundle.wire_count),
      label_width: max(text_width(above, 11), text_width(below, 11)) + 8,
    })
  }

  hanging = loose.hang(loose_wires, pin_tables, node_ids)
  layout = lay_out(by_place.map((_, stop) => stop.node()), edges, hanging.map(wire => wire.hooks))

  // Bundles that close a loop have a second jog, and are drawn last so that they pass over others.
  var parts = List<Html>()
  for id in List.filled_by(edges.size, id => id).sorted_by(id => layout.traces[id].jogs.size) {
    parts.push(draw_bundle(schedules, id, layout.traces[id], scale))
  }

  (loose_markup, bounds) = loose.draw(hanging, layout)
  parts.push(loose_markup)
  for id, frame in layout.frames { parts.push(by_place.value_at(id).draw(frame)) }
  tree = Figure { width: bounds.width, height: bounds.height, markup: Html.join(parts) }
  Figure { ..tree, markup: tree.at(-bounds.left, -bounds.top) }
}

fn draw_bundle(schedules: Schedules, id: BundleId, trace: Trace, scale: Scale) -> Html {
  bundle = schedules.bundles[id]
  half = scale.room(bundle.wire_count) / 2
  path = curve(trace, radius: 12 + half)
  (above, below) = captions(schedules, id)
  parts: List<Html> = [
    sleeve(path, scale.thickness(bundle.wire_count), bundle.load(schedules.harness)),
    label(trace.label.x, trace.label.y - half - 5, "caption strong middle", above),
    label(trace.label.x, trace.label.y + half + 12, "caption faint middle", below),
  ]
  "<g class='bundle'>{parts}</g>\n"
}

// A thick line with an outline, and a margin of paper that shows where it passes over another.
fn sleeve(path: Str, thickness: F64, load: Load) -> Html {
  Html.join([
    stroke(path, thickness + 7.0, "clearance"),
    stroke(path, thickness + 2.0, "{load.name}-edge"),
    stroke(path, thickness, load.name),
  ])
}

fn stroke(path: Str, width: F64, style: Str) -> Html {
  "<path d='{path}' stroke-width='{width.to_fixed(2)}' class='line {style}'/>"
}

// The trace as an SVG path with round corners. A jog too short for two corners becomes an S.
fn curve(trace: Trace, radius: Int) -> Text {
  forward = radius * (trace.end_x - trace.start.x).sign()
  var path = "M{trace.start.x} {trace.start.y}", y = trace.start.y
  for jog in trace.jogs {
    Jog { x, to_y } = jog
    down = radius * (to_y - y).sign()
    path.add("H{x - forward}")
    path.add(
      if (to_y - y).abs() < 2 * radius {
        "C{x} {y} {x} {to_y} {x + forward} {to_y}"
      } else {
        "Q{x} {y} {x} {y + down}V{to_y - down}Q{x} {to_y} {x + forward} {to_y}"
      }
    )
    y = to_y
  }

  path + "H{trace.end_x}"
}

// Explains the bundles' colors and thicknesses.
pub fn legend(scale: Scale) -> Figure {
  samples: List<(Load, Int, Text)> = [
    (:noisy, 3, "has noisy wires"),
    (:sensitive, 3, "has sensitive wires"),
    (:plain, 3, "has neither"),
    (:plain, 1, "1 wire"),
    (:plain, 5, "5 wires"),
    (:plain, 10, "10 wires"),
  ]
  var parts = List<Html>(), x = 0
  for (load, wire_count, meaning) in samples {
    parts.push(sleeve("M{x} 14h32", scale.thickness(wire_count), load))
    parts.push(label(x + 40, 18, "faint", meaning))
    x += 40 + text_width(meaning) + 24
  }

  Figure { width: x, height: 28, markup: Html.join(parts) }
}
