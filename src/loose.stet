// Draws the wires that have no route. Each hangs from pin to pin below the tree, with a flag on it.
import markup
import ./design { PlaceId }
import ./grid { row_middle }
import ./layout { Drop, Frame, Hook, Layout }
import ./reasons { LooseWires }
import ./schedules { PinTable }
import ./svg { flag, flag_width, label, rectangle, text_width }
import ./unfold { NodeId }

pub data HangingWire { name: Str, hooks: [Hook; 2] }

// Hooks each loose wire onto its two rows. The wires, and each one's hooks, are in the order of the
// tables and their rows, which settles ties when they're given lanes and levels.
pub fn hang(
  loose_wires: LooseWires,
  pin_tables: Map<PlaceId, PinTable>,
  node_ids: Map<PlaceId, NodeId>,
) -> List<HangingWire> {
  var hanging = List<HangingWire>()
  for name, wire in loose_wires {
    hooks = [wire.from, wire.to].map(end => {
      pins = pin_tables.get(end.place) else panic("every connector has a table")
      node = node_ids.get(end.place) else panic("every connector is drawn")
      Hook { node, depth: row_middle(pins.loose_row(end.pin, name)) }
    })

    (from, to) = (hooks[0], hooks[1])
    hanging.push(HangingWire { name, hooks: if from < to { [from, to] } else { [to, from] } })
  }

  hanging.sort_by(wire => wire.hooks[0])
  hanging
}

const sag = 36
const tag_height = 22
const level_gap = 30

// Returns the markup, and the layout's bounds with room for it. The layout was made for these
// wires.
pub fn draw(hanging: [HangingWire], layout: Layout) -> (Html, Frame) {
  var wires = List<Html>(), tags = List<Html>()
  var left = layout.bounds.left, right = left + layout.bounds.width
  floor = layout.bounds.top + layout.bounds.height
  var bottom = floor

  // Short spans hang higher, inside the long ones.
  spans = layout.drops.map(drops => (drops[0].lane_x - drops[1].lane_x).abs())
  order = List.filled_by(spans.size, at => at).sorted_by(at => spans[at])
  for level, at in order {
    [one, other] = layout.drops[at]
    lowest = floor + sag + level * level_gap
    wires.push("<path d='{slack_path(one, other, lowest)}' class='line loose'/>\n")

    text = "{hanging[at].name} is loose"
    width = text_width(text) + flag_width + 16
    x = (one.lane_x + other.lane_x - width) / 2
    tags.push(tag(text, x, lowest, width))
    left = min(left, x)
    right = max(right, x + width)
    bottom = lowest + tag_height / 2
  }

  top = layout.bounds.top
  (Html.join(wires + tags), Frame { left, top, width: right - left, height: bottom - top })
}

// Out from one pin, down its lane, across in a sag, and up to the other pin.
fn slack_path(one: Drop, other: Drop, lowest: Int) -> Text {
  // A cubic curve reaches three quarters of the way to its control points.
  shoulder = lowest - sag
  pull = shoulder + sag * 4 / 3
  "M{one.start.x} {one.start.y}H{bend_x(one)}Q{one.lane_x} {one.start.y} {one.lane_x} {one.start.y + bend}"
    + "V{shoulder}C{one.lane_x} {pull} {other.lane_x} {pull} {other.lane_x} {shoulder}"
    + "V{other.start.y + bend}Q{other.lane_x} {other.start.y} {bend_x(other)} {other.start.y}H{other.start.x}"
}

const bend = 9

// Where the wire begins to bend into its lane.
fn bend_x(drop: Drop) -> Int { drop.lane_x - bend * (drop.lane_x - drop.start.x).sign() }

fn tag(text: Str, x: Int, middle: Int, width: Int) -> Html {
  Html.join([
    rectangle(x, middle - tag_height / 2, width, tag_height, "tag", radius: 5),
    flag(x + 8, middle + 4),
    label(x + 8 + flag_width, middle + 4, "alarm", text),
  ])
}
