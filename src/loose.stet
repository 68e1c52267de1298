// Draws the wires that have no route. Each hangs from pin to pin below the tree, with a flag on it.
import markup
import ./design { PlaceId }
import ./grid { Grid, row_middle }
import ./layout { Drop, Frame, Hook, Layout }
import ./schedules { loose_ends }
import ./svg { flag, flag_width, label, rectangle, text_width }
import ./unfold { NodeId }

// Each wire has two hooks in a row.
pub type LooseWires { names: List<Text>, pub readonly hooks: List<Hook> }

pub fn find(pin_tables: Map<PlaceId, Grid>, node_ids: Map<PlaceId, NodeId>) -> LooseWires {
  var hooks_by_name = Map<Text, List<Hook>>()
  for place, pins in pin_tables {
    node = node_ids.get(place) else panic("every connector is drawn")
    for (name, row) in loose_ends(pins) {
      hooks_by_name.get_or_insert(name, []).push(Hook { node, depth: row_middle(row) })
    }
  }

  LooseWires {
    names: hooks_by_name.keys(),
    hooks: hooks_by_name.values().flat_map(ends => copy ends),
  }
}

const sag = 36
const tag_height = 22
const level_gap = 30

// Returns the markup, and the layout's bounds with room for it.
pub fn LooseWires.draw(self, layout: Layout) -> (Html, Frame) {
  var wires = List<Html>(), tags = List<Html>()
  var left = layout.bounds.left, right = left + layout.bounds.width
  floor = layout.bounds.top + layout.bounds.height
  var bottom = floor

  // Short spans hang higher, inside the long ones.
  ends = List.filled_by(@names.size, at => (layout.drops[2 * at], layout.drops[2 * at + 1]))
  order = List
    .filled_by(ends.size, at => at)
    .sorted_by(at => (ends[at].0.lane_x - ends[at].1.lane_x).abs())
  for level, at in order {
    (one, other) = ends[at]
    lowest = floor + sag + level * level_gap
    wires.push("<path d='{slack_path(one, other, lowest)}' class='line loose'/>\n")

    text = "{@names[at]} is loose"
    width = text_width(text) + flag_width + 16
    x = (one.lane_x + other.lane_x - width) / 2
    tags.push(tag(text, x, lowest, width))
    left = min(left, x)
    right = max(right, x + width)
    bottom = lowest + tag_height / 2
  }

  top = layout.bounds.top
  (Html.join(wires + tags), Frame { left, top, width: right - left, height: bottom - top })
}

// Out from one pin, down its lane, across in a sag, and up to the other pin.
fn slack_path(one: Drop, other: Drop, lowest: Int) -> Text {
  // A cubic curve reaches three quarters of the way to its control points.
  shoulder = lowest - sag
  pull = shoulder + sag * 4 / 3
  "M{one.start.x} {one.start.y}H{bend_x(one)}Q{one.lane_x} {one.start.y} {one.lane_x} {one.start.y + bend}"
    + "V{shoulder}C{one.lane_x} {pull} {other.lane_x} {pull} {other.lane_x} {shoulder}"
    + "V{other.start.y + bend}Q{other.lane_x} {other.start.y} {bend_x(other)} {other.start.y}H{other.start.x}"
}

const bend = 9

// Where the wire begins to bend into its lane.
fn bend_x(drop: Drop) -> Int { drop.lane_x - bend * (drop.lane_x - drop.start.x).sign() }

fn tag(text: Str, x: Int, middle: Int, width: Int) -> Html {
  Html.join([
    rectangle(x, middle - tag_height / 2, width, tag_height, "tag", radius: 5),
    flag(x + 8, middle + 4),
    label(x + 8 + flag_width, middle + 4, "alarm", text),
  ])
}
