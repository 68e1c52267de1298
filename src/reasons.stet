// Tells the user which wires are loose, and why.
import ./design { Airframe, Terminal }
import ./drilling { Needs, needs_of }
import ./harness { Harness, Obstacle }
import ./sizes { size_text }

pub data LooseWire { from: Terminal, to: Terminal, reason: Text }

// By name, in the order of the cutting list. The warnings and the sheet are both made from this.
pub type LooseWires = Map<Text, LooseWire>

pub fn loose_wires_of(harness: Harness) -> LooseWires {
  needs = needs_of(harness)
  var found = Map<Text, LooseWire>()
  found.reserve(harness.laid.count(laid => laid.placement is :loose(_)))
  for at, laid in harness.laid {
    :loose(obstacle) = laid.placement else continue
    reason = reason_for(harness.airframe, obstacle, needs[at])
    for wire in laid.cable.wires {
      found[wire.name] = LooseWire { from: wire.from, to: wire.to, reason }
    }
  }

  found
}

fn reason_for(airframe: Airframe, obstacle: Obstacle, needs: Needs) -> Text {
  match obstacle {
    :no_channels => "no channels join its connectors"
    :through_connector => "every way passes through another connector"
    :blocked => "every way to its connector carries an incompatible wire"
    :no_room(_) => {
      parts = needs.map((id, figure) => "{airframe.channels[id].name} needs {size_text(figure)} mm")
      "no room: {parts.join(", ")}"
    }
    :twisted_elsewhere => "twisted with a wire that joins other connectors"
    :twisted_with_incompatible => "its twist holds incompatible wires"
    :twisted_with_other_route => "twisted with a wire that has another route"
    :route_blocked(channels) => {
      names = channels.map(id => airframe.channels[id].name)
      "its route has an incompatible wire in {names.join(", ")}"
    }
  }
}
