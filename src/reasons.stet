// Tells the user why cables are loose.
import ./design { Airframe }
import ./drilling { Needs, needs_of }
import ./harness { Harness, Obstacle }
import ./sizes { size_text }

// A reason for each of the harness's cables. It's empty for one that's routed.
pub fn reasons_of(harness: Harness) -> List<Text> {
  needs = needs_of(harness)
  List.filled_by(harness.laid.size, at => match harness.laid[at].placement {
    :routed(_) => ""
    :loose(obstacle) => reason(harness.airframe, obstacle, needs[at])
  })
}

fn reason(airframe: Airframe, obstacle: Obstacle, needs: Needs) -> Text {
  match obstacle {
    :no_channels => "no channels join its connectors"
    :through_connector => "every way passes through another connector"
    :blocked => "every way to its connector carries an incompatible wire"
    :no_room(_) => {
      parts = needs.map((id, figure) => "{airframe.channels[id].name} needs {size_text(figure)} mm")
      "no room: {parts.join(", ")}"
    }
    :twisted_elsewhere => "twisted with a wire that joins other connectors"
    :twisted_with_incompatible => "its twist holds incompatible wires"
    :twisted_with_other_route => "twisted with a wire that has another route"
    :route_blocked(channels) => {
      names = channels.map(id => airframe.channels[id].name)
      "its route has an incompatible wire in {names.join(", ")}"
    }
  }
}
