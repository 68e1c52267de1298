// Places the cables that have a `route` line, before the router sees any others.
import ./design { Cable, Design, HandRoute, Route }
import ./harness { Harness, Laid, Placement }
import ./obstacles { why_route_was_refused, why_twist_cannot_be_made }
import ./taken { Taken, taken_by }

// Places them in the order of their lines, and returns what they take up. `placements` has an item
// for each of the design's cables.
pub fn place(design: Design, edit placements: [Placement?]) -> List<Taken> {
  var queue = List<(Size, HandRoute)>()
  for at, cable in design.cables {
    if cable.hand_route() is some(given) { queue.push((at, given)) }
  }

  queue.sort_by_int(each => each.1.line)
  var harness = Harness.new(design.airframe)
  for (at, given) in queue {
    placements[at] = lay_along(edit harness, design.cables[at], given.route)
  }

  taken_by(harness)
}

// Lays the cable on its route. If that would break a rule it's loose, since it may take no other.
fn lay_along(edit harness: Harness, cable: Cable, way: Route) -> Placement {
  if why_twist_cannot_be_made(cable) is some(obstacle) { return :loose(obstacle) }
  if not cable.may_take(way) { return :loose(:twisted_with_other_route) }
  laid = Laid { cable, placement: :routed(way) }
  if harness.lay(laid) { laid.placement } else { :loose(why_route_was_refused(harness, laid, way)) }
}
