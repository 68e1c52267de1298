// Works out what stops a cable, at each step of routing. reasons.stet puts that into words.
import ./design { Cable, Route }
import ./harness { Harness, Laid, Obstacle }
import ./pathfinder { Pathfinder }
import ./plan { Plan, RunId }

// What's wrong among the cable's own wires, whatever the airframe is like.
pub fn why_twist_cannot_be_made(cable: Cable) -> Obstacle? {
  if not cable.is_twisted() { return none }
  (from, to) = cable.ends()
  if not cable.wires.all(wire => wire.joins(from, to)) { return :twisted_elsewhere }
  sides = cable.sides()
  if sides.any(side => sides.has(side.opposite())) { return :twisted_with_incompatible }
  none
}

// Why no way leads between the cable's connectors, even with every channel open.
pub fn why_unreachable(cable: Cable, edit finder: Pathfinder) -> Obstacle? {
  (from, to) = cable.ends()
  if not finder.are_joined(from, to) { return :no_channels }
  if finder.shortest(from, to, _ => true) is none { return :through_connector }
  none
}

// Why the harness wouldn't take a cable that was laid along `way`, its route by hand.
pub fn why_route_was_refused(harness: Harness, laid: Laid, way: Route) -> Obstacle {
  sides = laid.cable.sides()
  blocked = way.channels.filter(id => sides.any(side => harness.carries(id, side.opposite())))
  if not blocked.is_empty() { return :route_blocked(blocked.sorted()) }
  if way.channels.all(id => harness.has_room(id, laid)) {
    panic("a route by hand leads between its wire's connectors")
  }

  :no_room(way)
}

// Why every way is closed to a run that's loose in the finished plan.
pub fn why_search_left_loose(plan: Plan, id: RunId, edit finder: Pathfinder) -> Obstacle {
  run = plan.runs[id]
  way = finder.shortest(run.from, run.to, channel => plan.opposed_side(id, channel) is none)
    else return :blocked
  if way.route.channels.all(channel => plan.has_room(id, channel)) {
    panic("the router left a wire loose that has an open way")
  }

  :no_room(way.route)
}
