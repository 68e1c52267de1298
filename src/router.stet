// Turns a design into a harness.
import ./design { Cable, Design, HandRoute, PlaceId, Route, Side }
import ./harness { Harness, Laid, Obstacle, Placement }
import ./parts
import ./pathfinder { Pathfinder }
import ./plan { Bulk, Plan, Run, RunId }
import ./reasons { reasons_of }
import ./search
import ./taken { Taken, taken_by }

// A cable joins a run, or was placed by hand, or can't be routed whatever the others do.
type Role = in_run(RunId) | by_hand(Placement) | hopeless(Obstacle)

// `has_fewest_loose` is false if the search ran out of steps before it could be sure of that.
// `reasons` has an item for each of the harness's cables.
pub data Routing { harness: Harness, reasons: List<Text>, has_fewest_loose: Bool }

pub fn route(design: Design, step_limit: Int = search.usual_step_limit) -> Routing {
  // Every cable is in the harness once, routed or loose.
  claim result.harness.laid.size == design.cables.size
  claim every at, cable in design.cables { result.harness.laid[at].cable == cable }
  claim result.harness.airframe == design.airframe

  var finder = Pathfinder.new(design.airframe)
  (by_hand, taken) = place_by_hand(design)
  (runs, roles) = gather_runs(design, by_hand, taken, edit finder)
  outcome = search.find_best(design.airframe, taken, runs, finder, step_limit)

  var harness = Harness.new(design.airframe)
  for at, cable in design.cables {
    placement = placement_of(roles[at], outcome.plan, edit finder)
    if not harness.lay(Laid { cable, placement }) {
      panic("the router proposed a route that breaks a rule")
    }
  }

  Routing { harness, reasons: reasons_of(harness), has_fewest_loose: outcome.has_fewest_loose }
}

// Places the cables that have a route by hand, in the order of their `route` lines and before any
// others. Returns their placements by their positions in the design, and what they take up.
fn place_by_hand(design: Design) -> (Map<Size, Placement>, List<Taken>) {
  var queue = List<(Size, HandRoute)>()
  for at, cable in design.cables {
    if cable.hand_route() is some(given) { queue.push((at, given)) }
  }

  queue.sort_by_int(each => each.1.line)
  var harness = Harness.new(design.airframe), placements = Map<Size, Placement>()
  for (at, given) in queue {
    placements[at] = lay_along(edit harness, design.cables[at], given.route)
  }

  (placements, taken_by(harness))
}

// Lays the cable on its route. If that would break a rule it's loose, since it may take no other.
fn lay_along(edit harness: Harness, cable: Cable, way: Route) -> Placement {
  if obstacle_in_twist(cable) is some(obstacle) { return :loose(obstacle) }
  if not cable.may_take(way) { return :loose(:twisted_with_other_route) }
  laid = Laid { cable, placement: :routed(way) }
  if harness.lay(laid) { return laid.placement }

  sides = cable.sides()
  blocked = way.channels.filter(id => sides.any(side => harness.carries(id, side.opposite())))
  if not blocked.is_empty() { return :loose(:route_blocked(blocked.sorted())) }
  if way.channels.all(id => harness.has_room(id, laid)) {
    panic("a route by hand leads between its wire's connectors")
  }

  :loose(:no_room(way))
}

fn placement_of(role: Role, plan: Plan, edit finder: Pathfinder) -> Placement {
  match role {
    :by_hand(placement) => placement
    :hopeless(obstacle) => :loose(obstacle)
    :in_run(run) if plan.ways[run] is some(way) => :routed(way.route)
    :in_run(run) => :loose(obstacle_in(plan, run, edit finder))
  }
}

// What stops a run that the plan leaves loose.
fn obstacle_in(plan: Plan, id: RunId, edit finder: Pathfinder) -> Obstacle {
  run = plan.runs[id]
  way = finder.shortest(run.from, run.to, channel => plan.opposed_side(id, channel) is none)
    else return :blocked
  if way.route.channels.all(channel => plan.has_room(id, channel)) {
    panic("the router left a wire loose that has an open way")
  }

  :no_room(way.route)
}

fn gather_runs(
  design: Design,
  by_hand: Map<Size, Placement>,
  taken: [Taken],
  edit finder: Pathfinder,
) -> (List<Run>, List<Role>) {
  var singles = List<read Cable>(), roles = List<Role>()
  for at, cable in design.cables {
    if by_hand.get(at) is some(placement) {
      roles.push(:by_hand(placement))
    } else if obstacle_to(cable, edit finder) is some(obstacle) {
      roles.push(:hopeless(obstacle))
    } else {
      roles.push(:in_run(singles.size))
      singles.push(cable)
    }
  }

  (runs, ids) = merge(singles, parts.bulks_of(design.airframe, taken, singles))
  (runs, roles.map(role => if role is :in_run(single) { :in_run(ids[single]) } else { role }))
}

// Merges the cables that can move as one, and says which run each has become part of.
fn merge(cables: [read Cable], bulks: [Bulk]) -> (List<Run>, List<RunId>) {
  var runs = List<Run>(), ids = List<RunId>()
  var known = Map<(PlaceId, PlaceId, List<Side>), RunId>()
  for at, cable in cables {
    (from, to) = cable.ends()
    sides = cable.sides()
    id: RunId = match bulks[at] {
      :always_fits => known.get_or_insert((from, to, sides), runs.size)
      :competes(_) => runs.size
    }

    if id == runs.size {
      runs.push(Run { from, to, sides, wire_count: 0, bulk: bulks[at] })
    }

    runs[id].wire_count += cable.wires.size
    ids.push(id)
  }

  (runs, ids)
}

// What stops the cable even in an empty airframe.
fn obstacle_to(cable: Cable, edit finder: Pathfinder) -> Obstacle? {
  if obstacle_in_twist(cable) is some(obstacle) { return obstacle }
  (from, to) = cable.ends()
  if not finder.are_joined(from, to) { return :no_channels }
  if finder.shortest(from, to, _ => true) is none { return :through_connector }
  none
}

fn obstacle_in_twist(cable: Cable) -> Obstacle? {
  if not cable.is_twisted() { return none }
  (from, to) = cable.ends()
  if not cable.wires.all(wire => wire.joins(from, to)) { return :twisted_elsewhere }
  sides = cable.sides()
  if sides.any(side => sides.has(side.opposite())) { return :twisted_with_incompatible }
  none
}
