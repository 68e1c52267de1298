// Turns a design into a harness.
import ./by_hand
import ./design { Cable, Design, PlaceId, Side }
import ./harness { Harness, Laid, Placement }
import ./obstacles { why_search_left_loose, why_twist_cannot_be_made, why_unreachable }
import ./parts
import ./pathfinder { Pathfinder }
import ./plan { Bulk, Run, RunId }
import ./reasons { LooseWires, loose_wires_of }
import ./search
import ./taken { Taken }

// `has_fewest_loose` is false if the search ran out of steps before it could be sure of that.
pub data Routing { harness: Harness, loose_wires: LooseWires, has_fewest_loose: Bool }

pub fn route(design: Design, step_limit: Int = search.usual_step_limit) -> Routing {
  // Every cable is in the harness once, routed or loose.
  claim result.harness.laid.size == design.cables.size
  claim every at, cable in design.cables { result.harness.laid[at].cable == cable }
  claim result.harness.airframe == design.airframe

  // Each step places some of the cables that the earlier ones have left.
  var placements: List<Placement?> = List.filled(design.cables.size, none)
  var finder = Pathfinder.new(design.airframe)
  taken = by_hand.place(design, edit placements)
  place_hopeless(design, edit finder, edit placements)
  has_fewest_loose = place_by_search(design, taken, step_limit, edit finder, edit placements)

  var harness = Harness.new(design.airframe)
  for at, cable in design.cables {
    placement = placements[at].take() else panic("the search places all that are left")
    if not harness.lay(Laid { cable, placement }) {
      panic("the router proposed a route that breaks a rule")
    }
  }

  Routing { harness, loose_wires: loose_wires_of(harness), has_fewest_loose }
}

// Leaves loose the cables that couldn't be routed even if there were no others, and no bores.
fn place_hopeless(design: Design, edit finder: Pathfinder, edit placements: [Placement?]) {
  for at, cable in design.cables {
    if placements[at] is not none { continue }
    obstacle =
      why_twist_cannot_be_made(cable) else why_unreachable(cable, edit finder) else continue
    placements[at] = :loose(obstacle)
  }
}

// Places all the cables that are left. Returns whether the search is sure that it has left the
// fewest wires loose.
fn place_by_search(
  design: Design,
  taken: [Taken],
  step_limit: Int,
  edit finder: Pathfinder,
  edit placements: [Placement?],
) -> Bool {
  var cables = List<read Cable>(), positions = List<Size>()
  for at, cable in design.cables {
    if placements[at] is not none { continue }
    cables.push(cable)
    positions.push(at)
  }

  (runs, run_ids) = merge(cables, parts.bulks_of(design.airframe, taken, cables))
  outcome = search.find_best(design.airframe, taken, runs, finder, step_limit)
  for at, run in run_ids {
    placements[positions[at]] = match outcome.plan.ways[run] {
      some(way) => :routed(way.route)
      none => :loose(why_search_left_loose(outcome.plan, run, edit finder))
    }
  }

  outcome.has_fewest_loose
}

// Merges the cables that can move as one, and says which run each has become part of.
fn merge(cables: [read Cable], bulks: [Bulk]) -> (List<Run>, List<RunId>) {
  var runs = List<Run>(), ids = List<RunId>()
  var known = Map<(PlaceId, PlaceId, List<Side>), RunId>()
  for at, cable in cables {
    (from, to) = cable.ends()
    sides = cable.sides()
    id: RunId = match bulks[at] {
      :always_fits => known.get_or_insert((from, to, sides), runs.size)
      :competes(_) => runs.size
    }

    if id == runs.size {
      runs.push(Run { from, to, sides, wire_count: 0, bulk: bulks[at] })
    }

    runs[id].wire_count += cable.wires.size
    ids.push(id)
  }

  (runs, ids)
}
