// The slow model of why a wire is loose, and of its `no room` figures. It shares no code with the
// program, so that one slip can't change both.
import ./routing_model {
  Choice, checked_choices, ends_of, given_paths, go_together_in_pairs, hand_choices, length_of,
  paths_for, with_twist_on,
}
import ./sketch { Sketch, decimal }
import ./specimen { specimen_of }

// Why a wire is loose. If that's for lack of room, it wants one of some paths, which tie.
type Cause = lacks_room(List<List<Int>>) | other(Text)

fn cause_for(sketch: Sketch, choices: [Choice], wire: Int) -> Cause {
  twist = sketch.twist_of(wire)
  if twist.any(each => ends_of(sketch, each) != ends_of(sketch, wire)) {
    return :other("twisted with a wire that joins other connectors")
  }

  if twist.any(a => twist.any(b => sketch.must_be_apart(a, b))) {
    return :other("its twist holds incompatible wires")
  }

  if sketch.routes.find_where(line => twist.has(line.0)) is some(line) {
    return cause_by_hand(sketch, line)
  }

  all_junctions = Sketch { ..sketch, connector_count: 0 }
  if paths_for(all_junctions, wire).is_empty() { return :other("no channels join its connectors") }
  if paths_for(sketch, wire).is_empty() {
    return :other("every way passes through another connector")
  }

  open = paths_for(sketch, wire)
    .filter(path => go_together_in_pairs(sketch, with_twist_on(sketch, choices, wire, path)))
  shortest = open.map(path => length_of(sketch, path)).min()
    else return :other("every way to its connector carries an incompatible wire")
  :lacks_room(open.filter(path => length_of(sketch, path) == shortest))
}

// Why the wire of this `route` line is loose. Only earlier lines can be in its way.
fn cause_by_hand(sketch: Sketch, line: Size) -> Cause {
  wire = sketch.routes[line].0
  [path] =
    given_paths(sketch, wire) else return :other("twisted with a wire that has another route")
  blocked = path.filter(link => {
    not go_together_in_pairs(sketch, with_twist_on(sketch, hand_choices(sketch, line), wire, [
      link,
    ]))
  })

  if blocked.is_empty() { return :lacks_room([path]) }
  :other("its route has an incompatible wire in {blocked.map(link => "c{link}").join(", ")}")
}

// `paths` has the links that each wire is routed in, or wants.
fn no_room_reason(sketch: Sketch, paths: [List<Int>], wire: Int) -> Text {
  counted = List.filled_by(paths.size, other => Int(other)).filter(other => {
    is_incompatible =
      sketch.twist_of(wire).any(a => sketch.twist_of(other).any(b => sketch.must_be_apart(a, b)))
    makes_way = given_paths(sketch, other).is_empty() and not given_paths(sketch, wire).is_empty()
    not is_incompatible and not makes_way
  })

  needs = paths[wire].filter_map(link => {
    figure = try sketch.diameter_of(counted.filter(other => paths[other].has(link)))
    if figure > try sketch.links[link].bore { "c{link} needs {decimal(figure)} mm" } else { none }
  })

  "no room: {needs.join(", ")}"
}

// Expects the cutting list to give each loose wire the model's reason.
pub fn expect_true_reasons(sketch: Sketch) {
  specimen = specimen_of(sketch)
  choices = checked_choices(sketch, specimen.routing)

  // Where ways tie, the router says which one is wanted, and that's checked below.
  paths = specimen.placements.map(placement => match placement {
    :routed(way) | :loose(:no_room(way)) => way.channels.map(id => Int(id)).sorted()
    :loose(_) => []
  })

  rows = specimen.picture.rows("Cutting list")
  for wire, choice in choices {
    if choice is not none { continue }
    row = rows.first_where(each => each.under("WIRE") == "w{wire}") else panic("it's listed")
    match cause_for(sketch, choices, wire) {
      :other(reason) => expect row.under("ROUTE") == reason
      :lacks_room(wanted) => {
        expect wanted.has(paths[wire])
        expect row.under("ROUTE") == no_room_reason(sketch, paths, wire)
      }
    }
  }
}
