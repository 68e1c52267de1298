// The slow model of routing, which tries every path for every wire. It shares no code with the
// router, so that one slip can't change both.
import ./router
import ./sketch { Sketch, number_of }

// A wire's links in ascending order, or none if it's loose.
pub type Choice = List<Int>?

pub fn paths_for(sketch: Sketch, wire: Int) -> List<List<Int>> {
  sketch.ways(sketch.leads[wire].from, sketch.leads[wire].to).map(way => way.sorted())
}

pub fn ends_of(sketch: Sketch, wire: Int) -> List<Int> {
  [sketch.leads[wire].from, sketch.leads[wire].to].sorted()
}

fn go_together(sketch: Sketch, choices: [Choice], a: Int, b: Int) -> Bool {
  if sketch.twist_of(a).has(b) {
    can_twist = ends_of(sketch, a) == ends_of(sketch, b) and not sketch.must_be_apart(a, b)
    return choices[a] == choices[b] and (can_twist or choices[a] is none)
  }

  if choices[a] is some(one) and choices[b] is some(other) and sketch.must_be_apart(a, b) {
    return not one.any(link => other.has(link))
  }

  true
}

pub fn go_together_in_pairs(sketch: Sketch, choices: [Choice]) -> Bool {
  for b in 0..choices.size {
    for a in 0..b {
      if not go_together(sketch, choices, a, b) { return false }
    }
  }

  true
}

pub fn is_allowed(sketch: Sketch, choices: [Choice]) -> Bool {
  if not go_together_in_pairs(sketch, choices) { return false }
  for id, link in sketch.links {
    bore = link.bore else continue
    if diameter_in(sketch, choices, id) > bore { return false }
  }

  true
}

// A twist counts in full as soon as one of its wires is in the link.
fn diameter_in(sketch: Sketch, choices: [Choice], link: Int) -> Int {
  var wires = Set<Int>()
  for wire, choice in choices {
    if choice is some(path) and path.has(link) { wires.extend(sketch.twist_of(wire)) }
  }

  sketch.diameter_of(wires.keys()) else panic("with bores, every wire has a diameter")
}

pub fn length_of(sketch: Sketch, path: [Int]) -> Int { path.sum(id => sketch.links[id].length) }

pub fn cost_of(sketch: Sketch, choices: [Choice]) -> (Int, Int) {
  length = choices.sum(choice => choice.map(path => length_of(sketch, path)) else 0)
  (choices.count(choice => choice is none), length)
}

pub fn with_twist_on(
  sketch: Sketch,
  take choices: List<Choice>,
  wire: Int,
  path: List<Int>,
) -> List<Choice> {
  for each in sketch.twist_of(wire) { choices[each] = path }
  choices
}

// The different paths that `route` lines give to the wire, or to those that it's twisted with.
pub fn given_paths(sketch: Sketch, wire: Int) -> List<List<Int>> {
  lines = sketch.routes.filter(line => sketch.twist_of(wire).has(line.0))
  Set.of(lines.map(line => line.1.sorted())).keys()
}

// The choices if only the first `count` of the `route` lines are followed, and the rest is loose.
pub fn hand_choices(sketch: Sketch, count: Size) -> List<Choice> {
  var choices: List<Choice> = List.filled(sketch.leads.size, none)
  for (wire, _) in sketch.routes[..count] {
    [path] = given_paths(sketch, wire) else continue
    changed = with_twist_on(sketch, choices, wire, path)
    if is_allowed(sketch, changed) { choices = changed }
  }

  choices
}

// Everything that may become of each wire. One that was routed by hand has no say.
fn options_of(sketch: Sketch) -> List<List<Choice>> {
  by_hand = hand_choices(sketch, sketch.routes.size)
  List.filled_by(sketch.leads.size, wire => {
    if not given_paths(sketch, wire).is_empty() { return [by_hand[wire]] }
    var options: List<Choice> = [none]
    for path in paths_for(sketch, wire) { options.push(path) }
    options
  })
}

pub fn least_cost(sketch: Sketch) -> (Int, Int) {
  var choices = List<Choice>()
  least_cost_after(sketch, options_of(sketch), edit choices)
}

fn least_cost_after(
  sketch: Sketch,
  options: [List<Choice>],
  edit choices: List<Choice>,
) -> (Int, Int) {
  var least = (Int.max_value(), 0)
  if not is_allowed(sketch, choices) { return least }
  if choices.size == sketch.leads.size { return cost_of(sketch, choices) }

  for option in options[choices.size] {
    choices.push(option)
    cost = least_cost_after(sketch, options, edit choices)
    if cost < least { least = cost }
    _ = choices.pop()
  }

  least
}

// What the router chose for each wire, after checking that the model allows it.
pub fn checked_choices(sketch: Sketch, routing: router.Routing) -> List<Choice> {
  var choices: List<Choice> = List.filled(sketch.leads.size, none)
  for laid in routing.harness.laid {
    :routed(route) = laid.placement else continue
    for wire in laid.cable.wires {
      number = number_of(wire.name)
      path = route.channels.map(id => Int(id)).sorted()
      expect paths_for(sketch, number).has(path)
      choices[number] = path
    }
  }

  expect is_allowed(sketch, choices)
  for wire, options in options_of(sketch) { expect options.has(choices[wire]) }
  choices
}
