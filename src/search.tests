// Compares the router with the slow model in routing_model.tests, and with itself.
import random
import ./design { Side }
import ./parse { parse }
import ./router
import ./routing_model {
  Choice, checked_choices, cost_of, ends_of, given_paths, go_together_in_pairs, hand_choices,
  is_allowed, least_cost, length_of, paths_for, with_twist_on,
}
import ./sheet
import ./sketch {
  Lead, Link, Sketch, bundled, crowded, decimal, disjointed, medium, number_of, random_sketch,
  small,
}
import ./specimen { specimen_of }

test "the sketches have routed twists of three, and groups that are routed apart" {
  var triples = 0, groups = 0
  for seed in 0..200 {
    sketch = random_sketch(seed, small)
    choices = checked_choices(sketch, router.route(parse(sketch.text())))
    triples += sketch.twists.count(twist => twist.size >= 3 and choices[twist[0]] is not none)
    groups += sketch.aparts.count(((one, other)) => {
      min(one.size, other.size) >= 2 and (one + other).all(wire => choices[wire] is not none)
    })
  }

  expect triples >= 10 and groups >= 10
}

fn expect_least_cost(sketch: Sketch) {
  routing = router.route(parse(sketch.text()))
  expect routing.has_fewest_loose
  expect cost_of(sketch, checked_choices(sketch, routing)) == least_cost(sketch)
}

test "no allowed routing has fewer loose wires, or as few and less wire" (seed: Int) {
  expect_least_cost(random_sketch(seed, small))
}

test "no routing that fits has fewer loose wires, or as few and less wire" (seed: Int) {
  expect_least_cost(random_sketch(seed, each(small, crowded)).with_bores(seed))
}

test "no routing around the wires that were routed by hand does better" (seed: Int) {
  expect_least_cost(random_sketch(seed, small).with_routes(seed))
  expect_least_cost(random_sketch(seed, each(small, crowded)).with_bores(seed).with_routes(seed))
}

// Each pair of numbers, up to `counts`, of wires of the two diameters that fit in the link.
fn mixes(link: Link, diameters: [Int], counts: [Int]) -> List<(Int, Int)> {
  var found = List<(Int, Int)>()
  for a in 0..=counts[0] {
    for b in 0..=counts[1] {
      things = List.filled(a, diameters[0]) + List.filled(b, diameters[1])
      if link.bore is some(bore) and bundled(things) <= bore { found.push((a, b)) }
    }
  }

  found
}

test "many wires of two diameters get the best mix in each of two channels" (seed: Int) {
  var rng = random.new(seed)
  diameters = [5 + rng.below(10), 5 + rng.below(10)]
  counts = [1 + rng.below(12), 1 + rng.below(12)]
  var sketch = Sketch { connector_count: 2, place_count: 2, allowance: 0, slack: 0, twist_slack: 0 }
  for length in [2, 3] {
    sketch.links.push(Link { from: 0, to: 1, length, bore: 15 + rng.below(30) })
  }

  for kind, diameter in diameters {
    lead = Lead { from: 0, to: 1, from_pin: "a", to_pin: "a", noise: :plain, diameter }
    sketch.leads.grow_by(counts[kind], lead)
  }

  var least = (counts.sum(), 0)
  for (a, b) in mixes(sketch.links[0], diameters, counts) {
    for (c, d) in mixes(sketch.links[1], diameters, [counts[0] - a, counts[1] - b]) {
      cost = (counts.sum() - a - b - c - d, 2 * (a + b) + 3 * (c + d))
      if cost < least { least = cost }
    }
  }

  routing = router.route(parse(sketch.text()))
  expect routing.has_fewest_loose and cost_of(sketch, checked_choices(sketch, routing)) == least
}

fn expect_no_open_way(sketch: Sketch, step_limit: Int) {
  choices = checked_choices(sketch, router.route(parse(sketch.text()), step_limit))
  for wire, choice in choices {
    if choice is not none or not given_paths(sketch, wire).is_empty() { continue }
    for path in paths_for(sketch, wire) {
      expect not is_allowed(sketch, with_twist_on(sketch, choices, wire, path))
    }
  }
}

test "however soon the search stops, no wire is loose while a way is open" (seed: Int, steps: u8) {
  expect_no_open_way(random_sketch(seed, medium), 8 * Int(steps))
}

test "however soon the search stops, the wires fit, and none is loose that would" (
  seed: Int,
  steps: u8,
) {
  expect_no_open_way(random_sketch(seed, medium).with_bores(seed), 400 * Int(steps))
}

test "however soon the search stops, wires routed by hand stay, and the others go around" (
  seed: Int,
  steps: u8,
) {
  sketch = random_sketch(seed, medium)
  expect_no_open_way(sketch.with_routes(seed), 8 * Int(steps))
  expect_no_open_way(sketch.with_bores(seed).with_routes(seed), 400 * Int(steps))
}

// Few sketches do this. To find another, take the last `settle` out of `find_best`, and run the
// test above with `--for`.
test "a wire that the search shut out of a channel gets it back if it ends up free" {
  for steps in 0..256 {
    expect_no_open_way(random_sketch(3395723, medium), 8 * steps)
  }
}

fn expect_sure_only_if_right(sketch: Sketch, stride: Int) {
  design = parse(sketch.text())
  fewest = least_cost(sketch).0
  for strides in 0..40 {
    routing = router.route(design, step_limit: strides * stride)
    loose = checked_choices(sketch, routing).count(choice => choice is none)
    expect if routing.has_fewest_loose { loose == fewest } else { loose > 0 }
  }
}

test "a search is sure only when it's right, and unsure only when a wire is loose" (seed: Int) {
  expect_sure_only_if_right(random_sketch(seed, small), stride: 5)
}

test "that holds for lack of room too" (seed: Int) {
  expect_sure_only_if_right(random_sketch(seed, crowded).with_bores(seed), stride: 2000)
}

test "and around wires that were routed by hand" (seed: Int) {
  expect_sure_only_if_right(random_sketch(seed, small).with_routes(seed), stride: 5)
  expect_sure_only_if_right(
    random_sketch(seed, crowded).with_bores(seed).with_routes(seed),
    stride: 2000,
  )
}

test "the search keeps clear of what's taken, and knows how many wires that leaves loose" {
  airframe = parse("""
    connector A pins 1
    connector B pins 1
    channel noisy A B 10
    channel half A B 20 bore 3
    """).airframe
  taken = [Taken { sides: Set.of([Side.noisy]) }, Taken { diameters: [200] }]
  runs =
    List.filled(3, Run { from: 0, to: 1, sides: [:sensitive], wire_count: 1, bulk: :competes(100) })
  outcome = find_best(airframe, taken, runs, Pathfinder.new(airframe), each(0, usual_step_limit))
  expect outcome.has_fewest_loose and outcome.plan.cost == Cost { loose_wires: 2, wire_length: 20 }
}

// Why a wire is loose. If that's for lack of room, it wants one of some paths, which tie.
type Cause = lacks_room(List<List<Int>>) | other(Text)

fn cause_for(sketch: Sketch, choices: [Choice], wire: Int) -> Cause {
  twist = sketch.twist_of(wire)
  if twist.any(each => ends_of(sketch, each) != ends_of(sketch, wire)) {
    return :other("twisted with a wire that joins other connectors")
  }

  if twist.any(a => twist.any(b => sketch.must_be_apart(a, b))) {
    return :other("its twist holds incompatible wires")
  }

  if sketch.routes.find_where(line => twist.has(line.0)) is some(line) {
    return cause_by_hand(sketch, line)
  }

  all_junctions = Sketch { ..sketch, connector_count: 0 }
  if paths_for(all_junctions, wire).is_empty() { return :other("no channels join its connectors") }
  if paths_for(sketch, wire).is_empty() {
    return :other("every way passes through another connector")
  }

  open = paths_for(sketch, wire)
    .filter(path => go_together_in_pairs(sketch, with_twist_on(sketch, choices, wire, path)))
  shortest = open.map(path => length_of(sketch, path)).min()
    else return :other("every way to its connector carries an incompatible wire")
  :lacks_room(open.filter(path => length_of(sketch, path) == shortest))
}

// Why the wire of this `route` line is loose. Only earlier lines can be in its way.
fn cause_by_hand(sketch: Sketch, line: Size) -> Cause {
  wire = sketch.routes[line].0
  [path] =
    given_paths(sketch, wire) else return :other("twisted with a wire that has another route")
  blocked = path.filter(link => {
    not go_together_in_pairs(sketch, with_twist_on(sketch, hand_choices(sketch, line), wire, [
      link,
    ]))
  })

  if blocked.is_empty() { return :lacks_room([path]) }
  :other("its route has an incompatible wire in {blocked.map(link => "c{link}").join(", ")}")
}

// `paths` has the links that each wire is routed in, or wants.
fn no_room_reason(sketch: Sketch, paths: [List<Int>], wire: Int) -> Text {
  counted = List.filled_by(paths.size, other => Int(other)).filter(other => {
    is_incompatible =
      sketch.twist_of(wire).any(a => sketch.twist_of(other).any(b => sketch.must_be_apart(a, b)))
    makes_way = given_paths(sketch, other).is_empty() and not given_paths(sketch, wire).is_empty()
    not is_incompatible and not makes_way
  })

  needs = paths[wire].filter_map(link => {
    figure = try sketch.diameter_of(counted.filter(other => paths[other].has(link)))
    if figure > try sketch.links[link].bore { "c{link} needs {decimal(figure)} mm" } else { none }
  })

  "no room: {needs.join(", ")}"
}

fn expect_true_reasons(sketch: Sketch) {
  specimen = specimen_of(sketch)
  choices = checked_choices(sketch, specimen.routing)

  // Where ways tie, the router says which one is wanted, and that's checked below.
  paths = specimen.placements.map(placement => match placement {
    :routed(way) | :loose(:no_room(way)) => way.channels.map(id => Int(id)).sorted()
    :loose(_) => []
  })

  rows = specimen.picture.rows("Cutting list")
  for wire, choice in choices {
    if choice is not none { continue }
    row = rows.first_where(each => each.under("WIRE") == "w{wire}") else panic("it's listed")
    match cause_for(sketch, choices, wire) {
      :other(reason) => expect row.under("ROUTE") == reason
      :lacks_room(wanted) => {
        expect wanted.has(paths[wire])
        expect row.under("ROUTE") == no_room_reason(sketch, paths, wire)
      }
    }
  }
}

test "the sheet says what to drill out, on the shortest way with no incompatible wire" (seed: Int) {
  expect_true_reasons(random_sketch(seed, medium).with_bores(seed))
}

test "the sheet says what stops a wire that was routed by hand, and the others" (seed: Int) {
  expect_true_reasons(random_sketch(seed, medium).with_bores(seed).with_routes(seed))
}

test "the sheet says truly whether channels join a loose wire's connectors" (seed: Int) {
  expect_true_reasons(random_sketch(seed, disjointed))
}

test "the sketches have wires that were routed by hand, laid and loose for each reason" {
  var counts = Map<Text, Int>()
  for seed in 0..300 {
    design = parse(random_sketch(seed, medium).with_bores(seed).with_routes(seed).text())
    for laid in router.route(design, step_limit: 0).harness.laid {
      if laid.cable.hand_route() is none { continue }
      counts.increment(if laid.placement is :loose(why) { "{why}".cut('(').0 } else { "laid" })
    }
  }

  expect counts.size == 6 and counts.all((_, count) => count >= 5)
}

// This leaves out the warning that the search was cut short, since routes by hand leave it less to
// do.
fn sheet_for(sketch: Sketch) -> Text {
  design = parse(sketch.text())
  sheet.draw(design, router.Routing {
    ..router.route(design, step_limit: 20_000),
    has_fewest_loose: true,
  })
}

test "routing wires by hand as the router did changes nothing on the sheet" (seed: Int) {
  plain = random_sketch(seed, medium).with_bores(seed)
  var by_hand = copy plain
  for laid in router.route(parse(plain.text()), step_limit: 20_000).harness.laid {
    if laid.channels().is_empty() { continue }
    wire = number_of(laid.cable.wires[0].name)
    by_hand.routes.push((wire, laid.channels().map(id => Int(id))))
  }

  expect sheet_for(by_hand) == sheet_for(plain)
}

// The sketch's airframe and wires under other names, without its settings.
fn renamed(sketch: Sketch) -> Text {
  text = sketch.text().lines()[3..].join("\n")
  text.replace(" P", " Q").replace("channel c", "channel d").replace(" w", " v")
}

// Each wire with the channels that it runs through, by their names.
fn named_routes(routing: router.Routing) -> List<Text> {
  routing.harness.laid.map(laid => {
    channels = laid.channels().map(id => routing.harness.airframe.channels[id].name)
    "{laid.cable.wires[0].name}={channels.join("+")}"
  })
}

fn expect_routed_as_if_alone(one: Sketch, other: Sketch, step_limit: Int) {
  texts = [one.text(), renamed(other)]
  alone = texts.map(text => router.route(parse(text), step_limit))
  together = router.route(parse(texts.join("")), step_limit)
  expect named_routes(together) == alone.flat_map(routing => named_routes(routing))
  expect together.has_fewest_loose == alone.all(routing => routing.has_fewest_loose)
}

test "unrelated parts are routed just as each would be alone" (seeds: (Int, Int), steps: u8) {
  (one, other) = (random_sketch(seeds.0, medium), random_sketch(seeds.1, medium))
  expect_routed_as_if_alone(one, other, 8 * Int(steps))
  expect_routed_as_if_alone(one.with_bores(seeds.0), other.with_bores(seeds.1), 400 * Int(steps))
}

test "bores that hold everything change no route" (seed: Int, steps: u8) {
  plain = random_sketch(seed, medium)
  var roomy = copy plain
  for edit lead in roomy.leads { lead.diameter = 100 }
  for edit link in roomy.links { link.bore = 1000 }
  routings = [plain, roomy].map(sketch => router.route(parse(sketch.text()), 8 * Int(steps)))
  expect named_routes(routings[0]) == named_routes(routings[1])
}
