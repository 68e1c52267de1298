// Compares the router with the slow model in routing_model.tests, and with itself.
import random
import ./design { Side }
import ./parse { parse }
import ./router
import ./routing_model {
  checked_choices, cost_of, given_paths, is_allowed, least_cost, paths_for, with_twist_on,
}
import ./sketch { Lead, Link, Sketch, bundled, crowded, medium, random_sketch, small }

test "the sketches have routed twists of three, and groups that are routed apart" {
  var triples = 0, groups = 0
  for seed in 0..200 {
    sketch = random_sketch(seed, small)
    choices = checked_choices(sketch, router.route(parse(sketch.text())))
    triples += sketch.twists.count(twist => twist.size >= 3 and choices[twist[0]] is not none)
    groups += sketch.aparts.count(((one, other)) => {
      min(one.size, other.size) >= 2 and (one + other).all(wire => choices[wire] is not none)
    })
  }

  expect triples >= 10 and groups >= 10
}

fn expect_least_cost(sketch: Sketch) {
  routing = router.route(parse(sketch.text()))
  expect routing.has_fewest_loose
  expect cost_of(sketch, checked_choices(sketch, routing)) == least_cost(sketch)
}

test "no allowed routing has fewer loose wires, or as few and less wire" (seed: Int) {
  expect_least_cost(random_sketch(seed, small))
}

test "no routing that fits has fewer loose wires, or as few and less wire" (seed: Int) {
  expect_least_cost(random_sketch(seed, each(small, crowded)).with_bores(seed))
}

test "no routing around the wires that were routed by hand does better" (seed: Int) {
  expect_least_cost(random_sketch(seed, small).with_routes(seed))
  expect_least_cost(random_sketch(seed, each(small, crowded)).with_bores(seed).with_routes(seed))
}

// Each pair of numbers, up to `counts`, of wires of the two diameters that fit in the link.
fn mixes(link: Link, diameters: [Int], counts: [Int]) -> List<(Int, Int)> {
  var found = List<(Int, Int)>()
  for a in 0..=counts[0] {
    for b in 0..=counts[1] {
      things = List.filled(a, diameters[0]) + List.filled(b, diameters[1])
      if link.bore is some(bore) and bundled(things) <= bore { found.push((a, b)) }
    }
  }

  found
}

test "many wires of two diameters get the best mix in each of two channels" (seed: Int) {
  var rng = random.new(seed)
  diameters = [5 + rng.below(10), 5 + rng.below(10)]
  counts = [1 + rng.below(12), 1 + rng.below(12)]
  var sketch = Sketch { connector_count: 2, place_count: 2, allowance: 0, slack: 0, twist_slack: 0 }
  for length in [2, 3] {
    sketch.links.push(Link { from: 0, to: 1, length, bore: 15 + rng.below(30) })
  }

  for kind, diameter in diameters {
    lead = Lead { from: 0, to: 1, from_pin: "a", to_pin: "a", noise: :plain, diameter }
    sketch.leads.grow_by(counts[kind], lead)
  }

  var least = (counts.sum(), 0)
  for (a, b) in mixes(sketch.links[0], diameters, counts) {
    for (c, d) in mixes(sketch.links[1], diameters, [counts[0] - a, counts[1] - b]) {
      cost = (counts.sum() - a - b - c - d, 2 * (a + b) + 3 * (c + d))
      if cost < least { least = cost }
    }
  }

  routing = router.route(parse(sketch.text()))
  expect routing.has_fewest_loose and cost_of(sketch, checked_choices(sketch, routing)) == least
}

fn expect_no_open_way(sketch: Sketch, step_limit: Int) {
  choices = checked_choices(sketch, router.route(parse(sketch.text()), step_limit))
  for wire, choice in choices {
    if choice is not none or not given_paths(sketch, wire).is_empty() { continue }
    for path in paths_for(sketch, wire) {
      expect not is_allowed(sketch, with_twist_on(sketch, choices, wire, path))
    }
  }
}

test "however soon the search stops, no wire is loose while a way is open" (seed: Int, steps: u8) {
  expect_no_open_way(random_sketch(seed, medium), 8 * Int(steps))
}

test "however soon the search stops, the wires fit, and none is loose that would" (
  seed: Int,
  steps: u8,
) {
  expect_no_open_way(random_sketch(seed, medium).with_bores(seed), 400 * Int(steps))
}

test "however soon the search stops, wires routed by hand stay, and the others go around" (
  seed: Int,
  steps: u8,
) {
  sketch = random_sketch(seed, medium)
  expect_no_open_way(sketch.with_routes(seed), 8 * Int(steps))
  expect_no_open_way(sketch.with_bores(seed).with_routes(seed), 400 * Int(steps))
}

// Few sketches do this. To find another, take the last `settle` out of `find_best`, and run the
// test above with `--for`.
test "a wire that the search shut out of a channel gets it back if it ends up free" {
  for steps in 0..256 {
    expect_no_open_way(random_sketch(3395723, medium), 8 * steps)
  }
}

fn expect_sure_only_if_right(sketch: Sketch, stride: Int) {
  design = parse(sketch.text())
  fewest = least_cost(sketch).0
  for strides in 0..40 {
    routing = router.route(design, step_limit: strides * stride)
    loose = checked_choices(sketch, routing).count(choice => choice is none)
    expect if routing.has_fewest_loose { loose == fewest } else { loose > 0 }
  }
}

test "a search is sure only when it's right, and unsure only when a wire is loose" (seed: Int) {
  expect_sure_only_if_right(random_sketch(seed, small), stride: 5)
}

test "with bores, a search is sure only when it's right, and unsure only when a wire is loose" (
  seed: Int,
) {
  expect_sure_only_if_right(random_sketch(seed, crowded).with_bores(seed), stride: 2000)
}

test "around routes by hand, a search is sure only if right, and unsure only if a wire is loose" (
  seed: Int,
) {
  expect_sure_only_if_right(random_sketch(seed, small).with_routes(seed), stride: 5)
  expect_sure_only_if_right(
    random_sketch(seed, crowded).with_bores(seed).with_routes(seed),
    stride: 2000,
  )
}

test "the search keeps clear of what's taken, and knows how many wires that leaves loose" {
  airframe = parse("""
    connector A pins 1
    connector B pins 1
    channel noisy A B 10
    channel half A B 20 bore 3
    """).airframe
  taken = [Taken { sides: Set.of([Side.noisy]) }, Taken { diameters: [200] }]
  runs =
    List.filled(3, Run { from: 0, to: 1, sides: [:sensitive], wire_count: 1, bulk: :competes(100) })
  outcome = find_best(airframe, taken, runs, Pathfinder.new(airframe), each(0, usual_step_limit))
  expect outcome.has_fewest_loose and outcome.plan.cost == Cost { loose_wires: 2, wire_length: 20 }
}

// The sketch's airframe and wires under other names, without its settings.
fn renamed(sketch: Sketch) -> Text {
  text = sketch.text().lines()[3..].join("\n")
  text.replace(" P", " Q").replace("channel c", "channel d").replace(" w", " v")
}

// Each wire with the channels that it runs through, by their names.
fn named_routes(routing: router.Routing) -> List<Text> {
  routing.harness.laid.map(laid => {
    channels = laid.channels().map(id => routing.harness.airframe.channels[id].name)
    "{laid.cable.wires[0].name}={channels.join("+")}"
  })
}

fn expect_routed_as_if_alone(one: Sketch, other: Sketch, step_limit: Int) {
  texts = [one.text(), renamed(other)]
  alone = texts.map(text => router.route(parse(text), step_limit))
  together = router.route(parse(texts.join("")), step_limit)
  expect named_routes(together) == alone.flat_map(routing => named_routes(routing))
  expect together.has_fewest_loose == alone.all(routing => routing.has_fewest_loose)
}

test "unrelated parts are routed just as each would be alone" (seeds: (Int, Int), steps: u8) {
  (one, other) = (random_sketch(seeds.0, medium), random_sketch(seeds.1, medium))
  expect_routed_as_if_alone(one, other, 8 * Int(steps))
  expect_routed_as_if_alone(one.with_bores(seeds.0), other.with_bores(seeds.1), 400 * Int(steps))
}

test "bores that hold everything change no route" (seed: Int, steps: u8) {
  plain = random_sketch(seed, medium)
  var roomy = copy plain
  for edit lead in roomy.leads { lead.diameter = 100 }
  for edit link in roomy.links { link.bore = 1000 }
  routings = [plain, roomy].map(sketch => router.route(parse(sketch.text()), 8 * Int(steps)))
  expect named_routes(routings[0]) == named_routes(routings[1])
}
