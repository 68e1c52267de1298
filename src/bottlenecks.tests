import ./parse { parse }
import ./plan { Run }
import ./router
import ./sketch { Scale, random_sketch }
import ./taken { Taken }

// The excess of a trial that has every cable on its shortest way, with these sets of channels as
// its bottlenecks.
fn excess_through(text: Str, barriers: [List<ChannelId>]) -> Int {
  design = parse(text)
  runs = design.cables.map(cable => Run {
    from: cable.wires[0].from.place,
    to: cable.wires[0].to.place,
    sides: [],
    wire_count: cable.wires.size,
    bulk: :competes(cable.diameter else panic("every wire here has a diameter")),
  })

  var finder = Pathfinder.new(design.airframe)
  var trial = Plan.new(runs, design.airframe.channels, design.airframe.channels.map(_ => Taken {}))
  for id, run in runs { trial.move(id, finder.shortest(run.from, run.to, _ => true)) }
  var bottlenecks = Bottlenecks.new([])
  for channels in barriers {
    bottlenecks.consider(channels, List.filled_by(runs.size, id => RunId(id)), trial, edit finder)
  }

  bottlenecks.excess(trial)
}

test "bottlenecks add up, unless one loose wire could relieve them both" {
  text = """
    connector A pins 1
    connector B pins 1
    connector C pins 1
    junction hub
    channel first A hub 10 bore 1
    channel second hub B 10 bore 1
    channel other A C 10 bore 1
    wire a A.1 B.1 1mm
    wire b A.1 B.1 1mm
    wire c A.1 C.1 1mm
    wire d A.1 C.1 1mm
    """
  expect excess_through(text, [[0], [1]]) == 1
  expect excess_through(text, [[0], [1], [2]]) == 2
}

test "no channels have a greater excess than a valid routing has loose wires" (seed: Int) {
  scale = Scale { connectors: 3, junctions: 2, links: 6, leads: 12 }
  sketch = random_sketch(seed, scale).with_bores(seed)
  bored = List
    .filled_by(sketch.links.size, id => ChannelId(id))
    .filter(id => sketch.links[id].bore is not none)
  var rng = random.new(seed)
  barriers = List.filled_by(8, _ => bored.filter(_ => rng.chance(0.5)))

  harness = router.route(parse(sketch.text()), step_limit: 20_000).harness
  loose = harness.laid.filter(laid => laid.placement is :loose(_))
  expect excess_through(sketch.text(), barriers) <= loose.sum(laid => laid.cable.wires.size)
}
