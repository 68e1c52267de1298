// A bottleneck is a set of channels that some runs can't avoid. If those runs don't fit in it, some
// have to be loose, and the search can know how many without trying each choice of them.
import random
import ./design { ChannelId }
import ./pathfinder { Pathfinder }
import ./plan { Plan, RunId }

// A cable's area is its squared diameter.
type Passer { run: RunId, area: Int, wire_count: Int }

type Bottleneck {
  // Those with the least area for each wire are first.
  passers: List<Passer>,
  // No cables that fit in the channels have more area than this.
  area: Int,
}

// Those that have been found in one part of a design.
pub type Bottlenecks {
  channels: List<ChannelId>,
  seen: Set<List<ChannelId>> = Set(),
  // Each with its excess when it was found, and the greatest first.
  found: List<(Int, Bottleneck)> = [],
}

pub fn Bottlenecks.new(channels: [ChannelId]) -> Bottlenecks { Bottlenecks { channels } }

// Some full channels that keep a run loose in a valid plan, if that's a new set of them. It could
// pass if any one had room.
pub fn Bottlenecks.barrier_to(
  edit self,
  run: RunId,
  plan: Plan,
  edit finder: Pathfinder,
  edit rng: random.Rng,
) -> List<ChannelId>? {
  var full = @channels.filter(channel => not plan.has_room(run, channel)), shut = Set.of(full)
  if can_avoid(plan, run, shut, edit finder) { return none }
  rng.shuffle(edit full)
  for channel in full {
    _ = shut.swap_remove(channel)
    if can_avoid(plan, run, shut, edit finder) { shut.add(channel) }
  }

  barrier = shut.keys().sorted()
  if @seen.has(barrier) { return none }
  @seen.add(barrier)
  barrier
}

fn can_avoid(plan: Plan, id: RunId, shut: Set<ChannelId>, edit finder: Pathfinder) -> Bool {
  finder.shortest(plan.runs[id].from, plan.runs[id].to, each => not shut.has(each)) is not none
}

// Keeps the channels as a bottleneck, if the trial routes more of `runs` than can get through.
pub fn Bottlenecks.consider(
  edit self,
  channels: [ChannelId],
  runs: [RunId],
  trial: Plan,
  edit finder: Pathfinder,
) {
  shut = Set.of(channels)
  var passers = List<Passer>(), diameters = List<Int>()
  for id in runs {
    run = trial.runs[id]
    :competes(diameter) = run.bulk else continue

    // A loose twist may be thicker than any bore, and so have too great an area to multiply.
    if trial.ways[id] is none or can_avoid(trial, id, shut, edit finder) { continue }
    diameters.push(diameter)
    passers.push(Passer { run: id, area: diameter * diameter, wire_count: run.wire_count })
  }

  passers.sort_with((a, b) => a.area * b.wire_count < b.area * a.wire_count)
  area = channels.sum(channel => {
    (trial.fills[channel] else panic("only a channel with a bore is full")).most_area(diameters)
  })

  bottleneck = Bottleneck { passers, area }
  excess = bottleneck.excess(trial, Set())
  if excess > 0 {
    @found.insert(@found.partition_point(each => each.0 >= excess), (excess, bottleneck))
  }
}

// At least this many of the wires that the trial routes can't get through.
pub fn Bottlenecks.excess(self, trial: Plan) -> Int {
  // One loose wire may relieve several bottlenecks, so each run counts in only one.
  var counted = Set<RunId>(), total = 0
  for (_, bottleneck) in @found {
    excess = bottleneck.excess(trial, counted)
    if excess > 0 { counted.extend(bottleneck.passers.map(passer => passer.run)) }
    total += excess
  }

  total
}

// How many steps `excess` takes.
pub fn Bottlenecks.steps(self) -> Int { @found.sum(each => each.1.passers.size) }

fn Bottleneck.excess(self, trial: Plan, ignored: Set<RunId>) -> Int {
  var left = @area, excess = 0
  for passer in @passers {
    if trial.ways[passer.run] is none or ignored.has(passer.run) { continue }

    // Letting a part of a twist through keeps this a lower bound.
    if passer.area > left {
      excess += passer.wire_count - passer.wire_count * left / passer.area
    }

    left = max(left - passer.area, 0)
  }

  excess
}
