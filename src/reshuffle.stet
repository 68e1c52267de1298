// Improves a valid plan by taking a few runs out at random, and putting them back in another order.
//
// Where many unlike wires compete for room, there are too many mixes for the search to try. This
// finds good ones much sooner, though it can never tell that one is the best.
import random
import ./design { ChannelId }
import ./pathfinder { Pathfinder }
import ./plan { Goal, Plan, RunId }

// The most routed runs that are taken out at once, and the most loose ones that are tried.
const handful = 6

// Changes only `runs`, and keeps the change unless it's worse for the goal.
pub fn reshuffle(
  edit plan: Plan,
  runs: [RunId],
  goal: Goal,
  edit finder: Pathfinder,
  edit rng: random.Rng,
) {
  chosen = choose(plan, runs, edit finder, edit rng)
  before = plan.cost
  former = chosen.map(id => plan.move(id, none))
  for id in chosen {
    // Now and then a run avoids a channel of its shortest way, which may be of more use to others.
    (from, to) = (plan.runs[id].from, plan.runs[id].to)
    var way = finder.shortest(from, to, channel => plan.is_open(id, channel))
    if way is some(shortest) and rng.below(8) == 0 {
      avoided = rng.choice(shortest.route.channels)
      way = finder.shortest(from, to, channel => channel != avoided and plan.is_open(id, channel))
        else way
    }

    plan.move(id, way)
  }

  if goal.prefers(before, plan.cost) {
    for at, id in chosen { plan.move(id, former[at]) }
  }
}

// One run, some of those that share its way or are in one that it could take, and some loose ones.
fn choose(plan: Plan, runs: [RunId], edit finder: Pathfinder, edit rng: random.Rng) -> List<RunId> {
  first = runs[rng.below(runs.size)]
  wanted = finder.shortest(plan.runs[first].from, plan.runs[first].to, _ => rng.below(8) > 0)
  var channels = List<ChannelId>()
  for way in [wanted, plan.ways[first]] {
    if way is some(found) { channels.extend(found.route.channels) }
  }

  var rivals = List<RunId>(), loose = List<RunId>()
  for id in runs {
    if id == first { continue }
    match plan.ways[id] {
      none => loose.push(id)
      some(way) => if way.route.channels.any(each => channels.has(each)) { rivals.push(id) }
    }
  }

  var others = rng.sample(rivals, 1 + rng.below(handful)) + rng.sample(loose, handful)
  rng.shuffle(edit others)
  if rng.below(2) == 0 { others.sort_by_int(id => plan.runs[id].bulk.room_taken()) }
  [first] + others
}
