// Looks for a better plan than first come, first served, in which one wire's shortcut can shut
// another out.
//
// It's a branch and bound. Every run starts on its shortest way, conflicts and all. Where two
// opposite sides meet in a channel, any valid plan keeps one of them out of it, so the search tries
// closing the channel to each in turn. Closing a channel never lowers the cost, so a branch ends as
// soon as it costs as much as the best valid plan so far.
//
// A channel that's overfull is a conflict too. There the search picks a kind of run and a number,
// and tries both allowing fewer than that in the channel, and keeping room for that many. It only
// counts like runs, and never tries them in each other's places. Unlike runs still have too many
// mixes, so between attempts it reshuffles the best plan, and looks for bottlenecks.
//
// It takes one part of the design at a time. Outside that part, the trial is the same as the best.
import random
import ./bottlenecks { Bottlenecks }
import ./design { Airframe, ChannelId }
import ./limits { Limit, Limits, Quota }
import ./parts { Part }
import ./pathfinder { Pathfinder, Way }
import ./plan { Cost, Goal, Plan, Run, RunId }
import ./reshuffle { reshuffle }
import ./spreader { Spreader }
import ./taken { Taken }

// The problem is NP-hard, so in each part each of the two goals gets this many steps, a fraction of
// a second.
pub const usual_step_limit = 20_000_000

// Where room may run out, even a part with a few runs can use up all its steps. So one with fewer
// than this gets only its share of them, or a hundred wires in small parts would take too long.
const runs_for_all_steps = 40

// About how many steps it takes to move a run, to reshuffle a few, and for each arc, to spread a
// kind.
const move_steps = 20
const reshuffle_steps = 200
const arc_steps = 20

// `has_fewest_loose` is false if the search ran out of steps before it could be sure of that.
pub data Outcome { plan: Plan, has_fewest_loose: Bool }

type Move { run: RunId, way: Way? }

// A limit on a channel, with the moves that it forces and the cost after them.
type Branch { limit: Limit, moves: List<Move>, cost: Cost }

type Search {
  finder: Pathfinder,
  trial: Plan,
  best: Plan,
  limits: Limits,
  // The first run of each kind lists all the runs that are like it, and the others list none.
  kinds: List<List<RunId>>,
  // How often a limit has made each run loose.
  trouble: List<Int>,
  // The runs of the part that's being searched, in the order that they're checked for conflicts.
  order: List<RunId> = [],
  // These begin anew in each part too, so that no part affects another.
  spreader: Spreader = Spreader.new(Airframe {}, []),
  bottlenecks: Bottlenecks = Bottlenecks.new([]),
  rng: random.Rng = random.new(0),
  own_steps: Int = 0,
}

pub fn find_best(
  airframe: Airframe,
  taken: [Taken],
  runs: [Run],
  take finder: Pathfinder,
  step_limit: Int,
) -> Outcome {
  var best = Plan.new(runs, airframe.channels, taken)
  best.settle(edit finder)

  var search = Search {
    finder,
    trial: best,
    best,
    limits: Limits.new(airframe.channels, taken),
    kinds: kinds_of(runs),
    trouble: List.filled(runs.size, 0),
  }

  var fewest_loose = 0
  for part in parts.split(airframe, runs) {
    fewest_loose += search.improve(airframe, part, step_limit)
  }

  // A search that was cut short may have kept a run out of a channel that ended up free.
  search.best.settle(edit search.finder)

  // Even if the first goal ran out of steps, what came after may have reached it.
  has_fewest_loose = search.best.cost.loose_wires == fewest_loose
  Outcome { plan: search.best, has_fewest_loose }
}

fn kinds_of(runs: [Run]) -> List<List<RunId>> {
  var kinds: List<List<RunId>> = List.filled(runs.size, []), firsts = Map<Run, RunId>()
  for id, run in runs { kinds[firsts.get_or_insert(run, id)].push(id) }
  kinds
}

// Searches one part. Returns how many of its wires it has shown that any plan leaves loose.
fn Search.improve(edit self, airframe: Airframe, part: Part, full_limit: Int) -> Int {
  @order = copy part.runs
  @spreader = Spreader.new(airframe, part.channels)
  @bottlenecks = Bottlenecks.new(part.channels)
  @rng = random.new(0)
  for kind in part.runs {
    if @kinds[kind].is_empty() { continue }
    var moves = @best_moves(kind)
    @exchange(edit moves)
  }

  share = if part.may_lack_room {
    min(part.runs.size, runs_for_all_steps)
  } else {
    runs_for_all_steps
  }

  step_limit = full_limit * share / runs_for_all_steps
  fewest_loose = if @reduce_loose_wires(part, step_limit) {
    @best.loose_wires_in(part.runs)
  } else {
    @trial.loose_wires_in(part.runs) + @bottlenecks.excess(@trial)
  }

  if not @explore(:less_wire, [], stop_at: @steps() + step_limit) and part.may_lack_room {
    @reshuffle_best(:less_wire, stop_at: @steps() + step_limit)
  }

  for id in part.runs { @trial.move(id, @best.ways[id]) }
  fewest_loose
}

fn Search.steps(self) -> Int { @finder.steps + @own_steps }

// A conflict with no way out, if it's met late, is met again after every mix of the unrelated
// choices before it. So the search restarts now and then, with the most troubled runs first.
// Returns false if it ran out of steps.
fn Search.reduce_loose_wires(edit self, part: Part, step_limit: Int) -> Bool {
  end = @steps() + step_limit
  var attempt_steps = 1000
  loop {
    if @explore(:fewer_loose_wires, [], stop_at: min(@steps() + attempt_steps, end)) { return true }
    if @steps() >= end { return false }
    if part.may_lack_room {
      @reshuffle_best(:fewer_loose_wires, stop_at: min(@steps() + attempt_steps, end))
      @find_bottlenecks(stop_at: min(@steps() + attempt_steps / 4, end))
    }

    @order.sort_by_int(run => -@trouble[run])
    attempt_steps *= 2
  }
}

fn Search.reshuffle_best(edit self, goal: Goal, stop_at: Int) {
  while @steps() < stop_at {
    @own_steps += reshuffle_steps + 4 * @order.size
    reshuffle(edit @best, @order, goal, edit @finder, edit @rng)
  }
}

// Looks at what stops the runs that the best plan leaves loose.
fn Search.find_bottlenecks(edit self, stop_at: Int) {
  var loose = @order.filter(id => @best.ways[id] is none)
  @rng.shuffle(edit loose)
  for id in loose {
    if @steps() >= stop_at { return }
    @own_steps += @spreader.arc_count()
    channels = @bottlenecks.barrier_to(id, @best, edit @finder, edit @rng) else continue
    @bottlenecks.consider(channels, @order, @trial, edit @finder)
  }
}

// No valid plan within the limits costs less.
fn Search.least_cost(edit self) -> Cost {
  @own_steps += @bottlenecks.steps()
  excess = @bottlenecks.excess(@trial)
  if excess == 0 { @trial.cost } else { Cost { loose_wires: @trial.cost.loose_wires + excess } }
}

// Tries every way to resolve the trial's conflicts, and leaves the trial as it found it. Returns
// false if it ran out of steps.
fn Search.explore(edit self, goal: Goal, just_moved: [RunId], stop_at: Int) -> Bool {
  if not goal.prefers(@least_cost(), @best.cost) { return true }
  if @steps() >= stop_at { return false }

  // Following up the last move shows soonest whether it was a bad one.
  (channel, limits) = @first_conflict(just_moved + @order) else {
    for id in @order { @best.move(id, @trial.ways[id]) }
    return true
  }

  var branches = [@weigh(channel, limits[0]), @weigh(channel, limits[1])]
  if branches[1].cost < branches[0].cost { branches.swap(0, 1) }
  for edit branch in branches {
    @limits.impose(channel, branch.limit)
    @exchange(edit branch.moves)
    is_finished = @explore(goal, branch.moves.map(move => move.run), stop_at)
    @exchange(edit branch.moves)
    @limits.lift_latest()
    if not is_finished { return false }
  }

  true
}

// A channel that breaks a rule, and two limits on it, of which any valid plan keeps one.
fn Search.first_conflict(edit self, runs: [RunId]) -> (ChannelId, [Limit; 2])? {
  @own_steps += runs.size
  for run in runs {
    way = @trial.ways[run] else continue
    for channel in way.route.channels {
      @own_steps += 1 + @trial.runs[run].sides.size
      if @trial.opposed_side(run, channel) is some(side) {
        return (channel, [:closed_to(side), :closed_to(side.opposite())])
      }

      if @trial.is_overfull(channel) { return (channel, @halve_quota(channel)) }
    }
  }

  none
}

// Splits the quota of the kind that takes the most room beyond what's kept for it. What's kept
// always fits, so an overfull channel has such a kind.
fn Search.halve_quota(edit self, channel: ChannelId) -> [Limit; 2] {
  var chosen: (RunId, Int, Int) = (0, 0, 0), most_taken = 0
  for at in 0..@order.size {
    kind = @order[at]
    diameter = @trial.runs[kind].bulk.room_taken()
    extra = @count_in(channel, kind) - @limits.quota(channel, kind).least
    if extra * diameter * diameter > most_taken {
      most_taken = extra * diameter * diameter
      chosen = (kind, diameter, extra)
    }
  }

  (kind, diameter, extra) = chosen
  quota = @limits.quota(channel, kind)
  middle = quota.least + extra / 2
  [
    :quota(kind, diameter, Quota { ..quota, most: middle }),
    :quota(kind, diameter, Quota { ..quota, least: middle + 1 }),
  ]
}

// How many runs of the kind the trial has in the channel.
fn Search.count_in(edit self, channel: ChannelId, kind: RunId) -> Int {
  var count = 0
  for id in @kinds[kind] {
    way = @trial.ways[id] else continue
    @own_steps += way.route.channels.size
    if way.route.channels.has(channel) { count += 1 }
  }

  count
}

// Works out what this limit on the channel would do.
fn Search.weigh(edit self, channel: ChannelId, limit: Limit) -> Branch {
  var moves = List<Move>()
  @limits.impose(channel, limit)
  for at in 0..@order.size {
    kind = @order[at]
    @own_steps += 1 + @trial.runs[kind].sides.size
    if limit is :closed_to(side) and not @trial.runs[kind].sides.has(side) { continue }
    count = @count_in(channel, kind)
    if count == 0 or count <= @limits.room(channel, kind, @trial.runs[kind]) { continue }

    for move in take @best_moves(kind) {
      if move.way is none and @trial.ways[move.run] is not none { @trouble[kind] += 1 }
      moves.push(move)
    }
  }

  @limits.lift_latest()
  var cost = @trial.cost
  for move in moves {
    cost.add(@trial.runs[move.run], @trial.ways[move.run], -1)
    cost.add(@trial.runs[move.run], move.way, 1)
  }

  Branch { limit, moves, cost }
}

// The best that the runs of a kind can do within the limits, if all other runs are ignored.
fn Search.best_moves(edit self, kind: RunId) -> List<Move> {
  run = @trial.runs[kind]
  ids = @kinds[kind]
  way = @finder.shortest(run.from, run.to, channel => @limits.room(channel, kind, run) > 0)
  if ids.size == 1 { return [Move { run: kind, way }] }

  @own_steps += move_steps * ids.size
  if way is none
      or way is some(shortest)
        and shortest.route.channels.all(channel => @limits.room(channel, kind, run) >= ids.size) {
    return ids.map(id => Move { run: id, way })
  }

  @own_steps += arc_steps * @spreader.arc_count()
  var ways =
    @spreader.spread(run.from, run.to, ids.size, channel => @limits.room(channel, kind, run))
  ids.map(id => Move { run: id, way: ways.pop() })
}

// Makes the moves, and turns each into the one that undoes it.
fn Search.exchange(edit self, edit moves: [Move]) {
  for edit move in moves { move.way = @trial.move(move.run, move.way.take()) }
}
