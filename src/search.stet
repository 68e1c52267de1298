// Looks for a better plan than first come, first served, in which one wire's shortcut can shut
// another out.
//
// It's a branch and bound. Every run starts on its shortest way, conflicts and all. Where two
// opposite sides meet in a channel, any valid plan keeps one of them out of it, so the search tries
// closing the channel to each in turn. Closing a channel never lowers the cost, so a branch ends as
// soon as it costs as much as the best valid plan so far.
//
// A channel that's overfull is a conflict too. There the search picks a batch of like runs and a
// number, and tries both allowing fewer than that in the channel, and keeping room for that many.
// Unlike runs still have too many mixes, so between attempts it reshuffles the best plan, and looks
// for bottlenecks.
//
// It takes one part of the design at a time. Outside that part, the trial is the same as the best.
import random
import ./batches { BatchId, Batches }
import ./bottlenecks { Bottlenecks }
import ./design { Airframe, ChannelId }
import ./limits { Limit, Limits, Quota }
import ./parts
import ./pathfinder { Pathfinder, Way }
import ./plan { Cost, Goal, Plan, Run, RunId }
import ./reshuffle { reshuffle }
import ./spreader { Spreader }
import ./taken { Taken }

// The problem is NP-hard, so in each part each of the two goals gets this many steps, a fraction of
// a second.
pub const usual_step_limit = 20_000_000

// Where room may run out, even a part with a few runs can use up all its steps. So one with fewer
// than this gets only its share of them, or a hundred wires in small parts would take too long.
const runs_for_all_steps = 40

// About how many steps it takes to move a run, to reshuffle a few, and for each arc, to spread a
// batch.
const move_steps = 20
const reshuffle_steps = 200
const arc_steps = 20

// `has_fewest_loose` is false if the search ran out of steps before it could be sure of that.
pub data Outcome { plan: Plan, has_fewest_loose: Bool }

type Move { run: RunId, way: Way? }

// A limit on a channel, with the moves that it forces and the cost after them.
type Branch { limit: Limit, moves: List<Move>, cost: Cost }

// The search of one part. The first four fields cover the whole design, and are handed on to the
// next part. The rest begin anew, so that no part affects another.
type Search {
  finder: Pathfinder,
  trial: Plan,
  best: Plan,
  limits: Limits,
  may_lack_room: Bool,
  // The part's runs, in the order that they're checked for conflicts.
  order: List<RunId>,
  batches: Batches,
  spreader: Spreader,
  bottlenecks: Bottlenecks,
  rng: random.Rng = random.new(0),
  own_steps: Int = 0,
}

pub fn find_best(
  airframe: Airframe,
  taken: [Taken],
  runs: [Run],
  take finder: Pathfinder,
  step_limit: Int,
) -> Outcome {
  var best = Plan.new(runs, airframe.channels, taken)
  best.settle(edit finder)

  var trial = best, limits = Limits.new(airframe.channels, taken), fewest_loose = 0
  for part in parts.split(airframe, runs) {
    var search = Search {
      finder,
      trial,
      best,
      limits,
      may_lack_room: part.may_lack_room,
      order: part.runs,
      batches: Batches.new(runs, part.runs),
      spreader: Spreader.new(airframe, part.channels),
      bottlenecks: Bottlenecks.new(part.channels),
    }

    fewest_loose += search.improve(step_limit)
    finder = take search.finder
    trial = take search.trial
    best = take search.best
    limits = take search.limits
  }

  // A search that was cut short may have kept a run out of a channel that ended up free.
  best.settle(edit finder)

  // Even if the first goal ran out of steps, what came after may have reached it.
  has_fewest_loose = best.cost.loose_wires == fewest_loose
  Outcome { plan: best, has_fewest_loose }
}

// Returns how many of the part's wires it has shown that any plan leaves loose.
fn Search.improve(edit self, full_limit: Int) -> Int {
  for at in 0..@batches.order.size {
    var moves = @best_moves(@batches.order[at])
    @exchange(edit moves)
  }

  share = if @may_lack_room { min(@order.size, runs_for_all_steps) } else { runs_for_all_steps }

  step_limit = full_limit * share / runs_for_all_steps
  fewest_loose = if @reduce_loose_wires(step_limit) {
    @best.loose_wires_in(@order)
  } else {
    @trial.loose_wires_in(@order) + @bottlenecks.excess(@trial)
  }

  if not @explore(:less_wire, [], stop_at: @steps() + step_limit) and @may_lack_room {
    @reshuffle_best(:less_wire, stop_at: @steps() + step_limit)
  }

  for id in @order { @trial.move(id, @best.ways[id]) }
  fewest_loose
}

fn Search.steps(self) -> Int { @finder.steps + @own_steps }

// A conflict with no way out, if it's met late, is met again after every mix of the unrelated
// choices before it. So the search restarts now and then, with the most troubled runs first.
// Returns false if it ran out of steps.
fn Search.reduce_loose_wires(edit self, step_limit: Int) -> Bool {
  end = @steps() + step_limit
  var attempt_steps = 1000
  loop {
    if @explore(:fewer_loose_wires, [], stop_at: min(@steps() + attempt_steps, end)) { return true }
    if @steps() >= end { return false }
    if @may_lack_room {
      @reshuffle_best(:fewer_loose_wires, stop_at: min(@steps() + attempt_steps, end))
      @find_bottlenecks(stop_at: min(@steps() + attempt_steps / 4, end))
    }

    @batches.put_troubled_first(edit @order)
    attempt_steps *= 2
  }
}

fn Search.reshuffle_best(edit self, goal: Goal, stop_at: Int) {
  while @steps() < stop_at {
    @own_steps += reshuffle_steps + 4 * @order.size
    reshuffle(edit @best, @order, goal, edit @finder, edit @rng)
  }
}

// Looks at what stops the runs that the best plan leaves loose.
fn Search.find_bottlenecks(edit self, stop_at: Int) {
  var loose = @order.filter(id => @best.ways[id] is none)
  @rng.shuffle(edit loose)
  for id in loose {
    if @steps() >= stop_at { return }
    @own_steps += @spreader.arc_count()
    channels = @bottlenecks.barrier_to(id, @best, edit @finder, edit @rng) else continue
    @bottlenecks.consider(channels, @order, @trial, edit @finder)
  }
}

// No valid plan within the limits costs less.
fn Search.least_cost(edit self) -> Cost {
  @own_steps += @bottlenecks.steps()
  excess = @bottlenecks.excess(@trial)
  if excess == 0 { @trial.cost } else { Cost { loose_wires: @trial.cost.loose_wires + excess } }
}

// Tries every way to resolve the trial's conflicts, and leaves the trial as it found it. Returns
// false if it ran out of steps.
fn Search.explore(edit self, goal: Goal, just_moved: [RunId], stop_at: Int) -> Bool {
  if not goal.prefers(@least_cost(), @best.cost) { return true }
  if @steps() >= stop_at { return false }

  // Following up the last move shows soonest whether it was a bad one.
  (channel, limits) = @first_conflict(just_moved + @order) else {
    for id in @order { @best.move(id, @trial.ways[id]) }
    return true
  }

  var branches = [@weigh(channel, limits[0]), @weigh(channel, limits[1])]
  if branches[1].cost < branches[0].cost { branches.swap(0, 1) }
  for edit branch in branches {
    @limits.impose(channel, branch.limit)
    @exchange(edit branch.moves)
    is_finished = @explore(goal, branch.moves.map(move => move.run), stop_at)
    @exchange(edit branch.moves)
    @limits.lift_latest()
    if not is_finished { return false }
  }

  true
}

// A channel that breaks a rule, and two limits on it, of which any valid plan keeps one.
fn Search.first_conflict(edit self, runs: [RunId]) -> (ChannelId, [Limit; 2])? {
  @own_steps += runs.size
  for run in runs {
    way = @trial.ways[run] else continue
    for channel in way.route.channels {
      @own_steps += 1 + @trial.runs[run].sides.size
      if @trial.opposed_side(run, channel) is some(side) {
        return (channel, [:closed_to(side), :closed_to(side.opposite())])
      }

      if @trial.is_overfull(channel) { return (channel, @halve_quota(channel)) }
    }
  }

  none
}

// Splits the quota of the batch that takes the most room beyond what's kept for it.
fn Search.halve_quota(edit self, channel: ChannelId) -> [Limit; 2] {
  var chosen: (BatchId, Int, Int)? = none, most_taken = 0
  for at in 0..@batches.order.size {
    batch = @batches.order[at]
    diameter = batch.run.bulk.room_taken()
    extra = @count_in(channel, batch) - @limits.quota(channel, batch).least
    if extra * diameter * diameter > most_taken {
      most_taken = extra * diameter * diameter
      chosen = (batch, diameter, extra)
    }
  }

  (batch, diameter, extra) = chosen else panic("what's kept fits, so an overfull channel has more")
  quota = @limits.quota(channel, batch)
  middle = quota.least + extra / 2
  [
    :quota(batch, diameter, Quota { ..quota, most: middle }),
    :quota(batch, diameter, Quota { ..quota, least: middle + 1 }),
  ]
}

// How many of the batch's runs the trial has in the channel.
fn Search.count_in(edit self, channel: ChannelId, batch: BatchId) -> Int {
  var count = 0
  for id in batch.members {
    way = @trial.ways[id] else continue
    @own_steps += way.route.channels.size
    if way.route.channels.has(channel) { count += 1 }
  }

  count
}

// Works out what this limit on the channel would do.
fn Search.weigh(edit self, channel: ChannelId, limit: Limit) -> Branch {
  var moves = List<Move>()
  @limits.impose(channel, limit)
  for at in 0..@batches.order.size {
    batch = @batches.order[at]
    @own_steps += batch.members.size * (1 + batch.run.sides.size)
    if limit is :closed_to(side) and not batch.run.sides.has(side) { continue }
    count = @count_in(channel, batch)
    if count == 0 or count <= @limits.room(channel, batch, batch.run) { continue }

    for move in take @best_moves(batch) {
      if move.way is none and @trial.ways[move.run] is not none { batch.trouble += 1 }
      moves.push(move)
    }
  }

  @limits.lift_latest()
  var cost = @trial.cost
  for move in moves {
    cost.add(@trial.runs[move.run], @trial.ways[move.run], -1)
    cost.add(@trial.runs[move.run], move.way, 1)
  }

  Branch { limit, moves, cost }
}

// The best that the runs of a batch can do within the limits, if all other runs are ignored.
fn Search.best_moves(edit self, batch: BatchId) -> List<Move> {
  run = batch.run
  ids = batch.members
  way = @finder.shortest(run.from, run.to, channel => @limits.room(channel, batch, run) > 0)
  if ids.size == 1 { return [Move { run: ids[0], way }] }

  @own_steps += move_steps * ids.size
  if way is none
      or way is some(shortest)
        and shortest.route.channels.all(channel => @limits.room(channel, batch, run) >= ids.size) {
    return ids.map(id => Move { run: id, way })
  }

  @own_steps += arc_steps * @spreader.arc_count()
  var ways =
    @spreader.spread(run.from, run.to, ids.size, channel => @limits.room(channel, batch, run))
  ids.map(id => Move { run: id, way: ways.pop() })
}

// Makes the moves, and turns each into the one that undoes it.
fn Search.exchange(edit self, edit moves: [Move]) {
  for edit move in moves { move.way = @trial.move(move.run, move.way.take()) }
}
