// Looks for a better plan than first come, first served, in which one wire's shortcut can shut
// another out.
//
// It's a branch and bound. Every run starts on its shortest way, conflicts and all. Where two
// opposite sides meet in a channel, any valid plan keeps one of them out of it, so the search tries
// closing the channel to each in turn. Closing a channel never lowers the cost, so a branch ends as
// soon as it costs as much as the best valid plan so far.
//
// It takes one part of the design at a time. Outside that part, the trial is the same as the best.
import ./design { ChannelId, Side }
import ./pathfinder { Pathfinder, Way }
import ./plan { Cost, Plan, RunId }

// The problem is NP-hard, so in each part each of the two goals gets this many steps, a fraction of
// a second.
pub const usual_step_limit = 20_000_000

// `has_fewest_loose` is false if the search ran out of steps before it could be sure of that.
pub data Outcome { plan: Plan, has_fewest_loose: Bool }

type Goal = fewer_loose_wires | less_wire

type Move { run: RunId, way: Way? }

// Closing a channel to one side, with the moves that this forces and the cost after them.
type Closure { side: Side, moves: List<Move>, cost: Cost }

type Search {
  finder: Pathfinder,
  trial: Plan,
  best: Plan,
  // The sides that each channel is closed to in the trial.
  closed: List<List<Side>>,
  // How often a closure has made each run loose.
  trouble: List<Int>,
  // The runs of the part that's being searched, in the order that they're checked for conflicts.
  order: List<RunId> = [],
  own_steps: Int = 0,
}

// Takes a plan in which every run is loose. Runs can only conflict with others in the same part.
pub fn find_best(
  empty: Plan,
  parts: [List<RunId>],
  take finder: Pathfinder,
  step_limit: Int,
) -> Outcome {
  var best = copy empty
  best.settle(edit finder)

  var search = Search {
    finder,
    trial: best,
    best,
    closed: List.filled(empty.channel_count(), []),
    trouble: List.filled(empty.runs.size, 0),
  }

  var in_doubt = List<RunId>()
  for runs in parts {
    // So far, the search knows nothing of bores.
    if empty.runs[runs[0]].diameter is not none or not search.improve(runs, step_limit) {
      in_doubt.extend(runs)
    }
  }

  // A search that was cut short may have kept a run out of a channel that ended up free.
  search.best.settle(edit search.finder)

  // Even if the first goal ran out of steps, what came after may have routed that whole part.
  has_fewest_loose = in_doubt.all(run => search.best.ways[run] is not none)
  Outcome { plan: search.best, has_fewest_loose }
}

// Searches one part. Returns false if it ran out of steps while looking for fewer loose wires.
fn Search.improve(edit self, runs: [RunId], step_limit: Int) -> Bool {
  @order = copy runs
  for id in runs {
    way = @finder.shortest(@trial.runs[id].from, @trial.runs[id].to, _ => true)
    @trial.move(id, way)
  }

  is_finished = @reduce_loose_wires(step_limit)
  _ = @explore(:less_wire, [], stop_at: @steps() + step_limit)
  for id in runs { @trial.move(id, @best.ways[id]) }
  is_finished
}

fn Search.steps(self) -> Int { @finder.steps + @own_steps }

// A conflict with no way out, if it's met late, is met again after every mix of the unrelated
// choices before it. So the search restarts now and then, with the most troubled runs first.
fn Search.reduce_loose_wires(edit self, step_limit: Int) -> Bool {
  end = @steps() + step_limit
  var attempt_steps = 1000
  loop {
    if @explore(:fewer_loose_wires, [], stop_at: min(@steps() + attempt_steps, end)) { return true }
    if @steps() >= end { return false }
    @order.sort_by_int(run => -@trouble[run])
    attempt_steps *= 2
  }
}

fn is_better(goal: Goal, cost: Cost, best: Cost) -> Bool {
  match goal {
    :fewer_loose_wires => cost.loose_wires < best.loose_wires
    :less_wire => cost < best
  }
}

// Tries every way to resolve the trial's conflicts, and leaves the trial as it found it. Returns
// false if it ran out of steps.
fn Search.explore(edit self, goal: Goal, just_moved: [RunId], stop_at: Int) -> Bool {
  if not is_better(goal, @trial.cost, @best.cost) { return true }
  if @steps() >= stop_at { return false }

  // Following up the last move shows soonest whether it was a bad one.
  (channel, side) = @first_conflict(just_moved + @order) else {
    for id in @order { @best.move(id, @trial.ways[id]) }
    return true
  }

  var closures = [@weigh(channel, side), @weigh(channel, side.opposite())]
  if closures[1].cost < closures[0].cost { closures.swap(0, 1) }
  for edit closure in closures {
    @closed[channel].push(closure.side)
    @exchange(edit closure.moves)
    is_finished = @explore(goal, closure.moves.map(move => move.run), stop_at)
    @exchange(edit closure.moves)
    _ = @closed[channel].pop()
    if not is_finished { return false }
  }

  true
}

fn Search.first_conflict(edit self, runs: [RunId]) -> (ChannelId, Side)? {
  @own_steps += runs.size
  for run in runs {
    way = @trial.ways[run] else continue
    for channel in way.route.channels {
      @own_steps += 1 + @trial.runs[run].sides.size
      if @trial.opposed_side(run, channel) is some(side) { return (channel, side) }
    }
  }

  none
}

// Works out what closing the channel to this side would do.
fn Search.weigh(edit self, channel: ChannelId, side: Side) -> Closure {
  var moves = List<Move>()
  @closed[channel].push(side)
  for id in @order {
    run = @trial.runs[id]
    @own_steps += 1 + run.sides.size
    if not run.sides.has(side) { continue }
    current = @trial.ways[id] else continue
    @own_steps += current.route.channels.size
    if not current.route.channels.has(channel) { continue }

    way = @finder.shortest(run.from, run.to, each => not @closed[each].any(s => run.sides.has(s)))
    if way is none { @trouble[id] += 1 }
    moves.push(Move { run: id, way })
  }

  _ = @closed[channel].pop()
  @exchange(edit moves)
  cost = @trial.cost
  @exchange(edit moves)
  Closure { side, moves, cost }
}

// Makes the moves, and turns each into the one that undoes it.
fn Search.exchange(edit self, edit moves: [Move]) {
  for edit move in moves { move.way = @trial.move(move.run, move.way.take()) }
}
