// A batch is the runs of a part that are just alike. The search only counts how many of them a
// channel has, and never tries them in each other's places. Like cables that always fit are already
// one run, so a batch has several only where they compete for room.
import ./plan { Run, RunId }

pub type BatchId = index of Batches.all

pub data Batch {
  // What each of the members is like.
  run: Run,
  members: List<RunId> = [],
  // How often a limit has made one of them loose.
  trouble: Int = 0,
}

// `order` is the order in which the search looks at them.
pub data Batches { all: List<Batch>, order: List<BatchId> }

// Sorts the runs that have these ids into batches.
pub fn Batches.new(runs: [Run], ids: [RunId]) -> Batches {
  var all = List<Batch>(), known = Map<Run, Size>()
  for id in ids {
    at = known.get_or_insert(runs[id], all.size)
    if at == all.size { all.push(Batch { run: runs[id] }) }
    all[at].members.push(id)
  }

  order = List.filled_by(all.size, at => BatchId(at))
  Batches { all, order }
}

// Moves the most troubled batches to the front, and their first members to the front of `runs`.
pub fn Batches.put_troubled_first(edit self, edit runs: [RunId]) {
  @order.sort_by_int(batch => -@all[batch].trouble)
  trouble = Map.of(@all, batch => (batch.members[0], batch.trouble))
  runs.sort_by_int(run => -(trouble.get(run) else 0))
}
