// A router's working copy of the routes. Unlike a Harness, it may hold conflicts for a while.
import ./design { Channel, ChannelId, PlaceId, Side }
import ./fill { Fill }
import ./pathfinder { Pathfinder, Way }
import ./taken { Taken, fills_of }

// Whether the router has to count a run against the bores.
pub type Bulk =
  // every bore that it could meet has room for all that could want it
  | always_fits
  // room may run out, so the run is a single cable
  | competes(diameter: Int)

// The diameter that's counted against a bore.
pub fn Bulk.room_taken(self) -> Int {
  match self {
    :always_fits => 0
    :competes(diameter) => diameter
  }
}

// Cables that move as one. Those with the same ends and the same sides have no reason to part,
// unless they compete for room.
pub data Run { from: PlaceId, to: PlaceId, sides: List<Side>, wire_count: Int, bulk: Bulk }

pub type RunId = Size

// What the router keeps low: first the number of loose wires, and then the millimeters of wire.
pub data Cost { loose_wires: Int = 0, wire_length: Int = 0 }

pub Cost is Ordered

// Counts the run on this way if `sign` is 1, and stops counting it if it's -1.
pub fn Cost.add(edit self, run: Run, way: Way?, sign: Int) {
  match way {
    none => @loose_wires += sign * run.wire_count
    some(taken) => @wire_length += sign * run.wire_count * taken.length
  }
}

pub type Goal = fewer_loose_wires | less_wire

pub fn Goal.prefers(self, cost: Cost, other: Cost) -> Bool {
  match self {
    :fewer_loose_wires => cost.loose_wires < other.loose_wires
    :less_wire => cost < other
  }
}

pub type Plan {
  pub readonly runs: List<Run>,
  pub readonly ways: List<Way?>,
  pub readonly cost: Cost,
  // For each channel, how many runs of each side are in it. What's taken counts as one more.
  users: List<Map<Side, Int>>,
  // For each channel with a bore.
  pub readonly fills: List<Fill?>,
}

// A plan in which every run is loose.
pub fn Plan.new(runs: [Run], channels: [Channel], taken: [Taken]) -> Plan {
  Plan {
    runs,
    ways: List.filled(runs.size, none),
    cost: Cost { loose_wires: runs.sum(run => run.wire_count) },
    users: taken.map(each => Map.of(each.sides.keys(), side => (side, 1))),
    fills: fills_of(channels, taken),
  }
}

// Puts the run on another way, or makes it loose, and returns the way that it had.
pub fn Plan.move(edit self, run: RunId, take way: Way?) -> ignorable Way? {
  @tally(run, -1)
  former = replace(edit @ways[run], way)
  @tally(run, 1)
  former
}

// Adds the run to the totals if `sign` is 1, and takes it out of them if it's -1.
fn Plan.tally(edit self, id: RunId, sign: Int) {
  run = @runs[id]
  @cost.add(run, @ways[id], sign)
  way = @ways[id] else return
  for channel in way.route.channels {
    for side in run.sides { @users[channel].get_or_insert(side, 0) += sign }
    if run.bulk is :competes(diameter) and edit @fills[channel] is some(fill) {
      fill.add(diameter, sign)
    }
  }
}

pub fn Plan.loose_wires_in(self, runs: [RunId]) -> Int {
  runs.sum(id => if @ways[id] is none { @runs[id].wire_count } else { 0 })
}

// One of the run's sides whose opposite is in the channel, if there is one.
pub fn Plan.opposed_side(self, run: RunId, channel: ChannelId) -> Side? {
  for side in @runs[run].sides {
    if @users[channel].get(side.opposite()) is some(count) and count > 0 { return side }
  }

  none
}

// Whether the run fits in the channel, along with the others that are there.
pub fn Plan.has_room(self, run: RunId, channel: ChannelId) -> Bool {
  :competes(diameter) = @runs[run].bulk else return true
  fill = @fills[channel] else return true
  if @ways[run] is some(way) and way.route.channels.has(channel) { return not fill.is_overfull() }
  fill.room_for(diameter) > 0
}

pub fn Plan.is_overfull(self, channel: ChannelId) -> Bool {
  @fills[channel] is some(fill) and fill.is_overfull()
}

pub fn Plan.is_open(self, run: RunId, channel: ChannelId) -> Bool {
  @opposed_side(run, channel) is none and @has_room(run, channel)
}

// Moves each run to the shortest way that the others leave open, until none can do better. This
// adds no conflict, and afterward a run is loose only if every way is closed to it.
pub fn Plan.settle(edit self, edit finder: Pathfinder) {
  loop {
    before = @cost
    for id in 0..@runs.size {
      from = @runs[id].from
      to = @runs[id].to
      way = finder.shortest(from, to, channel => @is_open(id, channel)) else continue
      if @ways[id] is some(current) and current.length <= way.length { continue }
      @move(id, way)
    }

    if @cost == before { return }
  }
}
