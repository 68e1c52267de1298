// What the search has decided about each channel, on the way to the plans that it's now trying.
//
// A kind is a group of like runs, and is known by the first of them.
import ./design { Channel, ChannelId, Side }
import ./fill { Fill }
import ./plan { Run, RunId }
import ./taken { Taken, fills_of }

// How many runs of one kind a channel may have. Room is kept for `least` of them, though they
// needn't use it.
pub data Quota { least: Int = 0, most: Int = Int.max_value() }

pub type Limit = closed_to(Side) | quota(kind: RunId, diameter: Int, Quota)

pub type Limits {
  closed: List<List<Side>>,
  quotas: List<Map<RunId, Quota>>,
  // The room that's kept in each channel with a bore.
  kept: List<Fill?>,
  // How to undo each limit, with the latest last.
  history: List<(ChannelId, Limit)> = [],
}

// At first, the only limits come from what's taken.
pub fn Limits.new(channels: [Channel], taken: [Taken]) -> Limits {
  Limits {
    closed: taken.map(each => each.sides.map(side => side.opposite())),
    quotas: List.filled(channels.size, Map()),
    kept: fills_of(channels, taken),
  }
}

pub fn Limits.quota(self, channel: ChannelId, kind: RunId) -> Quota {
  @quotas[channel].get(kind) else Quota {}
}

// The most runs of this kind that the channel may have.
pub inline fn Limits.room(self, channel: ChannelId, kind: RunId, run: Run) -> Int {
  if @closed[channel].any(side => run.sides.has(side)) { return 0 }
  match run.bulk {
    :always_fits => Int.max_value()
    :competes(diameter) => @room_by_size(channel, kind, diameter)
  }
}

fn Limits.room_by_size(self, channel: ChannelId, kind: RunId, diameter: Int) -> Int {
  kept = @kept[channel] else return Int.max_value()
  quota = @quota(channel, kind)
  min(quota.most, quota.least + kept.room_for(diameter))
}

pub fn Limits.impose(edit self, channel: ChannelId, limit: Limit) {
  match limit {
    :closed_to(side) => {
      @history.push((channel, limit))
      @closed[channel].push(side)
    }
    :quota(kind, diameter, quota) => {
      @history.push((channel, :quota(kind, diameter, @quota(channel, kind))))
      @set_quota(channel, kind, diameter, quota)
    }
  }
}

pub fn Limits.lift_latest(edit self) {
  (channel, undo) = @history.pop() else panic("a limit has been imposed")
  match undo {
    :closed_to(_) => _ = @closed[channel].pop()
    :quota(kind, diameter, former) => @set_quota(channel, kind, diameter, former)
  }
}

fn Limits.set_quota(edit self, channel: ChannelId, kind: RunId, diameter: Int, quota: Quota) {
  former = replace(edit @quotas[channel].get_or_insert(kind, Quota {}), quota)
  edit kept = @kept[channel] else panic("only a channel with a bore has quotas")
  kept.add(diameter, quota.least - former.least)
}
