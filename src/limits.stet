// What the search has decided about each channel, on the way to the plans that it's now trying.
import ./batches { BatchId }
import ./design { Channel, ChannelId, Side }
import ./fill { Fill }
import ./plan { Run }
import ./taken { Taken, fills_of }

// How many runs of one batch a channel may have. Room is kept for `least` of them, though they
// needn't use it.
pub data Quota { least: Int = 0, most: Int = Int.max_value() }

pub type Limit = closed_to(Side) | quota(batch: BatchId, diameter: Int, Quota)

pub type Limits {
  closed: List<List<Side>>,
  quotas: List<Map<BatchId, Quota>>,
  // The room that's kept in each channel with a bore.
  kept: List<Fill?>,
  // How to undo each limit, with the latest last.
  history: List<(ChannelId, Limit)> = [],
}

// At first, the only limits come from what's taken.
pub fn Limits.new(channels: [Channel], taken: [Taken]) -> Limits {
  Limits {
    closed: taken.map(each => each.sides.map(side => side.opposite())),
    quotas: List.filled(channels.size, Map()),
    kept: fills_of(channels, taken),
  }
}

pub fn Limits.quota(self, channel: ChannelId, batch: BatchId) -> Quota {
  @quotas[channel].get(batch) else Quota {}
}

// The most runs of this batch that the channel may have. Each of them is like `run`.
pub inline fn Limits.room(self, channel: ChannelId, batch: BatchId, run: Run) -> Int {
  if @closed[channel].any(side => run.sides.has(side)) { return 0 }
  match run.bulk {
    :always_fits => Int.max_value()
    :competes(diameter) => @room_by_size(channel, batch, diameter)
  }
}

fn Limits.room_by_size(self, channel: ChannelId, batch: BatchId, diameter: Int) -> Int {
  kept = @kept[channel] else return Int.max_value()
  quota = @quota(channel, batch)
  min(quota.most, quota.least + kept.room_for(diameter))
}

pub fn Limits.impose(edit self, channel: ChannelId, limit: Limit) {
  match limit {
    :closed_to(side) => {
      @history.push((channel, limit))
      @closed[channel].push(side)
    }
    :quota(batch, diameter, quota) => {
      @history.push((channel, :quota(batch, diameter, @quota(channel, batch))))
      @set_quota(channel, batch, diameter, quota)
    }
  }
}

pub fn Limits.lift_latest(edit self) {
  (channel, undo) = @history.pop() else panic("a limit has been imposed")
  match undo {
    :closed_to(_) => _ = @closed[channel].pop()
    :quota(batch, diameter, former) => @set_quota(channel, batch, diameter, former)
  }
}

fn Limits.set_quota(edit self, channel: ChannelId, batch: BatchId, diameter: Int, quota: Quota) {
  former = replace(edit @quotas[channel].get_or_insert(batch, Quota {}), quota)
  edit kept = @kept[channel] else panic("only a channel with a bore has quotas")
  kept.add(diameter, quota.least - former.least)
}
