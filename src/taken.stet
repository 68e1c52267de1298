// What the wires that were routed by hand take up. The search sees only this, and not the wires, so
// it has no way to move them.
import ./design { Channel, Side }
import ./fill { Fill }

// The sides of the wires in one channel, and the diameters of the cables that have one.
pub data Taken { sides: Set<Side> = Set(), diameters: List<Int> = [] }

// Both lists have an item for each channel. The result has a Fill for each one with a bore.
pub fn fills_of(channels: [Channel], taken: [Taken]) -> List<Fill?> {
  List.filled_by(
    channels.size,
    id => channels[id].bore.map(bore => Fill.new(bore, taken[id].diameters)),
  )
}
