// What the wires that were routed by hand take up. The search sees only this, and not the wires, so
// it has no way to move them.
import ./design { Channel, Side }
import ./fill { Fill }
import ./harness { Harness }

// The sides of the wires in one channel, and the diameters of the cables that have one.
pub data Taken { sides: Set<Side> = Set(), diameters: List<Int> = [] }

// What the harness takes up in each channel.
pub fn taken_by(harness: Harness) -> List<Taken> {
  var taken = List.filled(harness.airframe.channels.size, Taken {})
  for laid in harness.laid {
    for channel in laid.channels() {
      for wire in laid.cable.wires { taken[channel].sides.extend(wire.sides) }
      if laid.cable.diameter is some(diameter) { taken[channel].diameters.push(diameter) }
    }
  }

  taken
}

// Both lists have an item for each channel. The result has a Fill for each one with a bore.
pub fn fills_of(channels: [Channel], taken: [Taken]) -> List<Fill?> {
  List.filled_by(
    channels.size,
    id => channels[id].bore.map(bore => Fill.new(bore, taken[id].diameters)),
  )
}
