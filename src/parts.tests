type Place = Size where it < 7

// Whether the edges lead from one of `starts` to one of `goals`, without touching `removed`.
fn is_joined(
  edges: [(PlaceId, PlaceId)],
  starts: [PlaceId],
  goals: [PlaceId],
  removed: Int,
) -> Bool {
  var reached = Set.of(starts.filter(place => place != removed))
  for _ in 0..7 {
    for (a, b) in edges {
      if a != removed and b != removed and (reached.has(a) or reached.has(b)) {
        reached.extend([a, b])
      }
    }
  }

  goals.any(place => reached.has(place))
}

test "two edges are in one block just when no single place parts them" (
  pairs: List<(Place, Place)>,
) {
  edges = pairs.filter(((a, b)) => a != b).map(((a, b)) => (PlaceId(a), PlaceId(b)))
  blocks = blocks_of(7, edges)
  for i, one in edges {
    for j, other in edges[..i] {
      is_tied = List.filled_by(7, place => place).all(removed => {
        is_joined(edges, [one.0, one.1], [other.0, other.1], removed)
      })

      expect (blocks[i] == blocks[j]) == is_tied
    }
  }
}
