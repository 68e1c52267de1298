// These tests follow the lines of the finished picture, and compare them with the routes.
import graph
import ./picture { Picture, Spot }
import ./sketch { decimal }
import ./specimen { random_specimen, sized_specimen }

fn stop_at(picture: Picture, spot: Spot) -> Text {
  picture.stops().first_where(((_, area)) => area.has_on_side(spot))?.0 else "nothing"
}

test "each bundle is drawn between the two places where its channels end" (seed: Int) {
  specimen = random_specimen(seed)
  for bundle in specimen.picture.bundles() {
    expect bundle.core.ends().map(end => stop_at(specimen.picture, end)).sorted()
      == specimen.ends_of(specimen.links_of(bundle.name))
  }
}

test "a bundle's strokes follow one line, which never doubles back" (seed: Int) {
  for bundle in random_specimen(seed).picture.bundles() {
    spots = bundle.core.spots
    expect bundle.outline.spots == spots and bundle.clearance.spots == spots
    width = bundle.core.width else panic("a bundle has a width")
    expect bundle.outline.width == width + 2.0 and bundle.clearance.width == width + 7.0

    across = spots.map(spot => spot.x)
    expect across.is_sorted() or across.reversed().is_sorted()

    // It may rise and then fall, but only with a level stretch between the two.
    slopes = List.filled_by(spots.size - 1, at => (spots[at + 1].y - spots[at].y).sign())
    for at in 1..slopes.size { expect slopes[at - 1] * slopes[at] >= 0 }
  }
}

test "each channel in use is drawn once, and so is each connector and branch point" (seed: Int) {
  specimen = random_specimen(seed)
  sketch = specimen.sketch
  drawn = specimen.picture.bundles().flat_map(bundle => specimen.links_of(bundle.name))
  used = List
    .filled_by(sketch.links.size, link => Int(link))
    .filter(link => not specimen.wires_in(link).is_empty())
  expect drawn.sorted() == used

  stops = List.filled_by(sketch.place_count, place => Int(place)).filter(place => {
    place < sketch.connector_count
      or used.count(link => place == sketch.links[link].from or place == sketch.links[link].to) >= 3
  })

  expect specimen.picture.stops().map(((name, _)) => name).sorted()
    == stops.map(place => "P{place}").sorted()
}

test "a bundle's captions, color and thickness match the wires in its channels" (seed: Int) {
  specimen = random_specimen(seed)
  for bundle in specimen.picture.bundles() {
    links = specimen.links_of(bundle.name)
    expect bundle.below.text == "{specimen.length_of(links)} mm"
    for link in links {
      count = specimen.wires_in(link).size
      expect bundle.above.text == "{bundle.name} · {count} wire{if count > 1 { "s" } else { "" }}"
      expect bundle.core.width == 1.0 + 2.5 * F64(count)
      expect bundle.core.style == "line {specimen.load_of(link)}"
      expect bundle.outline.style == "line {specimen.load_of(link)}-edge"
    }
  }
}

test "a bundle is labeled with its diameter, if known, and is as thick as its count" (seed: Int) {
  specimen = sized_specimen(seed)
  for bundle in specimen.picture.bundles() {
    links = specimen.links_of(bundle.name)
    for link in links {
      wires = specimen.wires_in(link)
      diameter = specimen.sketch.diameter_of(wires).map(size => " · Ø {decimal(size)} mm") else ""
      expect bundle.below.text == "{specimen.length_of(links)} mm{diameter}"
      expect bundle.core.width == 1.0 + 2.5 * F64(wires.size)
    }
  }
}

test "a bundle's captions are just above and just below its own line" (seed: Int) {
  for bundle in random_specimen(seed).picture.bundles() {
    (above, below) = (bundle.above.area, bundle.below.area)
    middle = (above.left + above.right) / 2
    expect (middle - (below.left + below.right) / 2).abs() <= 1
    expect bundle.outline.pieces().any(piece => {
      piece.left <= middle <= piece.right
        and 0 <= piece.top - above.bottom <= 8
        and 0 <= below.top - piece.bottom <= 8
    })
  }
}

test "the bundles that close a loop are painted after the tree, and so pass over it" (seed: Int) {
  picture = random_specimen(seed).picture
  stops = picture.stops()
  var joined = graph.UnionFind.new(), has_closed_a_loop = false
  for bundle in picture.bundles().sorted_by(each => each.core.layer) {
    ends = bundle.core.ends().map(end => {
      stops.find_where(((_, area)) => area.has_on_side(end)) else panic("a bundle ends at a stop")
    })

    closes_loop = joined.find(ends[0]) == joined.find(ends[1])
    expect closes_loop or not has_closed_a_loop
    has_closed_a_loop = closes_loop
    _ = joined.union(ends[0], ends[1])
  }
}
