import ./sketch { bundled }

type Thin = Int where 1 <= it <= 12
type Bore = Int where 1 <= it <= 40

test "a channel has room for just as many things as keep it within its bore" (
  bore: Bore,
  kept: List<Thin>,
  removed: Thin,
  added: Thin,
) {
  var things = kept.map(thing => Int(thing))
  fixed = things.first_items(each(0..3))
  var fill = Fill.new(bore, fixed)
  fill.add(removed, 3)
  for thing in things[fixed.size..] { fill.add(thing, 1) }
  fill.add(removed, -3)
  expect fill.is_overfull() == (bundled(things) > bore)

  room = fill.room_for(added)
  things.grow_by(room, added)
  expect room == 0 or bundled(things) <= bore
  expect bundled(things + [added]) > bore
}

test "no things that fit in a channel have more area than `most_area` allows" (
  bore: Bore,
  inside: List<Thin>,
  outside: List<Thin>,
) {
  things = inside.map(thing => Int(thing))
  fixed = things.first_items(each(0..3))
  added = things[fixed.size..]
  most = Fill.new(bore, fixed).most_area(added + outside.map(thing => Int(thing)))
  expect bundled(things) > bore or added.sum(thing => thing * thing) <= most
}

test "fixed things lower the most area, and the router's own don't" {
  var fill = Fill.new(500, [200])
  fill.add(100, 5)
  expect fill.most_area([100, 140, 350]) == 160_000 - 200 * 200
}
