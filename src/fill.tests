import ./sketch { bundled }

type Thin = Int where 1 <= it <= 12
type Bore = Int where 1 <= it <= 40

test "a channel has room for just as many things as keep it within its bore" (
  bore: Bore,
  kept: List<Thin>,
  removed: Thin,
  added: Thin,
) {
  var fill = Fill.new(bore), things = kept.map(thing => Int(thing))
  fill.add(removed, 3)
  for thing in things { fill.add(thing, 1) }
  fill.add(removed, -3)
  expect fill.is_overfull() == (bundled(things) > bore)

  room = fill.room_for(added)
  things.grow_by(room, added)
  expect room == 0 or bundled(things) <= bore
  expect bundled(things + [added]) > bore
}

test "no things that fit have more area than the most" (
  bore: Bore,
  inside: List<Thin>,
  outside: List<Thin>,
) {
  things = inside.map(thing => Int(thing))
  most = Fill.new(bore).most_area(things + outside.map(thing => Int(thing)))
  expect bundled(things) > bore or things.sum(thing => thing * thing) <= most
}
