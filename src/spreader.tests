import ./parse { parse }

// The shortest way from A to B is the zigzag, which takes a channel from each of the other two.
// The channels by way of C are no use, since it's a connector.
const ladder = """
  connector A pins 1
  connector B pins 1
  connector C pins 1
  junction top bottom
  channel a A top 1
  channel rung bottom top 1
  channel b bottom B 1
  channel over top B 10
  channel under A bottom 20
  channel in A C 1
  channel out C B 1
  """

fn spread_over_ladder(count: Size, room: Int) -> List<Text> {
  airframe = parse(ladder).airframe
  spreader = Spreader.new(airframe, [0, 1, 2, 3, 4, 5, 6])
  ways = spreader.spread(0, 1, count, _ => room).sorted_by(way => way.length)
  ways.map(way => {
    places = way.route.places.map(id => airframe.places[id].name).join(" ")
    "{places} by {way.route.channels.map(id => airframe.channels[id].name).join("+")}: {way.length}"
  })
}

const zigzag = "A top bottom B by a+rung+b: 3"
const over = "A top B by a+over: 11"
const under = "A bottom B by under+b: 21"

test "a cable keeps the shortest way only while that shuts no other out" {
  expect spread_over_ladder(count: 1, room: 1) == [zigzag]
  expect spread_over_ladder(count: 2, room: 1) == [over, under]
  expect spread_over_ladder(count: 3, room: 2) == [zigzag, over, under]
}

test "the cables that there's no room for get no way" {
  expect spread_over_ladder(count: 9, room: 2) == [over, over, under, under]
  expect spread_over_ladder(count: 9, room: 0) == []
}
