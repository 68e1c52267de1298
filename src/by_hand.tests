import ./samples { crowding, frame, like_wires, outcome, plugs, shortcut }

const two_ways = frame + "channel far A B 500\n"

test "a wire takes the route that it was given by hand, and others like it don't follow" {
  expect outcome(two_ways + "wire x A.1 B.1\nwire y A.2 B.2\nroute y via far") == "x=a+b y=far"
}

test "a wire that was routed by hand doesn't make way, even for several others" {
  wires =
    "wire x A.1 B.1 sensitive\nwire y A.1 B.1 sensitive\nwire m A.2 B.2 noisy\nroute m via b a"
  expect outcome(two_ways + wires) == "x=far y=far m=a+b"
  expect outcome(frame + wires) == "x:blocked y:blocked m=a+b"
  expect outcome(shortcut + "\nroute motor via cut narrow b") == "motor=cut+narrow+b gyro:blocked"
}

test "a twist follows any of its wires that was routed by hand" {
  pair = two_ways + "wire x A.1 B.1\nwire y B.2 A.2\n"
  routes = each("route y via far\n", "route x y via far\n", "route x via far\nroute y via far\n")
  expect outcome(pair + each(routes + "twist x y", "twist x y\n" + routes)) == "x=far y=far"
}

test "a twist is loose if its wires were given different routes, or if it can't be made" {
  expect crowding(
    two_ways + "wire x A.1 B.1\nwire y A.2 B.2\nroute x via far\nroute y via a b\ntwist x y"
  ) == "a 0 0.00 -; b 0 0.00 -; far 0 0.00 -; twisted with a wire that has another route"

  routed = two_ways + "wire x A.1 B.1 noisy\nroute x via far\n"
  expect outcome(routed + "wire y A.2 A.3\ntwist x y") == "x:twisted_elsewhere y:twisted_elsewhere"
  expect outcome(routed + "wire y A.2 B.2 sensitive\ntwist x y")
    == "x:twisted_with_incompatible y:twisted_with_incompatible"
}

test "of two incompatible wires that were routed together, the later line's is loose" {
  wires = each(
    "wire x A.1 B.1 noisy\nwire y A.2 B.2 sensitive\nroute y via a b\nroute x via b a",
    "wire x A.1 B.1\nwire y A.2 B.2\nroute y via a b\nroute x via b a\napart x from y",
  )
  expect outcome(two_ways + wires).ends_with(" y=a+b")
  expect crowding(two_ways + wires)
    == "a 1 - -; b 1 - -; far 0 0.00 -; its route has an incompatible wire in a, b"
}

test "a wire with no room on its route is loose, though another way is open, and takes up none" {
  text = plugs + "channel slot A B 30 bore 3\nchannel round A B 100\n"
  expect crowding(text + like_wires("w", 2, "2mm") + "route w1 w0 via slot")
    == "slot 1 2.00 3.00; round 0 0.00 -; no room: slot needs 4.00 mm"

  wires = like_wires("fat", 1, "4mm noisy") + like_wires("s", 1, "1mm sensitive")
  expect crowding(text + wires + "route fat0 via slot")
    == "slot 1 1.00 3.00; round 0 0.00 -; no room: slot needs 4.00 mm"
}
