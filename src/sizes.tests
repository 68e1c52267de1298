import ./sketch { bundled }

test read_size {
  "0.01"                 => 1
  "4.5"                  => 450
  ".5"                   => 50
  "1000"                 => 100_000
  "0"                    => none
  "1000.01"              => none
  "1.135"                => none
  "1.130"                => none
  "1e2"                  => none
  "-1"                   => none
  "1.2.3"                => none
  "."                    => none
  ""                     => none
  "99999999999999999999" => none
}

test size_text {
  0       => "0.00"
  5       => "0.05"
  390     => "3.90"
  200_000 => "2000.00"
}

test "every size reads back from its text" (size: Diameter) {
  expect read_size(size_text(size)) == size
}

fn diameter_of(things: [Int]) -> Int {
  var packing = Packing.new()
  for thing in things { packing = packing.plus(thing) }
  packing.diameter()
}

test "one thing has its own diameter, and several the larger of two measures" {
  expect diameter_of([]) == 0 and diameter_of([113]) == 113
  expect diameter_of([450, 450]) == 900
  expect diameter_of([180, 180, 180]) == 390
  expect diameter_of([1, 1000]) == 1251

  // These come to a whole number of hundredths, which isn't rounded up.
  expect diameter_of([100; 16]) == 500 and diameter_of([100_000; 10_000]) == 12_500_000
}

test "a diameter agrees with a model that counts up to it" (things: List<Diameter>) {
  expect diameter_of(things.map(thing => Int(thing))) == bundled(things.map(thing => Int(thing)))
}
