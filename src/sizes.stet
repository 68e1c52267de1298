// Works out how thick things are when they're bundled together.

type Millimeters = Decimal(2)

// Every size is in hundredths of a millimeter. This is one that a design may give.
pub type Diameter = Int where 1 <= it <= 100_000

// Reads a size such as 1.13, which has no unit.
pub fn read_size(word: Str) -> Diameter? {
  if not word.bytes.all(byte => byte.is_digit() or byte == '.') { return none }
  if word.cut('.').1 is some(decimals) and decimals.size > 2 { return none }
  Diameter.of((try Millimeters.read(word)).units)
}

pub fn size_text(hundredths: Int) -> Text { Millimeters.units(hundredths).text() }

// The rule for whether things fit in a bore together. Each thing is a wire or a whole twist.
pub spec fn fit_within(things: [Int], bore: Int) -> Bool {
  (every thing in things { thing <= bore })
    and pairs_fit(things, bore)
    and (things.size < 2 or 125 * 125 * squares_of(things) <= 100 * 100 * bore * bore)
}

pub spec fn pairs_fit(things: [Int], bore: Int) -> Bool {
  every later in 0..things.size {
    every earlier in 0..later { things[earlier] + things[later] <= bore }
  }
}

pub spec fn squares_of(things: [Int]) -> Int { things.sum(thing => thing * thing) }

// Whether this is the least whole number of hundredths that the things fit within.
pub spec fn is_diameter_of(diameter: Int, things: [Int]) -> Bool {
  diameter >= 0
    and fit_within(things, diameter)
    and (diameter == 0 or not fit_within(things, diameter - 1))
}

// Things fit within a bore just when their diameter is at most that.
pub proof fn fit_by_diameter(things: [Int], diameter: Int, bore: Diameter) {
  require is_diameter_of(diameter, things)
  claim fit_within(things, bore) == (diameter <= bore)
}

// All that the diameter of a group of things depends on.
pub type Packing {
  pub readonly things: ProofOnly<List<Int>> = proof_only([]),
  thickest: Int = 0,
  second: Int = 0,
  squares: Int = 0,
}
  claim every thing in @things { 1 <= thing <= @thickest }
  claim if @things.is_empty() { @thickest == 0 } else { @things.has(@thickest) }
  claim if @things.size < 2 { @second == 0 } else { 1 <= @second <= @thickest }
  claim pairs_fit(@things, @thickest + @second)
  claim @things.size < 2 or not pairs_fit(@things, @thickest + @second - 1)
  claim @squares == squares_of(@things)

pub fn Packing.new() -> Packing {
  claim result.things.is_empty()

  Packing {}
}

pub fn Packing.plus(self, diameter: Int) -> Packing {
  require diameter >= 1
  claim result.things == @things + [diameter]

  Packing {
    things: proof_only(@things + [diameter]),
    thickest: max(@thickest, diameter),
    second: max(@second, min(@thickest, diameter)),
    squares: @squares + diameter * diameter,
  }
}

pub fn Packing.diameter(self) -> Int {
  claim is_diameter_of(result, @things)

  if @second == 0 { return @thickest }

  // 1.25 times the root of the squares is a quarter of the root of 25 times them.
  max(@thickest + @second, ((25 * @squares - 1).isqrt() + 1).ceil_div(4))
}
