// Works out how thick things are when they're bundled together.

type Millimeters = Decimal(2)

// Every size is in hundredths of a millimeter. This is one that a design may give.
pub type Diameter = Int where 1 <= it <= 100_000

// Reads a size such as 1.13, which has no unit.
pub fn read_size(word: Str) -> Diameter? {
  if not word.bytes.all(byte => byte.is_digit() or byte == '.') { return none }
  if word.cut('.').1 is some(decimals) and decimals.size > 2 { return none }
  Diameter.of((try Millimeters.read(word)).units)
}

pub fn size_text(hundredths: Int) -> Text { Millimeters.units(hundredths).text() }

// All that the diameter of a group of things depends on. Each thing is a wire or a whole twist.
pub data Packing { thickest: Int = 0, second: Int = 0, squares: Int = 0 }

pub fn Packing.plus(self, diameter: Int) -> Packing {
  Packing {
    thickest: max(@thickest, diameter),
    second: max(@second, min(@thickest, diameter)),
    squares: @squares + diameter * diameter,
  }
}

pub fn Packing.diameter(self) -> Int {
  if @second == 0 { return @thickest }

  // 1.25 times the root of the squares is a quarter of the root of 25 times them.
  max(@thickest + @second, ((25 * @squares - 1).isqrt() + 1).ceil_div(4))
}
