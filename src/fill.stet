// What a router has put in a channel with a bore. Unlike a Packing, it can be taken out again.
import ./sizes { Diameter }

pub type Fill {
  bore: Diameter,
  // What was there before the router began, and stays.
  fixed: List<Int>,
  // In ascending order, with the fixed ones among them.
  diameters: List<Int> = [],
  squares: Int = 0,
}

pub fn Fill.new(bore: Diameter, fixed: [Int]) -> Fill {
  Fill { bore, fixed, diameters: fixed.sorted(), squares: fixed.sum(each => each * each) }
}

// Puts in `count` things of this diameter, or takes them out if it's negative.
pub fn Fill.add(edit self, diameter: Int, count: Int) {
  at = @diameters.partition_point(each => each < diameter)
  for _ in 0..count { @diameters.insert(at, diameter) }
  if count < 0 { @diameters.remove_range(at, at - count) }
  @squares += count * diameter * diameter
}

// The most that the squared diameters of several things may add up to. Together they're at least
// 1.25 times as thick as the root of that sum, so it's at most the bore squared over 1.25 squared,
// which is 16/25 of it. The sum is a whole number, so rounding down loses nothing.
fn Fill.most_squares(self) -> Int { 16 * @bore * @bore / 25 }

pub fn Fill.is_overfull(self) -> Bool {
  match @diameters {
    [] => false
    [only] => only > @bore
    [.., second, thickest] => second + thickest > @bore or @squares > @most_squares()
  }
}

// How many more things of this diameter would fit.
pub fn Fill.room_for(self, diameter: Int) -> Int {
  if @is_overfull() or (@diameters.last() else 0) + diameter > @bore { return 0 }
  by_squares = max(@most_squares() - @squares, 0) / (diameter * diameter)
  if 2 * diameter <= @bore { return by_squares }
  if @diameters.is_empty() { 1 } else { min(by_squares, 1) }
}

// If the channel had only its fixed things, the most that the squared diameters of any of these
// that fit in with them could add up to. It may be too high, but not if they're all alike.
pub fn Fill.most_area(self, diameters: [Int]) -> Int {
  bare = Fill.new(@bore, @fixed)
  fitting = diameters.filter(diameter => bare.room_for(diameter) > 0).sorted()
  thinnest = fitting.first() else return 0
  largest = fitting[fitting.size - 1].pow(2)
  min(max(@most_squares() - bare.squares, largest), bare.room_for(thinnest) * largest)
}
