// The size of a stitch, and how a length becomes a whole number of stitches or rows. Lengths are
// whole microns, so that the only rounding is the rounding that the essay is about.

pub const millimeter = 1000
pub const meter = 1000 * millimeter

// No garment here is two meters across, and no machine here knits a loop outside 1 to 10 mm.
pub type Length = Int where 0 <= it <= 2000 * millimeter
pub type LoopSize = Int where millimeter <= it <= 10 * millimeter

// One stitch of finished fabric, which is always wider than it's tall.
pub data Gauge { width: LoopSize, height: LoopSize } where height < width

// The whole number that's nearest to `amount / unit`. A half rounds up.
pub fn rounded(amount: Int, unit: Int) -> Int {
  require amount >= 0, unit > 0
  claim -unit < 2 * (result * unit - amount) <= unit
  claim result >= 0

  (2 * amount + unit) / (2 * unit)
}

// `amount / unit` in hundredths, to show beside its rounding. A reader who rounds this figure gets
// the same whole number.
pub fn hundredths(amount: Int, unit: Int) -> Int {
  require amount >= 0, unit > 0
  claim (result * unit - 100 * amount).abs() < unit
  spec whole = (result + 50) / 100
  claim -unit < 2 * (whole * unit - amount) <= unit

  // What's just under a half, such as 2.498, stays under it.
  min(rounded(100 * amount, unit), 100 * rounded(amount, unit) + 49)
}

pub fn Gauge.stitches_in(self, length: Length) -> Int {
  claim 2 * (result * @width - length).abs() <= @width

  rounded(length, @width)
}

pub fn Gauge.rows_in(self, length: Length) -> Int {
  claim 2 * (result * @height - length).abs() <= @height

  rounded(length, @height)
}

test "a length becomes the nearest whole count, and a half rounds up" {
  gauge = Gauge { width: 5000, height: 3600 }
  expect [12_499, 12_500, 0].map(length => gauge.stitches_in(length)) == [2, 3, 0]
  expect (gauge.stitches_in(100_000), gauge.rows_in(100_000)) == (20, 28)
}
