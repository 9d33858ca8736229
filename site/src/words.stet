// Names and phrases that several chapters use.
import ./rules/machine { Slope }
import ./rules/order { Order }

// The sleeve's slopes are lettered from the hem up.
pub fn slope_letter(index: Size) -> Str { "ABCDEF"[index..index + 1] }

pub fn stitches(count: Int) -> Text { count.with_noun("stitch", "stitches") }

pub fn rows(count: Int) -> Text { count.with_noun("row", "rows") }

pub fn describe(slope: Slope) -> Text { "{stitches(slope.stitches)} in {rows(slope.rows)}" }

pub fn decimal(hundredths: Int) -> Text { "{hundredths / 100}.{(hundredths % 100).zero_pad(2)}" }

pub fn millimeters(length: F64) -> Text { "{length.to_fixed(1)}\u{a0}mm" }

pub fn stitch_width(ordered: Order) -> Text {
  "{(F64(ordered.stitch_width) / 10.0).to_fixed(1)} mm"
}

pub fn summary(ordered: Order) -> Text {
  "Size {ordered.size.label}, in {stitch_width(ordered)} stitches that shrink by {ordered.shrinkage}%."
}
