// Names and phrases that several chapters use.
import ./rules/machine { Slope }

// The sleeve's slopes are lettered from the hem up.
pub fn slope_letter(index: Size) -> Str { "ABCDEF"[index..index + 1] }

pub fn stitches(count: Int) -> Text { count.with_noun("stitch", "stitches") }

pub fn rows(count: Int) -> Text { count.with_noun("row", "rows") }

pub fn describe(slope: Slope) -> Text { "{stitches(slope.stitches)} in {rows(slope.rows)}" }

pub fn millimeters(length: F64) -> Text { "{length.to_fixed(1)}\u{a0}mm" }
