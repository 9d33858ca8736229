// Names and phrases that several chapters use.
import ./rules/fitting { Fitting }
import ./rules/machine { Slope }
import ./rules/measurement { is_off_drawing }
import ./rules/order { Method, Order }
import ./rules/piece { Cuff, Piece }

// The sleeve's slopes are lettered from the hem up.
pub fn slope_letter(index: Size) -> Str { "ABCDEF"[index..index + 1] }

pub fn stitches(count: Int) -> Text { count.with_noun("stitch", "stitches") }

pub fn rows(count: Int) -> Text { count.with_noun("row", "rows") }

pub fn describe(slope: Slope) -> Text { "{stitches(slope.stitches)} in {rows(slope.rows)}" }

pub fn decimal(hundredths: Int) -> Text { "{hundredths / 100}.{(hundredths % 100).zero_pad(2)}" }

pub fn millimeters(length: F64) -> Text { "{length.to_fixed(1)}\u{a0}mm" }

pub fn stitch_width(ordered: Order) -> Text {
  "{(F64(ordered.stitch_width) / 10.0).to_fixed(1)} mm"
}

pub fn summary(ordered: Order) -> Text {
  "Size {ordered.size.label}, in {stitch_width(ordered)} stitches that shrink by {ordered.shrinkage}%."
}

pub fn origin(method: Method, piece: Piece) -> Text {
  written = match method {
    :scale_program => "Scaled from the sample's program."
    :start_from_drawing => "Worked out from the drawing."
  }

  written + if piece.is_altered() { " Then altered." } else { "" }
}

// The rest go in the download too, so their spaces are ordinary ones.
pub fn verdict(fitting: Fitting) -> Text {
  gap = fitting.gap()
  if gap == 0 { return "It fits exactly." }
  if fitting.fits() {
    return "It fits. A difference of {gap.abs()} mm can be eased away."
  }

  if gap > 0 {
    return "It doesn't fit. The cap is {gap} mm too long, and will pucker."
  }

  "It doesn't fit. The cap is {-gap} mm too short, and will pull."
}

pub fn off_drawing(fitting: Fitting) -> Text? {
  if not fitting.fits() or not is_off_drawing(fitting.sleeve) { return none }
  "The seam fits, but the sleeve is off its drawing."
}

pub fn short_cuff(piece: Piece, chosen: Cuff) -> Text? {
  if piece.cuff >= chosen { return none }
  outcome = if piece.cuff == 0 { "there's no cuff" } else { "the cuff has {rows(piece.cuff)}" }
  "Slope A can't spare {rows(chosen)} and still be knitted on this machine, so {outcome}."
}
