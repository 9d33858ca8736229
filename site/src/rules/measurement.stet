// The finished sleeve's measurements, beside those of its drawing in the order's size.
import ./fitting { Part }
import ./gauge { millimeter, rounded }
import ./shaping { total_rows }

// How many millimeters a measurement may be off its drawing.
pub const leeway = 8

pub table Dimension | label: Str {
  hem_width         | "Hem width"
  sleeve_length     | "Sleeve length"
  cap_height        | "Cap height"
  top_width         | "Top width"
}

// Both are whole millimeters, and `knitted` is after washing.
pub data Measurement { knitted: Int, drawn: Int }

// This goes by the figures that are shown, so that the reader can check it.
pub fn Measurement.is_flagged(self) -> Bool {
  claim result == (@knitted > @drawn + 8 or @drawn > @knitted + 8)

  (@knitted - @drawn).abs() > leeway
}

// The nearest millimeter, with a half rounded up.
spec fn is_rounding_of(millimeters: Int, microns: Int) -> Bool {
  1000 * millimeters - 500 <= microns < 1000 * millimeters + 500
}

pub fn Dimension.measure(self, sleeve: Part) -> Measurement {
  require sleeve.piece.sections.size >= 1
  spec stitch = sleeve.piece.gauge
  spec rows = sleeve.piece.sections.map(section => total_rows(section.shaping.steps))
  spec corners = sleeve.drawing.corners
  spec last = corners.size - 1
  claim is_rounding_of(result.knitted, match self {
    :hem_width => sleeve.piece.cast_on * stitch.width
    :sleeve_length => (sleeve.piece.cuff + rows.sum()) * stitch.height
    :cap_height => (rows.sum() - rows[0]) * stitch.height
    :top_width => sleeve.piece.cast_off * stitch.width
  })

  claim is_rounding_of(result.drawn, match self {
    :hem_width => 2 * corners[0].x
    :sleeve_length => corners[last].y - corners[0].y
    :cap_height => corners[last].y - corners[1].y
    :top_width => 2 * corners[last].x
  })

  (piece, drawing) = (sleeve.piece, sleeve.drawing)
  (knitted, drawn): (Int, Int) = match self {
    :hem_width => (piece.cast_on * piece.gauge.width, 2 * drawing.hem().x)
    :sleeve_length => (piece.rows * piece.gauge.height, drawing.top().y)
    :cap_height => (
      (piece.rows - piece.start_of(1).row) * piece.gauge.height,
      drawing.top().y - drawing.corners[1].y,
    )
    :top_width => (piece.cast_off * piece.gauge.width, 2 * drawing.top().x)
  }

  Measurement { knitted: rounded(knitted, millimeter), drawn: rounded(drawn, millimeter) }
}

pub fn is_off_drawing(sleeve: Part) -> Bool {
  claim result == any dimension: Dimension { dimension.measure(sleeve).is_flagged() }

  Dimension.all.any(dimension => dimension.measure(sleeve).is_flagged())
}
