// The seam that joins the sleeve's cap to the body's armhole, from the underarm to the shoulder.
// It's measured in millimeters, straight along each slope, since sewing hides the staircase.
import ./distance { distance }
import ./outline { Outline }
import ./piece { Piece }

// One side of the seam, as the length of each of its stretches on paper and in the fabric.
pub data Side { drawn: List<F64>, knitted: List<F64> }

// To the nearest millimeter, so that the figures that are shown add up.
pub fn Side.length(self) -> Int { @knitted.sum().round().to_int_clamped() }

// How far along the fabric is the point that's this fraction of the way along the drawing.
pub fn Side.reach(self, fraction: F64) -> F64 {
  var remaining = fraction * @drawn.sum(), reached = 0.0
  for index, drawn in @drawn {
    reached += @knitted[index] * (remaining / drawn).clamp(0.0, 1.0)
    remaining -= drawn
  }

  reached
}

// These two leave out the first slope, which is below the underarm.
fn drawn_lengths(outline: Outline) -> List<F64> {
  List.filled_by(outline.corners.size - 2, i => {
    (from, to) = (outline.corners[i + 1], outline.corners[i + 2])
    distance(from.x - to.x, to.y - from.y)
  })
}

fn knitted_lengths(piece: Piece) -> List<F64> {
  require piece.sections.size >= 1
  claim never panics

  piece.sections[1..].map(section => {
    slope = section.shaping.slope
    distance(slope.stitches * piece.gauge.width, slope.rows * piece.gauge.height)
  })
}

// The cap goes on along its flat top, as far as the center line.
pub fn drawn_cap(outline: Outline) -> List<F64> {
  drawn_lengths(outline) + [distance(outline.top().x, 0)]
}

pub fn knitted_cap(piece: Piece) -> List<F64> {
  require piece.sections.size >= 1

  knitted_lengths(piece) + [distance(piece.cast_off / 2 * piece.gauge.width, 0)]
}

pub fn cap_side(drawing: Outline, sleeve: Piece) -> Side {
  Side { drawn: drawn_cap(drawing), knitted: knitted_cap(sleeve) }
}

pub fn armhole_side(drawing: Outline, body: Piece) -> Side {
  Side { drawn: drawn_lengths(drawing), knitted: knitted_lengths(body) }
}
