// The seam that joins the sleeve's cap to the body's armhole, from the underarm to the shoulder.
// It's measured in millimeters, straight along each slope, since sewing hides the staircase.
import ./gauge { meter, millimeter }
import ./machine { Machine }
import ./order { Method, Order, marks_are_right }
import ./outline { Corner, Outline }
import ./piece { Piece, Section }
import ./sleeve { Sleeve }

// How many millimeters of difference the person who sews the seam can ease away.
pub const tolerance = 8

const body_half_width = 250 * millimeter

// How far each of the armhole's slopes goes in and up, in thousandths of the seam. Their lengths
// are 150, 130 and 720, which make the whole.
const armhole_slopes = [(120, 90), (50, 120), (0, 720)]

// One side of the seam, as the length of each of its stretches on paper and in the fabric.
pub data Side { drawn: List<F64>, knitted: List<F64> }

// To the nearest millimeter, so that the figures that are shown add up.
pub fn Side.length(self) -> Int { @knitted.sum().round().to_int_clamped() }

// How far along the fabric is the point that's this fraction of the way along the drawing.
pub fn Side.reach(self, fraction: F64) -> F64 {
  var remaining = fraction * @drawn.sum(), reached = 0.0
  for index, drawn in @drawn {
    reached += @knitted[index] * (remaining / drawn).clamp(0.0, 1.0)
    remaining -= drawn
  }

  reached
}

// From microns to millimeters. The root is written out, since the prover can't follow `hypot`.
fn distance(across: Int, up: Int) -> F64 {
  require 0 <= across <= 100 * meter, 0 <= up <= 100 * meter
  claim is_at_most(result, across + up + 1)

  (x, y) = (F64(across), F64(up))
  (x * x + y * y).sqrt() / F64(millimeter)
}

// These two leave out the first slope, which is below the underarm.
fn drawn_lengths(outline: Outline) -> List<F64> {
  List.filled_by(outline.corners.size - 2, i => {
    (from, to) = (outline.corners[i + 1], outline.corners[i + 2])
    distance(from.x - to.x, to.y - from.y)
  })
}

fn knitted_lengths(piece: Piece) -> List<F64> {
  require piece.sections.size >= 1
  claim never panics

  piece.sections[1..].map(section => {
    slope = section.shaping.slope
    distance(slope.stitches * piece.gauge.width, slope.rows * piece.gauge.height)
  })
}

// The cap goes on along its flat top, as far as the center line.
fn drawn_cap(outline: Outline) -> List<F64> {
  drawn_lengths(outline) + [distance(outline.top().x, 0)]
}

pub fn knitted_cap(piece: Piece) -> List<F64> {
  require piece.sections.size >= 1

  knitted_lengths(piece) + [distance(piece.cast_off / 2 * piece.gauge.width, 0)]
}

// A cap is no longer than the way round the board's edge, so its armhole fits on the body.
fn cap_length(sleeve: Sleeve) -> F64 {
  claim 0.0 <= result <= 600.0
  claim never panics

  lengths = drawn_cap(sleeve.outline)

  // Each stretch is no longer than going up and then in, and those detours are easy to add up.
  spec corners = sleeve.outline.corners
  spec detours = range_list(1, 6).map(i => detour(corners[i], corners[i + 1])) + [corners[6].x + 1]
  prove detours.size == 6 and lengths.size == 6
  prove detours.sum() == detours[0] + detours[1] + detours[2] + detours[3] + detours[4] + detours[5]
  prove detours.sum() <= 590 * millimeter
  proof limits_add_up(lengths, detours)
  proof limit_in_millimeters(lengths.sum(), detours.sum() + 6)
  lengths.sum()
}

fn in_microns(length: F64) -> Int {
  require 0.0 <= length <= 600.0
  claim 0 <= result <= 601 * millimeter

  (length * F64(millimeter)).round().to_int_clamped()
}

// The designer draws the armhole to be just as long as the cap, whatever the reader has done to it.
fn body_for(sleeve: Sleeve) -> Outline {
  claim result.is_resizable() and result.corners.size == 5
  claim never panics

  seam = in_microns(cap_length(sleeve))
  var corner = Corner { x: body_half_width, y: sleeve.outline.corners[1].y }
  var corners: List<Corner> = [Corner { x: body_half_width, y: 0 }, corner]
  for (inward, up) in armhole_slopes {
    corner = Corner { x: corner.x - seam * inward / 1000, y: corner.y + seam * up / 1000 }
    corners.push(corner)
  }

  Outline(corners)
}

// A piece, with the drawing that it should match and its side of the seam.
pub data Part { drawing: Outline, piece: Piece, side: Side }

pub data Fitting { sleeve: Part, body: Part }

// The part is knitted on this machine in the order's yarn, and its drawing is `outline` in the
// order's size. If it started from that drawing, it follows it.
spec fn Part.is_made_to(
  self,
  outline: Outline,
  machine: Machine,
  order: Order,
  method: Method,
) -> Bool {
  @piece.machine == machine
    and @piece.gauge == order.gauge()
    and @drawing.is_resized_from(outline, order.size.percent)
    and marks_are_right(@piece, outline, order, method)
    and not @piece.is_altered()
    and @piece.cuff == 0
    and @piece.has_room_to_grow()
    and @piece.sections.size == outline.corners.size - 1
    and if method == :start_from_drawing { @piece.follows(@drawing) }
}

pub fn Fitting.new(sleeve: Sleeve, machine: Machine, order: Order, method: Method) -> Fitting {
  claim never panics
  claim terminates
  claim result.sleeve.is_made_to(sleeve.outline, machine, order, method)
  claim result.body.is_made_to(body_for(sleeve), machine, order, method)
  claim identical(result.sleeve.side.knitted, knitted_cap(result.sleeve.piece))

  Fitting {
    sleeve: sleeve_part(sleeve.outline, machine, order, method),
    body: body_part(body_for(sleeve), machine, order, method),
  }
}

fn sleeve_part(outline: Outline, machine: Machine, order: Order, method: Method) -> Part {
  drawing = outline.resized(order.size.percent)
  piece = order.knit(outline, machine, method)
  Part { drawing, piece, side: Side { drawn: drawn_cap(drawing), knitted: knitted_cap(piece) } }
}

fn body_part(outline: Outline, machine: Machine, order: Order, method: Method) -> Part {
  drawing = outline.resized(order.size.percent)
  piece = order.knit(outline, machine, method)
  Part {
    drawing,
    piece,
    side: Side { drawn: drawn_lengths(drawing), knitted: knitted_lengths(piece) },
  }
}

// The first slope of each piece is below the underarm, and no part of the seam.
pub fn Fitting.seam_sections(self) -> List<Section> {
  @sleeve.piece.sections[1..] + @body.piece.sections[1..]
}

// How much longer the cap is than the armhole.
pub fn Fitting.gap(self) -> Int { @sleeve.side.length() - @body.side.length() }

pub fn Fitting.fits(self) -> Bool { @gap().abs() <= tolerance }

// The rest is only for the proof that a cap's length is bounded. Limits are in microns, and each
// root or sum is allowed one more for its rounding.
spec fn detour(from: Corner, to: Corner) -> Int { (from.x - to.x) + (to.y - from.y) + 1 }

spec fn is_at_most(length: F64, microns: Int) -> Bool {
  opaque

  0 <= microns <= 1000 * meter and 0.0 <= length <= F64(microns) / F64(millimeter)
}

proof fn limits_add_up(lengths: [F64], limits: [Int]) {
  require lengths.size == limits.size, limits.sum() + limits.size <= meter
  require every i in 0..lengths.size { is_at_most(lengths[i], limits[i]) }
  claim is_at_most(lengths.sum(), limits.sum() + limits.size)

  if lengths.size > 0 {
    last = lengths.size - 1
    limits_add_up(lengths[..last], limits[..last])
    two_limits_add_up(
      lengths[..last].sum(),
      limits[..last].sum() + last,
      lengths[last],
      limits[last],
    )
  }
}

proof fn two_limits_add_up(a: F64, a_limit: Int, b: F64, b_limit: Int) {
  require is_at_most(a, a_limit), is_at_most(b, b_limit), a_limit + b_limit <= meter
  claim is_at_most(a + b, a_limit + b_limit + 1)
}

proof fn limit_in_millimeters(length: F64, limit: Int) {
  require is_at_most(length, limit), limit <= 599 * millimeter
  claim 0.0 <= length <= 600.0
}
