// The sleeve and the body that an order makes, and whether their seam fits.
import ./body { body_for }
import ./machine { Machine }
import ./order { Method, Order, marks_are_right }
import ./outline { Outline }
import ./piece { Piece, Section }
import ./seam { Side, armhole_side, cap_side, knitted_cap }
import ./sleeve { Sleeve }

// How many millimeters of difference the person who sews the seam can ease away.
pub const tolerance = 8

// A piece, with the drawing that it should match and its side of the seam.
pub data Part { drawing: Outline, piece: Piece, side: Side }

pub data Fitting { sleeve: Part, body: Part }

// The part is knitted on this machine in the order's yarn, and its drawing is `outline` in the
// order's size. If it started from that drawing, it follows it.
spec fn Part.is_made_to(
  self,
  outline: Outline,
  machine: Machine,
  order: Order,
  method: Method,
) -> Bool {
  @piece.machine == machine
    and @piece.gauge == order.gauge()
    and @drawing.is_resized_from(outline, order.size.percent)
    and marks_are_right(@piece, outline, order, method)
    and not @piece.is_altered()
    and @piece.cuff == 0
    and @piece.has_room_to_grow()
    and @piece.sections.size == outline.corners.size - 1
    and if method == :start_from_drawing { @piece.follows(@drawing) }
}

pub fn Fitting.new(sleeve: Sleeve, machine: Machine, order: Order, method: Method) -> Fitting {
  claim never panics
  claim terminates
  claim result.sleeve.is_made_to(sleeve.outline, machine, order, method)
  claim result.body.is_made_to(body_for(sleeve), machine, order, method)
  claim identical(result.sleeve.side.knitted, knitted_cap(result.sleeve.piece))

  Fitting {
    sleeve: part_for(sleeve.outline, machine, order, method, cap_side),
    body: part_for(body_for(sleeve), machine, order, method, armhole_side),
  }
}

fn part_for(
  outline: Outline,
  machine: Machine,
  order: Order,
  method: Method,
  side_of: fn(Outline, Piece) -> Side,
) -> Part {
  drawing = outline.resized(order.size.percent)
  piece = order.knit(outline, machine, method)
  Part { drawing, piece, side: side_of(drawing, piece) }
}

// The first slope of each piece is below the underarm, and no part of the seam.
pub fn Fitting.seam_sections(self) -> List<Section> {
  @sleeve.piece.sections[1..] + @body.piece.sections[1..]
}

// How much longer the cap is than the armhole.
pub fn Fitting.gap(self) -> Int { @sleeve.side.length() - @body.side.length() }

pub fn Fitting.fits(self) -> Bool { @gap().abs() <= tolerance }
