// The sleeve that the reader drags. It's a short one that's knitted from the hem up, so it only
// narrows. Its first slope is the side, and the rest are the cap, which is sewn into the armhole.
import ./gauge { Gauge, millimeter }
import ./machine { Machine, Rows, Stitches }
import ./outline { Corner, Outline }

pub const slope_count = 6

// The drawing board. Corners keep a little apart, so that each can be picked up.
pub const narrowest = 10 * millimeter
pub const widest = 240 * millimeter
pub const tallest = 320 * millimeter
pub const least_rise = 8 * millimeter

pub type CornerIndex = Int where 0 <= it <= slope_count
pub type SlopeIndex = Int where 0 <= it < slope_count

pub type Sleeve { pub readonly outline: Outline }
  claim is_on_board(@outline.corners)

fn is_on_board(corners: [Corner]) -> Bool {
  if corners.size != slope_count + 1 { return false }
  for upper in 1..corners.size {
    if corners[upper].y - corners[upper - 1].y < least_rise { return false }
  }

  corners.all(corner => narrowest <= corner.x <= widest and corner.y <= tallest)
}

pub table Style | label: Str {
  classic       | "Classic"
  tailored      | "Tailored"
  flutter       | "Flutter"
  square        | "Square top"
}

// These are in millimeters. The square top is too flat for the usual machine, on purpose.
fn corners_of(style: Style) -> List<(Int, Int)> {
  match style {
    :classic => [(207, 0), (171, 112), (138, 136), (112, 176), (89, 222), (62, 251), (31, 266)]
    :tailored => [(172, 0), (156, 133), (126, 155), (106, 198), (87, 259), (57, 295), (26, 313)]
    :flutter => [(238, 0), (161, 83), (131, 108), (108, 144), (86, 183), (61, 209), (29, 224)]
    :square => [(192, 0), (174, 112), (143, 137), (131, 173), (122, 224), (101, 249), (41, 259)]
  }
}

pub fn Sleeve.new(style: Style) -> Sleeve {
  corners = corners_of(style).map(((x, y)) => Corner { x: x * millimeter, y: y * millimeter })
  Sleeve { outline: Outline(corners) }
}

// Moves a corner as near to (x, y) as the board allows. It pushes along the corners that are in
// its way, and the hem's corner only moves sideways.
pub fn Sleeve.move_corner(edit self, index: CornerIndex, x: Int, y: Int) {
  claim never panics
  claim @outline.corners[index].x == x.clamp(narrowest, widest)
  claim if index > 0 and index * least_rise <= y <= tallest - (slope_count - index) * least_rise {
    @outline.corners[index].y == y
  }

  highest = if index == 0 { 0 } else { tallest - (slope_count - index) * least_rise }
  moved = Corner { x: x.clamp(narrowest, widest), y: y.clamp(index * least_rise, highest) }
  corners = List.filled_by(slope_count + 1, i => pushed(@outline.corners[i], moved, i - index))
  @outline = Outline(corners)
}

// Where a corner ends up when the one that's `places` below it is at `moved`.
fn pushed(corner: Corner, moved: Corner, places: Int) -> Corner {
  limit = moved.y + places * least_rise
  if places < 0 {
    return Corner { x: max(corner.x, moved.x), y: min(corner.y, limit) }
  }

  if places > 0 {
    return Corner { x: min(corner.x, moved.x), y: max(corner.y, limit) }
  }

  moved
}

// Redraws one slope as the nearest that can be knitted. The corners above it move by the same whole
// stitches and rows, so their slopes don't change. It's none if the top would leave the board.
pub fn Sleeve.with_nearest(self, index: SlopeIndex, machine: Machine, gauge: Gauge) -> Sleeve? {
  claim never panics

  spec before = @outline.slopes(gauge)
  spec replacement = machine.nearest(before[index], gauge)
  spec added_rows = replacement.rows - before[index].rows
  claim (result is none) == (@outline.top().y + added_rows * gauge.height > tallest)
  claim if result is some(redrawn) {
    every i, slope in redrawn.outline.slopes(gauge) {
      slope == if i == index { replacement } else { before[i] }
    }
  }

  // Slopes alone would let the whole sleeve slide sideways.
  claim if result is some(redrawn) {
    every i in 0..=index { redrawn.outline.corners[i] == @outline.corners[i] }
  }

  wanted = @outline.slopes(gauge)[index]
  nearest = machine.nearest(wanted, gauge)
  (spared, added) = (wanted.stitches - nearest.stitches, nearest.rows - wanted.rows)
  if @outline.top().y + added * gauge.height > tallest { return none }

  foot = @outline.corners[index]
  prove every corner in @outline.corners { corner.y <= @outline.top().y }
  corners = List.filled_by(slope_count + 1, i => {
    corner = @outline.corners[i]
    if i <= index { corner } else { shifted(corner, foot, spared, added, gauge) }
  })

  // Stopping at `foot` never costs a whole stitch, so the rounded corners all move alike.
  prove every i in index + 1..=slope_count {
    gauge.stitches_in(@outline.corners[i].x) + spared <= gauge.stitches_in(foot.x)
  }

  prove every i in 0..=slope_count {
    gauge.stitches_in(corners[i].x)
      == gauge.stitches_in(@outline.corners[i].x) + if i <= index { 0 } else { spared }
  }

  prove every i in 0..=slope_count {
    gauge.rows_in(corners[i].y)
      == gauge.rows_in(@outline.corners[i].y) + if i <= index { 0 } else { added }
  }

  // It's still on the board, since the corners above the slope all move together.
  prove every i in 0..=slope_count {
    narrowest <= corners[i].x <= widest and corners[i].y <= tallest
  }

  prove every i in 1..=slope_count {
    corners[i].x <= corners[i - 1].x and corners[i].y - corners[i - 1].y >= least_rise
  }

  Sleeve { outline: Outline(corners) }
}

// Moves a corner out and up by whole stitches and rows. A slope that becomes upright mustn't lean
// outward by the fraction that was rounded away, so the corner goes no further out than `foot`.
fn shifted(corner: Corner, foot: Corner, stitches: Stitches, rows: Rows, gauge: Gauge) -> Corner {
  require corner.y + rows * gauge.height <= tallest
  claim gauge.stitches_in(result.x)
    == min(gauge.stitches_in(corner.x) + stitches, gauge.stitches_in(foot.x))
  claim gauge.rows_in(result.y) == gauge.rows_in(corner.y) + rows
  claim min(corner.x, foot.x) <= result.x <= foot.x and result.y == corner.y + rows * gauge.height

  Corner { x: min(corner.x + stitches * gauge.width, foot.x), y: corner.y + rows * gauge.height }
}
