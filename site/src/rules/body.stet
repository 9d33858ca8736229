// The drawing of the body that the sleeve is sewn into.
import ./distance { limit_in_millimeters, limits_add_up }
import ./gauge { millimeter }
import ./outline { Corner, Outline }
import ./seam { drawn_cap }
import ./sleeve { Sleeve }

const body_half_width = 250 * millimeter

// How far each of the armhole's slopes goes in and up, in thousandths of the seam. Their lengths
// are 150, 130 and 720, which make the whole.
const armhole_slopes = [(120, 90), (50, 120), (0, 720)]

// The designer draws the armhole to be just as long as the cap, whatever the reader has done to it.
pub fn body_for(sleeve: Sleeve) -> Outline {
  claim result.is_resizable() and result.corners.size == 5
  claim never panics

  seam = to_nearest_micron(cap_length(sleeve))
  var corner = Corner { x: body_half_width, y: sleeve.outline.corners[1].y }
  var corners: List<Corner> = [Corner { x: body_half_width, y: 0 }, corner]
  for (inward, up) in armhole_slopes {
    corner = Corner { x: corner.x - seam * inward / 1000, y: corner.y + seam * up / 1000 }
    corners.push(corner)
  }

  Outline(corners)
}

fn to_nearest_micron(millimeters: F64) -> Int {
  require 0.0 <= millimeters <= 600.0
  claim 0 <= result <= 601 * millimeter

  (millimeters * F64(millimeter)).round().to_int_clamped()
}

// A cap is no longer than the way round the board's edge, so its armhole fits on the body.
fn cap_length(sleeve: Sleeve) -> F64 {
  claim 0.0 <= result <= 600.0
  claim never panics

  lengths = drawn_cap(sleeve.outline)

  // Each stretch is no longer than going up and then in, and those detours are easy to add up.
  spec corners = sleeve.outline.corners
  spec detours = range_list(1, 6).map(i => detour(corners[i], corners[i + 1])) + [corners[6].x + 1]
  prove detours.size == 6 and lengths.size == 6
  prove detours.sum() == detours[0] + detours[1] + detours[2] + detours[3] + detours[4] + detours[5]

  // The board is 240 mm by 320, so they come to under 560, which leaves room for rounding.
  prove detours.sum() <= 590 * millimeter
  proof limits_add_up(lengths, detours)
  proof limit_in_millimeters(lengths.sum(), detours.sum() + 6)
  lengths.sum()
}

// In microns, with one more for the rounding of the root.
spec fn detour(from: Corner, to: Corner) -> Int { (from.x - to.x) + (to.y - from.y) + 1 }
