// The designer's drawing of a piece, which knows nothing about stitches.
import ./gauge { Gauge, Length, meter, millimeter }
import ./machine { Slope }

// `x` is measured from the center line and `y` from the hem. A corner stays far enough from the
// center that it always rounds to at least one stitch.
pub data Corner { x: Length, y: Length } where x >= 5 * millimeter

// The right edge of a symmetrical piece, from the hem up. It never gets wider on the way.
pub type Outline { pub readonly corners: List<Corner> }
  claim only_narrows(@corners)

pub fn only_narrows(corners: [Corner]) -> Bool {
  if corners.size < 2 or corners[0].y != 0 { return false }
  for upper in 1..corners.size {
    (from, to) = (corners[upper - 1], corners[upper])
    if to.x > from.x or to.y < from.y { return false }
  }

  true
}

pub fn Outline.new(take corners: List<Corner>) -> Outline {
  require only_narrows(corners)
  claim result.corners == corners

  Outline { corners }
}

pub fn Outline.hem(self) -> Corner { @corners[0] }

pub fn Outline.top(self) -> Corner { @corners[@corners.size - 1] }

// Each corner is rounded to the grid of stitches, and the slopes are what lies between. So however
// many slopes there are, they end within half a stitch and half a row of the drawing.
pub fn Outline.slopes(self, gauge: Gauge) -> List<Slope> {
  claim result.size == @corners.size - 1
  claim every i, slope in result {
    slope.stitches == gauge.stitches_in(@corners[i].x) - gauge.stitches_in(@corners[i + 1].x)
      and slope.rows == gauge.rows_in(@corners[i + 1].y) - gauge.rows_in(@corners[i].y)
  }

  claim every done in 0..@corners.size {
    result[..done].sum(slope => slope.rows) == gauge.rows_in(@corners[done].y)
      and result[..done].sum(slope => slope.stitches)
        == gauge.stitches_in(@hem().x) - gauge.stitches_in(@corners[done].x)
  }

  var slopes = List<Slope>()
  for upper in 1..@corners.size {
    (from, to) = (@corners[upper - 1], @corners[upper])
    stitches = gauge.stitches_in(from.x) - gauge.stitches_in(to.x)
    slopes.push(Slope { stitches, rows: gauge.rows_in(to.y) - gauge.rows_in(from.y) })
  }

  slopes
}

// Each corner is `percent` of its distance from the center line and the hem, to the micron below.
pub spec fn Outline.is_resized_from(self, original: Outline, percent: Int) -> Bool {
  @corners.size == original.corners.size and every i, corner in original.corners {
    0 <= corner.x * percent - 100 * @corners[i].x < 100
      and 0 <= corner.y * percent - 100 * @corners[i].y < 100
  }
}

// There's room to halve or double it.
pub fn Outline.is_resizable(self) -> Bool {
  @corners.all(corner => 10 * millimeter <= corner.x <= meter and corner.y <= meter)
}

pub fn Outline.resized(self, percent: Int) -> Outline {
  require @is_resizable(), 50 <= percent <= 200
  claim result.is_resized_from(self, percent)
  claim never panics

  Outline(@corners.map(corner => Corner {
    x: corner.x * percent / 100,
    y: corner.y * percent / 100,
  }))
}
