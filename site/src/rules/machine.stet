// What a knitting machine can do at the edge of the fabric.
import ./gauge { Gauge }

pub const max_setting = 4

pub type Setting = Int where 1 <= it <= max_setting

// Each is more than a two-meter piece of the finest knitting has.
pub const max_stitches = 2500
pub const max_rows = 10_000

pub type Stitches = Int where 0 <= it <= max_stitches
pub type Rows = Int where 0 <= it <= max_rows

// A step takes at most `most_stitches` off each edge, and comes at least `fewest_rows` after the
// step before it.
pub data Machine { most_stitches: Setting, fewest_rows: Setting }

// Knit `rows` rows, and then take `stitches` off each edge. With no stitches, it's plain knitting.
pub data Step { rows: Rows, stitches: Stitches }

// A straight stretch of an edge, which goes in by `stitches` while it goes up by `rows`.
pub data Slope { stitches: Stitches, rows: Rows }

pub fn Machine.allows(self, step: Step) -> Bool {
  step.stitches <= @most_stitches and (step.stitches == 0 or step.rows >= @fewest_rows)
}

// The most stitches that an edge can lose in this many rows.
pub fn Machine.reach(self, rows: Rows) -> Int { @most_stitches * (rows / @fewest_rows) }

pub fn Machine.can_knit(self, slope: Slope) -> Bool { slope.stitches <= @reach(slope.rows) }

// The fewest rows in which an edge can lose this many stitches.
pub fn Machine.rows_needed(self, stitches: Stitches) -> Rows {
  claim every rows: Rows { (stitches <= @reach(rows)) == (rows >= result) }

  stitches.ceil_div(@most_stitches) * @fewest_rows
}

// A slope is never refused unfairly: whatever allowed steps add up to passes `can_knit`.
pub proof fn allowed_steps_can_be_knitted(machine: Machine, steps: [Step], slope: Slope) {
  require every step in steps { machine.allows(step) }
  require slope.stitches == steps.sum(step => step.stitches)
  require slope.rows == steps.sum(step => step.rows)
  claim machine.can_knit(slope)

  if steps.first() is some(step) {
    rest = Slope { stitches: slope.stitches - step.stitches, rows: slope.rows - step.rows }
    allowed_steps_can_be_knitted(machine, steps[1..], rest)
  }
}

// The square of the distance between the ends of two slopes that start at the same point.
fn distance_squared(a: Slope, b: Slope, gauge: Gauge) -> Int {
  // `nearest` and its claim both rely on this, so it's held to where the ends are, in microns.
  spec wide = a.stitches * gauge.width - b.stitches * gauge.width
  spec tall = a.rows * gauge.height - b.rows * gauge.height
  claim result == wide * wide + tall * tall

  across = (a.stitches - b.stitches) * gauge.width
  up = (a.rows - b.rows) * gauge.height
  across * across + up * up
}

// The knittable slope that ends closest to where `wanted` does, measured on the fabric. It gives up
// stitches, adds rows, or does some of each.
pub fn Machine.nearest(self, wanted: Slope, gauge: Gauge) -> Slope {
  claim @can_knit(result)
  claim if @can_knit(wanted) { result == wanted }
  claim result.stitches <= wanted.stitches and result.rows >= wanted.rows
  claim result.rows <= max(wanted.rows, wanted.stitches * max_setting)
  claim never panics
  claim every other: Slope {
    if @can_knit(other) {
      distance_squared(result, wanted, gauge) <= distance_squared(other, wanted, gauge)
    }
  }

  if @can_knit(wanted) { return wanted }
  var best = Slope { stitches: 0, rows: wanted.rows }
  for stitches in 0..=wanted.stitches {
    // `best` is as near as any knittable slope with fewer stitches than are being tried now.
    invariant every other: Slope {
      if @can_knit(other) and (other.stitches < stitches or stitches > wanted.stitches) {
        distance_squared(best, wanted, gauge) <= distance_squared(other, wanted, gauge)
      }
    }

    // For each number of stitches, only the slope with the fewest added rows can be the nearest.
    candidate = Slope { stitches, rows: max(wanted.rows, @rows_needed(stitches)) }
    prove every other: Slope {
      if @can_knit(other) and min(other.stitches, wanted.stitches) == stitches {
        distance_squared(candidate, wanted, gauge) <= distance_squared(other, wanted, gauge)
      }
    } by {
      if @can_knit(other) and min(other.stitches, wanted.stitches) == stitches {
        nearer_both_ways(candidate, other, wanted, gauge)
      }
    }

    if distance_squared(candidate, wanted, gauge) <= distance_squared(best, wanted, gauge) {
      best = candidate
    }
  }

  best
}

proof fn nearer_both_ways(near: Slope, far: Slope, wanted: Slope, gauge: Gauge) {
  require (near.stitches - wanted.stitches).abs() <= (far.stitches - wanted.stitches).abs()
  require (near.rows - wanted.rows).abs() <= (far.rows - wanted.rows).abs()
  claim distance_squared(near, wanted, gauge) <= distance_squared(far, wanted, gauge)

  square_grows(near.stitches - wanted.stitches, far.stitches - wanted.stitches, gauge.width)
  square_grows(near.rows - wanted.rows, far.rows - wanted.rows, gauge.height)
}

proof fn square_grows(small: Int, large: Int, unit: Int) {
  require small.abs() <= large.abs(), unit > 0
  claim (small * unit) * (small * unit) <= (large * unit) * (large * unit)
}
