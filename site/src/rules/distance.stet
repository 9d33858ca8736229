// The length of a straight line, and the lemmas that bound a sum of such lengths. The bound is how
// body.stet proves that any armhole fits on the body.
import ./gauge { meter, millimeter }

// From microns to millimeters. The root is written out, since the prover can't follow `hypot`.
pub fn distance(across: Int, up: Int) -> F64 {
  require 0 <= across <= 100 * meter, 0 <= up <= 100 * meter
  claim is_at_most(result, across + up + 1)

  (x, y) = (F64(across), F64(up))
  (x * x + y * y).sqrt() / F64(millimeter)
}

// Lengths are floats, so each is given a whole limit in microns. Each root or sum is allowed one
// more for its rounding.
pub spec fn is_at_most(length: F64, microns: Int) -> Bool {
  opaque

  0 <= microns <= 1000 * meter and 0.0 <= length <= F64(microns) / F64(millimeter)
}

pub proof fn limits_add_up(lengths: [F64], limits: [Int]) {
  require lengths.size == limits.size, limits.sum() + limits.size <= meter
  require every i in 0..lengths.size { is_at_most(lengths[i], limits[i]) }
  claim is_at_most(lengths.sum(), limits.sum() + limits.size)

  if lengths.size > 0 {
    last = lengths.size - 1
    limits_add_up(lengths[..last], limits[..last])
    two_limits_add_up(
      lengths[..last].sum(),
      limits[..last].sum() + last,
      lengths[last],
      limits[last],
    )
  }
}

proof fn two_limits_add_up(a: F64, a_limit: Int, b: F64, b_limit: Int) {
  require is_at_most(a, a_limit), is_at_most(b, b_limit), a_limit + b_limit <= meter
  claim is_at_most(a + b, a_limit + b_limit + 1)
}

pub proof fn limit_in_millimeters(length: F64, limit: Int) {
  require is_at_most(length, limit), limit <= 599 * millimeter
  claim 0.0 <= length <= 600.0
}
