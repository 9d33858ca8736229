const usual = Machine { most_stitches: 3, fewest_rows: 2 }
const sample = Gauge { width: 5000, height: 3600 }

test "a row that's left over gives no room for another step" {
  expect usual.can_knit(Slope { stitches: 6, rows: 4 })
  expect not usual.can_knit(Slope { stitches: 7, rows: 5 })
  expect usual.can_knit(Slope { stitches: 0, rows: 0 })
}

test "the nearest slope adds rows, gives up stitches or does both, whichever is closest" {
  expect usual.nearest(Slope { stitches: 9, rows: 5 }, sample) == Slope { stitches: 9, rows: 6 }
  expect usual.nearest(Slope { stitches: 7, rows: 4 }, sample) == Slope { stitches: 6, rows: 4 }
  expect usual.nearest(Slope { stitches: 20, rows: 2 }, sample) == Slope { stitches: 18, rows: 12 }
}

test "no knittable slope is nearer than the nearest" (
  machine: Machine,
  gauge: Gauge,
  a: u8,
  b: u8,
) {
  wanted = Slope { stitches: a % 25, rows: b % 25 }
  found = machine.nearest(wanted, gauge)
  for stitches in 0..30 {
    for rows in 0..110 {
      other = Slope { stitches, rows }
      is_nearer = distance_squared(other, wanted, gauge) < distance_squared(found, wanted, gauge)
      expect not (is_nearer and machine.can_knit(other))
    }
  }
}
