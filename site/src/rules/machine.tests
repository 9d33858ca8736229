import ./fixtures { sample_stitch, usual_machine }

test "a row that's left over gives no room for another step" {
  expect usual_machine.can_knit(Slope { stitches: 6, rows: 4 })
  expect not usual_machine.can_knit(Slope { stitches: 7, rows: 5 })
  expect usual_machine.can_knit(Slope { stitches: 0, rows: 0 })
}

test "the nearest slope adds rows, gives up stitches or does both, whichever is closest" {
  expect usual_machine.nearest(Slope { stitches: 9, rows: 5 }, sample_stitch)
    == Slope { stitches: 9, rows: 6 }
  expect usual_machine.nearest(Slope { stitches: 7, rows: 4 }, sample_stitch)
    == Slope { stitches: 6, rows: 4 }
  expect usual_machine.nearest(Slope { stitches: 20, rows: 2 }, sample_stitch)
    == Slope { stitches: 18, rows: 12 }
}

test "no knittable slope is nearer than the nearest" (
  machine: Machine,
  gauge: Gauge,
  a: u8,
  b: u8,
) {
  wanted = Slope { stitches: a % 25, rows: b % 25 }
  found = machine.nearest(wanted, gauge)
  for stitches in 0..30 {
    for rows in 0..110 {
      other = Slope { stitches, rows }
      is_nearer = distance_squared(other, wanted, gauge) < distance_squared(found, wanted, gauge)
      expect not (is_nearer and machine.can_knit(other))
    }
  }
}
