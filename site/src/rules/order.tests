import ./sleeve { Sleeve, Style }

const usual = Machine { most_stitches: 3, fewest_rows: 2 }

fn counts(order: Order, method: Method) -> (Int, Int, Int) {
  piece = order.knit(Sleeve(:classic).outline, usual, method)
  (piece.cast_on, piece.cast_off, piece.rows)
}

test "washing takes twice as much off a stitch's height as off its width" {
  expect sample_order.gauge() == Gauge { width: 5000, height: 3600 }
  expect Order { stitch_width: 40, shrinkage: 10, size: :xl }.gauge()
    == Gauge { width: 3800, height: 2592 }
}

test "for the sample itself, both methods knit the same steps" (style: Style, machine: Machine) {
  outline = Sleeve(style).outline
  scaled = sample_order.knit(outline, machine, :scale_program)
  drawn = sample_order.knit(outline, machine, :start_from_drawing)
  expect scaled.sections.map(section => section.shaping)
    == drawn.sections.map(section => section.shaping)
}

test "scaling by 6% leaves every step as it was, while the drawing gains four rows" {
  large = Order { ..sample_order, size: :l }

  // The cast-on is 41 × 1.06 = 43.46 a side, but 5 rows, the longest interval, only become 5.3.
  expect counts(large, :scale_program) == (86, 16, 74)

  // The hem is 219.4 mm a side, the top is 32.9, and the height is 282.0.
  expect counts(large, :start_from_drawing) == (88, 14, 78)
}

test "scaled steps that would use up the stitches stop at the last two" {
  chunky = Order { stitch_width: 80, shrinkage: 0, size: :xs }
  expect counts(chunky, :scale_program).1 == 2
}
