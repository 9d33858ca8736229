import ./fixtures { Drag, dragged, sample_stitch, usual_machine }

fn millimeters(sleeve: Sleeve) -> List<(Int, Int)> {
  sleeve.outline.corners.map(corner => (corner.x / 1000, corner.y / 1000))
}

test "a corner that's moved a little leaves the others alone" {
  var sleeve = Sleeve(:classic)
  sleeve.move_corner(3, 120_000, 180_000)
  expect millimeters(sleeve)
    == [(207, 0), (171, 112), (138, 136), (120, 180), (89, 222), (62, 251), (31, 266)]
}

test "a corner pushes the ones in its way" {
  var sleeve = Sleeve(:classic)
  sleeve.move_corner(3, 180_000, 250_000)
  expect millimeters(sleeve)
    == [(207, 0), (180, 112), (180, 136), (180, 250), (89, 258), (62, 266), (31, 274)]
  sleeve.move_corner(2, 70_000, -5)
  expect millimeters(sleeve)
    == [(207, 0), (180, 8), (70, 16), (70, 250), (70, 258), (62, 266), (31, 274)]
}

test "the hem only moves sideways, and stays on the board" {
  var sleeve = Sleeve(:classic)
  sleeve.move_corner(0, 900_000, 50_000)
  expect millimeters(sleeve)[..2] == [(240, 0), (171, 112)]
}

test "only the square top is too flat for the usual machine" (style: Style) {
  expect Sleeve(style).outline.slopes(sample_stitch).all(slope => usual_machine.can_knit(slope))
    == (style != :square)
}

test "redrawing a slope makes it the nearest, and leaves the others as they were" (
  style: Style,
  drags: [Drag],
  machine: Machine,
) {
  sleeve = dragged(style, drags)
  for index in 0..slope_count {
    var expected = sleeve.outline.slopes(sample_stitch)
    expected[index] = machine.nearest(expected[index], sample_stitch)
    if sleeve.with_nearest(index, machine, sample_stitch) is some(redrawn) {
      expect redrawn.outline.slopes(sample_stitch) == expected
    } else {
      expect expected.sum(slope => Int(slope.rows)) >= sample_stitch.rows_in(tallest)
    }
  }
}
