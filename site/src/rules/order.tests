import ./fixtures { sample_stitch, usual_machine }
import ./sleeve { Sleeve, Style }

// The stitches that are cast on and cast off, and the rows.
fn totals(order: Order, method: Method) -> (Int, Int, Int) {
  piece = order.knit(Sleeve(:classic).outline, usual_machine, method)
  (piece.cast_on, piece.cast_off, piece.rows)
}

test "washing takes twice as much off a stitch's height as off its width" {
  expect sample_order.gauge() == Gauge { width: 5000, height: 3600 }
  expect Order { stitch_width: 40, shrinkage: 10, size: :xl }.gauge()
    == Gauge { width: 3800, height: 2592 }
}

test "for the sample itself, both methods knit the same steps" (style: Style, machine: Machine) {
  outline = Sleeve(style).outline
  scaled = sample_order.knit(outline, machine, :scale_program)
  drawn = sample_order.knit(outline, machine, :start_from_drawing)
  expect scaled.sections.map(section => section.shaping)
    == drawn.sections.map(section => section.shaping)
}

test "scaling by 6% leaves every step as it was, while the drawing gains four rows" {
  large = Order { ..sample_order, size: :l }

  // The longest interval, 5 rows, only becomes 5.3, and the cast-off of 6 a side becomes 6.36.
  expect totals(large, :scale_program) == (82, 12, 74)

  // The hem is 219.4 mm a side, the top is 32.9, and the height is 282.0.
  expect totals(large, :start_from_drawing) == (88, 14, 78)
}

test "scaled steps that all round up make a sleeve that's too wide, and never use up its stitches" {
  chunky = Order { stitch_width: 80, shrinkage: 0, size: :xs }

  // At 0.55, the 23 steps of 1 or 2 stitches each become 1, the two of 3 become 2, and the top's 6
  // become 3. The drawing has only 182.2 mm a side.
  expect totals(chunky, :scale_program).0 == 2 * (23 + 4 + 3)
  expect totals(chunky, :start_from_drawing).0 == 2 * 23
}

// The count of new stitches that's nearest in length to `count` of the sample's, in another size.
fn nearest_count(count: Int, sample_pitch: Int, percent: Int, pitch: Int) -> Int {
  var found = 0
  while (100 * found + 50) * pitch <= count * sample_pitch * percent { found += 1 }
  found
}

test "scaling rounds each step and the cast-off, stitches by width and rows by height" (
  style: Style,
  machine: Machine,
  ordered: Order,
) {
  outline = Sleeve(style).outline
  sample = Piece.from_drawing(outline, machine, sample_stitch)
  scaled = ordered.knit(outline, machine, :scale_program)
  (percent, stitch) = (ordered.size.percent, ordered.gauge())

  var half = nearest_count(sample.cast_off / 2, 5000, percent, stitch.width)
  for index, section in sample.sections {
    var expected = Slope { stitches: 0, rows: 0 }
    for step in section.shaping.steps {
      expected.stitches += nearest_count(step.stitches, 5000, percent, stitch.width)
      expected.rows += nearest_count(step.rows, 3600, percent, stitch.height)
    }

    // The sample's own order asks for the sample's slopes, and replaces them in the same way.
    asked = scaled.sections[index]
    expect expected == if ordered == sample_order { asked.unaltered } else { asked.wanted }
    half += expected.stitches
  }

  expect scaled.cast_on == 2 * half
}
