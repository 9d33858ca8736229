import ./fitting { Fitting }
import ./fixtures { Choices, Drag, dragged, usual_machine }
import ./machine { Machine }
import ./order { sample_order }
import ./sleeve { Sleeve }

test "the sample's seam is measured along its slopes, and across half of the cap's top" {
  fitting = Fitting(Sleeve(:classic), usual_machine, sample_order, :scale_program)

  // In stitches and rows, the cap is 6×7, 6×11, 4×13, 6×8, 6×4 and 6×0, which is 39.2 + 49.7 + 50.9
  // + 41.6 + 33.3 + 30 mm. The armhole is 6×6, 2×8 and 0×49, which is 37.0 + 30.5 + 176.4.
  expect (fitting.sleeve.side.length(), fitting.body.side.length()) == (245, 244)
  expect fitting.gap() == 1 and fitting.fits()
}

test "a slope that's replaced is measured as the nearest, and not as it was drawn" {
  tighter = Machine { most_stitches: 2, fewest_rows: 2 }

  // The cap's last slope grows from 6×4 to 6×6, which is from 33.3 mm to 37.0.
  expect Fitting(Sleeve(:classic), tighter, sample_order, :start_from_drawing).sleeve.side.length()
    == 248
}

test "a point on the drawing is found in the fabric stretch by stretch" {
  side = Side { drawn: [10.0, 30.0], knitted: [20.0, 15.0] }
  expect [0.0, 0.125, 0.25, 0.625, 1.0].map(fraction => side.reach(fraction))
    == [0.0, 10.0, 20.0, 27.5, 35.0]
}

// A tape measure laid along each slope above the underarm, as its steps are knitted.
fn taped(knitted: Piece) -> F64 {
  knitted.sections[1..].sum(section => {
    across = section.shaping.steps.sum(step => Int(step.stitches)) * knitted.gauge.width
    up = section.shaping.steps.sum(step => Int(step.rows)) * knitted.gauge.height
    F64(across).hypot(F64(up)) / 1000.0
  })
}

test "any sleeve matches its armhole on paper, and the seam is measured as it's knitted" (
  choices: Choices,
  drags: [Drag],
) {
  fitting = Fitting(dragged(choices.style, drags), choices.machine, choices.ordered, choices.method)
  expect fitting.sleeve.side.drawn.sum().is_near(fitting.body.side.drawn.sum(), 0.05)
  expect fitting.sleeve.side.reach(1.0).is_near(fitting.sleeve.side.knitted.sum(), 0.001)

  cap = fitting.sleeve.piece
  flat_top = F64(cap.cast_off * cap.gauge.width) / 2000.0
  expect fitting.sleeve.side.knitted.sum().is_near(taped(cap) + flat_top, 0.001)
  expect fitting.body.side.knitted.sum().is_near(taped(fitting.body.piece), 0.001)
}
