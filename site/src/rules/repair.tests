import ./fitting { tolerance }
import ./fixtures { Burst, Choices, Drag, repair_for, usual_machine }
import ./measurement { Dimension }
import ./order { sample_order }

fn classic(machine: Machine) -> Repair {
  Repair(Sleeve(:classic), machine, sample_order, :scale_program)
}

// Each slope's stitches and rows, counted from its steps.
fn counts(fitting: Fitting) -> List<(Int, Int)> {
  fitting.sleeve.piece.sections.map(section => {
    steps = section.shaping.steps
    (steps.sum(step => Int(step.stitches)), steps.sum(step => Int(step.rows)))
  })
}

// Chapter 4's buttons, on plain numbers. `began` is the sleeve without alterations.
type Model { began: Fitting, slopes: List<(Int, Int)> }

fn Model.new(began: Fitting) -> Model { Model { began, slopes: counts(began) } }

// Tries to knit a slope, with each step as early and as large as it can be.
fn Model.can_knit(self, stitches: Int, rows: Int) -> Bool {
  machine = @began.sleeve.piece.machine
  var left = stitches
  for row in 1..=rows {
    if row % machine.fewest_rows == 0 { left -= machine.most_stitches }
  }

  left <= 0
}

fn Model.after(self, index: Int, press: Press) -> (Int, Int)? {
  (stitches, rows) = @slopes[index]
  if press == :lengthen {
    if rows == @began.sleeve.piece.sections[index].shaping.slope.rows + 20 { return none }
    return (stitches, rows + 1)
  }

  var kept = stitches, left = rows - 1
  if not @can_knit(kept, left) { left = rows - @began.sleeve.piece.machine.fewest_rows }
  if left <= 0 { return none }
  while not @can_knit(kept, left) { kept -= 1 }
  (kept, left)
}

// The cap's length, in whole millimeters.
fn Model.cap(self) -> Int {
  piece = @began.sleeve.piece
  top = (piece.cast_on / 2 - @slopes.sum(slope => slope.0)) * piece.gauge.width
  edge = @slopes[1..].sum(((stitches, rows)) => {
    F64(stitches * piece.gauge.width).hypot(F64(rows * piece.gauge.height))
  })

  ((edge + F64(top)) / 1000.0).round().to_int_clamped()
}

// "Fit it for me", which looks at the seam again before every press.
fn Model.fitted(self) -> Model? {
  (piece, corners) = (@began.sleeve.piece, @began.sleeve.drawing.corners)
  var model = self
  loop {
    gap = model.cap() - @began.body.side.length()
    if -8 <= gap <= 8 { return model }

    press: Press = if gap > 0 { :shorten } else { :lengthen }
    var enabled: List<Int> = [1, 2, 3, 4, 5]
    enabled.retain(i => model.after(i, press) is not none)
    enabled.sort_by(i => {
      too_tall = model.slopes[i].1 * piece.gauge.height - (corners[i + 1].y - corners[i].y)
      (if gap > 0 { -too_tall } else { too_tall }, i)
    })

    first = try enabled.first()
    model.slopes[first] = try model.after(first, press)
  }
}

// Presses each button for as long as it's enabled, and expects the two to agree.
fn press_both(edit repair: Repair, edit model: Model, bursts: [Burst]) {
  for burst in bursts {
    for _ in 0..burst.times {
      next = model.after(burst.index, burst.press)
      expect repair.can_press(burst.index, burst.press) == (next is not none)
      model.slopes[burst.index] = next else break
      repair.press(burst.index, burst.press)
    }

    expect counts(repair.fitting) == model.slopes
  }
}

test "shortening takes one row if it can, and else a whole interval and the stitches that it must" {
  var repair = classic(usual_machine)
  var seen = List<(Int, Int)>()
  while repair.can_press(2, :shorten) {
    repair.press(2, :shorten)
    seen.push(counts(repair.fitting)[2])
  }

  expect seen == [(6, 10), (6, 9), (6, 8), (6, 7), (6, 6), (6, 5), (6, 4), (3, 2)]
  expect repair.fitting.sleeve.piece.cast_off == 18
}

test "a slope that has given up stitches is still altered when its rows are back" {
  var repair = classic(usual_machine)
  for press in [Press.shorten, :lengthen, :lengthen] { repair.press(5, press) }
  expect counts(repair.fitting)[5] == (3, 4) and repair.fitting.sleeve.piece.is_altered()
}

test "a slope that doesn't narrow can go down to one row, on any machine" {
  var upright = Sleeve(:classic)
  upright.move_corner(2, 171_000, 136_000)
  machine = Machine { most_stitches: 1, fewest_rows: 4 }
  var repair = Repair(upright, machine, sample_order, :scale_program)
  for _ in 0..6 { repair.press(1, :shorten) }
  expect counts(repair.fitting)[1] == (0, 1) and not repair.can_press(1, :shorten)
}

test "any presses do what the plain model's do, and the seam is measured afresh" (
  choices: Choices,
  drags: [Drag],
  bursts: [Burst],
) {
  began = repair_for(choices, drags).fitting
  var repair = repair_for(choices, drags), model = Model(began)
  press_both(edit repair, edit model, bursts)

  piece = repair.fitting.sleeve.piece
  expect repair.fitting.sleeve.side.length() == model.cap()
  expect piece.rows == model.slopes.sum(slope => slope.1)
  expect piece.cast_off == began.sleeve.piece.cast_on - 2 * model.slopes.sum(slope => slope.0)
  expect repair.fitting.body == began.body and repair.original == began
  for index, section in piece.sections {
    expect section.is_altered() == (model.slopes[index] != Model(began).slopes[index])
  }

  if not piece.is_altered() { expect repair.fitting == began }
}

test "fitting goes on from any alterations as the plain model does, or changes nothing" (
  choices: Choices,
  drags: [Drag],
  bursts: [Burst],
) {
  var repair = repair_for(choices, drags), model = Model(repair.fitting)
  press_both(edit repair, edit model, bursts)

  fitted = model.fitted()
  expect repair.fit() == (fitted is not none)
  expect counts(repair.fitting) == (fitted else model).slopes
}

test "the slope that's most too tall is chosen afresh for each press" {
  tight = Machine { most_stitches: 1, fewest_rows: 2 }
  var repair = Repair(Sleeve(:classic), tight, sample_order, :start_from_drawing)
  for index in [4, 5, 1, 2, 3] {
    expect not repair.fitting.fits() and repair.neediest(:shorten) == index
    repair.press(index, :shorten)
  }

  expect repair.fitting.fits()
}

test "a tie between slopes that are too short goes to the one nearer the hem" {
  // C and D are both drawn 40 mm high, and both are knitted as 11 rows.
  var drawn = Sleeve(:classic)
  drawn.move_corner(4, 89_000, 216_000)
  drawn.move_corner(5, 62_000, 245_000)
  drawn.move_corner(6, 31_000, 259_000)
  repair = Repair(drawn, usual_machine, sample_order, :scale_program)
  expect [1, 2, 3, 4, 5].map(index => repair.excess(index)) == [1200, -400, -400, -200, 400]
  expect repair.neediest(:lengthen) == 2
}

test "a cap can be too short to fit, and then the reader's alterations are left as they were" {
  // No drawing gives an armhole that's this much longer than its cap.
  var stretched = classic(usual_machine).original
  stretched.body.side.knitted.push(400.0)
  var repair = Repair { original: stretched, fitting: stretched }
  repair.press(5, :shorten)
  before = repair
  expect not repair.fit() and repair == before
}

// `fit` relies on this. Lengthening only undoes a one-row shortening, so it moves the cap no
// further.
test "no shortening makes the cap longer, or takes it from too long to too short" {
  machine = Machine { most_stitches: each(1..=4), fewest_rows: each(1..=4) }
  stitch = Order { stitch_width: 80, shrinkage: each(0, 15), size: :m }.gauge()
  for rows in 1..=120 {
    for stitches in 0..=machine.reach(rows) {
      next = shortened(Slope { stitches, rows }, machine) else continue
      before = F64(stitches * stitch.width).hypot(F64(rows * stitch.height))
      after = F64(next.stitches * stitch.width).hypot(F64(next.rows * stitch.height))
        + F64((stitches - next.stitches) * stitch.width)
      expect 0.0 < before - after < F64((2 * tolerance + 1) * 1000)
    }
  }
}

test "any cuff is the longest that the plain model can knit, and changes only slope A's rows" (
  choices: Choices,
  drags: [Drag],
  bursts: [Burst],
) {
  var repair = repair_for(choices, drags), model = Model(repair.fitting)
  press_both(edit repair, edit model, bursts)
  (stitches, rows) = model.slopes[0]

  var longest = 0
  for chosen in [0, 4, 8, 12, 16] {
    if chosen <= rows and model.can_knit(stitches, rows - chosen) { longest = chosen }
    (plain, cuffed) = (repair.fitting, repair.with_cuff(chosen))
    expect cuffed.sleeve.piece.cuff == longest
    expect counts(cuffed) == [(stitches, rows - longest)] + model.slopes[1..]
    expect cuffed.body == plain.body and cuffed.gap() == plain.gap()
    for dimension in Dimension.all {
      expect dimension.measure(cuffed.sleeve) == dimension.measure(plain.sleeve)
    }

    if longest == 0 { expect cuffed == plain }
  }
}
