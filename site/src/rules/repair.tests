import ./order { Method, Order, sample_order }
import ./sleeve { CornerIndex, Sleeve, Style }

const usual = Machine { most_stitches: 3, fewest_rows: 2 }

pub data Drag { corner: CornerIndex, x: u8, y: u8 }

// A button, and how many times it's pressed.
pub data Burst { index: CapIndex, press: Press, times: Int } where 1 <= times <= 24

// All that a reader can choose before chapter 4.
pub data Choices {
  style: Style,
  drags: List<Drag>,
  machine: Machine,
  ordered: Order,
  method: Method,
}

pub fn fitting_for(choices: Choices) -> Fitting {
  var drawn = Sleeve(choices.style)
  for drag in choices.drags {
    drawn.move_corner(drag.corner, Int(drag.x) * 1000, Int(drag.y) * 1300)
  }

  Fitting(drawn, choices.machine, choices.ordered, choices.method)
}

// Presses each button for as long as it's enabled.
pub fn fitting_after(choices: Choices, bursts: [Burst]) -> Fitting {
  began = fitting_for(choices)
  var repair = Repair(began), model = Model(began)
  press_both(edit repair, edit model, bursts)
  repair.fitting
}

fn classic(machine: Machine) -> Repair {
  Repair(Fitting(Sleeve(:classic), machine, sample_order, :scale_program))
}

// Each slope's stitches and rows, counted from its steps.
fn counts(repair: Repair) -> List<(Int, Int)> {
  repair.fitting.sleeve.piece.sections.map(section => {
    steps = section.shaping.steps
    (steps.sum(step => Int(step.stitches)), steps.sum(step => Int(step.rows)))
  })
}

// The ticket's buttons, on plain numbers. `began` is the sleeve without alterations.
type Model { began: Fitting, slopes: List<(Int, Int)> }

fn Model.new(began: Fitting) -> Model { Model { began, slopes: counts(Repair(began)) } }

// Tries to knit a slope, with each step as early and as large as it can be.
fn Model.can_knit(self, stitches: Int, rows: Int) -> Bool {
  machine = @began.sleeve.piece.machine
  var left = stitches
  for row in 1..=rows {
    if row % machine.fewest_rows == 0 { left -= machine.most_stitches }
  }

  left <= 0
}

fn Model.after(self, index: Int, press: Press) -> (Int, Int)? {
  (stitches, rows) = @slopes[index]
  if press == :lengthen {
    if rows == @began.sleeve.piece.sections[index].shaping.slope.rows + 20 { return none }
    return (stitches, rows + 1)
  }

  var kept = stitches, left = rows - 1
  if not @can_knit(kept, left) { left = rows - @began.sleeve.piece.machine.fewest_rows }
  if left <= 0 { return none }
  while not @can_knit(kept, left) { kept -= 1 }
  (kept, left)
}

// The cap's length, in whole millimeters.
fn Model.cap(self) -> Int {
  piece = @began.sleeve.piece
  top = (piece.cast_on / 2 - @slopes.sum(slope => slope.0)) * piece.gauge.width
  edge = @slopes[1..].sum(((stitches, rows)) => {
    F64(stitches * piece.gauge.width).hypot(F64(rows * piece.gauge.height))
  })

  ((edge + F64(top)) / 1000.0).round().to_int_clamped()
}

fn press_both(edit repair: Repair, edit model: Model, bursts: [Burst]) {
  for burst in bursts {
    for _ in 0..burst.times {
      next = model.after(burst.index, burst.press)
      expect repair.can_press(burst.index, burst.press) == (next is not none)
      model.slopes[burst.index] = next else break
      repair.press(burst.index, burst.press)
    }

    expect counts(repair) == model.slopes
  }
}

test "shortening takes one row if it can, and else a whole interval and the stitches that it must" {
  var repair = classic(usual)
  var seen = List<(Int, Int)>()
  while repair.can_press(2, :shorten) {
    repair.press(2, :shorten)
    seen.push(counts(repair)[2])
  }

  expect seen == [(6, 10), (6, 9), (6, 8), (6, 7), (6, 6), (6, 5), (6, 4), (3, 2)]
  expect repair.fitting.sleeve.piece.cast_off == 18
}

test "a slope that has given up stitches is still altered when its rows are back" {
  var repair = classic(usual)
  for press in [Press.shorten, :lengthen, :lengthen] { repair.press(5, press) }
  expect counts(repair)[5] == (3, 4) and repair.fitting.sleeve.piece.is_altered()
}

test "a slope that doesn't narrow can go down to one row, on any machine" {
  var upright = Sleeve(:classic)
  upright.move_corner(2, 171_000, 136_000)
  machine = Machine { most_stitches: 1, fewest_rows: 4 }
  var repair = Repair(Fitting(upright, machine, sample_order, :scale_program))
  for _ in 0..6 { repair.press(1, :shorten) }
  expect counts(repair)[1] == (0, 1) and not repair.can_press(1, :shorten)
}

test "any presses do what the plain model's do, and the seam is measured afresh" (
  choices: Choices,
  bursts: [Burst],
) {
  began = fitting_for(choices)
  var repair = Repair(began), model = Model(began)
  press_both(edit repair, edit model, bursts)

  piece = repair.fitting.sleeve.piece
  expect repair.fitting.sleeve.side.length() == model.cap()
  expect piece.rows == model.slopes.sum(slope => slope.1)
  expect piece.cast_off == began.sleeve.piece.cast_on - 2 * model.slopes.sum(slope => slope.0)
  expect repair.fitting.body == began.body and repair.original == began
  for index, section in piece.sections {
    expect section.is_altered() == (model.slopes[index] != Model(began).slopes[index])
  }

  if not piece.is_altered() { expect repair.fitting == began }
}
