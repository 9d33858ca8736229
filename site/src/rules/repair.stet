// Mending a seam that doesn't fit, by altering the slopes of the sleeve's cap.
import ./fitting { Fitting }
import ./machine { Machine, Slope, max_rows }
import ./measurement { Dimension }
import ./order { Method, Order }
import ./piece { Cuff, Piece, Section }
import ./seam { knitted_cap }
import ./shaping { total_rows }
import ./sleeve { Sleeve, slope_count }

pub const most_added_rows = 20

// Slopes B to F. Slope A is below the underarm, so it's no part of the seam.
pub type CapIndex = Int where 1 <= it < slope_count

pub type Press = lengthen | shorten

// `fitting` is `original` with the alterations. They can't be moved onto any other program, since
// other files can't write either field.
pub type Repair { pub readonly original: Fitting, pub readonly fitting: Fitting }
  claim is_alteration_of(@fitting.sleeve.piece, @original.sleeve.piece)
  claim identical(@fitting.body, @original.body)
  claim @fitting.sleeve.drawing == @original.sleeve.drawing
  claim @fitting.sleeve.drawing.corners.size == slope_count + 1
  claim @fitting.sleeve.piece.has_room_to_grow()
  claim @fitting.sleeve.piece.cuff == 0
  // The seam is always measured on the altered sleeve.
  claim identical(@fitting.sleeve.side.knitted, knitted_cap(@fitting.sleeve.piece))

// The cast-on, slope A and every mark are as they were. No slope takes more stitches than it began
// with, has over 20 more rows, or has been left with none.
spec fn is_alteration_of(piece: Piece, original: Piece) -> Bool {
  piece.machine == original.machine
    and piece.gauge == original.gauge
    and piece.cast_on == original.cast_on
    and piece.sections.size == slope_count
    and original.sections.size == slope_count
    and piece.sections[0] == original.sections[0]
    and every i, section in piece.sections {
      (now, began) = (section.shaping.slope, original.sections[i].shaping.slope)
      section.unaltered == began
        and section.wanted == original.sections[i].wanted
        and section.from_sample == original.sections[i].from_sample
        and now.stitches <= began.stitches
        and min(1, began.rows) <= now.rows <= began.rows + 20
    }
}

pub fn Repair.new(sleeve: Sleeve, machine: Machine, order: Order, method: Method) -> Repair {
  claim identical(result.original, Fitting(sleeve, machine, order, method))
  claim identical(result.fitting, result.original)
  claim never panics

  original = Fitting(sleeve, machine, order, method)
  Repair { original, fitting: original }
}

// The next knittable slope down. It's none if that would have no rows.
fn shortened(slope: Slope, machine: Machine) -> Slope? {
  require machine.can_knit(slope)

  if slope.rows <= 1 { return none }
  shorter = Slope { ..slope, rows: slope.rows - 1 }
  if machine.can_knit(shorter) { return shorter }

  rows = slope.rows - machine.fewest_rows
  if rows == 0 { return none }
  Slope { stitches: machine.reach(rows), rows }
}

// What a press would make of a slope. It's none if that button is disabled.
fn Repair.outcome(self, index: CapIndex, press: Press) -> Slope? {
  section = @fitting.sleeve.piece.sections[index]
  slope = section.shaping.slope
  match press {
    :lengthen if slope.rows - section.unaltered.rows >= most_added_rows => none
    :lengthen => Slope { ..slope, rows: slope.rows + 1 }
    :shorten => shortened(slope, @fitting.sleeve.piece.machine)
  }
}

// How many rows a press adds, or takes away if it's negative.
spec fn rows_added(press: Press, slope: Slope, machine: Machine) -> Int {
  if press == :lengthen { return 1 }
  is_knittable = slope.stitches <= machine.most_stitches * ((slope.rows - 1) / machine.fewest_rows)
  if is_knittable { -1 } else { -machine.fewest_rows }
}

pub fn Repair.can_press(self, index: CapIndex, press: Press) -> Bool {
  spec piece = @fitting.sleeve.piece
  spec slope = piece.sections[index].shaping.slope
  claim result == match press {
    :lengthen => slope.rows < @original.sleeve.piece.sections[index].shaping.slope.rows + 20
    :shorten => slope.rows + rows_added(press, slope, piece.machine) > 0
  }

  @outcome(index, press) is not none
}

pub fn Repair.press(edit self, index: CapIndex, press: Press) {
  require @can_press(index, press)
  spec before = old @fitting.sleeve.piece
  spec was = before.sections[index].shaping.slope
  claim @fitting.sleeve.piece.sections[index].shaping.slope.rows
    == was.rows + rows_added(press, was, before.machine)
  claim @fitting.sleeve.piece.rows == before.rows + rows_added(press, was, before.machine)

  // It keeps as many of its stitches as its rows allow, and no other slope changes.
  claim every i, section in @fitting.sleeve.piece.sections {
    now = section.shaping.slope
    if i == index {
      now.stitches == min(was.stitches, before.machine.reach(now.rows))
    } else {
      section == before.sections[i]
    }
  }

  claim identical(@original, old @original)
  claim never panics

  proof rows_are_bounded(@fitting.sleeve.piece.sections)
  slope = @outcome(index, press) else panic("the button is enabled")
  @fitting.sleeve.piece.alter(index, slope)
  @fitting.sleeve.side.knitted = knitted_cap(@fitting.sleeve.piece)
}

// How many microns taller a slope is after washing than it is in the order's drawing.
fn Repair.excess(self, index: CapIndex) -> Int {
  (piece, corners) = (@fitting.sleeve.piece, @fitting.sleeve.drawing.corners)
  drawn = corners[index + 1].y - corners[index].y
  piece.sections[index].shaping.slope.rows * piece.gauge.height - drawn
}

// The slope that's most too tall, or most too short, of those whose button is enabled.
fn Repair.neediest(self, press: Press) -> CapIndex? {
  claim (result is none) == every index: CapIndex { not @can_press(index, press) }
  claim if result is some(chosen) {
    @can_press(chosen, press) and every other: CapIndex {
      taller_by = @excess(chosen) - @excess(other)
      is_needier = if press == :shorten { taller_by > 0 } else { taller_by < 0 }
      not @can_press(other, press) or is_needier or (taller_by == 0 and chosen <= other)
    }
  }

  sign = if press == :shorten { 1 } else { -1 }
  var chosen: CapIndex? = none
  for index in 1..slope_count {
    if not @can_press(index, press) { continue }
    if chosen is some(best) and sign * @excess(index) <= sign * @excess(best) { continue }
    chosen = index
  }

  chosen
}

// A press moves the sleeve's rows toward none, or toward the most that six slopes can have.
spec fn Repair.presses_left(self, press: Press) -> Int {
  rows = @fitting.sleeve.piece.rows
  if press == :shorten { rows } else { slope_count * max_rows - rows }
}

// Presses buttons until the seam fits. It returns false if it runs out of presses first.
pub fn Repair.fit(edit self) -> Bool {
  claim if result { @fitting.fits() } else { identical(self, old self) }
  claim if (old self).fitting.fits() { result and identical(self, old self) }
  claim identical(@original, old @original)

  // A seam's length isn't proved to be small.
  claim never panics except [Fitting.gap, prelude.Int.abs]
  claim terminates

  // No press moves the cap far enough to jump over the lengths that fit, so a cap that's too long
  // stays too long until it fits.
  press: Press = if @fitting.gap() > 0 { :shorten } else { :lengthen }
  var trial = self
  while not trial.fitting.fits() {
    decreases trial.presses_left(press)

    index = trial.neediest(press) else return false
    proof rows_are_bounded(trial.fitting.sleeve.piece.sections)
    trial.press(index, press)
  }

  self = trial
  true
}

// The garment that goes to the machine: the altered one, with a cuff on its sleeve.
pub fn Repair.with_cuff(self, chosen: Cuff) -> Fitting {
  spec plain = @fitting.sleeve.piece
  claim never panics
  claim identical(result.body, @fitting.body)
    and identical(result.sleeve.side, @fitting.sleeve.side)

  // The reader gets the longest cuff that slope A can spare, up to the chosen one.
  spec first = plain.sections[0].wanted
  spec spare = first.rows - plain.machine.rows_needed(first.stitches)
  claim result.sleeve.piece.cuff == min(chosen, max(0, spare) / 4 * 4)

  // Whatever the cuff, it's still the sleeve that was sewn up and measured in chapter 4.
  claim result.sleeve.piece.start_of(1) == plain.start_of(1)
  claim identical(knitted_cap(result.sleeve.piece), @fitting.sleeve.side.knitted)
  claim every dimension: Dimension {
    dimension.measure(result.sleeve) == dimension.measure(@fitting.sleeve)
  }

  claim result.sleeve.piece.is_altered() == plain.is_altered()

  var cuffed = @fitting
  cuffed.sleeve.piece.add_cuff(chosen)
  cuffed
}

proof fn rows_are_bounded(sections: [Section]) {
  claim 0 <= sections.sum(section => total_rows(section.shaping.steps)) <= max_rows * sections.size

  if sections.size > 0 { rows_are_bounded(sections[..sections.size - 1]) }
}
