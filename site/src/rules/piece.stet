// The program that knits one whole piece, such as a sleeve. Both of its edges are shaped alike.
import ./gauge { Gauge }
import ./machine { Machine, Slope, Step, Stitches, max_rows, max_stitches }
import ./outline { Corner, Outline }
import ./shaping { Shaping, total_rows, total_stitches }

// One slope of a piece, from what's asked for to what's knitted. It has a mark if it's replaced, if
// it's from the sample, or both.
pub data Section {
  // What the drawing or the scaling asks for, which the machine may not be able to knit.
  wanted: Slope,

  // What's knitted until the reader alters it: `wanted`, or else the nearest that can be knitted.
  unaltered: Slope,

  // What's knitted now.
  shaping: Shaping,

  // The slope that was too flat in the sample, if `wanted` is scaled from its replacement. It's in
  // the sample's stitches and rows, so it can't be drawn on this piece.
  from_sample: Slope?,
}

pub fn Section.is_replaced(self) -> Bool { @unaltered != @wanted }

pub fn Section.is_altered(self) -> Bool { @shaping.slope != @unaltered }

pub fn Section.is_from_sample(self) -> Bool { @from_sample is not none }

pub fn Section.is_marked(self) -> Bool { @is_replaced() or @is_from_sample() }

// How many rows of rib come between the cast-on and the first slope. With 0, there's no cuff.
pub type Cuff = Int where 0 <= it <= 16 and it % 4 == 0

pub const cuffs: List<Cuff> = [0, 4, 8, 12, 16]

// `cast_on` and `cast_off` count the stitches right across the first row and the last.
pub type Piece {
  pub readonly machine: Machine,
  pub readonly gauge: Gauge,
  pub readonly cast_on: Int,
  pub readonly cast_off: Int,
  pub readonly rows: Int,
  pub readonly cuff: Cuff,
  pub readonly sections: List<Section>,
}
  claim @cast_on - 2 * @sections.sum(section => total_stitches(section.shaping.steps)) == @cast_off
  claim @cuff + @sections.sum(section => total_rows(section.shaping.steps)) == @rows
  claim every section in @sections {
    every step in section.shaping.steps { @machine.allows(step) }
  }
  // The reader's own spacing starts from a section's, and is held to that one's machine.
  claim every section in @sections { section.shaping.machine == @machine }
  // These are the steps that the page reveals, lists and downloads.
  claim every section in @sections { section.shaping.is_even() }
  // A slope is replaced just when it can't be knitted, and the nearest one takes its place.
  claim every section in @sections {
    section.is_replaced() == not @machine.can_knit(section.wanted)
      and section.unaltered == @machine.nearest(section.wanted, @gauge)
  }
  // The fabric never runs out of stitches, which would drop it off the needles.
  claim @cast_off >= 2
  // Each edge is a whole number of stitches from the center line, and only ever moves toward it.
  claim @cast_on % 2 == 0 and @cast_off <= @cast_on <= 2 * max_stitches

// `half` is how many stitches are cast on at each side of the center line. A scaled program
// has an entry in `from_sample` for each of its slopes.
pub fn Piece.new(
  machine: Machine,
  gauge: Gauge,
  half: Stitches,
  slopes: [Slope],
  from_sample: [Slope?] = [],
) -> Piece {
  require slopes.sum(slope => slope.stitches) < half
  claim never panics
  claim result.machine == machine and result.gauge == gauge and result.cast_on == 2 * half
  claim result.sections.map(section => section.wanted) == slopes
  claim not result.is_altered()
  claim result.cuff == 0
  claim every i, section in result.sections {
    section.from_sample == (from_sample.get(i) else none)
  }

  claim if slopes.all(slope => machine.can_knit(slope)) {
    result.rows == slopes.sum(slope => slope.rows)
      and result.cast_off == 2 * (half - slopes.sum(slope => slope.stitches))
  }

  var sections = List<Section>(), left = Int(half), rows = 0
  for at, wanted in slopes {
    // A replacement never takes more stitches than were asked for, so some are always left.
    invariant half - slopes[..at].sum(each => each.stitches) <= left <= half
    invariant left == half - sections.sum(section => total_stitches(section.shaping.steps))

    slope = machine.nearest(wanted, gauge)
    shaping = Shaping.even(machine, slope)
    sections.push(Section {
      wanted,
      unaltered: slope,
      shaping,
      from_sample: from_sample.get(at) else none,
    })

    left -= slope.stitches
    rows += slope.rows
  }

  Piece { machine, gauge, cast_on: 2 * half, cast_off: 2 * left, rows, cuff: 0, sections }
}

pub fn Piece.is_altered(self) -> Bool {
  claim result == any section in @sections { section.shaping.slope != section.unaltered }

  @sections.any(section => section.is_altered())
}

// The top of `Rows` is kept free for lengthening. This is a round number, and any would do that's
// at least repair.stet's `most_added_rows`.
const room_to_grow = 400

pub const max_unaltered_rows = max_rows - room_to_grow

// Every slope can be lengthened, and still be counted in `Rows`.
pub fn Piece.has_room_to_grow(self) -> Bool {
  @sections.all(section => section.unaltered.rows <= max_unaltered_rows)
}

// Knits one section as another slope. The stitches that it gives up are cast off at the top.
pub fn Piece.alter(edit self, index: Size, slope: Slope) {
  require index < @sections.size, @machine.can_knit(slope)
  require slope.stitches <= @sections[index].shaping.slope.stitches
  require @rows <= 1_000_000  // Any bound would do. It only keeps the sum from overflowing.
  spec before = old self
  claim never panics
  claim @machine == before.machine and @gauge == before.gauge and @cast_on == before.cast_on
  claim @cuff == before.cuff
  claim @rows == before.rows + slope.rows - before.sections[index].shaping.slope.rows
  claim @sections.size == before.sections.size and @sections[index].shaping.slope == slope
  claim @sections[index] == Section { ..before.sections[index], shaping: @sections[index].shaping }
  claim every i, section in @sections { i == index or section == before.sections[i] }

  previous = @sections[index].shaping.slope
  @cast_off += 2 * (previous.stitches - slope.stitches)
  @rows += slope.rows - previous.rows
  @sections[index].shaping = Shaping.even(@machine, slope)
}

// Whether the machine could knit the first slope in the rows that a cuff would leave it.
fn Piece.has_room_for(self, cuff: Cuff) -> Bool {
  first = @sections[0].wanted
  first.rows - cuff >= @machine.rows_needed(first.stitches)
}

// Takes a cuff's rows out of the first slope. The machine's limits come before the choice, so it's
// the longest cuff that there's room for, up to `chosen`.
pub fn Piece.add_cuff(edit self, chosen: Cuff) {
  require @cuff == 0, @sections.size >= 1, not @sections[0].is_altered()
  spec before = old self
  spec was = before.sections[0]
  claim never panics
  claim @cuff <= chosen and every longer: Cuff {
    left = was.wanted.rows - longer
    if @cuff < longer <= chosen and left >= 0 {
      was.wanted.stitches > @machine.most_stitches * (left / @machine.fewest_rows)
    }
  }

  claim if @cuff == 0 { identical(self, before) }
  claim @machine == before.machine and @gauge == before.gauge
  claim @cast_on == before.cast_on and @cast_off == before.cast_off and @rows == before.rows
  claim @sections.size == before.sections.size and @sections[1..] == before.sections[1..]
  claim @sections[0].shaping.slope.stitches == was.shaping.slope.stitches
  claim @cuff + @sections[0].shaping.slope.rows == was.shaping.slope.rows
  claim not @sections[0].is_altered()
  claim @sections[0].is_replaced() == was.is_replaced()
    and @sections[0].from_sample == was.from_sample

  cuff = cuffs.last_where(rows => 0 < rows <= chosen and @has_room_for(rows)) else return
  first = @sections[0]
  above = Slope { ..first.wanted, rows: first.wanted.rows - cuff }
  shaping = Shaping.even(@machine, above)
  @sections[0] = Section { ..first, wanted: above, unaltered: above, shaping }
  @cuff = cuff
}

// Whether an edge that's `across` stitches from its twin, after `rows` rows, is within half a
// stitch and half a row of a corner.
spec fn lands_on(corner: Corner, across: Int, rows: Int, gauge: Gauge) -> Bool {
  opaque

  (across * gauge.width - 2 * corner.x).abs() <= gauge.width
    and 2 * (rows * gauge.height - corner.y).abs() <= gauge.height
}

proof fn rounding_lands_on(corner: Corner, gauge: Gauge) {
  claim lands_on(corner, 2 * gauge.stitches_in(corner.x), gauge.rows_in(corner.y), gauge)
}

// Rounding hasn't piled up. The slopes that are asked for land on every corner of the drawing, and
// unless one is marked, so does the last row that's knitted.
pub spec fn Piece.follows(self, drawing: Outline) -> Bool {
  opaque

  asked = @sections.map(section => section.wanted)
  asked.size == drawing.corners.size - 1
    and every i, corner in drawing.corners {
      across = @cast_on - 2 * asked[..i].sum(slope => slope.stitches)
      lands_on(corner, across, asked[..i].sum(slope => slope.rows), @gauge)
    }
    and if @sections.all(section => not section.is_marked()) {
      lands_on(drawing.corners[asked.size], @cast_off, @rows, @gauge)
    }
}

pub fn Piece.from_drawing(outline: Outline, machine: Machine, gauge: Gauge) -> Piece {
  claim result.machine == machine and result.gauge == gauge
  claim result.sections.map(section => section.wanted) == outline.slopes(gauge)
  claim result.cast_on == 2 * gauge.stitches_in(outline.hem().x)
  claim result.follows(outline) and not result.is_altered() and result.has_room_to_grow()
  claim result.cuff == 0
  claim every section in result.sections { section.is_marked() == section.is_replaced() }
  claim never panics

  // Unless a slope is marked, the piece ends on the drawing's own top row and top stitch.
  claim if result.sections.all(section => not section.is_marked()) {
    result.rows == gauge.rows_in(outline.top().y)
      and result.cast_off == 2 * gauge.stitches_in(outline.top().x)
  }

  (half, slopes) = (gauge.stitches_in(outline.hem().x), outline.slopes(gauge))

  // Together the slopes end on the top corner, which is at least a stitch from the center line.
  prove slopes[..outline.corners.size - 1] == slopes
  prove slopes.sum(slope => slope.stitches) == half - gauge.stitches_in(outline.top().x)
  prove slopes.sum(slope => slope.rows) == gauge.rows_in(outline.top().y)
  prove gauge.stitches_in(outline.top().x) >= 1

  // The slopes below each corner add up to that corner's own rounding, so it's rounded only once.
  prove every i, corner in outline.corners {
    across = 2 * half - 2 * slopes[..i].sum(slope => slope.stitches)
    lands_on(corner, across, slopes[..i].sum(slope => slope.rows), gauge)
  } by {
    rounding_lands_on(corner, gauge)
  }

  // A drawing is at most two meters each way, and a stitch is at least a millimeter.
  prove every slope in slopes { slope.stitches <= 2000 and slope.rows <= 2000 }
  proof rounding_lands_on(outline.top(), gauge)
  Piece(machine, gauge, half, slopes)
}

// A place on the right edge: the stitches between it and the center line, and the rows below it.
pub data Spot { half: Int, row: Int }

pub fn Spot.after(self, slope: Slope) -> Spot {
  Spot { half: @half - slope.stitches, row: @row + slope.rows }
}

pub fn Piece.hem(self) -> Spot { Spot { half: @cast_on / 2, row: 0 } }

// Where a section starts. One past the last section gives the top of the piece.
pub fn Piece.start_of(self, index: Size) -> Spot {
  require index <= @sections.size
  spec below = @sections[..index]
  claim 2 * result.half
    == @cast_on - 2 * below.sum(section => total_stitches(section.shaping.steps))
  claim result.row == @cuff + below.sum(section => total_rows(section.shaping.steps))
  claim if index == @sections.size { 2 * result.half == @cast_off and result.row == @rows }

  var spot = Spot { ..@hem(), row: @cuff }
  for section in @sections[..index] { spot = spot.after(section.shaping.slope) }
  spot
}

pub fn Piece.decreases(self) -> Int {
  claim @cast_on - result == @cast_off

  2 * @sections.sum(section => total_stitches(section.shaping.steps))
}

// The whole program, from the hem up.
pub fn Piece.steps(self) -> List<Step> {
  claim @cast_on - 2 * total_stitches(result) == @cast_off
  claim total_rows(result) == @rows
  claim every step in result { @machine.allows(step) }
  claim if @cuff > 0 { result[0].rows == @cuff and result[0].stitches == 0 }

  proof joining_keeps_totals(@sections)
  shaped = @sections.flat_map(section => section.shaping.steps)
  if @cuff == 0 { shaped } else { [Step { rows: @cuff, stitches: 0 }] + shaped }
}

proof fn joining_keeps_totals(sections: [Section]) {
  spec joined = sections.flat_map(section => section.shaping.steps)
  claim joined.sum(step => step.rows) == sections.sum(section => total_rows(section.shaping.steps))
  claim joined.sum(step => step.stitches)
    == sections.sum(section => total_stitches(section.shaping.steps))

  if sections.size > 0 { joining_keeps_totals(sections[..sections.size - 1]) }
}

// The steps as far as the end of a row. A step that's still to come is left as its plain rows.
pub fn Piece.steps_until(self, row: Int) -> List<Step> {
  require row >= 0
  spec steps = @steps()
  claim total_rows(result) == min(row, @rows)

  // No stitch comes off within a cuff, even after its last row.
  claim if row <= @cuff {
    every step in result { step.stitches == 0 }
  }

  claim if row >= @rows {
    result == steps
  } else {
    last = result.size - 1
    0 <= last < steps.size
      and result[..last] == steps[..last]
      and result[last].stitches == 0
      and result[last].rows < steps[last].rows
  }

  var done = List<Step>(), remaining = row
  for at, step in @steps() {
    invariant done == steps[..at] and remaining == row - total_rows(done) and remaining >= 0

    prove total_rows(steps[..at + 1]) == total_rows(done) + step.rows
    prove total_rows(steps[..at + 1]) <= @rows
    if step.rows > remaining { return done + [Step { rows: remaining, stitches: 0 }] }
    done.push(step)
    remaining -= step.rows
  }

  done
}
