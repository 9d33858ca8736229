// An order for the garment in another yarn or size, and two ways to write its program.
import ./gauge { Gauge, hundredths, rounded }
import ./machine { Machine, Rows, Slope, max_setting }
import ./outline { Outline }
import ./piece { Piece, Section, max_unaltered_rows }
import ./shaping { Shaping, total_rows, total_stitches }

// The width of a stitch as it comes off the machine, in tenths of a millimeter.
pub type StitchWidth = Int where 30 <= it <= 80

// How many percent shorter the fabric gets in the wash. It gets half as much narrower.
pub type Shrinkage = Int where 0 <= it <= 15

pub table GarmentSize | label: Str | percent: Int {
  xs                  | "XS"       | 88
  s                   | "S"        | 94
  m                   | "M"        | 100
  l                   | "L"        | 106
  xl                  | "XL"       | 112
  xxl                 | "2XL"      | 118
  xxxl                | "3XL"      | 124
}

claim every size: GarmentSize { size.percent == 100 + 6 * (Int(size) - Int(GarmentSize.m)) }

pub data Order { stitch_width: StitchWidth, shrinkage: Shrinkage, size: GarmentSize }

pub const sample_order = Order { stitch_width: 50, shrinkage: 0, size: :m }

// The stitch after washing, which is the one that has to fit. Before that, its height is 72% of its
// width.
pub fn Order.gauge(self) -> Gauge {
  claim never panics

  // Both are exact, to the micron below. The stitch's width comes in hundreds of microns.
  spec unwashed = 100 * @stitch_width
  claim 0 <= unwashed * (200 - @shrinkage) - 200 * result.width < 200
  claim 0 <= unwashed * 72 * (100 - @shrinkage) - 10_000 * result.height < 10_000

  width = @stitch_width * 100 * (200 - @shrinkage) / 200
  Gauge { width, height: @stitch_width * 72 * (100 - @shrinkage) / 100 }
}

pub type Method = scale_program | start_from_drawing

// No order more than triples a count.
const max_ratio = 3

// How many of this order's stitches or rows should take the place of one of the sample's. No
// order's ratio is under a half, so a cast-off of one stitch a side never rounds away to nothing.
pub data Ratio { top: Int, bottom: Int }
  where 0 < bottom <= 1_000_000 and 0 < top <= max_ratio * bottom and bottom <= 2 * top

pub fn Ratio.of_whole(self, count: Rows) -> Int {
  claim 2 * (result * @bottom - count * @top).abs() <= @bottom
  claim min(count, 1) <= result <= max_ratio * count
  claim never panics

  rounded(count * @top, @bottom)
}

pub fn Ratio.of_hundredths(self, count: Rows) -> Int { hundredths(count * @top, @bottom) }

pub fn Order.stitch_ratio(self) -> Ratio {
  claim never panics

  Ratio { top: @size.percent * sample_order.gauge().width, bottom: 100 * @gauge().width }
}

pub fn Order.row_ratio(self) -> Ratio {
  claim never panics

  Ratio { top: @size.percent * sample_order.gauge().height, bottom: 100 * @gauge().height }
}

// A slope is marked just when the machine's limits have changed it, either in this program or in
// the sample that it's scaled from. The sample's mark has the sample's own counts, and only another
// order has a mark from the sample.
pub spec fn marks_are_right(piece: Piece, outline: Outline, order: Order, method: Method) -> Bool {
  in_sample = outline.slopes(sample_order.gauge())
  every i, section in piece.sections {
    was_too_flat = method == :scale_program and not piece.machine.can_knit(in_sample[i])
    section.is_marked() == (not piece.machine.can_knit(section.wanted) or was_too_flat)
      and (section.from_sample is not none) == (was_too_flat and order != sample_order)
      and if section.from_sample is some(flat) { flat == in_sample[i] }
  }
}

// `outline` is the drawing in the sample's size.
pub fn Order.knit(self, outline: Outline, machine: Machine, method: Method) -> Piece {
  require outline.is_resizable()
  claim never panics
  claim result.machine == machine and result.gauge == @gauge()
  claim result.sections.size == outline.corners.size - 1
  claim if method == :start_from_drawing { result.follows(outline.resized(@size.percent)) }
  claim marks_are_right(result, outline, self, method)
  claim not result.is_altered() and result.has_room_to_grow()
  claim result.cuff == 0

  // Scaling changes nothing in the sample's own order, not even a mark.
  claim if self == sample_order {
    identical(result, Piece.from_drawing(outline.resized(100), machine, @gauge()))
  }

  if method == :start_from_drawing or self == sample_order {
    return Piece.from_drawing(outline.resized(@size.percent), machine, @gauge())
  }

  sample = Piece.from_drawing(outline, machine, sample_order.gauge())

  // A resizable drawing is at most a meter each way, so its sample is small enough to scale.
  prove every slope in outline.slopes(sample.gauge) { slope.stitches <= 200 and slope.rows <= 300 }
  @scale(sample)
}

// The most rows that a slope of the sample can have, and still have room to grow once it's scaled.
const max_sample_rows = max_unaltered_rows / max_ratio

// A slope that's too flat may be replaced by one with `max_setting` rows for each stitch, and those
// need room to grow too. Scaled, this many stitches are also within `Stitches`.
const max_sample_stitches = max_sample_rows / max_setting

// The tempting mistake: multiply the sample's cast-off and each of its steps, round each by itself,
// and cast on whatever they add up to. Each slope's totals are then spaced out again, so the
// machine can still knit the result.
fn Order.scale(self, sample: Piece) -> Piece {
  proved require not sample.is_altered()
  proved require sample.cast_on <= 2 * max_sample_stitches
  proved require every section in sample.sections { section.shaping.slope.rows <= max_sample_rows }
  claim result.machine == sample.machine and result.gauge == @gauge()
  claim result.sections.size == sample.sections.size
  claim not result.is_altered() and result.has_room_to_grow()
  claim every i, section in result.sections {
    (section.from_sample is not none) == sample.sections[i].is_replaced()
      and if section.from_sample is some(flat) { flat == sample.sections[i].wanted }
  }

  claim never panics

  (across, up) = (@stitch_ratio(), @row_ratio())
  prove every section in sample.sections { section.shaping.slope.stitches <= max_sample_stitches }
  slopes = sample.sections.map(section => scale_steps(section.shaping, across, up))

  // No slope's stitches more than triple, so neither does their total.
  prove every done in 0..=slopes.size {
    slopes[..done].sum(slope => slope.stitches)
      <= max_ratio * sample.sections[..done].sum(section => total_stitches(section.shaping.steps))
  }

  prove 0
    <= slopes.sum(slope => Int(slope.stitches))
    <= max_ratio * (sample.cast_on / 2 - sample.cast_off / 2)
  half = across.of_whole(sample.cast_off / 2) + slopes.sum(slope => Int(slope.stitches))

  // Scaling copies the sample's replacement of a slope, so it has to say what was replaced.
  from_sample =
    sample.sections.map(section => if section.is_replaced() { some(section.wanted) } else { none })
  Piece(sample.machine, @gauge(), half, slopes, from_sample: from_sample)
}

fn scale_steps(shaping: Shaping, across: Ratio, up: Ratio) -> Slope {
  require shaping.slope.stitches <= max_sample_stitches, shaping.slope.rows <= max_sample_rows
  claim result.stitches <= max_ratio * shaping.slope.stitches
    and result.rows <= max_ratio * shaping.slope.rows
  claim never panics

  var stitches = 0, rows = 0
  for at, step in shaping.steps {
    invariant 0 <= stitches <= max_ratio * total_stitches(shaping.steps[..at])
    invariant 0 <= rows <= max_ratio * total_rows(shaping.steps[..at])

    stitches += across.of_whole(step.stitches)
    rows += up.of_whole(step.rows)
  }

  Slope { stitches, rows }
}
