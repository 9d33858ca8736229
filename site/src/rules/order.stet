// An order for the garment in another yarn or size, and two ways to write its program.
import ./gauge { Gauge, rounded }
import ./machine { Machine, Slope }
import ./outline { Outline }
import ./piece { Piece }

// The width of a stitch as it comes off the machine, in tenths of a millimeter.
pub type StitchWidth = Int where 30 <= it <= 80

// How many percent shorter the fabric gets in the wash. It gets half as much narrower.
pub type Shrinkage = Int where 0 <= it <= 15

pub table GarmentSize | label: Str | percent: Int {
  xs                  | "XS"       | 88
  s                   | "S"        | 94
  m                   | "M"        | 100
  l                   | "L"        | 106
  xl                  | "XL"       | 112
  xxl                 | "2XL"      | 118
  xxxl                | "3XL"      | 124
}

claim every size: GarmentSize { size.percent == 100 + 6 * (Int(size) - Int(GarmentSize.m)) }

pub data Order { stitch_width: StitchWidth, shrinkage: Shrinkage, size: GarmentSize }

pub const sample_order = Order { stitch_width: 50, shrinkage: 0, size: :m }

// The stitch after washing, which is the one that has to fit. Before that, its height is 72% of its
// width.
pub fn Order.gauge(self) -> Gauge {
  claim never panics

  // Both are exact, to the micron below. The stitch's width comes in hundreds of microns.
  spec unwashed = 100 * @stitch_width
  claim 0 <= unwashed * (200 - @shrinkage) - 200 * result.width < 200
  claim 0 <= unwashed * 72 * (100 - @shrinkage) - 10_000 * result.height < 10_000

  width = @stitch_width * 100 * (200 - @shrinkage) / 200
  Gauge { width, height: @stitch_width * 72 * (100 - @shrinkage) / 100 }
}

pub type Method = scale_program | start_from_drawing

// How many of this order's stitches or rows should take the place of one of the sample's.
pub data Ratio { top: Int, bottom: Int }

pub fn Ratio.of_whole(self, count: Int) -> Int { rounded(count * @top, @bottom) }

pub fn Ratio.of_exact(self, count: Int) -> F64 { F64(count * @top) / F64(@bottom) }

pub fn Order.stitch_ratio(self) -> Ratio {
  Ratio { top: @size.percent * sample_order.gauge().width, bottom: 100 * @gauge().width }
}

pub fn Order.row_ratio(self) -> Ratio {
  Ratio { top: @size.percent * sample_order.gauge().height, bottom: 100 * @gauge().height }
}

// `outline` is the drawing in the sample's size.
pub fn Order.knit(self, outline: Outline, machine: Machine, method: Method) -> Piece {
  claim result.machine == machine and result.gauge == @gauge()
  claim if method == :start_from_drawing { result.follows(outline.resized(@size.percent)) }

  match method {
    :scale_program => @scale(Piece.from_drawing(outline, machine, sample_order.gauge()))
    :start_from_drawing => Piece.from_drawing(outline.resized(@size.percent), machine, @gauge())
  }
}

// The tempting mistake: multiply the sample's cast-off and each of its steps, round each by itself,
// and cast on whatever they add up to. Each slope's totals are then spaced out again, so the
// machine can still knit the result.
fn Order.scale(self, sample: Piece) -> Piece {
  (across, up) = (@stitch_ratio(), @row_ratio())
  slopes = sample.sections.map(section => {
    stitches = section.shaping.steps.sum(step => across.of_whole(step.stitches))
    Slope { stitches, rows: section.shaping.steps.sum(step => up.of_whole(step.rows)) }
  })

  half = across.of_whole(sample.cast_off / 2) + slopes.sum(slope => Int(slope.stitches))
  Piece(sample.machine, @gauge(), half, slopes)
}
