// Graph paper and knitted fabric, for use inside an <svg>. Each is a pattern of one stitch, so a
// piece is a single shape however many stitches it has.
import ../rules/gauge { Gauge }
import ./geometry { Point, in_millimeters, svg_points }

// The two legs of a stitch, in a cell of 10 by 10. They reach into the rows above and below.
const legs = "M0.5 -3.5C3.6 -2 5.1 3.5 4.8 12.5C1.6 11 0 5.5 0.5 -3.5Z"
  + "M9.5 -3.5C6.4 -2 4.9 3.5 5.2 12.5C8.4 11 10 5.5 9.5 -3.5Z"

// A pattern's id has to be unique on the page, so each use of one has a name here.
pub type Picture =
  | opening
  | loupe
  | attempt
  | answer
  | limits
  | body
  | cap
  | repair_body
  | repair_cap
  | program

pub view Paper(picture: Picture, gauge: Gauge) {
  (width, height) = (in_millimeters(gauge.width), in_millimeters(gauge.height))

  <pattern id="paper-{Int(picture)}" patternUnits="userSpaceOnUse" width={width} height={height}>
    <rect class="paper-cell" width={width} height={height}/>
  </pattern>
  <rect x="-2000" y="-2000" width="4000" height="4000" fill="url(#paper-{Int(picture)})"/>
}

// The yarn's color is the CSS variable --yarn. A column of stitches starts at `origin`.
pub view Fabric(picture: Picture, gauge: Gauge, shape: [Point], origin: F64 = 0.0) {
  <pattern
    id="knit-{Int(picture)}"
    x={origin}
    patternUnits="userSpaceOnUse"
    width={in_millimeters(gauge.width)}
    height={in_millimeters(gauge.height)}
    viewBox="0 0 10 10"
    preserveAspectRatio="none"
  >
    <rect class="yarn-shadow" x="-1" y="-1" width="12" height="12"/>
    for shift in [10, 0, -10] {
      <path class="yarn-legs" d={legs} transform="translate(0 {shift})"/>
    }
  </pattern>
  <polygon class="fabric" points={svg_points(shape)} fill="url(#knit-{Int(picture)})"/>
}

// A rib, to lay over the fabric. Every other column of stitches sinks into a furrow.
pub view Rib(picture: Picture, gauge: Gauge, shape: [Point]) {
  (width, height) = (in_millimeters(gauge.width), in_millimeters(gauge.height))

  <pattern
    id="rib-{Int(picture)}"
    patternUnits="userSpaceOnUse"
    width={2.0 * width}
    height={height}
  >
    <rect class="furrow" y="-1" width={width} height={height + 2.0}/>
  </pattern>
  <polygon class="rib" points={svg_points(shape)} fill="url(#rib-{Int(picture)})"/>
}
