// Turns outlines and pieces into shapes. Points are in millimeters, and `y` goes up the fabric.
import ../rules/gauge { Gauge, millimeter }
import ../rules/machine { Slope, Step }
import ../rules/outline { Corner, Outline }
import ../rules/piece { Piece, Spot }

pub data Point { x: F64, y: F64 }

pub fn in_millimeters(microns: Int) -> F64 { F64(microns) / F64(millimeter) }

// A drag goes by whole millimeters. The result is in microns, as a corner is.
pub fn snap_to_millimeter(millimeters: F64) -> Int {
  millimeters.round().to_int_clamped(-2000, 2000) * millimeter
}

pub fn corner_point(corner: Corner) -> Point {
  Point { x: in_millimeters(corner.x), y: in_millimeters(corner.y) }
}

pub fn spot_point(spot: Spot, gauge: Gauge) -> Point {
  Point { x: in_millimeters(spot.half * gauge.width), y: in_millimeters(spot.row * gauge.height) }
}

pub fn Point.mirrored(self) -> Point { Point { x: -@x, y: @y } }

// A right edge and its mirror image, as one line that goes up and over.
pub fn both_edges(edge: [Point]) -> List<Point> {
  edge + edge.reversed().map(point => point.mirrored())
}

// The staircase that some steps make, from where they start.
pub fn stairs(start: Spot, steps: [Step], gauge: Gauge) -> List<Point> {
  var spot = start, points: List<Point> = [spot_point(start, gauge)]
  for step in steps {
    spot.row += step.rows
    points.push(spot_point(spot, gauge))
    spot.half -= step.stitches
    points.push(spot_point(spot, gauge))
  }

  points
}

// A piece's right edge, as far as the end of a row.
pub fn edge_until(piece: Piece, row: Int) -> List<Point> {
  stairs(piece.hem(), piece.steps_until(row), piece.gauge)
}

pub fn knitted_shape(piece: Piece) -> List<Point> {
  both_edges(stairs(piece.hem(), piece.steps(), piece.gauge))
}

pub fn drawn_shape(outline: Outline) -> List<Point> {
  both_edges(outline.corners.map(corner_point))
}

// The straight line from the start of a section to its end, as it's knitted.
pub fn section_line(piece: Piece, index: Size) -> List<Point> {
  [index, index + 1].map(i => spot_point(piece.start_of(i), piece.gauge))
}

// The line that another slope would take, from the start of the same section.
pub fn line_along(slope: Slope, piece: Piece, index: Size) -> List<Point> {
  start = piece.start_of(index)
  [start, start.after(slope)].map(spot => spot_point(spot, piece.gauge))
}

// SVG's `y` goes down the screen. Subtracting from zero keeps "-0" out of the text.
pub fn svg_points(points: [Point]) -> Text {
  points.map(point => "{(point.x + 0.0).round_to(2)},{(0.0 - point.y).round_to(2)}").join(" ")
}

// The part of the fabric that a picture shows.
pub data Frame { left: F64, bottom: F64, width: F64, height: F64 }

pub fn Frame.view_box(self) -> Text { "{@left} {-@bottom - @height} {@width} {@height}" }

pub fn Frame.percent_across(self, point: Point) -> F64 { 100.0 * (point.x - @left) / @width }

pub fn Frame.percent_up(self, point: Point) -> F64 { 100.0 * (point.y - @bottom) / @height }

pub fn Frame.shows(self, point: Point) -> Bool {
  0.0 <= @percent_across(point) <= 100.0 and 0.0 <= @percent_up(point) <= 100.0
}

// Zooms out, if it has to, until every point is `margin` inside. The frame keeps its proportions,
// so the page round it never moves.
pub fn Frame.covering(self, points: [Point], margin: F64) -> Frame {
  var left = @left, right = @left + @width, bottom = @bottom, top = @bottom + @height
  for point in points {
    (left, right) = (min(left, point.x - margin), max(right, point.x + margin))
    (bottom, top) = (min(bottom, point.y - margin), max(top, point.y + margin))
  }

  zoom = max((right - left) / @width, (top - bottom) / @height)
  (width, height) = (@width * zoom, @height * zoom)
  Frame { left: (left + right - width) / 2.0, bottom: (bottom + top - height) / 2.0, width, height }
}

test "a frame zooms out only for a point that's outside it" {
  frame = Frame { left: -100.0, bottom: 0.0, width: 200.0, height: 100.0 }
  expect frame.covering([Point { x: 90.0, y: 90.0 }], 10.0) == frame
  expect frame.covering([Point { x: 0.0, y: 190.0 }], 10.0)
    == Frame { left: -200.0, bottom: 0.0, width: 400.0, height: 200.0 }
}
