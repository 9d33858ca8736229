// The armhole and the cap face to face, each under its drawing. Lengths are in millimeters.
import ../drawing/fabric { Fabric, Picture }
import ../drawing/geometry { Frame, Point, both_edges, corner_point, spot_point, svg_points }
import ../drawing/marks { Mark, Marks, loose_marks, mark_on, marks_of }
import ../drawing/stage { Stage, Tag }
import ../rules/fitting { Fitting, Part }
import ../words

const table_top = Frame { left: -140.0, bottom: -28.0, width: 560.0, height: 295.0 }

// Each underarm is this far from the middle of the picture.
const parting = 16.0

// A letter is this far in from the middle of its slope, so that it's clear of the purple.
const letter_inset = 28.0

// If its slope has a mark, it's also at least this far in from the end of that.
const letter_past_mark = 16.0

// The share of the picture's height that's kept free round a marked slope's purple. It has to hold
// the larger of the two offsets that style.css gives `polyline.altered.marked`, which comes to 0.04
// each way, and half of the purple's width, which is up to 0.035 on a phone.
const room_for_purple = 0.08

fn underarm(part: Part) -> Point { spot_point(part.piece.start_of(1), part.piece.gauge) }

// Sewing starts at the underarm, so that's where each piece and its drawing are pinned together.
fn pinned(points: [Point], pin: Point) -> List<Point> {
  points.map(point => Point { x: point.x - pin.x - parting, y: point.y - pin.y })
}

// Where points of the sleeve are in the picture, which mirrors the cap to face the armhole.
fn on_cap(points: [Point], sleeve: Part) -> List<Point> {
  pinned(points, underarm(sleeve)).map(point => point.mirrored())
}

fn fabric_of(part: Part) -> List<Point> {
  steps = part.piece.sections[1..].flat_map(section => section.shaping.steps)
  edge = geometry.stairs(part.piece.start_of(1), steps, part.piece.gauge)
  pinned(both_edges(edge), underarm(part))
}

fn drawing_of(part: Part) -> List<Point> {
  edge = part.drawing.corners[1..].map(corner_point)
  pinned(both_edges(edge), edge[0])
}

// The first slope is below the underarm, so the picture leaves out its mark.
fn pinned_marks(part: Part) -> List<Mark> {
  pin = underarm(part)
  marks_of(part.piece, first: 1).map(mark => {
    Mark { ..mark, wanted: pinned(mark.wanted, pin), unaltered: pinned(mark.unaltered, pin) }
  })
}

// An altered slope's letter goes on the cap's fabric, just inside the middle of the slope, and past
// the end of any mark that it has.
fn letters_of(sleeve: Part) -> List<Tag> {
  var tags = List<Tag>()
  for index, section in sleeve.piece.sections {
    if not section.is_altered() { continue }
    line = on_cap(geometry.section_line(sleeve.piece, index), sleeve)
    middle = Point { x: (line[0].x + line[1].x) / 2.0, y: (line[0].y + line[1].y) / 2.0 }
    var at = Point { ..middle, x: middle.x + letter_inset }
    if mark_on(sleeve.piece, index) is some(mark) {
      at.x = max(at.x, on_cap(mark.wanted, sleeve)[1].x + letter_past_mark)
    }

    tags.push(Tag { text: words.slope_letter(index), at, kind: "letter altered" })
  }

  tags
}

// The style sheet moves a marked slope's purple out from under its mark, by a share of the frame.
fn with_room_for_purple(frame: Frame, sleeve: Part) -> Frame {
  var ends = List<Point>()
  for index, section in sleeve.piece.sections {
    if section.is_altered() and section.is_marked() {
      ends += geometry.section_line(sleeve.piece, index)
    }
  }

  frame.covering(on_cap(ends, sleeve), room_for_purple * frame.height)
}

pub view SeamPicture(fitting: Fitting, body_picture: Picture, cap_picture: Picture) {
  loose = pinned(loose_marks(fitting.sleeve.piece), underarm(fitting.sleeve))
  cap = (fabric_of(fitting.sleeve) + drawing_of(fitting.sleeve) + loose).map(
    point => point.mirrored()
  )

  // Most of the body is left out of the picture, so only its height matters.
  body =
    (fabric_of(fitting.body) + drawing_of(fitting.body)).map(point => Point { x: 0.0, y: point.y })

  <Stage
    frame={with_room_for_purple(table_top.covering(cap + body, 10.0), fitting.sleeve)}
    label="The armhole and the sleeve's cap, each under its drawing"
    tags={
      [
        Tag { text: "Armhole", at: Point { x: -parting - 45.0, y: -14.0 }, kind: "name" },
        Tag { text: "Sleeve cap", at: Point { x: parting + 55.0, y: -14.0 }, kind: "name" },
      ] + letters_of(fitting.sleeve)
    }
  >
    <g class="body"><PinnedPart picture={body_picture} part={fitting.body}/></g>
    <g class="cap" transform="scale(-1 1)">
      <PinnedPart picture={cap_picture} part={fitting.sleeve}/>
    </g>
  </Stage>
}

view PinnedPart(picture: Picture, part: Part) {
  piece = part.piece
  pin = underarm(part)

  <Fabric picture={picture} gauge={piece.gauge} shape={fabric_of(part)} origin={-parting}/>
  <polygon class="drawn dashed" points={svg_points(drawing_of(part))}/>
  for index, section in piece.sections key index {
    if not section.is_altered() { continue }
    <polyline
      class="altered"
      class.marked={section.is_marked()}
      points={svg_points(pinned(geometry.section_line(piece, index), pin))}
    />
  }
  <Marks marks={pinned_marks(part)}/>
}
