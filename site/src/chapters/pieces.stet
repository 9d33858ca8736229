// The armhole and the cap face to face, and then their seams pulled straight and sewn together.
import ../drawing/fabric { Fabric, Picture }
import ../drawing/geometry { Frame, Point, both_edges, corner_point, spot_point, svg_points }
import ../drawing/marks { Mark, Marks, loose_marks, mark_on, marks_of }
import ../drawing/stage { Stage, Tag }
import ../rules/piece { Section }
import ../rules/seam { Fitting, Part, tolerance }
import ../words

const table_top = Frame { left: -140.0, bottom: -28.0, width: 560.0, height: 295.0 }

// Each underarm is this far from the middle of the picture.
const parting = 16.0

const thread_count = 30

fn underarm(part: Part) -> Point { spot_point(part.piece.start_of(1), part.piece.gauge) }

// Sewing starts at the underarm, so that's where each piece and its drawing are pinned together.
fn pinned(points: [Point], pin: Point) -> List<Point> {
  points.map(point => Point { x: point.x - pin.x - parting, y: point.y - pin.y })
}

fn fabric_of(part: Part) -> List<Point> {
  steps = part.piece.sections[1..].flat_map(section => section.shaping.steps)
  edge = geometry.stairs(part.piece.start_of(1), steps, part.piece.gauge)
  pinned(both_edges(edge), underarm(part))
}

fn drawing_of(part: Part) -> List<Point> {
  edge = part.drawing.corners[1..].map(corner_point)
  pinned(both_edges(edge), edge[0])
}

// The first slope is below the underarm, so the picture leaves out its mark.
fn pinned_marks(part: Part) -> List<Mark> {
  pin = underarm(part)
  marks_of(part.piece, first: 1).map(mark => {
    Mark { ..mark, wanted: pinned(mark.wanted, pin), unaltered: pinned(mark.unaltered, pin) }
  })
}

// An altered slope's letter goes on the cap's fabric, just inside the middle of the slope, and past
// the end of any mark that it has.
fn letters_of(sleeve: Part) -> List<Tag> {
  var tags = List<Tag>()
  for index, section in sleeve.piece.sections {
    if not section.is_altered() { continue }
    line = pinned(geometry.section_line(sleeve.piece, index), underarm(sleeve))
    var at = Point { x: 28.0 - (line[0].x + line[1].x) / 2.0, y: (line[0].y + line[1].y) / 2.0 }
    if mark_on(sleeve.piece, index) is some(mark) {
      at.x = max(at.x, 16.0 - pinned(mark.wanted, underarm(sleeve))[1].x)
    }

    tags.push(Tag { text: words.slope_letter(index), at, kind: "letter altered" })
  }

  tags
}

// The style sheet moves a marked slope's purple out from under its mark, by a share of the frame.
fn with_room_for_purple(frame: Frame, sleeve: Part) -> Frame {
  var ends = List<Point>()
  for index, section in sleeve.piece.sections {
    if section.is_altered() and section.is_marked() {
      ends += geometry.section_line(sleeve.piece, index)
    }
  }

  frame.covering(pinned(ends, underarm(sleeve)).map(point => point.mirrored()), 0.08 * frame.height)
}

pub view Pieces(fitting: Fitting, body_picture: Picture, cap_picture: Picture) {
  loose = pinned(loose_marks(fitting.sleeve.piece), underarm(fitting.sleeve))
  cap = (fabric_of(fitting.sleeve) + drawing_of(fitting.sleeve) + loose).map(
    point => point.mirrored()
  )

  // Most of the body is left out of the picture, so only its height matters.
  body =
    (fabric_of(fitting.body) + drawing_of(fitting.body)).map(point => Point { x: 0.0, y: point.y })

  <Stage
    frame={with_room_for_purple(table_top.covering(cap + body, 10.0), fitting.sleeve)}
    label="The armhole and the sleeve's cap, each under its drawing"
    tags={
      [
        Tag { text: "Armhole", at: Point { x: -parting - 45.0, y: -14.0 }, kind: "name" },
        Tag { text: "Sleeve cap", at: Point { x: parting + 55.0, y: -14.0 }, kind: "name" },
      ] + letters_of(fitting.sleeve)
    }
  >
    <g class="body"><PinnedPart picture={body_picture} part={fitting.body}/></g>
    <g class="cap" transform="scale(-1 1)">
      <PinnedPart picture={cap_picture} part={fitting.sleeve}/>
    </g>
  </Stage>
}

view PinnedPart(picture: Picture, part: Part) {
  piece = part.piece
  pin = underarm(part)

  <Fabric picture={picture} gauge={piece.gauge} shape={fabric_of(part)} origin={-parting}/>
  <polygon class="drawn dashed" points={svg_points(drawing_of(part))}/>
  for index, section in piece.sections key index {
    if not section.is_altered() { continue }
    <polyline
      class="altered"
      class.marked={section.is_marked()}
      points={svg_points(pinned(geometry.section_line(piece, index), pin))}
    />
  }
  <Marks marks={pinned_marks(part)}/>
}

// The first slope of each piece is below the picture, and no part of the seam.
pub fn seam_sections(fitting: Fitting) -> List<Section> {
  fitting.sleeve.piece.sections[1..] + fitting.body.piece.sections[1..]
}

// Each thread joins two points that meet in the drawing, so it leans by the error so far.
pub view Sewing(fitting: Fitting) {
  (cap, armhole) = (fitting.sleeve.side, fitting.body.side)
  (cap_end, armhole_end) = (cap.length(), armhole.length())

  <div class="sewing" class.misfit={not fitting.fits()}>
    <p>"Sleeve cap " <strong>"{cap_end} mm"</strong></p>
    <svg
      viewBox="-1 0 {max(270, max(cap_end, armhole_end)) + 2} 100"
      preserveAspectRatio="none"
      role="img"
      aria-label="The two seams, pulled straight and joined by threads"
    >
      <rect class="tape cap" width={cap_end} height="18"/>
      for index, section in fitting.sleeve.piece.sections[1..] key index {
        if not section.is_altered() { continue }
        <rect
          class="altered"
          x={cap.knitted[..index].sum().round_to(1)}
          width={cap.knitted[index].round_to(1)}
          height="18"
        />
      }
      <rect class="tape body" y="82" width={armhole_end} height="18"/>
      <rect
        class="overhang"
        x={min(cap_end, armhole_end)}
        y={if cap_end > armhole_end { 0 } else { 82 }}
        width={fitting.gap().abs()}
        height="18"
      />
      for thread in 0..=thread_count {
        fraction = F64(thread) / F64(thread_count)
        (top, bottom) = (cap.reach(fraction).round(), armhole.reach(fraction).round())
        <line
          class.strained={(top - bottom).abs() > F64(tolerance)}
          x1={top}
          y1="9"
          x2={bottom}
          y2="91"
        />
      }
    </svg>
    <p>"Armhole " <strong>"{armhole_end} mm"</strong><span>"underarm → shoulder"</span></p>
  </div>
}

pub view Verdict(fitting: Fitting) {
  <p class="verdict" class.good={fitting.fits()} class.bad={not fitting.fits()} role="status">
    {words.verdict(fitting)}
  </p>
}
