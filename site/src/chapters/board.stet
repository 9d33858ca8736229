// The drawing board: the reader's outline on top of the sample, with a handle at each corner.
import icons { Icon }
import ../drawing/fabric { Fabric, Paper, Picture }
import ../drawing/geometry { Frame, Point, corner_point, snap_to_millimeter, svg_points }
import ../drawing/marks { Mark, Marks, marks_of }
import ../drawing/stage { Handle, Stage, Tag }
import ../rules/outline { Outline }
import ../rules/piece { Piece }
import ../rules/sleeve { Sleeve, Style }
import ../words
import ../workshop

const corner_names = ["Hem", "Underarm", "Cap 1", "Cap 2", "Cap 3", "Cap 4", "Top"]

fn handles_of(outline: Outline) -> List<Handle> {
  List.filled_by(outline.corners.size, i => {
    Handle { label: "{corner_names[i]} corner", at: corner_point(outline.corners[i]) }
  })
}

// Each slope's letter goes on the fabric, just inside the middle of the slope.
fn letters_of(outline: Outline, frame: Frame) -> List<Tag> {
  List.filled_by(outline.corners.size - 1, i => {
    line = outline.corners[i..i + 2].map(corner_point)
    (rise, run) = (line[1].y - line[0].y, line[0].x - line[1].x)
    inset = frame.width * 0.03 / rise.hypot(run)
    x = (line[0].x + line[1].x) / 2.0 - rise * inset
    y = (line[0].y + line[1].y) / 2.0 - run * inset
    Tag { text: words.slope_letter(i), at: Point { x, y }, kind: "letter" }
  })
}

// On the board, a red line is the drawing's own, before it's rounded to stitches.
fn marks_on_drawing(sample: Piece, outline: Outline) -> List<Mark> {
  marks_of(sample).map(mark => {
    Mark { ..mark, wanted: outline.corners[mark.index..mark.index + 2].map(corner_point) }
  })
}

pub view Board(picture: Picture, frame: Frame, label: Str) {
  <Stage
    frame={frame}
    label={label}
    handles={handles_of(workshop.sleeve.outline)}
    tags={letters_of(workshop.sleeve.outline, frame)}
    on.pull={workshop.preview_corner(
      value.handle,
      snap_to_millimeter(value.to.x),
      snap_to_millimeter(value.to.y),
    )}
    on.release={workshop.release_corner(value)}
    on.nudge={workshop.nudge_corner(value.handle, value.right, value.up)}
  >
    <Sample picture={picture}/>
  </Stage>
}

pub view Sample(picture: Picture) {
  <Paper picture={picture} gauge={workshop.sample_gauge}/>
  <Fabric
    picture={picture}
    gauge={workshop.sample_gauge}
    shape={geometry.knitted_shape(workshop.sample)}
  />
  <polygon class="drawn" points={svg_points(geometry.drawn_shape(workshop.sleeve.outline))}/>
  <Marks marks={marks_on_drawing(workshop.sample, workshop.sleeve.outline)}/>
}

pub view Styles() {
  <div class="toolbar">
    <div class="segmented" role="group" aria-label="Start from">
      for style in Style.all {
        <button
          aria-pressed={workshop.sleeve == Sleeve(style)}
          on.click={workshop.choose_style(style)}
        >
          {style.label}
        </button>
      }
    </div>
    <button class="ghost" disabled={not workshop.can_undo} on.click={workshop.undo_change()}>
      <Icon name={icons.undo_2}/>"Undo"
    </button>
  </div>
}
