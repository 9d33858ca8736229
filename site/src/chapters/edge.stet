// A close-up of one slope's staircase, with its intervals added up underneath.
import ../drawing/fabric { Fabric, Paper, Picture }
import ../drawing/geometry { Frame, Point, in_millimeters, spot_point, stairs, svg_points }
import ../drawing/stage { Handle, Stage, Tag }
import ../rules/piece { Spot }
import ../rules/shaping { Shaping }
import ../words
import ../workshop { sample_gauge }

// On a taller slope, the intervals' tags would run into each other.
const most_rows_tagged = 48

// `on.pull` gives a step and the row that it's pulled to, and `on.nudge` a step and a change of
// row.
pub view Edge(
  picture: Picture,
  title: Str,
  shaping: Shaping,
  is_movable: Bool = false,
  on.pull: (Size, Int),
  on.release: Bool,
  on.nudge: (Size, Int),
) {
  foot = Spot { half: shaping.slope.stitches, row: 0 }
  line = [foot, foot.after(shaping.slope)].map(spot => spot_point(spot, sample_gauge))
  frame = close_up(line[0], line[1])
  inside = [Point { x: frame.left - 5.0, y: line[1].y }, Point { x: frame.left - 5.0, y: 0.0 }]

  <Stage
    frame={frame}
    label="{title}: {words.describe(shaping.slope)}"
    handles={if is_movable { handles_of(shaping) } else { [] }}
    tags={tags_of(shaping, frame)}
    on.pull={on.pull((value.handle, row_at(value.to.y)))}
    on.release={on.release(value)}
    on.nudge={on.nudge((value.handle, value.up))}
  >
    <Paper picture={picture} gauge={sample_gauge}/>
    <Fabric
      picture={picture}
      gauge={sample_gauge}
      shape={stairs(foot, shaping.steps, sample_gauge) + inside}
    />
    <polyline class="drawn" points={svg_points(line)}/>
  </Stage>
  <h3>{title}</h3>
  <p class="sum">
    "{shaping.steps.map(step => "{step.rows}").join(" + ")} = {words.rows(shaping.slope.rows)}"
  </p>
  <p class="aside">
    "The worst step is "
    <strong class="stray">
      {words.millimeters(shaping.stray() * in_millimeters(sample_gauge.width))}
    </strong>
    " off the line."
  </p>
}

fn close_up(foot: Point, top: Point) -> Frame {
  smallest = Frame {
    left: foot.x / 2.0 - 21.0,
    bottom: top.y / 2.0 - 28.0,
    width: 42.0,
    height: 56.0,
  }

  smallest.covering([foot, top], 9.0)
}

fn row_at(height: F64) -> Int {
  (height / in_millimeters(sample_gauge.height)).round().to_int_clamped()
}

// The inside corner of a step, which is on the line if the step is just where it should be.
fn step_point(shaping: Shaping, index: Size) -> Point {
  half = shaping.slope.stitches - shaping.stitches_by(index)
  spot_point(Spot { half, row: shaping.row_of(index) }, sample_gauge)
}

fn handles_of(shaping: Shaping) -> List<Handle> {
  List.filled_by(shaping.steps.size - 1, i => Handle {
    label: "Step {i + 1}",
    at: step_point(shaping, i),
  })
}

// Each interval's rows are written beside it.
fn tags_of(shaping: Shaping, frame: Frame) -> List<Tag> {
  if shaping.slope.rows > most_rows_tagged { return [] }
  List.filled_by(shaping.steps.size, i => {
    step = shaping.steps[i]
    corner = step_point(shaping, i)
    x = corner.x + in_millimeters(step.stitches * sample_gauge.width) + frame.width * 0.055
    y = corner.y - in_millimeters(step.rows * sample_gauge.height) / 2.0
    Tag { text: "{step.rows}", at: Point { x, y }, kind: "interval" }
  })
}
