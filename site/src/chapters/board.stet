// The drawing board: the reader's outline on top of the sample, with a handle at each corner.
import ../drawing/fabric { Fabric, Paper, Picture }
import ../drawing/geometry {
  Frame, corner_point, drawn_shape, in_microns, knitted_shape, svg_points,
}
import ../drawing/stage { Handle, Stage, Tag }
import ../rules/outline { Outline }
import ../workshop

const corner_names = ["Hem", "Underarm", "Cap 1", "Cap 2", "Cap 3", "Cap 4", "Top"]

fn handles_of(outline: Outline) -> List<Handle> {
  List.filled_by(outline.corners.size, i => {
    Handle { label: "{corner_names[i]} corner", at: corner_point(outline.corners[i]) }
  })
}

pub view Board(picture: Picture, frame: Frame, label: Str, tags: [Tag] = []) {
  <Stage
    frame={frame}
    label={label}
    handles={handles_of(workshop.sleeve.outline)}
    tags={tags}
    on.pull={workshop.pull_corner(value.handle, in_microns(value.to.x), in_microns(value.to.y))}
    on.release={workshop.release_corner(value)}
    on.nudge={workshop.nudge_corner(value.handle, value.right, value.up)}
  >
    <Sample picture={picture}/>
  </Stage>
}

pub view Sample(picture: Picture) {
  <Paper picture={picture} gauge={workshop.sample_gauge}/>
  <Fabric picture={picture} gauge={workshop.sample_gauge} shape={knitted_shape(workshop.sample)}/>
  <polygon class="drawn" points={svg_points(drawn_shape(workshop.sleeve.outline))}/>
}
