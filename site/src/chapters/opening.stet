// The first screen, which lays the drawing over the stitches.
import ../drawing/geometry { Frame, corner_point, knitted_shape }
import ../workshop
import ./board { Board, Sample, Styles }
import ./tally { Tally }

const whole_board = Frame { left: -252.0, bottom: -25.0, width: 504.0, height: 360.0 }

pub view Opening() {
  <section id="drawing" class="chapter opening">
    <div class="prose">
      <p class="kicker">"An essay for new knit programmers"</p>
      <h1>"Curves from " <em>"whole"</em> " stitches"</h1>
      <p class="lead">
        "A designer can draw a line anywhere. A knitting machine can't knit half a stitch. "
        "Your job is everything in between."
      </p>
      <p>
        "This short sleeve is knitted from the hem up, in stitches that are wider than they're tall: "
        "5\u{a0}mm by 3.6. " <strong>"Drag a yellow corner"</strong>
        " and watch the staircase of stitches follow the line."
      </p>
    </div>
    <figure>
      <Board
        picture={:opening}
        frame={whole_board.covering(knitted_shape(workshop.sample), 8.0)}
        label="The sleeve's outline, over its stitches"
      />
      <Loupe/>
      <Styles/>
    </figure>
    <div class="panel">
      <Tally piece={workshop.sample}/>
      <Rounding/>
      if workshop.sample.sections.any(section => section.is_replaced()) {
        <p class="aside too-flat">
          "A "
          <strong class="bad">"red"</strong>
          " slope is too flat for the machine, so the nearest one, in "
          <strong class="good">"green"</strong> ", is knitted in its place. "
          <a href="#limits">"See why."</a>
        </p>
      }
    </div>
  </section>
}

// A close look at the corner that was moved last.
view Loupe() {
  center = corner_point(workshop.sleeve.outline.corners[workshop.last_corner])
  frame = Frame { left: center.x - 20.0, bottom: center.y - 20.0, width: 40.0, height: 40.0 }

  <div class="loupe">
    <svg viewBox={frame.view_box()} aria-hidden="true">
      <Sample picture={:loupe}/>
      <circle class="loupe-corner" cx={center.x} cy={-center.y} r="1.1"/>
    </svg>
  </div>
}

view Rounding() {
  gauge = workshop.sample_gauge
  corner = workshop.sleeve.outline.corners[workshop.last_corner]
  stitches = F64(corner.x) / F64(gauge.width)
  rows = F64(corner.y) / F64(gauge.height)

  <p class="aside rounding">
    "The corner under the glass is {stitches.to_fixed(1)} stitches from the center and "
    "{rows.to_fixed(1)} rows up. That rounds to "
    <strong>"{gauge.stitches_in(corner.x)} and {gauge.rows_in(corner.y)}"</strong>"."
  </p>
}
