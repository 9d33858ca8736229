// The first screen, which lays the drawing over the stitches.
import ../drawing/fabric { Fabric, Paper }
import ../drawing/geometry { Frame, drawn_shape, knitted_shape, svg_points }
import ../drawing/stage { Stage }
import ../rules/piece { Piece }
import ../workshop

const whole_board = Frame { left: -260.0, bottom: -45.0, width: 520.0, height: 395.0 }

pub view Opening() {
  <section id="drawing" class="chapter opening">
    <div class="prose">
      <p class="kicker">"An essay for new knit programmers"</p>
      <h1>"Curves from " <em>"whole"</em> " stitches"</h1>
      <p class="lead">
        "A designer can draw a line anywhere. A knitting machine can't knit half a stitch. "
        "Your job is everything in between."
      </p>
      <p>
        "This sleeve is knitted from the hem up, in stitches 5 mm wide and 3.6 mm tall. "
        "So a 10 cm square is 20 stitches by 28 rows, and no slope is the same in stitches as it "
        "is on paper."
      </p>
    </div>
    <figure>
      <Stage frame={whole_board} label="The sleeve's outline, over its stitches">
        <Paper picture={:opening} gauge={workshop.sample.gauge}/>
        <Fabric
          picture={:opening}
          gauge={workshop.sample.gauge}
          shape={knitted_shape(workshop.sample)}
        />
        <polygon class="drawn" points={svg_points(drawn_shape(workshop.sleeve.outline))}/>
      </Stage>
    </figure>
    <div class="panel"><Tally piece={workshop.sample}/></div>
  </section>
}

view Tally(piece: Piece) {
  <dl class="tally">
    <div><dt>"cast on"</dt><dd>"{piece.cast_on}"</dd></div>
    <div class="minus"><dt>"decreased"</dt><dd>"{piece.decreases()}"</dd></div>
    <div class="equals"><dt>"cast off"</dt><dd>"{piece.cast_off}"</dd></div>
    <div class="apart"><dt>"rows"</dt><dd>"{piece.rows}"</dd></div>
  </dl>
}
