// The reader alters the cap until its seam fits, and sees what that costs.
import ../alterations
import ../drawing/marks { MarkKey }
import ../rules/piece { Piece, Section }
import ../rules/repair { CapIndex, Press }
import ../rules/sleeve { slope_count }
import ../words
import ./measurements { Measurements }
import ./seam_picture { SeamPicture }
import ./seam_verdict { SeamVerdict }
import ./sewing { Sewing }

pub view Repairs() {
  fitting = alterations.altered_fitting

  <section id="repair" class="chapter">
    <div class="prose">
      <p class="kicker">"4 · The repair"</p>
      <h2>"Mend the seam, and count the cost"</h2>
      <p>
        "On a tight machine, both methods can miss. Then you alter the cap by hand. "
        <strong>"Lengthen or shorten its slopes"</strong>
        " until the seam fits. A slope that gets too flat gives up stitches, which are cast off at "
        "the top."
      </p>
      <p>
        "“Fit it for me” presses the same buttons, each time for the slope that's most too tall or "
        "most too short. But a seam that fits doesn't make the right sleeve, so measure it afterward."
      </p>
    </div>
    <figure>
      <SeamPicture fitting={fitting} body_picture={:repair_body} cap_picture={:repair_cap}/>
      <p class="aside">
        "Dashes show the drawing. An altered slope is purple, and has its letter. "
        <MarkKey shown={fitting.seam_sections()}/>
      </p>
    </figure>
    <div class="bench">
      <div class="seam">
        <Sewing fitting={fitting}/>
        <div class="outcome">
          <SeamVerdict fitting={fitting}/>
          <p class="aside caveat" role="status">
            if words.off_drawing(fitting) is some(warning) { {warning} }
          </p>
        </div>
      </div>
      <Buttons piece={fitting.sleeve.piece}/>
    </div>
    <Measurements sleeve={fitting.sleeve}/>
  </section>
}

view Buttons(piece: Piece) {
  <div class="panel">
    <ul class="slopes" aria-label="The cap's slopes">
      for index in 1..slope_count {
        <CapSlope index={index} section={piece.sections[index]}/>
      }
    </ul>
    <div class="toolbar">
      <button class="primary" disabled={not alterations.can_fit} on.click={alterations.fit()}>
        "Fit it for me"
      </button>
      <button class="ghost" disabled={not piece.is_altered()} on.click={alterations.take_out()}>
        "Take out the alterations"
      </button>
    </div>
    <p class="aside stuck" role="status">
      if alterations.is_stuck {
        "This cap can't be altered enough to fit. Redraw the sleeve, or loosen the machine's limits."
      }
    </p>
  </div>
}

view CapSlope(index: CapIndex, section: Section) {
  <li class.altered={section.is_altered()}>
    <strong>{words.slope_letter(index)}</strong>
    <p>
      <span>{words.describe(section.shaping.slope)}</span>
      if section.is_altered() { <small>"altered"</small> }
    </p>
    <PressButton index={index} press={:lengthen} label="Lengthen"/>
    <PressButton index={index} press={:shorten} label="Shorten"/>
  </li>
}

view PressButton(index: CapIndex, press: Press, label: Str) {
  <button
    aria-label="{label} {words.slope_letter(index)}"
    disabled={not alterations.can_press(index, press)}
    on.click={alterations.press(index, press)}
  >
    {label}
  </button>
}
