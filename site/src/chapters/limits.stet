// The machine's limits, and the slopes that they rule out.
import ../drawing/geometry { Frame, corner_point, spot_point }
import ../rules/machine { max_setting }
import ../rules/piece { Section }
import ../rules/sleeve { SlopeIndex, slope_count }
import ../words
import ../workshop
import ./board { Board, Styles }
import ./choice { Choice }

const settings = List.filled_by(max_setting, i => i + 1)
const cap_frame = Frame { left: -35.0, bottom: 92.0, width: 280.0, height: 200.0 }

// The right side of the cap, as it's drawn and as it's knitted. The hem shows if its slope is
// replaced, or if it's the corner that the reader is moving.
live frame = {
  first = if workshop.sample.sections[0].is_replaced() or workshop.last_corner == 0 { 0 } else { 1 }
  drawn = workshop.sleeve.outline.corners[first..].map(corner_point)
  top = spot_point(workshop.sample.start_of(slope_count), workshop.sample_gauge)
  cap_frame.covering(drawn + [top], 12.0)
}

pub view Limits() {
  <section id="limits" class="chapter">
    <div class="prose">
      <p class="kicker">"2 · The machine"</p>
      <h2>"Some lines can't be knitted"</h2>
      <p>
        "A loop only stretches so far before the yarn breaks, and it needs a few rows to settle "
        "before the next step. Between them, those limits set the flattest slope there can be. "
        <strong>"Tighten a limit"</strong>
        ", or flatten the sleeve's curved top, which is called its "
        <em>"cap"</em> "."
      </p>
    </div>
    <figure>
      <Board picture={:limits} frame={@frame} label="The sleeve's cap, with its slopes"/>
      <Styles/>
    </figure>
    <div class="panel">
      <Choice
        label="Most stitches in a step"
        numbers={settings}
        chosen={workshop.machine.most_stitches}
        on.choose={workshop.set_most_stitches(value)}
      />
      <Choice
        label="Fewest rows between steps"
        numbers={settings}
        chosen={workshop.machine.fewest_rows}
        on.choose={workshop.set_fewest_rows(value)}
      />
      <ul class="marks" tabindex="-1">
        for index, section in workshop.sample.sections key index {
          if section.is_replaced() { <Replacement index={index} section={section}/> }
        }
        if not workshop.sample.sections.any(section => section.is_replaced()) {
          <li class="clear"><p>"This machine can knit all six slopes."</p></li>
        }
      </ul>
    </div>
  </section>
}

view Replacement(index: SlopeIndex, section: Section) {
  letter = words.slope_letter(index)

  <li>
    <p>
      <strong class="bad">"Slope {letter} can't be knitted."</strong>
      " It asks for {words.describe(section.wanted)}, and that many rows allow "
      "{workshop.machine.reach(section.wanted.rows)}. The nearest that can is "
      <strong class="good">{words.describe(section.shaping.slope)}</strong> "."
    </p>
    if workshop.sleeve.with_nearest(index, workshop.machine, workshop.sample_gauge) is none {
      <p class="aside">"There's no room to redraw it. Lower the top of the sleeve first."</p>
    } else {
      <button class="small" on.click={workshop.redraw_as_nearest(index)}>
        "Redraw {letter} that way"
      </button>
    }
  </li>
}
