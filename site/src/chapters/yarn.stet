// Another yarn, a wash and another size, and what they do to the seam.
import ../drawing/marks { MarkKey }
import ../production
import ../rules/fitting { tolerance }
import ../rules/machine { Step }
import ../rules/order { Method, sample_order }
import ../words
import ../workshop
import ./dials { Dials }
import ./seam_picture { SeamPicture }
import ./seam_verdict { SeamVerdict }
import ./sewing { Sewing }

pub view Yarn() {
  <section id="yarn" class="chapter">
    <div class="prose">
      <p class="kicker">"3 · Production"</p>
      <h2>"Now change the yarn"</h2>
      <p>
        "Your sleeve is the factory's sample, and on paper its cap is just as long as its armhole. "
        "Then comes an order in another yarn or size. Why not multiply each step, and round it? "
        <strong>"Scrub the sliders"</strong> " and see."
      </p>
    </div>
    <figure>
      <SeamPicture fitting={production.unaltered_fitting} body_picture={:body} cap_picture={:cap}/>
      <Sewing fitting={production.unaltered_fitting}/>
      <SeamVerdict fitting={production.unaltered_fitting}/>
      <p class="aside">
        "Dashes show the drawing. Each thread joins two points that should meet, and turns red when "
        "they're over {tolerance}\u{a0}mm apart. "
        <MarkKey shown={production.unaltered_fitting.seam_sections()}/>
      </p>
    </figure>
    <div class="panel">
      <Dials/>
      <div class="toolbar">
        <div class="segmented" role="group" aria-label="How the program is written">
          <MethodButton method={:scale_program} label="Scale the program"/>
          <MethodButton method={:start_from_drawing} label="Start from the drawing"/>
        </div>
        <button
          class="ghost"
          disabled={production.order == sample_order}
          on.click={production.choose_order(sample_order)}
        >
          "Reset"
        </button>
      </div>
      <Explanation/>
      <Replaced/>
    </div>
  </section>
}

// These say when the seam is off because of the machine's limits, and not only from rounding.
view Replaced() {
  seam = production.unaltered_fitting.seam_sections()
  replaced = seam.count(section => section.is_replaced())

  if replaced > 0 {
    <p class="aside bad replaced">
      "The machine can't knit {replaced.with_noun("slope", "slopes")} of this seam, and knits the "
      "nearest instead."
    </p>
  }
  if seam.any(section => section.is_from_sample()) {
    <p class="aside bad from-sample-note">
      "The sample's seam was already off its drawing, because of "
      <a href="#limits">"the machine's limits"</a>
      ", and scaling copies that."
    </p>
  }
}

view MethodButton(method: Method, label: Str) {
  <button aria-pressed={production.method == method} on.click={production.choose_method(method)}>
    {label}
  </button>
}

view Explanation() {
  steps = workshop.sample.sections[1..].flat_map(section => section.shaping.steps)
  narrowing = steps.filter(step => step.stitches > 0)

  <p class="aside explanation">
    match production.method {
      :scale_program => {
        if narrowing.first() is some(step) {
          <Example step={step}/>
          " The cap has {narrowing.size.with_noun("step", "steps")} to round, and the errors add up. "
        }
        "Most of the armhole is one straight run, which is rounded once."
      }
      :start_from_drawing => {
        "Now the old program is thrown away. Each corner of the drawing is rounded to the new "
        "stitches, and the steps are spread afresh, so "
        <strong>"rounding errors can't pile up"</strong>
        ". A coarse yarn can still miss, so always measure the seam."
      }
    }
  </p>
}

view Example(step: Step) {
  (across, up) = (production.order.stitch_ratio(), production.order.row_ratio())
  (stitches, rows) = (across.of_hundredths(step.stitches), up.of_hundredths(step.rows))

  "The cap's first step was {words.stitches(step.stitches)} after {words.rows(step.rows)}. "
  "Here it should be "
  <strong>"{words.decimal(stitches)} after {words.decimal(rows)}"</strong>
  ", which rounds to "
  <strong>"{across.of_whole(step.stitches)} after {up.of_whole(step.rows)}"</strong> "."
}
