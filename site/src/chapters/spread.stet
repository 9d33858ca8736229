// The exercise: the reader spreads one slope's steps, and then sees the even spacing.
import ../rules/exercise { verdict_on }
import ../rules/gauge { hundredths }
import ../rules/machine { Machine, Slope }
import ../rules/shaping { Shaping }
import ../rules/sleeve { slope_count }
import ../words
import ../workshop
import ./edge { Edge }

// One of the sleeve's slopes, as it was drawn at some time and on some machine.
data Problem { index: Size, slope: Slope, machine: Machine }

// A new problem starts afresh, and the reader's work on the others waits for them to come back.
var attempts = Map<Problem, Shaping>()

pub view Spread() {
  var chosen: Size = 0
  var is_revealed = false
  live section = workshop.sample.sections[@chosen]
  live even = @section.shaping
  live problem = Problem { index: @chosen, slope: @even.slope, machine: @even.machine }

  <section id="spread" class="chapter">
    <div class="prose">
      <p class="kicker">"1 · Your turn"</p>
      <h2>"Spread the steps"</h2>
      <p>
        "To narrow, the machine pauses between rows and moves the edge stitches inward. That's a "
        <em>"step"</em> ", and the rows that lead up to it are its " <em>"interval"</em> "."
      </p>
      <p class="task">
        "On each edge, slope {words.slope_letter(@chosen)} of your sleeve loses "
        <strong>{words.describe(@even.slope)}</strong> ". "
        if needs_spreading(@even) {
          "Its steps start out bunched at the bottom. " <strong>"Drag them up"</strong>
          " until they're spread evenly along the line. The last one stays at the top."
        } else if has_room(@even) {
          "That leaves too little room to bunch its steps, so try another slope."
        } else {
          "That leaves no step to move, so try another slope."
        }
      </p>
      if @section.is_replaced() {
        <p class="aside bad replaced">
          "You drew {words.describe(@section.wanted)}, which is too flat for the machine. This is "
          "the nearest slope that it can knit."
        </p>
      }
    </div>
    // The key drops a step that's being dragged when its problem goes.
    <Exercise key={@problem} problem={@problem} even={@even} is_revealed={edit @is_revealed}/>
    <div class="panel">
      <div class="choice">
        <span id="slope-choice">"Slope"</span>
        <div class="segmented" role="group" aria-labelledby="slope-choice">
          for index in 0..slope_count {
            <button aria-pressed={@chosen == index} on.click={@chosen = index}>
              {words.slope_letter(index)}
            </button>
          }
        </div>
      </div>
      if @is_revealed and @even.slope.stitches > 0 { <Method even={@even}/> }
    </div>
  </section>
}

fn has_room(shaping: Shaping) -> Bool {
  shaping.steps.size > 1 and shaping.slope.rows > shaping.steps.size * shaping.machine.fewest_rows
}

// With a row or so to spare, even the bunched steps may be as good as the answer.
fn needs_spreading(even: Shaping) -> Bool { not is_as_good(even.bunched(), even) }

view Exercise(problem: Problem, even: Shaping, edit is_revealed: Bool) {
  var preview: Shaping? = none
  live settled = @attempts.get(problem) else even.bunched()
  live attempt = @preview else @settled

  fn with_step_at(step: Size, row: Int) -> Shaping {
    var moved = @settled
    moved.move_step(step, row)
    moved
  }

  fn release(is_kept: Bool) {
    if @preview.take() is some(pulled) and is_kept { @attempts[problem] = pulled }
  }

  fn nudge(step: Size, rows: Int) {
    @attempts[problem] = with_step_at(step, @settled.row_of(step) + rows)
  }

  <figure>
    <div class="pair">
      <div class="attempt">
        <Edge
          picture={:attempt}
          title="Your spacing"
          shaping={@attempt}
          is_movable={needs_spreading(even)}
          on.pull={@preview = with_step_at(value.0, value.1)}
          on.release={release(value)}
          on.nudge={nudge(value.0, value.1)}
        />
      </div>
      <div class="answer" id="answer" tabindex="-1">
        if @is_revealed {
          <Edge picture={:answer} title="Even spacing" shaping={even}/>
        } else {
          <div class="veil">
            <p>"Have a go first."</p>
            <button
              class="primary"
              on.click={
                @is_revealed = true
                Window.focus("answer")
              }
            >
              "Reveal the even spacing"
            </button>
          </div>
        }
      </div>
    </div>
    if needs_spreading(even) {
      <div class="toolbar">
        <p class="verdict" class.good={is_as_good(@attempt, even)} role="status">
          {judge(@attempt, even)}
        </p>
        <button
          class="ghost"
          disabled={@attempt == even.bunched()}
          on.click={@attempts[problem] = even.bunched()}
        >
          "Start over"
        </button>
      </div>
    }
  </figure>
}

fn is_as_good(attempt: Shaping, even: Shaping) -> Bool { verdict_on(attempt, even) == :solved }

fn judge(attempt: Shaping, even: Shaping) -> Text {
  difference = "longest and shortest intervals differ by {words.rows(attempt.unevenness())}"
  match verdict_on(attempt, even) {
    :solved => "That's it. You've done as well as the even spacing."
    :unmixed => "The right intervals! Now mix the long with the short."
    :closer_but_uneven => "Closer to the line, but not even: your {difference}. An even spacing keeps them within a row."
    :uneven => "Your {difference}."
  }
}

view Method(even: Shaping) {
  count = even.steps.size
  interval = even.slope.rows / count
  spare = even.slope.rows % count

  <div class="prose method">
    if spare == 0 {
      <p>"This one divides exactly: a step every {words.rows(interval)}. Most slopes don't."</p>
    } else {
      <p>
        "{even.slope.rows} rows don't divide into {count} steps. A step every {words.rows(interval)} "
        "would finish {words.rows(spare)} early. So don't round the interval. "
        <strong>"Round the running total"</strong> ", and no error is carried forward:"
      </p>
      <ol class="totals">
        for index in 0..count {
          exact = hundredths((index + 1) * even.slope.rows, count)
          <li>"{words.decimal(exact)} → " <strong>"{even.row_of(index)}"</strong></li>
        }
      </ol>
    }
    if even.slope.stitches > count {
      <p>"There isn't time for a step per stitch, so the stitches are shared out the same way."</p>
    }
  </div>
}
