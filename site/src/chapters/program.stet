// The finished program, and a machine that knits it a row at a time.
import browser
import icons { Icon }
import extra/data_table
import ../alterations
import ../drawing/fabric { Fabric, Paper, Rib }
import ../drawing/geometry { Frame, Point, both_edges, drawn_shape, in_millimeters, svg_points }
import ../drawing/marks { MarkKey, Marks, loose_marks, marks_of }
import ../drawing/stage { Stage }
import ../listing
import ../production
import ../rules/fitting { Part }
import ../rules/piece { Cuff, cuffs }
import ../rules/shaping { total_stitches }
import ../words
import ./choice { Choice }
import ./slider { Slider }
import ./tally { Tally }

const floor = Frame { left: -280.0, bottom: -20.0, width: 560.0, height: 340.0 }
const time_for_a_row = 70ms

// Until the reader starts the machine, and once it has finished, the whole sleeve shows.
var stopped_at: Int? = none
var is_knitting = false

var chosen_cuff: Cuff = 0

// Chapter 5's garment, which has the alterations and the cuff. The picture, the table and the
// download all come from it, so they show the same cuff.
live cuffed_fitting = alterations.repair.with_cuff(@chosen_cuff)
live piece = @cuffed_fitting.sleeve.piece
live row = min(@stopped_at else @piece.rows, @piece.rows)
live needles = @piece.cast_on - 2 * total_stitches(@piece.steps_until(@row))

fn go_to(wanted: Int) {
  @stopped_at = if wanted < @piece.rows { wanted } else { none }
}

fn start_or_pause() {
  if not @is_knitting and @row == @piece.rows { go_to(0) }
  @is_knitting = not @is_knitting
}

task knit {
  run while @is_knitting

  while @row < @piece.rows {
    await sleep(time_for_a_row)
    go_to(@row + 1)
  }

  @is_knitting = false
}

fn download() {
  text = listing.file_text(production.order, production.method, @cuffed_fitting, @chosen_cuff)
  Files.download(File([text], "sleeve.txt"))
}

pub view Program() {
  <section id="program" class="chapter">
    <div class="prose">
      <p class="kicker">"5 · The program"</p>
      <h2>"All that the machine knows"</h2>
      <p>
        "The machine never sees your curve. It gets a list of whole numbers, and they have to add "
        "up exactly. A stitch that isn't accounted for is a hole."
      </p>
      <p>
        "But a program that adds up can still be the wrong shape. That's why you keep the drawing, and "
        "go back to it for every yarn and every size."
      </p>
    </div>
    <figure>
      <Loom part={@cuffed_fitting.sleeve} row={@row}/>
      <div class="toolbar player">
        <button class="primary" on.click={start_or_pause()}>
          if @is_knitting {
            <Icon name={icons.pause}/>"Pause"
          } else {
            <Icon name={icons.play}/>"Knit it"
          }
        </button>
        <Slider
          aria-label="Row"
          min="0"
          max={@piece.rows}
          setting={@row}
          on.slide={
            @is_knitting = false
            go_to(value)
          }
        />
        <p class="aside progress">
          "Row {@row} of {@piece.rows}, " <strong>{words.stitches(@needles)}</strong>
        </p>
      </div>
      if @piece.sections.any(section => section.is_marked()) {
        <p class="aside"><MarkKey shown={@piece.sections}/></p>
      }
    </figure>
    <div class="panel">
      <CuffChoice/>
      <Tally piece={@piece}/>
      <p class="aside order">
        "{words.summary(production.order)} {words.origin(production.method, @piece)}"
      </p>
      <div class="toolbar download">
        <button on.click={download()}><Icon name={icons.download}/>"Download the program"</button>
        if not @cuffed_fitting.fits() {
          <p class="verdict bad">{words.verdict(@cuffed_fitting)}</p>
        }
        if words.off_drawing(@cuffed_fitting) is some(warning) {
          <p class="aside caveat">{warning}</p>
        }
      </div>
    </div>
    <Lines lines={listing.lines_of(@piece)}/>
  </section>
}

view CuffChoice() {
  <Choice
    label="Rows in the cuff"
    numbers={cuffs.map(rows => Int(rows))}
    chosen={@chosen_cuff}
    on.choose={@chosen_cuff = value}
  />
  <p class="aside bad no-room" role="status">
    if words.short_cuff(@piece, @chosen_cuff) is some(warning) { {warning} }
  </p>
}

view Loom(part: Part, row: Int) {
  knitted = part.piece
  drawn = drawn_shape(part.drawing)
  edge = geometry.edge_until(knitted, row)
  ribbed = min(row, knitted.cuff)
  of_cuff = if ribbed > 0 { ", with {words.rows(ribbed)} of ribbed cuff" } else { "" }

  <Stage
    frame={floor.covering(geometry.knitted_shape(knitted) + drawn + loose_marks(knitted), 14.0)}
    label="The sleeve after {words.rows(row)}{of_cuff}"
  >
    <Paper picture={:program} gauge={knitted.gauge}/>
    <Fabric picture={:program} gauge={knitted.gauge} shape={both_edges(edge)}/>
    if ribbed > 0 {
      band = both_edges(geometry.edge_until(knitted, ribbed))
      <Rib picture={:program} gauge={knitted.gauge} shape={band}/>
    }
    <polygon class="drawn dashed" points={svg_points(drawn)}/>
    <Marks marks={marks_of(knitted)}/>
    if row < knitted.rows {
      <Needles end={edge[edge.size - 1]} pitch={in_millimeters(knitted.gauge.width)}/>
    }
  </Stage>
}

// A needle holds each stitch of the top row, and the carriage that knits them waits at the end.
view Needles(end: Point, pitch: F64) {
  level = -end.y - 4.0

  <path
    class="needles"
    d="M{-end.x + pitch * 0.4} {level}H{end.x}"
    stroke-dasharray="{pitch * 0.2} {pitch * 0.8}"
  />
  <rect class="rail" x="-2000" y={level - 7.0} width="4000" height="3"/>
  <rect class="carriage" x={end.x + 4.0} y={level - 12.0} width="22" height="13" rx="3"/>
}

view Lines(lines: List<listing.Line>) {
  live columns = [
    data_table.column("slope", "Slope", sortable: false),
    data_table.column("intervals", "Rows before each step", sortable: false, cell_class: "wrap"),
    data_table.column("decreases", "Stitches off each edge", sortable: false, cell_class: "wrap"),
    data_table.column("needles", "On the needles", sortable: false),
  ]
  live table = data_table.table(lines, line => line.slope, @columns)

  <div class="listing"><data_table.Table table={@table} label="The sleeve's program"/></div>
}
