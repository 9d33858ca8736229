// A sleeve's program in words: as the lines of a table, and as a file to take away.
import fields
import ./rules/fitting { Fitting }
import ./rules/measurement { Dimension }
import ./rules/order { Method, Order }
import ./rules/piece { Cuff, Piece, Section }
import ./words

pub data Line { slope: Text, intervals: Text, decreases: Text, needles: Text }

pub Line is fields.Fields

fn added_up(numbers: [Int]) -> Text {
  if numbers.size == 1 { return "{numbers[0]}" }
  "{numbers.map(number => "{number}").join(" + ")} = {numbers.sum()}"
}

fn notes_on(section: Section) -> Text {
  var notes = List<Text>()
  if section.is_replaced() { notes.push("nearest") }
  if section.is_from_sample() { notes.push("from the sample") }
  if section.is_altered() { notes.push("altered") }
  if notes.is_empty() { "" } else { " ({notes.join(", ")})" }
}

pub fn lines_of(piece: Piece) -> List<Line> {
  slopes = List.filled_by(piece.sections.size, i => {
    section = piece.sections[i]
    Line {
      slope: words.slope_letter(i) + notes_on(section),
      intervals: added_up(section.shaping.steps.map(step => Int(step.rows))),
      decreases: added_up(section.shaping.steps.map(step => Int(step.stitches))),
      needles: "{2 * piece.start_of(i).half} → {2 * piece.start_of(i + 1).half}",
    }
  })

  if piece.cuff == 0 { return slopes }
  needles = "{piece.cast_on} → {2 * piece.start_of(0).half}"
  [Line { slope: "Cuff", intervals: "{piece.cuff}", decreases: "0", needles }] + slopes
}

// The file goes to the machine without the page, so it says how it was made and what's wrong.
pub fn file_text(ordered: Order, method: Method, fitting: Fitting, chosen_cuff: Cuff) -> Text {
  """
    Sleeve. {words.summary(ordered)}
    {words.origin(method, fitting.sleeve.piece)}
    Sleeve cap {fitting.sleeve.side.length()} mm, armhole {fitting.body.side.length()} mm.
    {words.verdict(fitting)}
    {warnings(fitting, chosen_cuff)}
    {instructions(fitting.sleeve.piece)}
    """
}

// Each one is a whole line.
fn warnings(fitting: Fitting, chosen_cuff: Cuff) -> Text {
  var text = ""
  if words.off_drawing(fitting) is some(warning) {
    text += "{warning}\n"
    for dimension in Dimension.all {
      measured = dimension.measure(fitting.sleeve)
      if measured.is_flagged() {
        text += "{dimension.label} {measured.knitted} mm, drawn {measured.drawn} mm.\n"
      }
    }
  }

  if words.short_cuff(fitting.sleeve.piece, chosen_cuff) is some(warning) { text += "{warning}\n" }
  text
}

fn instructions(piece: Piece) -> Text {
  var text = "Cast on {words.stitches(piece.cast_on)}.\n", needles = piece.cast_on
  if piece.cuff > 0 {
    text += "\nCuff: {words.rows(piece.cuff)}\n  Knit {words.rows(piece.cuff)}.\n"
  }

  for index, section in piece.sections {
    text += "\nSlope {words.slope_letter(index)}: {words.describe(section.shaping.slope)}"
    if section.is_altered() { text += ", altered from {words.describe(section.unaltered)}" }
    if section.is_replaced() { text += ", the nearest to {words.describe(section.wanted)}" }
    if section.from_sample is some(flat) {
      text += ", scaled from the sample's replacement for {words.describe(flat)}"
    }

    text += "\n"
    for step in section.shaping.steps {
      if step.rows == 0 { continue }  // The cuff has taken all of an upright slope.
      needles -= 2 * step.stitches
      text += "  Knit {words.rows(step.rows)}"
      if step.stitches > 0 {
        text += ", then take {step.stitches} off each edge ({needles} left)"
      }

      text += ".\n"
    }
  }

  text + "\nCast off {words.stitches(piece.cast_off)}, after {words.rows(piece.rows)} in all.\n"
}
