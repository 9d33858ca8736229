import ./rules/fixtures { Burst, Choices, Drag, dragged, repair_for, sample_stitch, usual_machine }
import ./rules/machine { Machine, Slope }
import ./rules/order { Method, sample_order }
import ./rules/piece { cuffs }

fn numbers_in(text: Str) -> List<Int> {
  text.replace("(", " ").words().list().filter_map(word => word.to_int())
}

// One slope or the cuff, as someone who has only the file would knit it.
type Knitted {
  heading: List<Int>,
  needles_before: Int,
  intervals: List<Int> = [],
  decreases: List<Int> = [],
}

// Knits the file a line at a time, and expects each count in it to be what's then on the needles.
fn knit_by_hand(file: Str, machine: Machine) -> List<Knitted> {
  lines = file.lines().filter(line => not line.is_blank())
  expect lines[0].starts_with("Cast on ") and lines[lines.size - 1].starts_with("Cast off ")

  var needles = numbers_in(lines[0])[0], row = 0, last_step = 0, slopes = List<Knitted>()
  for line in lines[1..lines.size - 1] {
    numbers = numbers_in(line)
    if line.starts_with("Slope ") or line.starts_with("Cuff: ") {
      slopes.push(Knitted { heading: numbers, needles_before: needles })
      continue
    }

    taken = numbers.get(1) else 0
    row += numbers[0]
    needles -= 2 * taken
    if numbers.size > 1 {
      expect 1 <= taken <= machine.most_stitches and row - last_step >= machine.fewest_rows
      expect numbers[2] == needles
      last_step = row
    }

    slopes[slopes.size - 1].intervals.push(numbers[0])
    slopes[slopes.size - 1].decreases.push(taken)
  }

  expect numbers_in(lines[lines.size - 1]) == [needles, row] and needles >= 2
  slopes
}

fn is_too_flat(slope: Slope, machine: Machine) -> Bool {
  slope.stitches > machine.most_stitches * (slope.rows / machine.fewest_rows)
}

// A cell with several terms ends with their sum.
fn with_total(terms: [Int]) -> List<Int> {
  if terms.size == 1 { terms } else { terms + [terms.sum()] }
}

test "any download can be knitted from its words alone, and the table says the same" (
  choices: Choices,
  drags: [Drag],
) {
  Choices { style, machine, ordered, method } = choices
  outline = dragged(style, drags).outline
  program = ordered.knit(outline, machine, method)
  slopes = knit_by_hand(instructions(program), machine)
  lines = lines_of(program)
  expect slopes.size == 6 and lines.size == 6
  for index, slope in slopes {
    section = program.sections[index]
    expect slope.intervals == section.shaping.steps.map(step => Int(step.rows))
    expect slope.decreases == section.shaping.steps.map(step => Int(step.stitches))

    // A slope that's too flat is named, after the one that's knitted in its place.
    var named = List<Int>(), notes = List<Text>()
    if is_too_flat(section.wanted, machine) {
      named += [Int(section.wanted.stitches), Int(section.wanted.rows)]
      notes.push("nearest")
    }

    // So is one that was too flat in the sample, if that's been scaled to another order.
    in_sample = outline.slopes(sample_order.gauge())[index]
    if method == :scale_program and ordered != sample_order and is_too_flat(in_sample, machine) {
      named += [Int(in_sample.stitches), Int(in_sample.rows)]
      notes.push("from the sample")
    }

    expect slope.heading == [slope.decreases.sum(), slope.intervals.sum()] + named

    line = lines[index]
    expect line.slope[1..] == if notes.is_empty() { "" } else { " ({notes.join(", ")})" }
    expect numbers_in(line.intervals) == with_total(slope.intervals)
    expect numbers_in(line.decreases) == with_total(slope.decreases)
    expect numbers_in(line.needles)
      == [slope.needles_before, slope.needles_before - 2 * slope.decreases.sum()]
  }
}

// Chapter 3's words, for a cap that's this much longer than its armhole.
fn expected_verdict(gap: Int) -> Text {
  if gap > 8 {
    return "It doesn't fit. The cap is {gap} mm too long, and will pucker."
  }

  if gap < -8 {
    return "It doesn't fit. The cap is {-gap} mm too short, and will pull."
  }

  if gap == 0 { return "It fits exactly." }
  "It fits. A difference of {gap.abs()} mm can be eased away."
}

// What follows the verdict, if no cuff was chosen.
fn expected_warnings(fitting: Fitting) -> Text {
  var lines = ""
  for dimension in Dimension.all {
    measured = dimension.measure(fitting.sleeve)
    if (measured.knitted - measured.drawn).abs() > 8 {
      lines += "\n{dimension.label} {measured.knitted} mm, drawn {measured.drawn} mm."
    }
  }

  if fitting.gap().abs() > 8 or lines == "" { return "" }
  "The seam fits, but the sleeve is off its drawing.{lines}"
}

test "any download's method, lengths and verdict are those of the program under them" (
  choices: Choices,
  drags: [Drag],
) {
  Choices { style, machine, ordered, method } = choices
  drawn = dragged(style, drags)
  fitting = Fitting(drawn, machine, ordered, method)
  file = file_text(ordered, method, fitting, 0)
  expect file.bytes.all(byte => byte == '\n' or ' ' <= byte <= '~')

  (top, some(program)) = file.cut_text("\n\n") else panic("no blank line")
  [_, origin, lengths, verdict] = top.lines()[..4] else panic("the heading has four lines")
  named: Method = if origin.starts_with("Scaled") { :scale_program } else { :start_from_drawing }
  expect named == method and program == instructions(ordered.knit(drawn.outline, machine, named))

  // The cap is measured from the file's own steps: slopes B to F, and half of what's cast off.
  slopes = knit_by_hand(program, machine)
  stitch = ordered.gauge()
  flat_top = (slopes[5].needles_before / 2 - slopes[5].decreases.sum()) * stitch.width
  microns = F64(flat_top) + slopes[1..].sum(slope => {
    F64(slope.decreases.sum() * stitch.width).hypot(F64(slope.intervals.sum() * stitch.height))
  })

  [cap, armhole] = numbers_in(lengths) else panic("the seam has two lengths")
  expect F64(cap).is_near(microns / 1000.0, 0.500001) and armhole == fitting.body.side.length()
  expect verdict == expected_verdict(cap - armhole)
  expect top.lines()[4..].join("\n") == expected_warnings(fitting)
}

test "any altered download can be knitted from its words, and says just what was altered" (
  choices: Choices,
  drags: [Drag],
  bursts: [Burst],
) {
  began = repair_for(choices, drags).with_cuff(0)
  fitting = repair_for(choices, drags, bursts).with_cuff(0)
  (top, some(program)) = file_text(choices.ordered, choices.method, fitting, 0).cut_text("\n\n")
    else panic("no blank line")
  before = knit_by_hand(instructions(began.sleeve.piece), choices.machine)
  after = knit_by_hand(program, choices.machine)
  expect after[0] == before[0]

  headings = program.lines().filter(line => line.starts_with("Slope "))
  for index, line in lines_of(fitting.sleeve.piece) {
    slope = after[index]
    counts: List<Int> = [slope.decreases.sum(), slope.intervals.sum()]
    is_altered = counts != before[index].heading[..2]
    expect slope.heading == (if is_altered { counts } else { [] }) + before[index].heading
    expect line.slope.contains("altered") == is_altered
    expect line.slope.contains("nearest") == headings[index].contains("the nearest to")
    expect line.slope.contains("sample") == headings[index].contains("the sample's replacement")
    expect numbers_in(line.intervals) == with_total(slope.intervals)
    expect numbers_in(line.decreases) == with_total(slope.decreases)
  }

  [_, origin, lengths, verdict] = top.lines()[..4] else panic("the heading has four lines")
  expect origin.ends_with(". Then altered.") == (after != before)
  expect numbers_in(lengths) == [fitting.sleeve.side.length(), began.body.side.length()]
  expect verdict == expected_verdict(fitting.gap())
  expect top.lines()[4..].join("\n") == expected_warnings(fitting)
}

test "any download with a cuff can be knitted from its words, and the table has the same cuff" (
  choices: Choices,
  drags: [Drag],
  bursts: [Burst],
) {
  repair = repair_for(choices, drags, bursts)
  plain = file_text(choices.ordered, choices.method, repair.with_cuff(0), 0)
  (plain_top, some(plain_program)) = plain.cut_text("\n\n") else panic("no blank line")
  for chosen in cuffs {
    fitting = repair.with_cuff(chosen)
    file = file_text(choices.ordered, choices.method, fitting, chosen)
    expect file.bytes.all(byte => byte == '\n' or ' ' <= byte <= '~')
    (top, some(program)) = file.cut_text("\n\n") else panic("no blank line")
    (cuff, lines) = (Int(fitting.sleeve.piece.cuff), lines_of(fitting.sleeve.piece))
    why = "Slope A can't spare {chosen} rows and still be knitted on this machine"
    outcome = if cuff == 0 { "there's no cuff" } else { "the cuff has {cuff} rows" }
    expect top == if cuff == chosen { plain_top } else { "{plain_top}\n{why}, so {outcome}." }
    if cuff == 0 {
      expect program == plain_program and lines.size == 6
      continue
    }

    expect program.lines()[0] == plain_program.lines()[0]
    expect file.cut_text("Slope B").1 == plain.cut_text("Slope B").1
    parts = knit_by_hand(program, choices.machine)
    expect parts.size == 7 and lines.size == 7 and lines[0].slope == "Cuff"
    expect parts[0].heading == [cuff] and parts[0].intervals == [cuff] and parts[0].decreases == [0]
    expect parts[1].heading[..2] == [parts[1].decreases.sum(), parts[1].intervals.sum()]
    for index, part in parts {
      expect numbers_in(lines[index].intervals) == with_total(part.intervals)
      expect numbers_in(lines[index].decreases) == with_total(part.decreases)
      expect numbers_in(lines[index].needles)
        == [part.needles_before, part.needles_before - 2 * part.decreases.sum()]
    }
  }
}

test "a slope whose rows have all gone to the cuff has nothing to knit" {
  var band = Piece(usual_machine, sample_stitch, 10, [Slope { stitches: 0, rows: 8 }])
  band.add_cuff(8)
  expect instructions(band).lines() == [
    "Cast on 20 stitches.",
    "",
    "Cuff: 8 rows",
    "  Knit 8 rows.",
    "",
    "Slope A: 0 stitches in 0 rows",
    "",
    "Cast off 20 stitches, after 8 rows in all.",
  ]
}
