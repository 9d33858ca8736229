import ./fixtures { sample_stitch, usual_machine }
import ./outline { Corner }

fn drawing(millimeters: [(Int, Int)]) -> Outline {
  Outline(millimeters.map(((x, y)) => Corner { x: x * 1000, y: y * 1000 }))
}

test "corners are rounded and not slopes, so small slopes don't lose stitches" {
  // Each slope is 1.4 stitches wide and 5.6 rows high.
  outline = drawing([(100, 0), (93, 20), (86, 40), (79, 60), (72, 80)])
  piece = Piece.from_drawing(outline, usual_machine, sample_stitch)
  expect piece.sections.map(section => Int(section.wanted.stitches)) == [1, 2, 1, 2]
  expect piece.sections.map(section => Int(section.wanted.rows)) == [6, 5, 6, 5]
  expect (piece.cast_on, piece.decreases(), piece.cast_off, piece.rows) == (40, 12, 28, 22)
}

test "a slope that's too flat is marked, and the ones above it move with its replacement" {
  piece = Piece.from_drawing(drawing([(100, 0), (55, 18), (45, 54)]), usual_machine, sample_stitch)
  expect piece.sections.map(section => section.is_marked()) == [true, false]
  expect piece.start_of(1) == Spot { half: 11, row: 6 }
  expect piece.start_of(2) == Spot { half: 9, row: 16 }
}

test "a needle bed that follows the steps ends as the piece says" (
  machine: Machine,
  gauge: Gauge,
  sizes: [(u8, u8)],
) {
  slopes = sizes[..min(sizes.size, 8)].map(((stitches, rows)) => Slope { stitches, rows })
  piece = Piece(machine, gauge, slopes.sum(slope => Int(slope.stitches)) + 1, slopes)
  var needles = piece.cast_on, row = 0, last_step = 0
  for step in piece.sections.flat_map(section => section.shaping.steps) {
    row += step.rows
    if step.stitches == 0 { continue }
    expect step.stitches <= machine.most_stitches and row - last_step >= machine.fewest_rows
    needles -= 2 * step.stitches
    last_step = row
  }

  expect (needles, row) == (piece.cast_off, piece.rows)
}

test "an altered slope keeps its mark, and the stitches that it gives up are cast off" {
  var piece =
    Piece.from_drawing(drawing([(100, 0), (55, 18), (45, 54)]), usual_machine, sample_stitch)
  piece.alter(0, Slope { stitches: 6, rows: 5 })
  piece.alter(1, Slope { stitches: 2, rows: 12 })
  expect piece.sections.map(section => section.is_marked()) == [true, false]
  expect piece.sections[0].unaltered == Slope { stitches: 9, rows: 6 }
  expect piece.steps().map(step => (Int(step.rows), Int(step.stitches)))
    == [(3, 3), (2, 3), (6, 1), (6, 1)]
  expect (piece.cast_on, piece.cast_off, piece.rows) == (40, 24, 17)

  piece.alter(1, Slope { stitches: 2, rows: 10 })
  expect piece.sections.map(section => section.is_altered()) == [true, false]
}

fn cuffed(slope: Slope, chosen: Cuff) -> Piece {
  var piece = Piece(usual_machine, sample_stitch, 40, [slope, Slope { stitches: 2, rows: 4 }])
  piece.add_cuff(chosen)
  piece
}

test "a cuff is knitted first, and the first slope is spread over the rows that are left" {
  piece = cuffed(Slope { stitches: 3, rows: 18 }, 8)
  expect piece.steps().map(step => (Int(step.rows), Int(step.stitches)))
    == [(8, 0), (3, 1), (4, 1), (3, 1), (2, 1), (2, 1)]
  expect piece.hem() == Spot { half: 40, row: 0 }
  expect piece.start_of(0) == Spot { half: 40, row: 8 }
  expect piece.start_of(1) == Spot { half: 37, row: 18 }
}

test "a cuff that would break the machine's limits gives way to the longest that doesn't" {
  // These stitches need 12 rows.
  expect [28, 27, 24, 23, 16, 15, 12, 5].map(
    rows => Int(cuffed(Slope { stitches: 16, rows }, 16).cuff)
  ) == [16, 12, 12, 8, 4, 0, 0, 0]
}

test "a cuff can take every row of a slope that doesn't narrow, but no more" {
  piece = cuffed(Slope { stitches: 0, rows: 8 }, each(8, 16))
  expect piece.cuff == 8 and piece.sections[0].shaping.slope == Slope { stitches: 0, rows: 0 }
}
