import ./fixtures { usual_machine }

fn even(stitches: Int, rows: Int) -> Shaping {
  Shaping.even(usual_machine, Slope { stitches, rows })
}

fn intervals(shaping: Shaping) -> List<Int> { shaping.steps.map(step => Int(step.rows)) }

fn sizes(shaping: Shaping) -> List<Int> { shaping.steps.map(step => Int(step.stitches)) }

test "a gentle slope loses single stitches, and mixes two intervals" {
  expect intervals(even(7, 31)) == [4, 5, 4, 5, 4, 5, 4]
  expect sizes(even(7, 31)) == [1, 1, 1, 1, 1, 1, 1]
}

test "a flat slope has as many steps as fit, and mixes two sizes" {
  expect intervals(even(8, 7)) == [2, 3, 2]
  expect sizes(even(8, 7)) == [3, 2, 3]
}

test "a slope that doesn't narrow is plain rows, even if there are too few for a step" {
  expect even(0, 12).steps == [Step { rows: 12, stitches: 0 }]
  expect even(0, 1).steps == [Step { rows: 1, stitches: 0 }]
  expect even(0, 0).stray() == 0.0
}

test "a step pushes the others along, and stops where the machine's limit does" {
  var shaping = even(4, 20).bunched()
  expect intervals(shaping) == [2, 2, 2, 14]
  shaping.move_step(1, 9)
  expect intervals(shaping) == [2, 7, 2, 9]
  shaping.move_step(0, 99)
  expect intervals(shaping) == [14, 2, 2, 2]
  shaping.move_step(2, 10)
  expect intervals(shaping) == [6, 2, 2, 10]
  shaping.move_step(3, 1)
  expect intervals(shaping) == [6, 2, 2, 10]
}

test "a moved step ends on the nearest row that leaves room for the rest" (moves: [(u8, i8)]) {
  var shaping = even(7, 31)
  for (pick, row) in moves {
    index = Int(pick % 6)
    shaping.move_step(index, row)
    expect shaping.row_of(index) == Int(row).clamp(2 * (index + 1), 31 - 2 * (6 - index))
    expect sizes(shaping) == sizes(even(7, 31))
  }
}

test "the stray is the worst step's distance from the line, on either side" {
  var shaping = even(4, 20)
  expect (shaping.stray(), shaping.unevenness()) == (0.0, 0)
  shaping = shaping.bunched()
  expect (shaping.stray(), shaping.unevenness()) == (1.8, 12)
  shaping.move_step(0, 13)
  expect shaping.stray() == 1.6
}
