import test_tabs { BrowserTab, css, open_tab }
import ../rules/machine { Machine, Slope }
import ./helpers { board_button, column, nudge, points_of, pull, verdicts }

with test_tabs

fn sums(tab: BrowserTab) -> List<Text> { tab.texts(css("#spread .sum")) }

// Raises each step in turn, from the top one down, by so many rows.
fn raise(tab: BrowserTab, rows: [Int]) {
  for index, count in reverse rows {
    for _ in 0..count { tab.press_in("Step {index + 1}", "up") }
  }
}

test "the steps start bunched, and the answer is hidden until it's asked for" {
  tab = open_tab("/")
  expect sums(tab) == ["2 + 2 + 2 + 2 + 2 + 2 + 19 = 31 rows"]
  expect verdicts(tab, "#spread") == ["Your longest and shortest intervals differ by 17 rows."]
  expect not tab.is_visible(css(".method"))
  expect tab.has_text(
    css(".task"),
    "Drag them up until they're spread evenly along the line. The last one stays at the top.",
  )

  tab.click("Reveal the even spacing")
  expect sums(tab)[1] == "4 + 5 + 4 + 5 + 4 + 5 + 4 = 31 rows"
  expect tab.texts(css(".answer .tag")) == ["4", "5", "4", "5", "4", "5", "4"]
  expect tab.texts(css(".totals li"))[..3] == ["4.43 → 4", "8.86 → 9", "13.29 → 13"]
  expect tab.has_text(css(".method"), "A step every 4 rows would finish 3 rows early.")

  // Step 6 is at row 12, where the line has lost 2.71 stitches and not 6. Evenly, step 1 is at row
  // 4, where the line has lost 0.90.
  expect tab.texts(css(".stray")) == ["16.5 mm", "0.5 mm"]
}

test "the right intervals in the wrong order aren't the answer, and in the right order they are" {
  tab = open_tab("/")
  raise(tab, [2, 4, 6, 8, 11, 14])
  expect sums(tab) == ["4 + 4 + 4 + 4 + 5 + 5 + 5 = 31 rows"]
  expect verdicts(tab, "#spread") == ["The right intervals! Now mix the long with the short."]
  raise(tab, [0, 1, 1, 2, 1, 1])
  expect verdicts(tab, "#spread") == ["That's it. You've done as well as the even spacing."]
  tab.click("Start over")
  expect sums(tab) == ["2 + 2 + 2 + 2 + 2 + 2 + 19 = 31 rows"]
}

test "a dragged step pushes the others, and can't break the machine's limit" {
  tab = open_tab("/")
  picture = css(".attempt svg")
  tab.hover("Step 2")
  tab.pointer_down()
  tab.point_at(picture, 20.0, -200.0)
  expect sums(tab) == ["2 + 19 + 2 + 2 + 2 + 2 + 2 = 31 rows"]
  tab.point_at(picture, 20.0, -36.0)
  tab.pointer_up()
  expect sums(tab) == ["2 + 8 + 2 + 2 + 2 + 2 + 13 = 31 rows"]
  shape = points_of(tab, ".attempt .fabric")
  expect shape.starts_with("35,0 35,-7.2 30,-7.2 30,-36 25,-36 ")

  tab.hover("Step 1")
  tab.pointer_down()
  tab.point_at(picture, 20.0, -72.0)
  tab.press("escape")
  tab.pointer_up()
  expect sums(tab) == ["2 + 8 + 2 + 2 + 2 + 2 + 13 = 31 rows"]
}

test "the exercise follows the sleeve, and keeps an attempt while its own slope is unchanged" {
  tab = open_tab("/")
  tab.press_in("Step 6", "up")
  nudge(tab, "Top", "up")
  expect sums(tab) == ["2 + 2 + 2 + 2 + 2 + 3 + 18 = 31 rows"]
  nudge(tab, "Hem", "left")
  expect sums(tab) == ["2 + 2 + 2 + 2 + 2 + 21 = 31 rows"]
}

test "a change to either limit starts the attempt afresh, for the new machine" {
  tab = open_tab("/")
  tab.press_in("Step 6", "up")
  tab.click("Most stitches in a step: 1")
  expect sums(tab) == ["2 + 2 + 2 + 2 + 2 + 2 + 19 = 31 rows"] and tab.is_disabled("Start over")
  tab.press_in("Step 6", "up")
  tab.click("Fewest rows between steps: 3")
  tab.press_in("Step 1", "down")
  expect sums(tab) == ["3 + 3 + 3 + 3 + 3 + 3 + 13 = 31 rows"] and tab.is_disabled("Start over")
}

test "each slope's revealed spacing is the one that's in the program" {
  tab = open_tab("/")
  tab.click("Fewest rows between steps: 3")
  tab.click("Start from the drawing")
  tab.click("Reveal the even spacing")
  listed = column(tab, 2)
  for index, letter in ["A", "B", "C", "D", "E", "F"] {
    tab.click(letter)
    expect sums(tab)[1] == "{listed[index]} rows"
  }
}

test "lopsided intervals aren't praised, even if steps of two sizes bring them nearer the line" {
  even = Shaping.even(Machine { most_stitches: 3, fewest_rows: 4 }, Slope { stitches: 5, rows: 11 })

  // The first step takes 3 stitches, which the line has lost by row 6.6. Evenly, it's at row 6.
  var attempt = copy even
  attempt.move_step(0, 7)
  expect attempt.stray() < even.stray()
  expect not is_as_good(attempt, even)
  expect judge(attempt, even)
    == "Closer to the line, but not even: your longest and shortest intervals differ by 3 rows. "
      + "An even spacing keeps them within a row."
}

test "a spacing that's on the line but uneven is told so, with or without the answer showing" {
  tab = open_tab("/")
  if each(false, true) { tab.click("Reveal the even spacing") }
  nudge(tab, "Cap 2", "right")
  nudge(tab, "Cap 2", "down")
  tab.click("Fewest rows between steps: 4")
  tab.click("C")
  expect tab.has_text(css(".task"), "loses 5 stitches in 10 rows.")
  expect sums(tab)[0] == "4 + 6 = 10 rows" and tab.texts(css(".stray"))[0] == "5.0 mm"
  expect verdicts(tab, "#spread") == ["Your longest and shortest intervals differ by 2 rows."]
  expect not tab.is_visible(css("#spread .verdict.good"))

  tab.press_in("Step 1", "up")
  expect sums(tab)[0] == "5 + 5 = 10 rows" and tab.texts(css(".stray"))[0] == "2.5 mm"
  expect verdicts(tab, "#spread") == ["That's it. You've done as well as the even spacing."]
  expect tab.is_visible(css("#spread .verdict.good"))

  tab.press_in("Step 1", "up")
  expect sums(tab)[0] == "6 + 4 = 10 rows" and tab.texts(css(".stray"))[0] == "0.0 mm"
  expect verdicts(tab, "#spread") == [
    "Closer to the line, but not even: your longest and shortest intervals differ by 2 rows. "
      + "An even spacing keeps them within a row.",
  ]
  expect not tab.is_visible(css("#spread .verdict.good"))
}

test "an uneven spacing that only ties with the even one isn't called closer" {
  even = Shaping.even(Machine { most_stitches: 2, fewest_rows: 3 }, Slope { stitches: 7, rows: 14 })

  // Both 5 + 3 + 3 + 3 and the even 4 + 3 + 4 + 3 are half a stitch off the line at their worst.
  var attempt = copy even
  attempt.move_step(0, 5)
  expect attempt.stray() == 0.5 and even.stray() == 0.5
  expect judge(attempt, even) == "Your longest and shortest intervals differ by 2 rows."
}

test "a spacing is closer even if both distances are shown as the same" {
  even =
    Shaping.even(Machine { most_stitches: 2, fewest_rows: 4 }, Slope { stitches: 21, rows: 59 })
  var attempt = even.bunched()
  attempt.move_step(0, 6)
  attempt.move_step(4, 23)

  // They're 36 and 37 fifty-ninths of a 5 mm stitch off the line.
  expect [attempt, even].map(shaping => (5.0 * shaping.stray()).to_fixed(1)) == ["3.1", "3.1"]
  expect judge(attempt, even).starts_with("Closer to the line, but not even: ")
}

test "a slope with no room, or no narrowing, says so" {
  tab = open_tab("/")
  tab.click("F")
  expect tab.has_text(css(".task"), "loses 6 stitches in 4 rows. That leaves no step to move")
  expect tab.count(css(".attempt .handle")) == 0

  tab.click("A")
  nudge(tab, "Hem", "left", times: 7)
  tab.click("Reveal the even spacing")
  expect tab.has_text(css(".task"), "loses 0 stitches in 31 rows. That leaves no step to move")
  expect sums(tab) == ["31 = 31 rows", "31 = 31 rows"]
}

test "the line to follow is the slope's own, and shared stitches are explained only when there are some" {
  tab = open_tab("/")
  tab.click("Reveal the even spacing")
  expect points_of(tab, ".attempt .drawn") == "35,0 0,-111.6"
  expect not tab.has_text(css(".method"), "the stitches are shared out")
  tab.click("E")
  expect points_of(tab, ".answer .drawn") == "30,0 0,-28.8"
  expect tab.has_text(css(".method"), "This one divides exactly: a step every 2 rows.")
  expect tab.has_text(css(".method"), "the stitches are shared out")
}

test "the exercise says when its slope is only the nearest to the one that was drawn" {
  tab = open_tab("/")
  tab.click(board_button("Square top"))
  tab.click("F")
  expect tab.has_text(css(".task"), "loses 12 stitches in 8 rows.")
  expect tab.texts(css("#spread .replaced")) == [
    "You drew 12 stitches in 3 rows, which is too flat for the machine. This is the nearest slope "
      + "that it can knit.",
  ]
}

test "calling off a corner's drag leaves the reader's spacing as it was" {
  tab = open_tab("/")
  raise(tab, [2, 5, 7, 10, 12, 15])
  expect sums(tab) == ["4 + 5 + 4 + 5 + 4 + 5 + 4 = 31 rows"]
  pull(tab, "Underarm", 160.0, 100.0)
  tab.press("escape")
  tab.pointer_up()
  expect sums(tab) == ["4 + 5 + 4 + 5 + 4 + 5 + 4 = 31 rows"]
}

test "a look at another slope leaves the reader's spacing as it was" {
  tab = open_tab("/")
  tab.press_in("Step 1", "up")
  tab.click("D")
  expect sums(tab) == ["2 + 2 + 2 + 7 = 13 rows"]
  tab.click("A")
  expect sums(tab) == ["3 + 2 + 2 + 2 + 2 + 2 + 18 = 31 rows"]
}

// Each of these can be taken back, so a short run of them often returns to an exercise.
type Move = raise_step | start_over | choose_slope(Bool) | tighten(Bool) | move_hem(Bool) | undo

test "each exercise is as the reader left it, wherever they've been since" (moves: [Move]) {
  set_time_limit(120s)
  tab = open_tab("/")
  var letter = "A", fewest = 2, left = Map<Text, List<Text>>()

  // After five moves of the hem, slope A still has a step to raise.
  for move in [Move.raise_step] + moves[..min(moves.size, 5)] {
    match move {
      :raise_step => tab.press_in("Step 1", "up")
      :start_over => if not tab.is_disabled("Start over") { tab.click("Start over") }
      :choose_slope(is_first) => {
        letter = if is_first { "A" } else { "D" }
        tab.click(letter)
      }
      :tighten(is_tight) => {
        fewest = if is_tight { 2 } else { 1 }
        tab.click("Fewest rows between steps: {fewest}")
      }
      :move_hem(is_out) => nudge(tab, "Hem", if is_out { "right" } else { "left" })
      :undo => {
        undo = board_button("Undo")
        if not tab.is_disabled(undo) { tab.click(undo) }
      }
    }

    exercise = "{letter} {fewest} {tab.texts(css(".task strong"))[0]}"
    match move {
      :raise_step => left[exercise] = sums(tab)
      :start_over => _ = left.swap_remove(exercise)
      else => {}
    }

    if left.get(exercise) is some(spacing) {
      expect sums(tab) == spacing
    } else {
      expect tab.is_disabled("Start over")
    }
  }
}

test "a slope that can't be bunched isn't set as an exercise, and earns no praise" {
  tab = open_tab("/")
  tab.click(board_button("Tailored"))
  tab.click("F")
  expect sums(tab) == ["2 + 3 = 5 rows"]
  expect verdicts(tab, "#spread") == []
  expect tab.has_text(css(".task"), "That leaves too little room to bunch its steps")
}

test "whenever the reader is asked to drag, there's something to put right" {
  tab = open_tab("/")
  tab.click(board_button(each("Classic", "Tailored", "Flutter", "Square top")))
  tab.click("Fewest rows between steps: {each(1..=4)}")
  tab.click("Reveal the even spacing")
  for letter in ["A", "B", "C", "D", "E", "F"] {
    tab.click(letter)
    if tab.has_text(css(".task"), "Drag them up") {
      expect tab.count(css(".attempt .handle")) > 0
      expect verdicts(tab, "#spread").size == 1 and not tab.is_visible(css("#spread .verdict.good"))
    } else {
      // Nor is an exercise withheld, if its start is further from the line than its answer.
      strays =
        tab.texts(css(".stray")).map(text => text.cut(' ').0.to_float() else panic("no length"))
      expect verdicts(tab, "#spread") == [] and strays[0] <= strays[1]
    }
  }
}
