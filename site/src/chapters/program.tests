// Chapter 5's table, and its picture of the sleeve being knitted.
import test_tabs { css, open_tab, wait }
import ./helpers { board_button, column, points_of, progress }

with test_tabs

test "the table lists every step of the sample" {
  tab = open_tab("/")
  expect column(tab, 1) == ["A", "B", "C", "D", "E", "F"]
  expect column(tab, 2) == [
    "4 + 5 + 4 + 5 + 4 + 5 + 4 = 31", "2 + 3 + 2 = 7", "2 + 2 + 3 + 2 + 2 = 11",
    "3 + 4 + 3 + 3 = 13", "2 + 2 + 2 + 2 = 8", "2 + 2 = 4",
  ]
  expect column(tab, 3)[2..]
    == ["1 + 1 + 2 + 1 + 1 = 6", "1 + 1 + 1 + 1 = 4", "2 + 1 + 2 + 1 = 6", "3 + 3 = 6"]
  expect column(tab, 4) == ["82 → 68", "68 → 56", "56 → 44", "44 → 36", "36 → 24", "24 → 12"]
}

test "the machine knits a row at a time, can be paused, and stops at the top" {
  tab = open_tab("/")
  expect progress(tab) == "Row 74 of 74, 12 stitches"
  tab.click("Knit it")
  wait(250ms)
  expect progress(tab) == "Row 3 of 74, 82 stitches"
  wait(50ms)
  tab.click("Pause")
  wait(1s)
  expect progress(tab) == "Row 4 of 74, 80 stitches"
  points = points_of(tab, "#program .fabric")
  expect points.starts_with("205,0 205,-14.4 200,-14.4 ") and not points.contains("-18")
  tab.click("Knit it")
  wait(6s)
  expect progress(tab) == "Row 74 of 74, 12 stitches" and tab.is_visible("Knit it")
}

test "scrubbing stops the machine, and its row comes down only while the sleeve is shorter" {
  tab = open_tab("/")
  tab.click("Knit it")
  tab.type("Row", "70")
  wait(1s)
  expect progress(tab) == "Row 70 of 74, 24 stitches"
  tab.click(board_button("Flutter"))
  expect progress(tab) == "Row 62 of 62, 12 stitches"
  tab.click(board_button("Undo"))
  expect progress(tab) == "Row 70 of 74, 24 stitches"
}

test "the dashes round the finished sleeve are the drawing, in the order's size" {
  tab = open_tab("/")
  tab.type("Garment size", "3")
  expect points_of(tab, "#program .drawn").starts_with("219.42,0 181.26,-118.72 ")
}

test "in another yarn, the sleeve is drawn in that yarn's stitches, and still ends on its dashes" {
  tab = open_tab("/")
  tab.type("Stitch size", "80")
  tab.click("Start from the drawing")

  // Slope F is now 4 stitches in 2 rows, which takes a stronger machine.
  expect column(tab, 1)[5] == "F (nearest)"
  tab.click("Most stitches in a step: 4")
  expect tab.count(css("#program .unknittable")) == 0

  // Stitches are 8 mm by 5.76. The hem's 207 mm is 26 of them, and the top is 4 out and 46 up.
  points = points_of(tab, "#program .fabric")
  expect points.starts_with("208,0 ") and points.contains(" 32,-264.96 -32,-264.96 ")
  expect tab.count(css("#program pattern[width='8'][height='5.76']")) == 2
  expect tab.count(css("#yarn pattern[width='8'][height='5.76']")) == 2
  expect tab.count(css("#drawing .stage pattern[width='5'][height='3.6']")) == 2
}

test "the needles hold the row that was knitted last" {
  tab = open_tab("/")
  expect tab.count(css(".needles")) == 0
  tab.type("Row", "4")

  // The first step has just left 40 stitches a side, 14.4 mm up, and the needles are 4 mm above.
  expect tab.attribute(css(".needles"), "d") == "M-198 -18.4H200"
}
