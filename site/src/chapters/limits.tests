import test_tabs { BrowserTab, css, open_tab }
import ./helpers { board_button, corner, points_of, tally }

with test_tabs

fn marks(tab: BrowserTab) -> List<Text> { tab.texts(css(".marks p")) }

test "a tighter limit marks the slope that it rules out, with the nearest, on both boards" {
  tab = open_tab("/")
  expect marks(tab) == ["This machine can knit all six slopes."]
  expect tab.count(css(".unknittable")) == 0 and not tab.is_visible(css(".too-flat"))

  // Two more rows are 7.2 mm, and two fewer stitches would be 10.
  tab.click("Most stitches in a step: 2")
  expect marks(tab) == [
    "Slope F can't be knitted. It asks for 6 stitches in 4 rows, and that many rows allow 4. "
      + "The nearest that can is 6 stitches in 6 rows.",
  ]
  for chapter in ["#drawing", "#limits"] {
    expect points_of(tab, "{chapter} .stage .unknittable") == "62,-251 31,-266"
    expect points_of(tab, "{chapter} .stage .nearest") == "60,-252 30,-273.6"
  }

  expect tally(tab, "#drawing") == ["82", "70", "12", "76"]
  expect tab.is_visible(css(".too-flat"))
}

test "the rows between steps are a limit too, and the exercise obeys it" {
  tab = open_tab("/")
  tab.click("Fewest rows between steps: 4")
  expect tab.texts(css(".marks .bad")) == ["Slope B can't be knitted.", "Slope F can't be knitted."]
  expect tab.texts(css(".marks .good")) == ["6 stitches in 8 rows", "6 stitches in 8 rows"]
  expect tab.texts(css("#spread .sum")) == ["4 + 4 + 4 + 4 + 4 + 4 + 7 = 31 rows"]
}

test "redrawing a slope clears its mark, leaves the knitting as it was, and can be undone" {
  tab = open_tab("/")
  tab.click(board_button("Square top", board: "#limits"))
  knitted = points_of(tab, "#limits .fabric")
  tab.click("Redraw F that way")
  expect marks(tab) == ["This machine can knit all six slopes."]
  expect points_of(tab, "#limits .fabric") == knitted
  tab.click(board_button("Undo", board: "#limits"))
  expect tab.texts(css(".marks .bad")) == ["Slope F can't be knitted."]
}

test "a slope isn't redrawn off the top of the board" {
  tab = open_tab("/")
  tab.click(board_button("Tailored", board: "#limits"))
  tab.click("Most stitches in a step: 1")
  expect marks(tab).has("There's no room to redraw it. Lower the top of the sleeve first.")
  expect not tab.is_visible("Redraw F that way")
}

test "the close-up leaves out the hem until its slope is marked" {
  tab = open_tab("/")
  expect tab.texts(css("#limits .tag")) == ["B", "C", "D", "E", "F"]
  expect tab.count(css("#limits .handle")) == 6
  tab.click(board_button("Flutter", board: "#limits"))
  tab.click("Most stitches in a step: 1")
  expect tab.texts(css("#limits .tag")) == ["A", "B", "C", "D", "E", "F"]
  expect tab.count(css("#limits .handle")) == 7
}

test "redrawing the lower of two marked slopes lifts the corners above it, and leaves the other" {
  tab = open_tab("/")
  tab.click("Fewest rows between steps: 4")
  tab.click("Redraw B that way")
  expect tab.texts(css(".marks .bad")) == ["Slope F can't be knitted."]
  expect points_of(tab, "#limits .drawn")
    .starts_with("207,0 171,-112 138,-139.6 112,-179.6 89,-225.6 62,-254.6 31,-269.6 ")
}

test "the hem's corner stays in the close-up when the arrow keys clear its mark" {
  tab = open_tab("/")
  tab.click(board_button("Flutter", board: "#limits"))
  tab.click("Most stitches in a step: 1")
  hem = corner("Hem", board: "#limits")
  for _ in 0..5 { tab.press_in(hem, "left") }
  expect not tab.is_visible("Slope A can't be knitted.")
  expect tab.is_visible(hem) and tab.is_focused(hem)
  tab.press("right")
  expect tab.is_visible("Slope A can't be knitted.")
}
