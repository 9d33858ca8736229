import test_tabs { css, open_tab }
import ./helpers { board_button, corner, nudge, opening_board, outline, points_of, pull, tally }

with test_tabs

test "the classic sleeve's counts are its measurements in whole stitches and rows" {
  tab = open_tab("/")

  // The hem is 2 × 207 mm, the top is 2 × 31 mm, and the sleeve is 266 mm high.
  expect tally(tab, "#drawing") == ["82", "70", "12", "74"]
  expect tab.has_text(css(".rounding"), "27.6 stitches from the center and 37.8 rows up")
  expect tab.texts(css(".rounding strong")) == ["28 and 38"]
}

test "the fabric is a staircase of whole stitches, on both sides" {
  tab = open_tab("/")
  points = points_of(tab, "#drawing .stage .fabric")
  expect points.starts_with("205,0 205,-14.4 200,-14.4 200,-32.4 195,-32.4 ")
  expect points.contains(" 45,-266.4 30,-266.4 -30,-266.4 -45,-266.4 ")
  expect points.ends_with(" -200,-14.4 -205,-14.4 -205,0")
}

test "dragging a corner reknits the sleeve as it goes, and is one step to undo" {
  tab = open_tab("/")
  expect tab.is_disabled(board_button("Undo"))
  pull(tab, "Top", 50.0, 300.0)
  expect tally(tab, "#drawing") == ["82", "62", "20", "83"]
  tab.point_at(opening_board, 40.0, -288.0)
  tab.pointer_up()
  tab.point_at(opening_board, 0.0, -100.0)
  expect tally(tab, "#drawing") == ["82", "66", "16", "80"]
  expect tab.texts(css(".rounding strong")) == ["8 and 80"]
  tab.click(board_button("Undo"))
  expect tally(tab, "#drawing") == ["82", "70", "12", "74"]
    and tab.is_disabled(board_button("Undo"))
}

test "corners that a drag has pushed spring back, and Escape calls the drag off" {
  tab = open_tab("/")
  before = outline(tab)
  pull(tab, "Cap 2", 180.0, 176.0)
  expect outline(tab).starts_with("207,0 180,-112 180,-136 180,-176 ")
  tab.point_at(opening_board, 120.0, -176.0)
  expect outline(tab).starts_with("207,0 171,-112 138,-136 120,-176 ")
  tab.press("escape")
  tab.point_at(opening_board, 130.0, -176.0)
  tab.pointer_up()
  expect outline(tab) == before and tab.is_disabled(board_button("Undo"))
}

test "a second finger doesn't take over a drag, and an interrupted touch changes nothing" {
  tab = open_tab("/")
  tab.finger_down(corner("Hem"), 15.0, 15.0)
  tab.finger_move(opening_board, 230.0, 0.0)
  tab.finger_down(corner("Top"), 15.0, 15.0, finger: 2)
  tab.finger_move(opening_board, 50.0, -300.0, finger: 2)
  tab.finger_up(finger: 2)
  expect tally(tab, "#drawing") == ["92", "80", "12", "74"]
  tab.cancel_touch()
  expect tally(tab, "#drawing") == ["82", "70", "12", "74"]
}

test "an arrow key moves a corner by one stitch or one row" {
  tab = open_tab("/")
  nudge(tab, "Top", "right")
  tab.press("up")
  expect tally(tab, "#drawing") == ["82", "68", "14", "75"]
  tab.press("left")
  tab.press("down")
  expect tally(tab, "#drawing") == ["82", "70", "12", "74"]
}

test "an arrow key is left to the browser if it's part of a shortcut" {
  tab = open_tab("/")
  for key in ["ctrl+up", "alt+up", "meta+up"] { nudge(tab, "Top", key) }
  expect tally(tab, "#drawing") == ["82", "70", "12", "74"]
    and tab.is_disabled(board_button("Undo"))
}

test "during a drag, an arrow key does nothing, and Undo drops the drag with the change before" {
  tab = open_tab("/")
  nudge(tab, "Hem", "right")
  pull(tab, "Top", 50.0, 300.0)
  tab.press("up")
  expect tally(tab, "#drawing") == ["84", "64", "20", "83"]
  tab.press_in(board_button("Undo"), "enter")
  tab.pointer_up()
  expect tally(tab, "#drawing") == ["82", "70", "12", "74"]
    and tab.is_disabled(board_button("Undo"))
}

test "choosing a style twice is one step to undo" {
  tab = open_tab("/")
  tab.click(board_button("Tailored"))
  tab.click(board_button("Tailored"))
  expect tally(tab, "#drawing") == ["68", "58", "10", "87"]
  tab.click(board_button("Undo"))
  expect tab.attribute(board_button("Classic"), "aria-pressed") == "true"
    and tab.is_disabled(board_button("Undo"))
}

test "the loupe is centered on the corner that was moved last" {
  tab = open_tab("/")
  nudge(tab, "Top", "right")
  expect tab.attribute(css(".loupe svg"), "viewBox") == "16 -286 40 40"
}
