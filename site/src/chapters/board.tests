// Moving the sleeve's corners, by mouse, finger and key, and undoing that.
import test_tabs { BrowserTab, css, open_tab }
import ./helpers {
  altered, board_button, corner, fit, nudge, opening_board, outline, pull, tally, verdict,
}

with test_tabs

test "dragging a corner reknits the sleeve as it goes, and is one step to undo" {
  tab = open_tab("/")
  expect tab.is_disabled(board_button("Undo"))
  pull(tab, "Top", 50.0, 300.0)
  expect tally(tab, "#drawing") == ["82", "62", "20", "83"]
  tab.point_at(opening_board, 40.0, -288.0)
  tab.pointer_up()
  tab.point_at(opening_board, 0.0, -100.0)
  expect tally(tab, "#drawing") == ["82", "66", "16", "80"]
  expect tab.texts(css(".rounding strong")) == ["8 and 80"]
  tab.click(board_button("Undo"))
  expect tally(tab, "#drawing") == ["82", "70", "12", "74"]
    and tab.is_disabled(board_button("Undo"))
}

test "corners that a drag has pushed spring back, and Escape calls the drag off" {
  tab = open_tab("/")
  before = outline(tab)
  pull(tab, "Cap 2", 180.0, 176.0)
  expect outline(tab).starts_with("207,0 180,-112 180,-136 180,-176 ")
  tab.point_at(opening_board, 120.0, -176.0)
  expect outline(tab).starts_with("207,0 171,-112 138,-136 120,-176 ")
  tab.press("escape")
  tab.point_at(opening_board, 130.0, -176.0)
  tab.pointer_up()
  expect outline(tab) == before and tab.is_disabled(board_button("Undo"))
}

test "a second finger doesn't take over a drag, and an interrupted touch changes nothing" {
  tab = open_tab("/")
  tab.finger_down(corner("Hem"), 15.0, 15.0)
  tab.finger_move(opening_board, 230.0, 0.0)
  tab.finger_down(corner("Top"), 15.0, 15.0, finger: 2)
  tab.finger_move(opening_board, 50.0, -300.0, finger: 2)
  tab.finger_up(finger: 2)
  expect tally(tab, "#drawing") == ["92", "80", "12", "74"]
  tab.cancel_touch()
  expect tally(tab, "#drawing") == ["82", "70", "12", "74"]
}

test "an arrow key moves a corner by one stitch or one row" {
  tab = open_tab("/")
  nudge(tab, "Top", "right")
  tab.press("up")
  expect tally(tab, "#drawing") == ["82", "68", "14", "75"]
  tab.press("left")
  tab.press("down")
  expect tally(tab, "#drawing") == ["82", "70", "12", "74"]
}

test "an arrow key is left to the browser if it's part of a shortcut" {
  tab = open_tab("/")
  for key in ["ctrl+up", "alt+up", "meta+up"] { nudge(tab, "Top", key) }
  expect tally(tab, "#drawing") == ["82", "70", "12", "74"]
    and tab.is_disabled(board_button("Undo"))
}

test "a corner keeps the focus for as long as an arrow key moves it" {
  set_time_limit(120s)
  tab = open_tab("/")
  tab.click(board_button("Flutter", board: "#limits"))
  tab.click("Most stitches in a step: 1")
  board = each("#drawing", "#limits")
  name = each("Hem", "Underarm", "Cap 2", "Top")
  key = each("left", "right", "up", "down")
  handle = corner(name, board: board)
  tab.focus(handle)
  for _ in 0..12 {
    tab.press(key)
    expect tab.is_visible(handle) and tab.is_focused(handle)
  }
}

test "during a drag, an arrow key does nothing, and Undo drops the drag with the change before" {
  tab = open_tab("/")
  nudge(tab, "Hem", "right")
  pull(tab, "Top", 50.0, 300.0)
  tab.press("up")
  expect tally(tab, "#drawing") == ["84", "64", "20", "83"]
  tab.press_in(board_button("Undo"), "enter")
  tab.pointer_up()
  expect tally(tab, "#drawing") == ["82", "70", "12", "74"]
    and tab.is_disabled(board_button("Undo"))
}

test "choosing a style twice is one step to undo" {
  tab = open_tab("/")
  tab.click(board_button("Tailored"))
  tab.click(board_button("Tailored"))
  expect tally(tab, "#drawing") == ["68", "58", "10", "87"]
  tab.click(board_button("Undo"))
  expect tab.attribute(board_button("Classic"), "aria-pressed") == "true"
    and tab.is_disabled(board_button("Undo"))
}

test "a corner that a key moved, dragged away and back, stays just where it was" {
  tab = open_tab("/")
  handle = corner("Cap 2")
  tab.press_in(handle, "up")
  tab.type("Garment size", "3")
  tab.click(fit)
  tab.hover(handle)
  (held, board) = (tab.bounding_box(handle), tab.bounding_box(css("#drawing .stage")))
  (x, y) = (held.x + 15.0 - board.x, held.y + 15.0 - board.y)
  tab.point_at(css("#drawing .stage"), x, y)
  tab.pointer_down()
  tab.point_at(css("#drawing .stage"), x + 30.0, y)
  expect altered(tab) == []
  tab.point_at(css("#drawing .stage"), x, y)
  tab.pointer_up()

  expect outline(tab).contains(" 112,-179.6 ")
  expect altered(tab) == ["C"]
    and verdict(tab, "#repair") == "It fits. A difference of 8 mm can be eased away."
  tab.click(board_button("Undo"))
  expect tab.attribute(board_button("Classic"), "aria-pressed") == "true"
  expect tab.is_disabled(board_button("Undo"))
}

// Every way in which a corner can come to be where it is.
type Arrival = key | pushed | redrawn | dragged | undone

fn arrive(tab: BrowserTab, arrival: Arrival) {
  match arrival {
    :key => {
      for name in corner_names { nudge(tab, name, "up") }
    }
    :pushed => nudge(tab, "Underarm", "up", times: 19)
    :redrawn => {
      tab.click("Fewest rows between steps: 4")
      tab.click("Redraw B that way")
    }
    :dragged => {
      pull(tab, "Underarm", 180.3, 100.4)
      tab.pointer_up()
    }
    :undone => {
      nudge(tab, "Underarm", "down")
      tab.click(board_button("Flutter"))
      tab.click(board_button("Undo"))
    }
  }
}

// Takes a corner 30 pixels up and to the left, and brings it back to the same pixel of the screen.
fn drag_and_return(tab: BrowserTab, board: Str, name: Str, is_finger: Bool) {
  (stage, handle) = (css("{board} .stage"), corner(name, board: board))
  tab.hover(stage)
  tab.hover(handle)
  (held, before) = (tab.bounding_box(handle), outline(tab))
  if is_finger {
    tab.finger_down(handle, 15.0, 15.0)
  } else {
    tab.point_at(handle, 15.0, 15.0)
    tab.pointer_down()
  }

  for offset in [-15.0, 15.0] {
    // The chapters above can grow or shrink during a drag, and move the board.
    frame = tab.bounding_box(stage)
    (x, y) = (held.x + offset - frame.x, held.y + offset - frame.y)
    if is_finger { tab.finger_move(stage, x, y) } else { tab.point_at(stage, x, y) }
    if offset < 0.0 { expect outline(tab) != before }
  }

  if is_finger { tab.finger_up() } else { tab.pointer_up() }
}

test "a drag that ends where it began changes nothing, however its corner got there" {
  set_time_limit(120s)
  (arrival, is_finger) = (each(Arrival.all), each(false, true))
  tab = open_tab("/")
  tab.resize(1280, 1000)
  arrive(tab, arrival)
  before = outline(tab)

  // One Undo has to take back just this, at the end.
  nudge(tab, "Hem", "right")
  tab.click("Lengthen C")
  (drawn, program) = (outline(tab), tab.texts(css("#repair, #program")))
  for board in ["#drawing", "#limits"] {
    for name in corner_names {
      if tab.count(corner(name, board: board)) == 0 { continue }
      drag_and_return(tab, board, name, is_finger)
      expect outline(tab) == drawn and tab.texts(css("#repair, #program")) == program
    }
  }

  tab.click(board_button("Undo"))
  expect outline(tab) == before
}
