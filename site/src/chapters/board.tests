import test_tabs { BrowserTab, css, open_tab }
import ./helpers { board_button, corner, nudge, outline, pull }

with test_tabs

// Every way in which a corner can come to be where it is.
type Arrival = key | pushed | redrawn | dragged | undone

fn arrive(tab: BrowserTab, arrival: Arrival) {
  match arrival {
    :key => {
      for name in corner_names { nudge(tab, name, "up") }
    }
    :pushed => nudge(tab, "Underarm", "up", times: 19)
    :redrawn => {
      tab.click("Fewest rows between steps: 4")
      tab.click("Redraw B that way")
    }
    :dragged => {
      pull(tab, "Underarm", 180.3, 100.4)
      tab.pointer_up()
    }
    :undone => {
      nudge(tab, "Underarm", "down")
      tab.click(board_button("Flutter"))
      tab.click(board_button("Undo"))
    }
  }
}

// Takes a corner 30 pixels up and to the left, and brings it back to the same pixel of the screen.
fn drag_and_return(tab: BrowserTab, board: Str, name: Str, is_finger: Bool) {
  (stage, handle) = (css("{board} .stage"), corner(name, board: board))
  tab.hover(stage)
  tab.hover(handle)
  (held, before) = (tab.bounding_box(handle), outline(tab))
  if is_finger {
    tab.finger_down(handle, 15.0, 15.0)
  } else {
    tab.point_at(handle, 15.0, 15.0)
    tab.pointer_down()
  }

  for offset in [-15.0, 15.0] {
    // The chapters above can grow or shrink during a drag, and move the board.
    frame = tab.bounding_box(stage)
    (x, y) = (held.x + offset - frame.x, held.y + offset - frame.y)
    if is_finger { tab.finger_move(stage, x, y) } else { tab.point_at(stage, x, y) }
    if offset < 0.0 { expect outline(tab) != before }
  }

  if is_finger { tab.finger_up() } else { tab.pointer_up() }
}

test "a drag that ends where it began changes nothing, however its corner got there" {
  set_time_limit(120s)
  (arrival, is_finger) = (each(Arrival.all), each(false, true))
  tab = open_tab("/")
  tab.resize(1280, 1000)
  arrive(tab, arrival)
  before = outline(tab)

  // One Undo has to take back just this, at the end.
  nudge(tab, "Hem", "right")
  tab.click("Lengthen C")
  (drawn, program) = (outline(tab), tab.texts(css("#repair, #program")))
  for board in ["#drawing", "#limits"] {
    for name in corner_names {
      if tab.count(corner(name, board: board)) == 0 { continue }
      drag_and_return(tab, board, name, is_finger)
      expect outline(tab) == drawn and tab.texts(css("#repair, #program")) == program
    }
  }

  tab.click(board_button("Undo"))
  expect outline(tab) == before
}
