import test_tabs { BrowserTab, css, open_tab }

with test_tabs

// Every way in which a corner can come to be where it is.
type Arrival = key | pushed | redrawn | dragged | undone

fn arrive(tab: BrowserTab, arrival: Arrival) {
  underarm = css("#drawing [aria-label='Underarm corner']")
  match arrival {
    :key => {
      for name in corner_names {
        tab.press_in(css("#drawing [aria-label='{name} corner']"), "up")
      }
    }
    :pushed => {
      for _ in 0..19 { tab.press_in(underarm, "up") }
    }
    :redrawn => {
      tab.click("Fewest rows between steps: 4")
      tab.click("Redraw B that way")
    }
    :dragged => {
      tab.hover(underarm)
      tab.pointer_down()
      tab.point_at(css("#drawing .stage svg"), 180.3, -100.4)
      tab.pointer_up()
    }
    :undone => {
      tab.press_in(underarm, "down")
      tab.click(css("#drawing button", text: "Flutter"))
      tab.click(css("#drawing button", text: "Undo"))
    }
  }
}

fn outline(tab: BrowserTab) -> Text {
  tab.attribute(css("#drawing .stage .drawn"), "points") else panic("no outline")
}

// Takes a corner 30 pixels up and to the left, and brings it back to the same pixel of the screen.
fn drag_and_return(tab: BrowserTab, board: Str, name: Str, is_finger: Bool) {
  (stage, corner) = (css("{board} .stage"), css("{board} [aria-label='{name} corner']"))
  tab.hover(stage)
  tab.hover(corner)
  (held, before) = (tab.bounding_box(corner), outline(tab))
  if is_finger {
    tab.finger_down(corner, 15.0, 15.0)
  } else {
    tab.point_at(corner, 15.0, 15.0)
    tab.pointer_down()
  }

  for offset in [-15.0, 15.0] {
    // The chapters above can grow or shrink during a drag, and move the board.
    frame = tab.bounding_box(stage)
    (x, y) = (held.x + offset - frame.x, held.y + offset - frame.y)
    if is_finger { tab.finger_move(stage, x, y) } else { tab.point_at(stage, x, y) }
    if offset < 0.0 { expect outline(tab) != before }
  }

  if is_finger { tab.finger_up() } else { tab.pointer_up() }
}

test "a drag that ends where it began changes nothing, however its corner got there" {
  set_time_limit(120s)
  (arrival, is_finger) = (each(Arrival.all), each(false, true))
  tab = open_tab("/")
  tab.resize(1280, 1000)
  arrive(tab, arrival)
  before = outline(tab)

  // One Undo has to take back just this, at the end.
  tab.press_in(css("#drawing [aria-label='Hem corner']"), "right")
  tab.click("Lengthen C")
  (drawn, program) = (outline(tab), tab.texts(css("#repair, #program")))
  for board in ["#drawing", "#limits"] {
    for name in corner_names {
      if tab.count(css("{board} [aria-label='{name} corner']")) == 0 { continue }
      drag_and_return(tab, board, name, is_finger)
      expect outline(tab) == drawn and tab.texts(css("#repair, #program")) == program
    }
  }

  tab.click(css("#drawing button", text: "Undo"))
  expect outline(tab) == before
}
