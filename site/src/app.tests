// The whole essay at once. Each subject has its own page tests, in chapters/.
import test_tabs { BrowserTab, css, open_tab }
import ./chapters/helpers { board_button, choose_cuff, column, outline, pull, tally }

with test_tabs

// The numbers on the left of the "=" in each cell of one of the program's columns.
fn terms(tab: BrowserTab, number: Int) -> List<Int> {
  column(tab, number).flat_map(cell => {
    cell.cut('=').0.words().list().filter_map(word => word.to_int())
  })
}

// This checks the brief's rules from the words on the page alone.
fn expect_sound_program(tab: BrowserTab, most_stitches: Int, fewest_rows: Int) {
  [cast_on, _, cast_off, rows] = tally(tab, "#program").filter_map(text => text.to_int())
    else panic("the tally has four numbers")
  (intervals, taken) = (terms(tab, 2), terms(tab, 3))
  expect cast_on - 2 * taken.sum() == cast_off and cast_off >= 2
  expect intervals.sum() == rows
  for index, decrease in taken {
    expect decrease <= most_stitches and (decrease == 0 or intervals[index] >= fewest_rows)
  }
}

test "the program on the page keeps the rules, whatever is chosen" {
  set_time_limit(120s)
  tab = open_tab("/")
  for style in ["Flutter", "Square top"] {
    tab.click(board_button(style))
    for (most, fewest) in [(1, 4), (4, 1), (2, 3)] {
      tab.click("Most stitches in a step: {most}")
      tab.click("Fewest rows between steps: {fewest}")
      for (stitch, wash, size) in [("30", "15", "6"), ("80", "0", "0")] {
        tab.type("Stitch size", stitch)
        tab.type("Washing shrinkage", wash)
        tab.type("Garment size", size)
        for method in ["Scale the program", "Start from the drawing"] {
          tab.click(method)
          expect_sound_program(tab, most, fewest)
        }
      }
    }
  }
}

test "the longest cuff keeps the rules and the sums, on the largest and smallest sleeves" {
  set_time_limit(120s)
  tab = open_tab("/")
  pull(tab, "Hem", 270.0, 0.0)
  tab.pointer_up()
  pull(tab, "Underarm", 150.0, each(8.0, 280.0))
  tab.pointer_up()
  for (most, fewest) in [(1, 4), (4, 1)] {
    tab.click("Most stitches in a step: {most}")
    tab.click("Fewest rows between steps: {fewest}")
    for (stitch, wash, size) in [("30", "15", "6"), ("80", "0", "0")] {
      tab.type("Stitch size", stitch)
      tab.type("Washing shrinkage", wash)
      tab.type("Garment size", size)
      choose_cuff(tab, 0)
      before = tally(tab, "#program")
      choose_cuff(tab, 16)
      expect tally(tab, "#program") == before
      expect_sound_program(tab, most, fewest)
      is_whole = tab.count(css(".rib")) == 1 and terms(tab, 2)[0] == 16
      expect is_whole != tab.has_text(css("#program"), "Slope A can't spare 16 rows")
    }
  }
}

test "corners dragged far off the board leave a sleeve that can be knitted" {
  tab = open_tab("/")
  pull(tab, "Hem", 270.0, 0.0)
  tab.pointer_up()
  pull(tab, "Top", -100.0, -20.0)
  tab.pointer_up()
  expect outline(tab).starts_with("240,0 171,-8 138,-16 112,-24 89,-32 62,-40 10,-48 ")
  expect tab.count(css(".marks .bad")) == 6
  expect_sound_program(tab, 3, 2)
}

test "a phone shows the whole essay without scrolling sideways" {
  tab = open_tab("/")
  tab.resize(360, 740)
  tab.click("Reveal the even spacing")
  tab.click("Fewest rows between steps: 4")
  tab.type("Stitch size", "30")
  expect not tab.overflows_horizontally(css("html"))
}

test "random use never breaks the page" {
  set_time_limit(120s)
  open_tab("/").run_random_steps(80)
}
