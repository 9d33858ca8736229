// Where the alterations show, and what keeps them, hides them or takes them out.
import test_tabs { BrowserTab, css, open_tab }
import ./helpers {
  altered, board_button, cap_slopes, chapters_up_to, click_times, column, corner, downloaded, fit,
  nudge, opening_board, points_of, progress, pull, seams, take_out, verdict, verdicts,
}

with test_tabs

test "chapters 1 to 3 show no alterations" {
  tab = open_tab("/")
  before = chapters_up_to(tab, 3)
  tab.click("Shorten F")
  click_times(tab, "Lengthen B", 5)
  expect altered(tab) == ["B", "F"] and chapters_up_to(tab, 3) == before
}

test "chapter 5 knits, lists and downloads the altered program, with chapter 4's verdict" {
  tab = open_tab("/")
  click_times(tab, "Lengthen F", 6)
  expect verdict(tab, "#repair") == "It doesn't fit. The cap is 14 mm too long, and will pucker."
  expect verdicts(tab, "#program") == [verdict(tab, "#repair")]
  expect progress(tab) == "Row 80 of 80, 12 stitches"
  expect points_of(tab, "#program .fabric").contains(" 30,-288 -30,-288 ")
  expect column(tab, 1) == ["A", "B", "C", "D", "E", "F (altered)"]
  expect tab.has_text(css(".order"), "Scaled from the sample's program. Then altered.")

  lines = downloaded(tab).lines()
  expect lines[1..4] == [
    "Scaled from the sample's program. Then altered.",
    "Sleeve cap 258 mm, armhole 244 mm.",
    verdict(tab, "#repair"),
  ]
  expect lines.has("Slope F: 6 stitches in 10 rows, altered from 6 stitches in 4 rows")
}

type Change = style | corner | undo | most | fewest | stitch | wash | size | reset | method

// The second of each pair goes back to where the first started.
fn make(tab: BrowserTab, change: Change, is_back: Bool) {
  top = corner("Top", board: "#limits")
  match change {
    :style => tab.click(board_button(if is_back { "Classic" } else { "Tailored" }))
    :corner => tab.press_in(top, if is_back { "down" } else { "up" })
    :undo => tab.click(board_button(if is_back { "Classic" } else { "Undo" }))
    :most => tab.click("Most stitches in a step: {if is_back { 3 } else { 4 }}")
    :fewest => tab.click("Fewest rows between steps: {if is_back { 2 } else { 1 }}")
    :stitch => tab.type("Stitch size", if is_back { "50" } else { "51" })
    :wash => tab.type("Washing shrinkage", if is_back { "0" } else { "1" })
    :size => tab.type("Garment size", if is_back { "3" } else { "4" })
    :reset => if is_back { tab.type("Garment size", "3") } else { tab.click("Reset") }
    :method => tab.click(if is_back { "Scale the program" } else { "Start from the drawing" })
  }
}

test "any change of sleeve, machine, order or method takes the alterations out for good" {
  change = each(Change.all)
  tab = open_tab("/")
  tab.click(board_button("Flutter"))
  tab.click(board_button("Classic"))
  tab.type("Garment size", "3")
  tab.click("Lengthen C")
  expect seams(tab, "#repair") == ["248 mm", "255 mm"]

  make(tab, change, false)
  expect altered(tab) == [] and seams(tab, "#repair") == seams(tab, "#yarn")
  make(tab, change, true)
  expect altered(tab) == [] and seams(tab, "#repair") == ["245 mm", "255 mm"]
  tab.click("Lengthen D")
  expect altered(tab) == ["D"]
}

test "a redraw takes the alterations out, and Undo brings back the sleeve and nothing else" {
  tab = open_tab("/")
  tab.click("Most stitches in a step: 2")
  tab.click("Lengthen C")
  expect seams(tab, "#repair") == ["251 mm", "244 mm"]
  tab.click("Redraw F that way")
  expect altered(tab) == [] and seams(tab, "#repair") == ["248 mm", "247 mm"]

  tab.click(board_button("Undo"))
  expect seams(tab, "#repair") == ["248 mm", "244 mm"]
  expect column(tab, 1) == ["A", "B", "C", "D", "E", "F (nearest)"]
  expect tab.attribute("Most stitches in a step: 2", "aria-pressed") == "true"
  expect tab.is_disabled(board_button("Undo"))
}

test "choosing what's already chosen keeps the alterations" {
  tab = open_tab("/")
  tab.click("Lengthen C")
  for change in [Change.style, :most, :fewest, :stitch, :wash, :method] { make(tab, change, true) }

  // The hem's corner only moves sideways.
  nudge(tab, "Hem", "up")
  expect altered(tab) == ["C"]
}

test "the alterations outlast a drag that's called off, but not a change of size" {
  tab = open_tab("/")
  tab.type("Garment size", "3")
  tab.click(fit)
  expect altered(tab) == ["C"] and cap_slopes(tab)[1] == "6 stitches in 12 rows"
  expect seams(tab, "#repair")[0] == "248 mm"

  tab.click("Scale the program")
  pull(tab, "Top", 50.0, 300.0)
  expect altered(tab) == [] and tab.is_disabled(fit)
  tab.press("escape")
  tab.pointer_up()
  expect altered(tab) == ["C"] and seams(tab, "#repair")[0] == "248 mm"

  tab.type("Garment size", "4")
  tab.type("Garment size", "3")
  expect altered(tab) == [] and seams(tab, "#repair")[0] == "245 mm"
}

test "a drag hides the alterations, and takes them out only if it's let go somewhere new" {
  tab = open_tab("/")
  tab.click("Lengthen C")
  pull(tab, "Top", 50.0, 300.0)
  expect altered(tab) == [] and seams(tab, "#repair") == seams(tab, "#yarn")
  expect tab.is_disabled("Lengthen D") and tab.is_disabled(take_out)
  tab.point_at(opening_board, 31.0, -266.0)
  tab.pointer_up()
  expect altered(tab) == ["C"]

  pull(tab, "Top", 50.0, 300.0)
  tab.pointer_up()
  expect altered(tab) == []
  tab.click(board_button("Undo"))
  expect altered(tab) == [] and seams(tab, "#repair") == ["245 mm", "244 mm"]
}
