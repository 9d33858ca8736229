// Chapter 4's buttons and measurements, and how they're laid out.
import test_tabs { BrowserTab, css, open_tab, role }
import ./helpers {
  altered, board_button, cap_slopes, caveat, click_times, column, corner, downloaded, fit,
  open_hopeless_sleeve, seams, take_out, tally, verdict, verdicts,
}

with test_tabs

const stuck =
  "This cap can't be altered enough to fit. Redraw the sleeve, or loosen the machine's limits."

fn measured(tab: BrowserTab, number: Int) -> List<Text> {
  tab.texts(css(".measurements tbody tr > :nth-child({number})"))
}

// Each measurement as knitted, and then as drawn.
fn figures(tab: BrowserTab) -> List<Text> {
  List.filled_by(4, i => "{measured(tab, 2)[i]} and {measured(tab, 3)[i]}")
}

fn flags(tab: BrowserTab) -> List<Text> { measured(tab, 4) }

test "the repair is chapter 4, and lists slopes B to F of chapter 3's program" {
  tab = open_tab("/")
  expect tab.texts(css(".kicker"))[3..].map(text => text.lower_ascii())
    == ["3 · production", "4 · the repair", "5 · the program"]
  expect tab.texts(css(".slopes li > strong")) == ["B", "C", "D", "E", "F"]
  expect cap_slopes(tab) == [
    "6 stitches in 7 rows", "6 stitches in 11 rows", "4 stitches in 13 rows",
    "6 stitches in 8 rows", "6 stitches in 4 rows",
  ]
  tab.type("Garment size", "3")
  expect seams(tab, "#repair") == ["245 mm", "255 mm"]
    and tab.is_visible(css("#repair .verdict.bad"))
  tab.click("Start from the drawing")
  expect seams(tab, "#repair") == ["259 mm", "260 mm"]
    and tab.is_visible(css("#repair .verdict.good"))
}

test "shortening F gives up stitches, which only taking out the alterations gives back" {
  tab = open_tab("/")
  at_first = tab.screen()
  expect measured(tab, 1) == ["Hem width", "Sleeve length", "Cap height", "Top width"]
  expect figures(tab) == ["410 and 414", "266 and 266", "155 and 154", "60 and 62"]
  expect flags(tab) == ["", "", "", ""] and not tab.is_visible(caveat)
  expect tab.is_disabled(fit) and tab.is_disabled(take_out)

  tab.click("Shorten F")
  expect cap_slopes(tab)[4] == "3 stitches in 2 rows" and tab.is_disabled("Shorten F")
  expect tab.texts(css(".slopes small")) == ["altered"]
  expect seams(tab, "#repair") == ["243 mm", "244 mm"]
  expect verdict(tab, "#repair") == "It fits. A difference of 1 mm can be eased away."
  expect tally(tab, "#program") == ["82", "64", "18", "72"]
  expect flags(tab) == ["", "", "", "28 over"] and figures(tab)[3] == "90 and 62"

  tab.click("Lengthen F")
  expect cap_slopes(tab)[4] == "3 stitches in 3 rows" and altered(tab) == ["F"]
  tab.click(take_out)
  expect tab.screen() == at_first and tab.is_disabled(take_out)
}

test "fitting goes on from the reader's alterations" {
  tab = open_tab("/")
  tab.type("Garment size", "3")
  expect seams(tab, "#repair") == ["245 mm", "255 mm"]
  tab.click("Lengthen F")
  expect seams(tab, "#repair")[0] == "246 mm"
  expect verdict(tab, "#repair") == "It doesn't fit. The cap is 9 mm too short, and will pull."
  expect flags(tab)[0] == "29 under" and not tab.is_visible(caveat)

  tab.click(fit)
  expect altered(tab) == ["C", "F"] and tab.is_disabled(fit)
  expect (cap_slopes(tab)[1], cap_slopes(tab)[4])
    == ("6 stitches in 12 rows", "6 stitches in 5 rows")
  expect seams(tab, "#repair")[0] == "249 mm"
  expect verdict(tab, "#repair") == "It fits. A difference of 6 mm can be eased away."
  expect flags(tab) == ["29 under", "", "", ""] and figures(tab)[0] == "410 and 439"
  expect tab.is_visible(caveat)
  expect verdicts(tab, "#yarn") == ["It doesn't fit. The cap is 10 mm too short, and will pull."]
  expect tally(tab, "#program")[3] == "76" and tab.count(css("#program .verdict")) == 0
}

test "on a tight machine, fitting shortens every slope of the cap" {
  tab = open_tab("/")
  tab.click("Most stitches in a step: 1")
  tab.click("Start from the drawing")
  expect seams(tab, "#repair") == ["269 mm", "242 mm"]

  tab.click(fit)
  expect cap_slopes(tab) == [
    "3 stitches in 6 rows", "5 stitches in 10 rows", "4 stitches in 12 rows",
    "4 stitches in 8 rows", "2 stitches in 4 rows",
  ]
  expect tally(tab, "#program") == ["82", "50", "32", "71"]
  expect figures(tab)[1..] == ["256 and 266", "144 and 154", "160 and 62"]
  expect flags(tab) == ["", "10 under", "10 under", "98 over"]
  expect (column(tab, 1)[1], column(tab, 1)[3]) == ("B (nearest, altered)", "D (altered)")

  lines = downloaded(tab).lines()
  for line in [
    "Worked out from the drawing. Then altered.",
    "Sleeve cap 250 mm, armhole 242 mm.",
    "It fits. A difference of 8 mm can be eased away.",
    "Slope B: 3 stitches in 6 rows, altered from 4 stitches in 8 rows, the nearest to 6 stitches in 7 rows",
    "Slope D: 4 stitches in 12 rows, altered from 4 stitches in 13 rows",
    "Cast off 32 stitches, after 71 rows in all.",
  ] {
    expect lines.has(line)
  }
}

test "a tie goes to the slope that's nearer the hem" {
  tab = open_tab("/")
  tab.click(board_button("Square top"))
  tab.click("Fewest rows between steps: 4")
  expect seams(tab, "#repair") == ["279 mm", "264 mm"]

  tab.click(fit)
  expect altered(tab) == ["B", "F"] and seams(tab, "#repair")[0] == "267 mm"
  expect (cap_slopes(tab)[0], cap_slopes(tab)[4])
    == ("3 stitches in 4 rows", "3 stitches in 4 rows")
  expect downloaded(tab)
    .lines()
    .has(
      "Slope B: 3 stitches in 4 rows, altered from 6 stitches in 8 rows, the nearest to 6 stitches in 7 rows"
    )
}

fn shorten_all(tab: BrowserTab) {
  for letter in ["B", "C", "D", "E", "F"] {
    while not tab.is_disabled("Shorten {letter}") { tab.click("Shorten {letter}") }
  }
}

test "a cap that can't be altered enough is left alone" {
  tab = open_hopeless_sleeve()
  expect seams(tab, "#repair") == ["328 mm", "227 mm"] and not tab.is_visible(stuck)
  shorten_all(tab)
  expect cap_slopes(tab).all(slope => slope == "1 stitch in 4 rows")
    and seams(tab, "#repair")[0] == "256 mm"
  tab.click(take_out)

  tab.click(fit)
  expect tab.is_visible(stuck) and seams(tab, "#repair")[0] == "328 mm" and altered(tab) == []
  tab.type("Garment size", "3")
  expect not tab.is_visible(stuck)
  tab.type("Garment size", "2")
  expect not tab.is_visible(stuck)
}

test "a failed fit keeps the reader's alterations, and its message goes at the next of them" {
  tab = open_hopeless_sleeve()
  tab.click("Lengthen B")
  before = cap_slopes(tab)
  tab.click(fit)
  tab.click("Start from the drawing")
  expect tab.is_visible(stuck) and cap_slopes(tab) == before
  tab.click(each("Lengthen C", "Shorten B", take_out))
  expect not tab.is_visible(stuck)
}

test "a slope can gain 20 rows, and isn't altered once it's back where it began" {
  tab = open_tab("/")
  fresh = downloaded(tab)
  click_times(tab, "Lengthen B", 20)
  expect cap_slopes(tab)[0] == "6 stitches in 27 rows" and tab.is_disabled("Lengthen B")
  expect seams(tab, "#repair") == ["307 mm", "244 mm"]
  tab.click(fit)
  expect cap_slopes(tab)[0] == "6 stitches in 10 rows" and seams(tab, "#repair")[0] == "252 mm"
  click_times(tab, "Shorten B", 3)
  expect altered(tab) == [] and tab.is_disabled(take_out) and downloaded(tab) == fresh
}

test "a seam can fit, with nothing altered, while every measurement is off" {
  tab = open_tab("/")
  tab.type("Stitch size", "66")
  tab.type("Garment size", "0")
  expect seams(tab, "#repair") == ["209 mm", "213 mm"]
    and verdict(tab, "#repair").starts_with("It fits.")
  expect figures(tab) == ["409 and 364", "219 and 234", "119 and 136", "66 and 55"]
  expect flags(tab) == ["45 over", "15 under", "17 under", "11 over"] and tab.is_visible(caveat)
}

test "the seam and its verdict are in view of every button, on any screen" {
  set_time_limit(120s)
  (width, height) = each((320, 568), (360, 740), (740, 360), (932, 430), (1280, 720))
  tab = open_tab("/")
  tab.resize(width, height)
  tab.type("Garment size", "3")
  for button in ["Lengthen F", fit, "Shorten B", take_out] {
    tab.click(button)
    (seam, pressed) = (tab.bounding_box(css("#repair .seam")), tab.bounding_box(button))
    expect 0.0 <= seam.y and seam.y + seam.height <= F64(height) and not seam.overlaps(pressed)
  }

  expect not tab.overflows_horizontally(css("html, .measurements, .measurements *"))
}

test "on a phone, no press moves the buttons" {
  set_time_limit(120s)
  tab = open_tab("/")
  tab.resize(each(320, 360, 412), 740)
  tab.type("Garment size", "3")
  tab.hover(fit)
  before = tab.bounding_boxes(css(".bench button"))
  for button in [fit, "Shorten F", "Shorten C", take_out] {
    tab.click(button)
    expect tab.bounding_boxes(css(".bench button")) == before
  }
}

test "a double click on a slope's last press counts once" {
  tab = open_tab("/")
  tab.double_click("Shorten F")
  expect cap_slopes(tab)[4] == "3 stitches in 2 rows" and not tab.is_visible(role(:alert))
}

test "the largest cap, in the finest yarn on the tightest machine, can still be worked on" {
  set_time_limit(120s)
  tab = open_hopeless_sleeve()
  for (name, key, times) in [
    ("Underarm", "right", 16), ("Underarm", "down", 21), ("Top", "up", 27), ("Top", "left", 4),
  ] {
    tab.focus(corner(name))
    for _ in 0..times { tab.press(key) }
  }

  for (dial, setting) in [
    ("Stitch size", "30"), ("Washing shrinkage", "15"), ("Garment size", "6"),
  ] {
    tab.type(dial, setting)
  }

  for letter in ["B", "C", "D", "E", "F"] { click_times(tab, "Lengthen {letter}", 20) }
  tab.click(fit)
  expect verdict(tab, "#repair").starts_with("It fits.")
    and downloaded(tab).lines()[3] == verdict(tab, "#repair")
}
