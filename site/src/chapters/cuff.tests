// The cuff, as chapter 5 draws, knits, lists and downloads it.
import test_tabs { BrowserTab, css, open_tab, wait }
import ./helpers {
  board_button, chapters_up_to, choose_cuff, column, downloaded, fit, nudge, points_of, progress,
  seams, take_out, tally,
}

with test_tabs

fn pressed_cuff(tab: BrowserTab) -> List<Text> { tab.texts(css("#program [aria-pressed='true']")) }

// The corners of the ribbed band, each given once.
fn band(tab: BrowserTab) -> Text {
  if tab.count(css(".rib")) == 0 { return "" }
  var corners = List<Text>()
  for point in points_of(tab, "#program .rib").words() {
    if not corners.has(point) { corners.push(point) }
  }

  corners.join(" ")
}

test "a cuff of 8 rows is drawn, listed and downloaded before slope A" {
  tab = open_tab("/")
  fresh = downloaded(tab).lines()
  expect tab.texts(css("#program .choice button")) == ["0", "4", "8", "12", "16"]
  expect pressed_cuff(tab) == ["0"] and band(tab) == ""

  choose_cuff(tab, 8)
  expect tally(tab, "#program") == ["82", "70", "12", "74"]
  expect band(tab) == "205,0 205,-28.8 -205,-28.8 -205,0"
  expect tab.name_of(css("#program .stage svg"))
    == "The sleeve after 74 rows, with 8 rows of ribbed cuff"
  expect [1, 2, 3, 4].map(number => column(tab, number)[0]) == ["Cuff", "8", "0", "82 → 82"]
  expect column(tab, 2)[1] == "3 + 4 + 3 + 3 + 3 + 4 + 3 = 23" and column(tab, 4)[1] == "82 → 68"

  lines = downloaded(tab).lines()
  expect lines[..5] == fresh[..5] and lines[19..] == fresh[16..]
  expect lines[5..20] == [
    "Cast on 82 stitches.",
    "",
    "Cuff: 8 rows",
    "  Knit 8 rows.",
    "",
    "Slope A: 7 stitches in 23 rows",
    "  Knit 3 rows, then take 1 off each edge (80 left).",
    "  Knit 4 rows, then take 1 off each edge (78 left).",
    "  Knit 3 rows, then take 1 off each edge (76 left).",
    "  Knit 3 rows, then take 1 off each edge (74 left).",
    "  Knit 3 rows, then take 1 off each edge (72 left).",
    "  Knit 4 rows, then take 1 off each edge (70 left).",
    "  Knit 3 rows, then take 1 off each edge (68 left).",
    "",
    "Slope B: 6 stitches in 7 rows",
  ]
}

test "no stitch comes off in a cuff of 16 rows, and choosing 0 takes it away" {
  tab = open_tab("/")
  (fresh, at_first) = (downloaded(tab), tab.texts(css(".listing")))
  choose_cuff(tab, 16)
  expect column(tab, 2)[1] == "2 + 2 + 2 + 3 + 2 + 2 + 2 = 15"
  for (at, left) in [(17, 82), (18, 80), (31, 68)] {
    tab.type("Row", "{at}")
    expect progress(tab) == "Row {at} of 74, {left} stitches"
  }

  expect tab.has_text(css("#spread"), "7 stitches in 31 rows")
  choose_cuff(tab, 0)
  expect downloaded(tab) == fresh and tab.texts(css(".listing")) == at_first and band(tab) == ""
}

test "the cuff isn't scaled, and stays through a change of yarn or method" {
  tab = open_tab("/")
  choose_cuff(tab, 12)
  tab.type("Stitch size", "35")
  expect column(tab, 2)[..2] == ["12", "5 + 4 + 5 + 5 + 5 + 4 + 5 = 33"]
  expect tally(tab, "#program") == ["104", "86", "18", "107"]

  // Stitches are 3.5 mm by 2.52.
  expect band(tab) == "182,0 182,-30.24 -182,-30.24 -182,0"
  tab.click("Start from the drawing")
  expect downloaded(tab).contains("  Knit 12 rows.\n\nSlope A: 10 stitches in 32 rows\n")
  expect tally(tab, "#program") == ["118", "100", "18", "106"]
}

test "Reset puts back the sample's order, and leaves the cuff and the method" {
  tab = open_tab("/")
  tab.type("Garment size", "3")
  tab.click("Start from the drawing")
  choose_cuff(tab, 8)
  tab.click("Reset")
  expect pressed_cuff(tab) == ["8"]
  expect tab.attribute("Start from the drawing", "aria-pressed") == "true"
  expect tab.texts(css(".order"))
    == ["Size M, in 5.0 mm stitches that shrink by 0%. Worked out from the drawing."]
  lines = downloaded(tab).lines()
  expect lines.has("Cuff: 8 rows") and lines.has("Slope A: 7 stitches in 23 rows")
}

test "a cuff keeps the alterations, and isn't one" {
  tab = open_tab("/")
  tab.type("Garment size", "3")
  tab.click(fit)
  choose_cuff(tab, 12)
  expect tab.texts(css(".slopes .altered span")) == ["6 stitches in 12 rows"]
  expect seams(tab, "#repair") == ["248 mm", "255 mm"]
  expect column(tab, 1) == ["Cuff", "A", "B", "C (altered)", "D", "E", "F"]
  expect column(tab, 2)[1] == "3 + 2 + 3 + 3 + 3 + 2 + 3 = 19" and tally(tab, "#program")[3] == "75"
  expect downloaded(tab).contains("Then altered.\nSleeve cap 248 mm, armhole 255 mm.")

  tab.click(take_out)
  expect column(tab, 2)[0] == "12" and tally(tab, "#program")[3] == "74"
  expect not downloaded(tab).contains("altered") and not tab.has_text(css("#program"), "altered")
  expect tab.is_disabled(take_out)
}

test "above a cuff, Flutter's slope A takes fewer and larger steps" {
  tab = open_tab("/")
  tab.click(board_button("Flutter"))
  expect column(tab, 2)[0] == "2 + 2 + 2 + 2 + 2 + 3 + 2 + 2 + 2 + 2 + 2 = 23"
  choose_cuff(tab, 4)
  expect column(tab, 2)[1] == "2 + 2 + 2 + 2 + 3 + 2 + 2 + 2 + 2 = 19"
  expect column(tab, 3)[1] == "2 + 2 + 1 + 2 + 2 + 2 + 1 + 2 + 2 = 16"
  expect tally(tab, "#program") == ["96", "84", "12", "62"]
}

test "a slope A that doesn't narrow is plain knitting above the cuff" {
  tab = open_tab("/")
  nudge(tab, "Hem", "left", times: 8)
  choose_cuff(tab, 8)
  expect downloaded(tab).contains(
    "\nCast on 66 stitches.\n\nCuff: 8 rows\n  Knit 8 rows.\n"
      + "\nSlope A: 0 stitches in 23 rows\n  Knit 23 rows.\n\nSlope B"
  )
  expect tally(tab, "#program")[3] == "74"
}

test "a cuff that takes every row of slope A leaves it listed, with nothing to knit" {
  tab = open_tab("/")
  nudge(tab, "Hem", "left", times: 8)
  nudge(tab, "Underarm", "down", times: 15)
  choose_cuff(tab, 16)
  expect not tab.has_text(css("#program"), "can't spare")
  expect [1, 2, 3, 4].map(number => column(tab, number)[0]) == ["Cuff", "16", "0", "66 → 66"]
  expect [1, 2, 3, 4].map(number => column(tab, number)[1]) == ["A", "0", "0", "66 → 66"]
  file = downloaded(tab)
  expect file.contains("\nSlope A: 0 stitches in 0 rows\n\nSlope B: 5 stitches in 22 rows\n")
  expect not file.contains("can't spare")
}

test "the machine knits the cuff first, and its band grows a row at a time" {
  tab = open_tab("/")
  choose_cuff(tab, 8)
  tab.click("Knit it")
  expect band(tab) == ""
  wait(370ms)
  expect progress(tab) == "Row 5 of 74, 82 stitches"
    and band(tab) == "205,0 205,-18 -205,-18 -205,0"
  wait(420ms)
  expect progress(tab) == "Row 11 of 74, 80 stitches"
  expect band(tab) == "205,0 205,-28.8 -205,-28.8 -205,0"
  expect points_of(tab, "#program .fabric")
    .starts_with("205,0 205,-28.8 205,-28.8 205,-39.6 200,-39.6 ")
}

test "chapters 1 to 4 show no cuff" {
  tab = open_tab("/")
  before = chapters_up_to(tab, 4)
  choose_cuff(tab, 16)
  expect chapters_up_to(tab, 4) == before and tab.count(css(".rib")) == 1
}

test "a cuff that slope A can't spare is shorter everywhere, and comes back when there's room" {
  tab = open_tab("/")
  why = "Slope A can't spare 12 rows and still be knitted on this machine"
  choose_cuff(tab, 12)

  // Flutter's A has 23 rows, and its 16 stitches need six steps.
  tab.click(board_button("Flutter"))
  expect tab.texts(css(".no-room")) == ["{why}, so the cuff has 8 rows."]
  expect pressed_cuff(tab) == ["12"] and tally(tab, "#program") == ["96", "84", "12", "62"]
  expect band(tab) == "240,0 240,-28.8 -240,-28.8 -240,0" and column(tab, 2)[0] == "8"
  expect downloaded(tab)
    .contains("\nCuff: 8 rows\n  Knit 8 rows.\n\nSlope A: 16 stitches in 15 rows\n")

  tab.click("Fewest rows between steps: 4")
  expect tab.texts(css(".no-room")) == ["{why}, so there's no cuff."]
    and pressed_cuff(tab) == ["12"]
  expect band(tab) == ""
    and column(tab, 1)[0] == "A (nearest)"
    and not downloaded(tab).contains("Cuff")

  tab.click("Fewest rows between steps: 1")
  expect not tab.has_text(css("#program"), why)
  expect band(tab) == "240,0 240,-43.2 -240,-43.2 -240,0" and column(tab, 2)[0] == "12"
  expect downloaded(tab).contains("\nCuff: 12 rows\n")
}
