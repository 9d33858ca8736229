import test_tabs { BrowserTab, css, open_tab, wait }
import ../rules/fixtures { Choices }
import ../rules/piece { Cuff }
import ./helpers {
  board_button, caveat, chapters_up_to, choose_cuff, column, downloaded, fit, nudge,
  open_hopeless_sleeve, open_with, points_of, progress, seams, take_out, tally, verdict, verdicts,
}

with test_tabs

test "the table lists every step of the sample" {
  tab = open_tab("/")
  expect column(tab, 1) == ["A", "B", "C", "D", "E", "F"]
  expect column(tab, 2) == [
    "4 + 5 + 4 + 5 + 4 + 5 + 4 = 31", "2 + 3 + 2 = 7", "2 + 2 + 3 + 2 + 2 = 11",
    "3 + 4 + 3 + 3 = 13", "2 + 2 + 2 + 2 = 8", "2 + 2 = 4",
  ]
  expect column(tab, 3)[2..]
    == ["1 + 1 + 2 + 1 + 1 = 6", "1 + 1 + 1 + 1 = 4", "2 + 1 + 2 + 1 = 6", "3 + 3 = 6"]
  expect column(tab, 4) == ["82 → 68", "68 → 56", "56 → 44", "44 → 36", "36 → 24", "24 → 12"]
}

test "the machine knits a row at a time, can be paused, and stops at the top" {
  tab = open_tab("/")
  expect progress(tab) == "Row 74 of 74, 12 stitches"
  tab.click("Knit it")
  wait(250ms)
  expect progress(tab) == "Row 3 of 74, 82 stitches"
  wait(50ms)
  tab.click("Pause")
  wait(1s)
  expect progress(tab) == "Row 4 of 74, 80 stitches"
  points = points_of(tab, "#program .fabric")
  expect points.starts_with("205,0 205,-14.4 200,-14.4 ") and not points.contains("-18")
  tab.click("Knit it")
  wait(6s)
  expect progress(tab) == "Row 74 of 74, 12 stitches" and tab.is_visible("Knit it")
}

test "scrubbing stops the machine, and a shorter sleeve brings its row down" {
  tab = open_tab("/")
  tab.click("Knit it")
  tab.type("Row", "70")
  wait(1s)
  expect progress(tab) == "Row 70 of 74, 24 stitches"
  tab.click(board_button("Flutter"))
  expect progress(tab) == "Row 62 of 62, 12 stitches"
}

test "the download is the current order's program, and names a slope that was replaced" {
  tab = open_tab("/")
  tab.click("Start from the drawing")
  tab.click("Most stitches in a step: 2")
  expect column(tab, 1)[5] == "F (nearest)"
  expect points_of(tab, "#program .nearest") == "60,-252 30,-273.6"
  expect tally(tab, "#program") == ["82", "70", "12", "76"]
  tab.click("Download the program")
  tab.type("Garment size", "3")
  tab.click("Download the program")
  expect tab.downloads()[0]
    .text()
    .ends_with(
      "Slope F: 6 stitches in 6 rows, the nearest to 6 stitches in 4 rows\n"
        + "  Knit 2 rows, then take 2 off each edge (20 left).\n"
        + "  Knit 2 rows, then take 2 off each edge (16 left).\n"
        + "  Knit 2 rows, then take 2 off each edge (12 left).\n"
        + "\nCast off 12 stitches, after 76 rows in all.\n"
    )

  // In stitches and rows, this cap is 7×8, 5×12, 5×13, 6×9, 6×6 and 7×0, which is 264.4 mm.
  expect tab.downloads()[1]
    .text()
    .starts_with(
      "Sleeve. Size L, in 5.0 mm stitches that shrink by 0%.\n"
        + "Worked out from the drawing.\n"
        + "Sleeve cap 264 mm, armhole 260 mm.\n"
        + "It fits. A difference of 4 mm can be eased away.\n"
        + "{caveat}\n"
        + "Sleeve length 292 mm, drawn 282 mm.\n"
        + "Cap height 173 mm, drawn 163 mm.\n"
        + "\nCast on 88 stitches.\n"
    )
}

test "the dashes round the finished sleeve are the drawing, in the order's size" {
  tab = open_tab("/")
  tab.type("Garment size", "3")
  expect points_of(tab, "#program .drawn").starts_with("219.42,0 181.26,-118.72 ")
}

test "a scaled program is downloaded as it's listed, mistakes and all" {
  tab = open_tab("/")
  tab.type("Garment size", "3")
  tab.click("Download the program")

  // From the drawing, this size would cast on 88 and have 78 rows.
  expect tally(tab, "#program") == ["82", "70", "12", "74"]
  expect tab.has_text(css(".order"), "Scaled from the sample's program.")
  file = tab.downloads()[0].text()
  expect file.contains("\nCast on 82 stitches.\n")
  expect file.ends_with("\nCast off 12 stitches, after 74 rows in all.\n")
}

test "in another yarn, the sleeve is drawn in that yarn's stitches, and still ends on its dashes" {
  tab = open_tab("/")
  tab.type("Stitch size", "80")
  tab.click("Start from the drawing")

  // Slope F is now 4 stitches in 2 rows, which takes a stronger machine.
  expect column(tab, 1)[5] == "F (nearest)"
  tab.click("Most stitches in a step: 4")
  expect tab.count(css("#program .unknittable")) == 0

  // Stitches are 8 mm by 5.76. The hem's 207 mm is 26 of them, and the top is 4 out and 46 up.
  points = points_of(tab, "#program .fabric")
  expect points.starts_with("208,0 ") and points.contains(" 32,-264.96 -32,-264.96 ")
  expect tab.count(css("#program pattern[width='8'][height='5.76']")) == 2
  expect tab.count(css("#yarn pattern[width='8'][height='5.76']")) == 2
  expect tab.count(css("#drawing .stage pattern[width='5'][height='3.6']")) == 2
}

test "the needles hold the row that was knitted last" {
  tab = open_tab("/")
  expect tab.count(css(".needles")) == 0
  tab.type("Row", "4")

  // The first step has just left 40 stitches a side, 14.4 mm up, and the needles are 4 mm above.
  expect tab.attribute(css(".needles"), "d") == "M-198 -18.4H200"
}

test "the download says how it was made, and that it fits" {
  tab = open_tab("/")
  expect downloaded(tab).lines()[..6] == [
    "Sleeve. Size M, in 5.0 mm stitches that shrink by 0%.",
    "Scaled from the sample's program.",
    "Sleeve cap 245 mm, armhole 244 mm.",
    "It fits. A difference of 1 mm can be eased away.",
    "",
    "Cast on 82 stitches.",
  ]
  expect tab.downloads()[0].name == "sleeve.txt"
  expect verdicts(tab, "#program") == []
}

test "a size up, the scaled download warns that it won't fit, and the one from the drawing fits" {
  tab = open_tab("/")
  tab.type("Garment size", "3")
  scaled = downloaded(tab)
  expect scaled.lines()[1..6] == [
    "Scaled from the sample's program.",
    "Sleeve cap 245 mm, armhole 255 mm.",
    "It doesn't fit. The cap is 10 mm too short, and will pull.",
    "",
    "Cast on 82 stitches.",
  ]
  expect scaled.ends_with("\nCast off 12 stitches, after 74 rows in all.\n")
  expect tab.texts(css("#program button + .verdict.bad"))
    == ["It doesn't fit. The cap is 10 mm too short, and will pull."]

  tab.click("Start from the drawing")
  redrawn = downloaded(tab)
  expect redrawn.lines()[1..6] == [
    "Worked out from the drawing.",
    "Sleeve cap 259 mm, armhole 260 mm.",
    "It fits. A difference of 1 mm can be eased away.",
    "",
    "Cast on 88 stitches.",
  ]
  expect redrawn.ends_with("\nCast off 14 stitches, after 78 rows in all.\n")
  expect verdicts(tab, "#program") == []
}

test "a download that's 8 mm out fits, and one that's 9 mm out doesn't" {
  tab = open_tab("/")
  tab.type("Stitch size", "38")
  expect downloaded(tab).lines()[2..4]
    == ["Sleeve cap 254 mm, armhole 246 mm.", "It fits. A difference of 8 mm can be eased away."]
  expect verdicts(tab, "#program") == []

  tab.type("Stitch size", "32")
  expect downloaded(tab).lines()[2..4] == [
    "Sleeve cap 252 mm, armhole 243 mm.",
    "It doesn't fit. The cap is 9 mm too long, and will pucker.",
  ]
  expect verdicts(tab, "#program") == ["It doesn't fit. The cap is 9 mm too long, and will pucker."]
}

test "a download from the drawing warns too, when the machine's limits have spoiled its seam" {
  tab = open_hopeless_sleeve()
  lines = downloaded(tab).lines()
  expect lines[1..4] == [
    "Worked out from the drawing.",
    "Sleeve cap 328 mm, armhole 227 mm.",
    "It doesn't fit. The cap is 101 mm too long, and will pucker.",
  ]
  expect lines.count(line => line.starts_with("Slope ") and line.contains(", the nearest to ")) == 6
}

fn nonblank_texts(tab: BrowserTab, places: Str) -> List<Text> {
  tab.texts(css(places)).filter(text => not text.is_blank())
}

// The page's verdict and all of its warnings, as the file should word them.
fn outcome_on_page(tab: BrowserTab) -> List<Text> {
  var lines = nonblank_texts(tab, "#repair .outcome p")
  if lines.has(caveat) {
    for row in nonblank_texts(tab, ".measurements tbody tr") {
      [first, second, knitted, drawn, _, "over" | "under"] = row.words().list() else continue
      lines.push("{first} {second} {knitted} mm, drawn {drawn} mm.")
    }
  }

  lines + nonblank_texts(tab, "#program .panel > [role=status]")
}

// The download's first lines are the page's, and its counts are the ones in the tally.
fn expect_download_to_match_page(tab: BrowserTab) {
  (lengths, counts) = (seams(tab, "#yarn"), tally(tab, "#program"))
  (order, outcome) = (tab.texts(css(".order"))[0], verdict(tab, "#yarn"))
  lines = downloaded(tab).lines()
  expect "{lines[0]} {lines[1]}" == "Sleeve. {order}"
  expect lines[2..4] == ["Sleeve cap {lengths[0]}, armhole {lengths[1]}.", outcome]
  expect lines[3..].join("\n")
    .starts_with("{outcome_on_page(tab).join("\n")}\n\nCast on {counts[0]} stitches.\n")
  expect lines[lines.size - 1] == "Cast off {counts[2]} stitches, after {counts[3]} rows in all."
  expect verdicts(tab, "#program")
    == if outcome.starts_with("It doesn't fit.") { [outcome] } else { [] }
}

test "each download agrees with the page, whatever was changed last" {
  tab = open_tab("/")
  tab.click(each("Scale the program", "Start from the drawing"))
  for (dial, setting) in [
    ("Stitch size", "64"), ("Washing shrinkage", "9"), ("Garment size", "5"),
  ] {
    tab.type(dial, setting)
    expect_download_to_match_page(tab)
  }

  for button in ["Most stitches in a step: 1", "Fewest rows between steps: 3", "Reset"] {
    tab.click(button)
    expect_download_to_match_page(tab)
  }

  for button in ["Flutter", "Undo"] {
    tab.click(board_button(button))
    expect_download_to_match_page(tab)
  }

  nudge(tab, "Top", "up")
  expect_download_to_match_page(tab)

  // The file has the whole program, however much of it has been knitted.
  tab.type("Row", "4")
  expect_download_to_match_page(tab)
}

test "either warning is beside the download button, even on a phone" {
  (dial, setting) = each(("Garment size", "3"), ("Stitch size", "80"))
  tab = open_tab("/")
  tab.resize(360, 740)
  tab.type(dial, setting)
  button = tab.bounding_box("Download the program")
  warning = tab.bounding_box(css(".download p"))
  expect warning.y == button.y and warning.x > button.x + button.width
  expect not tab.overflows_horizontally(css("html"))
}

fn pressed_cuff(tab: BrowserTab) -> List<Text> { tab.texts(css("#program [aria-pressed='true']")) }

// The corners of the ribbed band, each given once.
fn band(tab: BrowserTab) -> Text {
  if tab.count(css(".rib")) == 0 { return "" }
  var corners = List<Text>()
  for point in points_of(tab, "#program .rib").words() {
    if not corners.has(point) { corners.push(point) }
  }

  corners.join(" ")
}

test "cuff case 1: a cuff of 8 rows is drawn, listed and downloaded before slope A" {
  tab = open_tab("/")
  fresh = downloaded(tab).lines()
  expect tab.texts(css("#program .choice button")) == ["0", "4", "8", "12", "16"]
  expect pressed_cuff(tab) == ["0"] and band(tab) == ""

  choose_cuff(tab, 8)
  expect tally(tab, "#program") == ["82", "70", "12", "74"]
  expect band(tab) == "205,0 205,-28.8 -205,-28.8 -205,0"
  expect tab.name_of(css("#program .stage svg"))
    == "The sleeve after 74 rows, with 8 rows of ribbed cuff"
  expect [1, 2, 3, 4].map(number => column(tab, number)[0]) == ["Cuff", "8", "0", "82 → 82"]
  expect column(tab, 2)[1] == "3 + 4 + 3 + 3 + 3 + 4 + 3 = 23" and column(tab, 4)[1] == "82 → 68"

  lines = downloaded(tab).lines()
  expect lines[..5] == fresh[..5] and lines[19..] == fresh[16..]
  expect lines[5..20] == [
    "Cast on 82 stitches.",
    "",
    "Cuff: 8 rows",
    "  Knit 8 rows.",
    "",
    "Slope A: 7 stitches in 23 rows",
    "  Knit 3 rows, then take 1 off each edge (80 left).",
    "  Knit 4 rows, then take 1 off each edge (78 left).",
    "  Knit 3 rows, then take 1 off each edge (76 left).",
    "  Knit 3 rows, then take 1 off each edge (74 left).",
    "  Knit 3 rows, then take 1 off each edge (72 left).",
    "  Knit 4 rows, then take 1 off each edge (70 left).",
    "  Knit 3 rows, then take 1 off each edge (68 left).",
    "",
    "Slope B: 6 stitches in 7 rows",
  ]
}

test "cuff case 2: no stitch comes off in a cuff of 16 rows, and choosing 0 takes it away" {
  tab = open_tab("/")
  (fresh, at_first) = (downloaded(tab), tab.texts(css(".listing")))
  choose_cuff(tab, 16)
  expect column(tab, 2)[1] == "2 + 2 + 2 + 3 + 2 + 2 + 2 = 15"
  for (at, left) in [(17, 82), (18, 80), (31, 68)] {
    tab.type("Row", "{at}")
    expect progress(tab) == "Row {at} of 74, {left} stitches"
  }

  expect tab.has_text(css("#spread"), "7 stitches in 31 rows")
  choose_cuff(tab, 0)
  expect downloaded(tab) == fresh and tab.texts(css(".listing")) == at_first and band(tab) == ""
}

test "cuff case 3: the cuff isn't scaled, and stays through a change of yarn or method" {
  tab = open_tab("/")
  choose_cuff(tab, 12)
  tab.type("Stitch size", "35")
  expect column(tab, 2)[..2] == ["12", "5 + 4 + 5 + 5 + 5 + 4 + 5 = 33"]
  expect tally(tab, "#program") == ["104", "86", "18", "107"]

  // Stitches are 3.5 mm by 2.52.
  expect band(tab) == "182,0 182,-30.24 -182,-30.24 -182,0"
  tab.click("Start from the drawing")
  expect downloaded(tab).contains("  Knit 12 rows.\n\nSlope A: 10 stitches in 32 rows\n")
  expect tally(tab, "#program") == ["118", "100", "18", "106"]
}

test "cuff case 4: a cuff keeps the alterations, and isn't one" {
  tab = open_tab("/")
  tab.type("Garment size", "3")
  tab.click(fit)
  choose_cuff(tab, 12)
  expect tab.texts(css(".slopes .altered span")) == ["6 stitches in 12 rows"]
  expect seams(tab, "#repair") == ["248 mm", "255 mm"]
  expect column(tab, 1) == ["Cuff", "A", "B", "C (altered)", "D", "E", "F"]
  expect column(tab, 2)[1] == "3 + 2 + 3 + 3 + 3 + 2 + 3 = 19" and tally(tab, "#program")[3] == "75"
  expect downloaded(tab).contains("Then altered.\nSleeve cap 248 mm, armhole 255 mm.")

  tab.click(take_out)
  expect column(tab, 2)[0] == "12" and tally(tab, "#program")[3] == "74"
  expect not downloaded(tab).contains("altered") and not tab.has_text(css("#program"), "altered")
  expect tab.is_disabled(take_out)
}

test "cuff case 5: with fewer rows, Flutter's slope A takes fewer and larger steps" {
  tab = open_tab("/")
  tab.click(board_button("Flutter"))
  expect column(tab, 2)[0] == "2 + 2 + 2 + 2 + 2 + 3 + 2 + 2 + 2 + 2 + 2 = 23"
  choose_cuff(tab, 4)
  expect column(tab, 2)[1] == "2 + 2 + 2 + 2 + 3 + 2 + 2 + 2 + 2 = 19"
  expect column(tab, 3)[1] == "2 + 2 + 1 + 2 + 2 + 2 + 1 + 2 + 2 = 16"
  expect tally(tab, "#program") == ["96", "84", "12", "62"]
}

test "cuff case 6: a slope A that doesn't narrow is plain knitting above the cuff" {
  tab = open_tab("/")
  nudge(tab, "Hem", "left", times: 8)
  choose_cuff(tab, 8)
  expect downloaded(tab).contains(
    "\nCast on 66 stitches.\n\nCuff: 8 rows\n  Knit 8 rows.\n"
      + "\nSlope A: 0 stitches in 23 rows\n  Knit 23 rows.\n\nSlope B"
  )
  expect tally(tab, "#program")[3] == "74"
}

test "the machine knits the cuff first, and its band grows a row at a time" {
  tab = open_tab("/")
  choose_cuff(tab, 8)
  tab.click("Knit it")
  expect band(tab) == ""
  wait(370ms)
  expect progress(tab) == "Row 5 of 74, 82 stitches"
    and band(tab) == "205,0 205,-18 -205,-18 -205,0"
  wait(420ms)
  expect progress(tab) == "Row 11 of 74, 80 stitches"
  expect band(tab) == "205,0 205,-28.8 -205,-28.8 -205,0"
  expect points_of(tab, "#program .fabric")
    .starts_with("205,0 205,-28.8 205,-28.8 205,-39.6 200,-39.6 ")
}

test "chapters 1 to 4 show no cuff" {
  tab = open_tab("/")
  before = chapters_up_to(tab, 4)
  choose_cuff(tab, 16)
  expect chapters_up_to(tab, 4) == before and tab.count(css(".rib")) == 1
}

test "a cuff that slope A can't spare is shorter everywhere, and comes back when there's room" {
  tab = open_tab("/")
  why = "Slope A can't spare 12 rows and still be knitted on this machine"
  choose_cuff(tab, 12)

  // Flutter's A has 23 rows, and its 16 stitches need six steps.
  tab.click(board_button("Flutter"))
  expect tab.texts(css(".no-room")) == ["{why}, so the cuff has 8 rows."]
  expect pressed_cuff(tab) == ["12"] and tally(tab, "#program") == ["96", "84", "12", "62"]
  expect band(tab) == "240,0 240,-28.8 -240,-28.8 -240,0" and column(tab, 2)[0] == "8"
  expect downloaded(tab)
    .contains("\nCuff: 8 rows\n  Knit 8 rows.\n\nSlope A: 16 stitches in 15 rows\n")

  tab.click("Fewest rows between steps: 4")
  expect tab.texts(css(".no-room")) == ["{why}, so there's no cuff."]
    and pressed_cuff(tab) == ["12"]
  expect band(tab) == ""
    and column(tab, 1)[0] == "A (nearest)"
    and not downloaded(tab).contains("Cuff")

  tab.click("Fewest rows between steps: 1")
  expect not tab.has_text(css("#program"), why)
  expect band(tab) == "240,0 240,-43.2 -240,-43.2 -240,0" and column(tab, 2)[0] == "12"
  expect downloaded(tab).contains("\nCuff: 12 rows\n")
}

// The lines above the file's first blank one.
fn heading(tab: BrowserTab) -> List<Text> {
  downloaded(tab).cut_text("\n\n").0.lines().map(line => "{line}")
}

test "warnings case 4: a sleeve that's off its drawing says so, by the button and in the file" {
  tab = open_tab("/")
  expect not tab.has_text(css(".download"), caveat)
  tab.type("Stitch size", "80")
  expect downloaded(tab).lines()[..10] == [
    "Sleeve. Size M, in 8.0 mm stitches that shrink by 0%.",
    "Scaled from the sample's program.",
    "Sleeve cap 253 mm, armhole 246 mm.",
    "It fits. A difference of 7 mm can be eased away.",
    caveat,
    "Hem width 496 mm, drawn 414 mm.",
    "Cap height 144 mm, drawn 154 mm.",
    "Top width 80 mm, drawn 62 mm.",
    "",
    "Cast on 62 stitches.",
  ]
  expect tab.has_text(css(".download"), caveat)
}

test "warnings case 5: the file lists the measurements only once the seam fits" {
  tab = open_tab("/")
  tab.click("Most stitches in a step: 1")
  tab.click("Start from the drawing")
  expect heading(tab).size == 4 and not tab.has_text(css(".download"), caveat)
  tab.click(fit)
  expect heading(tab)[4..] == [
    caveat,
    "Sleeve length 256 mm, drawn 266 mm.",
    "Cap height 144 mm, drawn 154 mm.",
    "Top width 160 mm, drawn 62 mm.",
  ]
}

test "warnings case 8: the file says that its cuff was cut short" {
  tab = open_tab("/")
  tab.click(board_button("Flutter"))
  choose_cuff(tab, 12)
  expect heading(tab)[4..]
    == ["Slope A can't spare 12 rows and still be knitted on this machine, so the cuff has 8 rows."]
  choose_cuff(tab, 8)
  expect heading(tab).size == 4
}

test "warnings case 8: the file says that there was no room for any cuff" {
  tab = open_tab("/")
  tab.click("Most stitches in a step: 1")
  tab.click("Fewest rows between steps: 4")
  choose_cuff(tab, 16)
  expect heading(tab)[4..]
    == ["Slope A can't spare 16 rows and still be knitted on this machine, so there's no cuff."]
}

test "whatever is chosen, the file has just the warnings that the page has" (
  choices: Choices,
  is_repaired: Bool,
  cuff: Cuff,
) {
  set_time_limit(120s)
  tab = open_with(choices, is_repaired, cuff)
  expect heading(tab)[3..] == outcome_on_page(tab)
  expect nonblank_texts(tab, ".download p")
    == nonblank_texts(tab, "#repair .outcome p").filter(line => not line.starts_with("It fits"))
}

test "a file that has both warnings ends its heading with the cuff's" {
  tab = open_tab("/")
  tab.click(board_button("Flutter"))
  tab.click("Most stitches in a step: 1")
  tab.click(fit)
  choose_cuff(tab, 4)
  lines = heading(tab)
  expect lines[4] == caveat and lines[3..] == outcome_on_page(tab)
  expect lines.last()
    == "Slope A can't spare 4 rows and still be knitted on this machine, so there's no cuff."
}
