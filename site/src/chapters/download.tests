// The file that chapter 5 downloads, and the warnings beside its button. ../listing.tests knits
// generated files from their words.
import test_tabs { BrowserTab, css, open_tab }
import ../rules/fixtures { Choices }
import ../rules/piece { Cuff }
import ./helpers {
  altered, board_button, cap_slopes, caveat, choose_cuff, column, downloaded, fit, nudge,
  open_hopeless_sleeve, open_with, points_of, seams, tally, verdict, verdicts,
}

with test_tabs

test "the download says how it was made, and that it fits" {
  tab = open_tab("/")
  expect downloaded(tab).lines()[..6] == [
    "Sleeve. Size M, in 5.0 mm stitches that shrink by 0%.",
    "Scaled from the sample's program.",
    "Sleeve cap 245 mm, armhole 244 mm.",
    "It fits. A difference of 1 mm can be eased away.",
    "",
    "Cast on 82 stitches.",
  ]
  expect tab.downloads()[0].name == "sleeve.txt"
  expect verdicts(tab, "#program") == []
}

test "the download is the current order's program, and names a slope that was replaced" {
  tab = open_tab("/")
  tab.click("Start from the drawing")
  tab.click("Most stitches in a step: 2")
  expect column(tab, 1)[5] == "F (nearest)"
  expect points_of(tab, "#program .nearest") == "60,-252 30,-273.6"
  expect tally(tab, "#program") == ["82", "70", "12", "76"]
  tab.click("Download the program")
  tab.type("Garment size", "3")
  tab.click("Download the program")
  expect tab.downloads()[0]
    .text()
    .ends_with(
      "Slope F: 6 stitches in 6 rows, the nearest to 6 stitches in 4 rows\n"
        + "  Knit 2 rows, then take 2 off each edge (20 left).\n"
        + "  Knit 2 rows, then take 2 off each edge (16 left).\n"
        + "  Knit 2 rows, then take 2 off each edge (12 left).\n"
        + "\nCast off 12 stitches, after 76 rows in all.\n"
    )

  // In stitches and rows, this cap is 7×8, 5×12, 5×13, 6×9, 6×6 and 7×0, which is 264.4 mm.
  expect tab.downloads()[1]
    .text()
    .starts_with(
      "Sleeve. Size L, in 5.0 mm stitches that shrink by 0%.\n"
        + "Worked out from the drawing.\n"
        + "Sleeve cap 264 mm, armhole 260 mm.\n"
        + "It fits. A difference of 4 mm can be eased away.\n"
        + "{caveat}\n"
        + "Sleeve length 292 mm, drawn 282 mm.\n"
        + "Cap height 173 mm, drawn 163 mm.\n"
        + "\nCast on 88 stitches.\n"
    )
}

test "a scaled program is downloaded as it's listed, mistakes and all" {
  tab = open_tab("/")
  tab.type("Garment size", "3")
  tab.click("Download the program")

  // From the drawing, this size would cast on 88 and have 78 rows.
  expect tally(tab, "#program") == ["82", "70", "12", "74"]
  expect tab.has_text(css(".order"), "Scaled from the sample's program.")
  file = tab.downloads()[0].text()
  expect file.contains("\nCast on 82 stitches.\n")
  expect file.ends_with("\nCast off 12 stitches, after 74 rows in all.\n")
}

test "a size up, the scaled download warns that it won't fit, and the one from the drawing fits" {
  tab = open_tab("/")
  tab.type("Garment size", "3")
  scaled = downloaded(tab)
  expect scaled.lines()[1..6] == [
    "Scaled from the sample's program.",
    "Sleeve cap 245 mm, armhole 255 mm.",
    "It doesn't fit. The cap is 10 mm too short, and will pull.",
    "",
    "Cast on 82 stitches.",
  ]
  expect scaled.ends_with("\nCast off 12 stitches, after 74 rows in all.\n")
  expect tab.texts(css("#program button + .verdict.bad"))
    == ["It doesn't fit. The cap is 10 mm too short, and will pull."]

  tab.click("Start from the drawing")
  redrawn = downloaded(tab)
  expect redrawn.lines()[1..6] == [
    "Worked out from the drawing.",
    "Sleeve cap 259 mm, armhole 260 mm.",
    "It fits. A difference of 1 mm can be eased away.",
    "",
    "Cast on 88 stitches.",
  ]
  expect redrawn.ends_with("\nCast off 14 stitches, after 78 rows in all.\n")
  expect verdicts(tab, "#program") == []
}

// This is the example in README.md.
test "a size up, the repaired download fits, and warns that its sleeve is too small" {
  tab = open_tab("/")
  tab.type("Garment size", "3")
  expect verdict(tab, "#yarn") == "It doesn't fit. The cap is 10 mm too short, and will pull."
  tab.click(fit)
  expect altered(tab) == ["C"] and cap_slopes(tab)[1] == "6 stitches in 12 rows"
  expect downloaded(tab).lines()[..12] == [
    "Sleeve. Size L, in 5.0 mm stitches that shrink by 0%.",
    "Scaled from the sample's program. Then altered.",
    "Sleeve cap 248 mm, armhole 255 mm.",
    "It fits. A difference of 7 mm can be eased away.",
    caveat,
    "Hem width 410 mm, drawn 439 mm.",
    "Sleeve length 270 mm, drawn 282 mm.",
    "",
    "Cast on 82 stitches.",
    "",
    "Slope A: 7 stitches in 31 rows",
    "  Knit 4 rows, then take 1 off each edge (80 left).",
  ]
}

test "a download that's 8 mm out fits, and one that's 9 mm out doesn't" {
  tab = open_tab("/")
  tab.type("Stitch size", "38")
  expect downloaded(tab).lines()[2..4]
    == ["Sleeve cap 254 mm, armhole 246 mm.", "It fits. A difference of 8 mm can be eased away."]
  expect verdicts(tab, "#program") == []

  tab.type("Stitch size", "32")
  expect downloaded(tab).lines()[2..4] == [
    "Sleeve cap 252 mm, armhole 243 mm.",
    "It doesn't fit. The cap is 9 mm too long, and will pucker.",
  ]
  expect verdicts(tab, "#program") == ["It doesn't fit. The cap is 9 mm too long, and will pucker."]
}

test "a download from the drawing warns too, when the machine's limits have spoiled its seam" {
  tab = open_hopeless_sleeve()
  lines = downloaded(tab).lines()
  expect lines[1..4] == [
    "Worked out from the drawing.",
    "Sleeve cap 328 mm, armhole 227 mm.",
    "It doesn't fit. The cap is 101 mm too long, and will pucker.",
  ]
  expect lines.count(line => line.starts_with("Slope ") and line.contains(", the nearest to ")) == 6
}

fn nonblank_texts(tab: BrowserTab, places: Str) -> List<Text> {
  tab.texts(css(places)).filter(text => not text.is_blank())
}

// The page's verdict and all of its warnings, as the file should word them.
fn outcome_on_page(tab: BrowserTab) -> List<Text> {
  var lines = nonblank_texts(tab, "#repair .outcome p")
  if lines.has(caveat) {
    for row in nonblank_texts(tab, ".measurements tbody tr") {
      [first, second, knitted, drawn, _, "over" | "under"] = row.words().list() else continue
      lines.push("{first} {second} {knitted} mm, drawn {drawn} mm.")
    }
  }

  lines + nonblank_texts(tab, "#program .panel > [role=status]")
}

// The download's first lines are the page's, and its counts are the ones in the tally.
fn expect_download_to_match_page(tab: BrowserTab) {
  (lengths, counts) = (seams(tab, "#yarn"), tally(tab, "#program"))
  (order, outcome) = (tab.texts(css(".order"))[0], verdict(tab, "#yarn"))
  lines = downloaded(tab).lines()
  expect "{lines[0]} {lines[1]}" == "Sleeve. {order}"
  expect lines[2..4] == ["Sleeve cap {lengths[0]}, armhole {lengths[1]}.", outcome]
  expect lines[3..].join("\n")
    .starts_with("{outcome_on_page(tab).join("\n")}\n\nCast on {counts[0]} stitches.\n")
  expect lines[lines.size - 1] == "Cast off {counts[2]} stitches, after {counts[3]} rows in all."
  expect verdicts(tab, "#program")
    == if outcome.starts_with("It doesn't fit.") { [outcome] } else { [] }
}

test "each download agrees with the page, whatever was changed last" {
  tab = open_tab("/")
  tab.click(each("Scale the program", "Start from the drawing"))
  for (dial, setting) in [
    ("Stitch size", "64"), ("Washing shrinkage", "9"), ("Garment size", "5"),
  ] {
    tab.type(dial, setting)
    expect_download_to_match_page(tab)
  }

  for button in ["Most stitches in a step: 1", "Fewest rows between steps: 3", "Reset"] {
    tab.click(button)
    expect_download_to_match_page(tab)
  }

  for button in ["Flutter", "Undo"] {
    tab.click(board_button(button))
    expect_download_to_match_page(tab)
  }

  nudge(tab, "Top", "up")
  expect_download_to_match_page(tab)

  // The file has the whole program, however much of it has been knitted.
  tab.type("Row", "4")
  expect_download_to_match_page(tab)
}

test "either warning is beside the download button, even on a phone" {
  (dial, setting) = each(("Garment size", "3"), ("Stitch size", "80"))
  tab = open_tab("/")
  tab.resize(360, 740)
  tab.type(dial, setting)
  button = tab.bounding_box("Download the program")
  warning = tab.bounding_box(css(".download p"))
  expect warning.y == button.y and warning.x > button.x + button.width
  expect not tab.overflows_horizontally(css("html"))
}

// The lines above the file's first blank one.
fn heading(tab: BrowserTab) -> List<Text> {
  downloaded(tab).cut_text("\n\n").0.lines().map(line => "{line}")
}

test "a sleeve that's off its drawing says so, by the button and in the file" {
  tab = open_tab("/")
  expect not tab.has_text(css(".download"), caveat)
  tab.type("Stitch size", "80")
  expect downloaded(tab).lines()[..10] == [
    "Sleeve. Size M, in 8.0 mm stitches that shrink by 0%.",
    "Scaled from the sample's program.",
    "Sleeve cap 253 mm, armhole 246 mm.",
    "It fits. A difference of 7 mm can be eased away.",
    caveat,
    "Hem width 496 mm, drawn 414 mm.",
    "Cap height 144 mm, drawn 154 mm.",
    "Top width 80 mm, drawn 62 mm.",
    "",
    "Cast on 62 stitches.",
  ]
  expect tab.has_text(css(".download"), caveat)
}

test "the file lists the measurements only once the seam fits" {
  tab = open_tab("/")
  tab.click("Most stitches in a step: 1")
  tab.click("Start from the drawing")
  expect heading(tab).size == 4 and not tab.has_text(css(".download"), caveat)
  tab.click(fit)
  expect heading(tab)[4..] == [
    caveat,
    "Sleeve length 256 mm, drawn 266 mm.",
    "Cap height 144 mm, drawn 154 mm.",
    "Top width 160 mm, drawn 62 mm.",
  ]
}

test "the file says that its cuff was cut short" {
  tab = open_tab("/")
  tab.click(board_button("Flutter"))
  choose_cuff(tab, 12)
  expect heading(tab)[4..]
    == ["Slope A can't spare 12 rows and still be knitted on this machine, so the cuff has 8 rows."]
  choose_cuff(tab, 8)
  expect heading(tab).size == 4
}

test "the file says that there was no room for any cuff" {
  tab = open_tab("/")
  tab.click("Most stitches in a step: 1")
  tab.click("Fewest rows between steps: 4")
  choose_cuff(tab, 16)
  expect heading(tab)[4..]
    == ["Slope A can't spare 16 rows and still be knitted on this machine, so there's no cuff."]
}

test "a file that has both warnings ends its heading with the cuff's" {
  tab = open_tab("/")
  tab.click(board_button("Flutter"))
  tab.click("Most stitches in a step: 1")
  tab.click(fit)
  choose_cuff(tab, 4)
  lines = heading(tab)
  expect lines[4] == caveat and lines[3..] == outcome_on_page(tab)
  expect lines.last()
    == "Slope A can't spare 4 rows and still be knitted on this machine, so there's no cuff."
}

test "whatever is chosen, the file has just the warnings that the page has" (
  choices: Choices,
  is_repaired: Bool,
  cuff: Cuff,
) {
  set_time_limit(120s)
  tab = open_with(choices, is_repaired, cuff)
  expect heading(tab)[3..] == outcome_on_page(tab)
  expect nonblank_texts(tab, ".download p")
    == nonblank_texts(tab, "#repair .outcome p").filter(line => not line.starts_with("It fits"))
}
