import test_tabs { BrowserTab, css, open_tab, wait }

with test_tabs

fn progress(tab: BrowserTab) -> Text { tab.texts(css(".progress"))[0] }

fn column(tab: BrowserTab, number: Int) -> List<Text> {
  tab.texts(css(".listing tbody tr > :nth-child({number})"))
}

test "the table lists every step of the sample" {
  tab = open_tab("/")
  expect column(tab, 1) == ["A", "B", "C", "D", "E", "F"]
  expect column(tab, 2) == [
    "4 + 5 + 4 + 5 + 4 + 5 + 4 = 31", "2 + 3 + 2 = 7", "2 + 2 + 3 + 2 + 2 = 11",
    "3 + 4 + 3 + 3 = 13", "2 + 2 + 2 + 2 = 8", "2 + 2 = 4",
  ]
  expect column(tab, 3)[2..]
    == ["1 + 1 + 2 + 1 + 1 = 6", "1 + 1 + 1 + 1 = 4", "2 + 1 + 2 + 1 = 6", "3 + 3 = 6"]
  expect column(tab, 4) == ["82 → 68", "68 → 56", "56 → 44", "44 → 36", "36 → 24", "24 → 12"]
}

test "the machine knits a row at a time, can be paused, and stops at the top" {
  tab = open_tab("/")
  expect progress(tab) == "Row 74 of 74, 12 stitches"
  tab.click("Knit it")
  wait(250ms)
  expect progress(tab) == "Row 3 of 74, 82 stitches"
  wait(50ms)
  tab.click("Pause")
  wait(1s)
  expect progress(tab) == "Row 4 of 74, 80 stitches"
  expect tab.attribute(css("#program .fabric"), "points") is some(points)
    and points.starts_with("205,0 205,-14.4 200,-14.4 ")
    and not points.contains("-18")
  tab.click("Knit it")
  wait(6s)
  expect progress(tab) == "Row 74 of 74, 12 stitches" and tab.is_visible("Knit it")
}

test "scrubbing stops the machine, and a shorter sleeve brings its row down" {
  tab = open_tab("/")
  tab.click("Knit it")
  tab.type("Row", "70")
  wait(1s)
  expect progress(tab) == "Row 70 of 74, 24 stitches"
  tab.click(css("#drawing button", text: "Flutter"))
  expect progress(tab) == "Row 62 of 62, 12 stitches"
}

test "the download is the current order's program, and names a slope that was replaced" {
  tab = open_tab("/")
  tab.click("Start from the drawing")
  tab.click("Most stitches in a step: 2")
  expect column(tab, 1)[5] == "F (nearest)"
  expect tab.attribute(css("#program .nearest"), "points") == "60,-252 30,-273.6"
  expect tab.texts(css("#program .tally dd")) == ["82", "70", "12", "76"]
  tab.click("Download the program")
  tab.type("Garment size", "3")
  tab.click("Download the program")
  expect tab.downloads()[0]
    .text()
    .ends_with(
      "Slope F: 6 stitches in 6 rows, the nearest to 6 stitches in 4 rows\n"
        + "  Knit 2 rows, then take 2 off each edge (20 left).\n"
        + "  Knit 2 rows, then take 2 off each edge (16 left).\n"
        + "  Knit 2 rows, then take 2 off each edge (12 left).\n"
        + "\nCast off 12 stitches, after 76 rows in all.\n"
    )
  expect tab.downloads()[1]
    .text()
    .starts_with("Sleeve. Size L, in 5.0 mm stitches that shrink by 0%.\n\nCast on 88 stitches.\n")
}

test "the dashes round the finished sleeve are the drawing, in the order's size" {
  tab = open_tab("/")
  tab.type("Garment size", "3")
  expect (tab.attribute(css("#program .drawn"), "points") else "").starts_with(
    "219.42,0 181.26,-118.72 "
  )
}
