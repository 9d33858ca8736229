import test_tabs { css, open_tab }
import ./helpers { nudge, points_of, tally }

with test_tabs

test "the classic sleeve's counts are its measurements in whole stitches and rows" {
  tab = open_tab("/")

  // The hem is 2 × 207 mm, the top is 2 × 31 mm, and the sleeve is 266 mm high.
  expect tally(tab, "#drawing") == ["82", "70", "12", "74"]
  expect tab.has_text(css(".rounding"), "27.6 stitches from the center and 37.8 rows up")
  expect tab.texts(css(".rounding strong")) == ["28 and 38"]
}

test "the fabric is a staircase of whole stitches, on both sides" {
  tab = open_tab("/")
  points = points_of(tab, "#drawing .stage .fabric")
  expect points.starts_with("205,0 205,-14.4 200,-14.4 200,-32.4 195,-32.4 ")
  expect points.contains(" 45,-266.4 30,-266.4 -30,-266.4 -45,-266.4 ")
  expect points.ends_with(" -200,-14.4 -205,-14.4 -205,0")
}

test "the loupe is centered on the corner that was moved last" {
  tab = open_tab("/")
  nudge(tab, "Top", "right")
  expect tab.attribute(css(".loupe svg"), "viewBox") == "16 -286 40 40"
}
