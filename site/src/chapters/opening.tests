import test_tabs { css, open_tab }

with test_tabs

test "the classic sleeve's counts are its measurements in whole stitches and rows" {
  tab = open_tab("/")

  // The hem is 2 × 207 mm, the top is 2 × 31 mm, and the sleeve is 266 mm high.
  expect tab.texts(css("#drawing .tally dd")) == ["82", "70", "12", "74"]
}
