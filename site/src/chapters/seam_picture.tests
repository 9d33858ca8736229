// The picture of the seam in chapters 3 and 4, and the sewing under it.
import test_tabs { css, open_tab }
import ./helpers { click_times, expect_inside, points_of }

with test_tabs

test "the armhole's picture and both tapes are drawn from their own pieces" {
  tab = open_tab("/")
  tab.type("Garment size", "3")

  // The armhole goes in by 8 stitches from its pin at -16, and up by 6 + 8 + 52 rows.
  expect points_of(tab, "#yarn .body .fabric").contains(" -56,-237.6 ")
  expect tab.attribute(css("#yarn .tape.cap"), "width") == "245"
  expect tab.attribute(css("#yarn .tape.body"), "width") == "255"
}

test "altered slopes are picked out on the cap and on its side of the seam, in chapter 4 alone" {
  tab = open_tab("/")
  expect tab.count(css(".altered")) == 0
  tab.click("Lengthen C")
  expect tab.texts(css("#repair .tag.altered")) == ["C"] and tab.count(css("#yarn .altered")) == 0

  // B goes 30 mm in and 25.2 up, which is 39.2 along the seam. C now goes 30 in and 43.2 up.
  expect points_of(tab, "#repair .cap .altered") == "-46,-25.2 -76,-68.4"
  stretch = css("#repair .sewing .altered")
  expect [tab.attribute(stretch, "x"), tab.attribute(stretch, "width")] == ["39.2", "52.6"]
}

test "a lengthened cap is all inside the pictures" {
  set_time_limit(120s)
  tab = open_tab("/")
  for letter in ["B", "D", "F"] {
    click_times(tab, "Lengthen {letter}", 20)
    expect_inside(tab, "#repair .stage svg", ".cap polygon, .cap polyline")
    expect_inside(tab, "#repair .sewing svg", "rect")
    expect_inside(tab, "#program .stage svg", "polygon")
  }
}
