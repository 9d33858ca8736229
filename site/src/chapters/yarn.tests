import test_tabs { css, open_tab }
import ./helpers { downloaded, fit, nudge, points_of, seams, verdict }

with test_tabs

test "the sample fits" {
  tab = open_tab("/")
  expect seams(tab, "#yarn") == ["245 mm", "244 mm"]
  expect verdict(tab, "#yarn") == "It fits. A difference of 1 mm can be eased away."
  expect tab.count(css("#yarn .strained")) == 0 and tab.is_disabled("Reset")
}

test "a size up, the scaled cap stays as it was while its armhole grows" {
  tab = open_tab("/")
  tab.type("Garment size", "3")

  // The armhole's straight goes from 49 rows to 52, which adds 10.8 mm.
  expect seams(tab, "#yarn") == ["245 mm", "255 mm"]
  expect verdict(tab, "#yarn") == "It doesn't fit. The cap is 10 mm too short, and will pull."
  expect tab.texts(css(".explanation strong")) == ["2.12 after 2.12", "2 after 2"]
  expect tab.has_text(css(".explanation"), "The cap has 18 steps")
  expect [tab.attribute(css("#yarn .overhang"), "x"), tab.attribute(css("#yarn .overhang"), "y")]
    == ["245", "82"]
  expect tab.count(css("#yarn .strained[x1='245'][x2='255']")) == 1

  // The cap is still 43 rows high, and the drawing's is 154 × 1.06 mm.
  expect points_of(tab, "#yarn .cap .fabric").contains(" -156,-154.8 ")
  expect points_of(tab, "#yarn .cap .drawn").contains(" -164.4,-163.24 ")
}

test "starting from the drawing mends it, and Reset goes back to the sample" {
  tab = open_tab("/")
  tab.type("Garment size", "3")
  tab.click("Start from the drawing")
  expect verdict(tab, "#yarn") == "It fits. A difference of 1 mm can be eased away."
  expect tab.count(css(".dial-size .over")) == 0
  tab.click("Reset")
  expect seams(tab, "#yarn") == ["245 mm", "244 mm"] and tab.value("Garment size") == "2"
}

test "shrinkage and stitch size each break the seam too" {
  tab = open_tab("/")
  tab.type("Washing shrinkage", "8")
  expect tab.texts(css(".explanation strong")) == ["2.08 after 2.17", "2 after 2"]
  expect verdict(tab, "#yarn") == "It doesn't fit. The cap is 9 mm too short, and will pull."
  tab.click("Reset")
  tab.type("Stitch size", "54")
  expect tab.texts(css(".dial output")) == ["5.4 mm wide", "0% in length", "M, 100%"]
  expect verdict(tab, "#yarn") == "It doesn't fit. The cap is 16 mm too long, and will pucker."
}

test "the worked example passes over a stretch of the cap that doesn't narrow" {
  tab = open_tab("/")
  nudge(tab, "Underarm", "left", times: 7)
  expect tab.has_text(css(".explanation"), "first step was 1 stitch after 2 rows")
  nudge(tab, "Underarm", "left", times: 26)
  expect tab.texts(css(".explanation"))
    == ["Most of the armhole is one straight run, which is rounded once."]
}

test "two sides of one length fit exactly, in both chapters and the file" {
  tab = open_tab("/")
  tab.type("Garment size", "4")
  tab.click("Start from the drawing")
  for chapter in ["#yarn", "#repair"] {
    expect seams(tab, chapter) == ["275 mm", "275 mm"]
      and verdict(tab, chapter) == "It fits exactly."
  }

  expect downloaded(tab).lines()[3] == "It fits exactly." and tab.is_disabled(fit)
}

test "a difference of just 8 mm still fits" {
  tab = open_tab("/")
  tab.type("Stitch size", "52")
  expect verdict(tab, "#yarn") == "It fits. A difference of 8 mm can be eased away."
}

test "a count that's just under a half isn't shown as the half that would round up" {
  tab = open_tab("/")
  tab.type("Stitch size", "44")
  tab.type("Washing shrinkage", "9")

  // Two of the sample's rows are 7.2 mm, which is 2.498 rows of 2.882 mm.
  expect tab.texts(css(".explanation strong")) == ["2.38 after 2.49", "2 after 2"]
}
