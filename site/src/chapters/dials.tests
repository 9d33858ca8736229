// The bars above chapter 3's sliders.
import test_tabs { BrowserTab, css, open_tab }
import ./helpers { board_button, seams, verdict }

with test_tabs

fn expect_bars_to_foretell(tab: BrowserTab) {
  for size in 0..7 {
    bar = tab.attribute(css(".dial-size line[x1='{size}']"), "y2")
    tab.type("Garment size", "{size}")
    lengths = seams(tab, "#yarn").map(text => text.cut(' ').0.to_int() else panic("no length"))
    expect bar == "{lengths[1] - lengths[0]}"
    expect tab.count(css(".dial-size .current.over"))
      == if verdict(tab, "#yarn").contains("doesn't") { 1 } else { 0 }
    expect tab.count(css("#yarn .sewing.misfit")) == tab.count(css(".dial-size .current.over"))
  }
}

test "each bar foretells what its setting will do, given the other sliders" {
  tab = open_tab("/")
  tab.type("Washing shrinkage", "5")
  expect_bars_to_foretell(tab)
}

test "the bars follow the reader's sleeve and machine" {
  tab = open_tab("/")
  tab.click("Start from the drawing")
  tab.click(board_button("Square top"))
  tab.click("Most stitches in a step: 2")
  expect_bars_to_foretell(tab)
}
