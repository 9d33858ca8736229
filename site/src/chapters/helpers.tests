// A page on which generated choices have been made.
import test_tabs { BrowserTab, css, open_tab }
import ../rules/fixtures { Choices }
import ../rules/piece { Cuff }

pub fn open_with(choices: Choices, is_repaired: Bool, cuff: Cuff) -> BrowserTab {
  tab = open_tab("/")
  tab.click(css("#drawing button", text: choices.style.label))
  tab.click("Most stitches in a step: {choices.machine.most_stitches}")
  tab.click("Fewest rows between steps: {choices.machine.fewest_rows}")
  tab.type("Stitch size", "{choices.ordered.stitch_width}")
  tab.type("Washing shrinkage", "{choices.ordered.shrinkage}")
  tab.type("Garment size", "{Int(choices.ordered.size)}")
  if choices.method == :start_from_drawing { tab.click("Start from the drawing") }
  if is_repaired and tab.is_enabled("Fit it for me") { tab.click("Fit it for me") }
  tab.click("Rows in the cuff: {cuff}")
  tab
}
