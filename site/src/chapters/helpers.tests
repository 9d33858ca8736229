// A page on which generated choices have been made.
import test_tabs { BrowserTab, css, open_tab }
import ../rules/machine { Machine }
import ../rules/order { Method, Order }
import ../rules/piece { Cuff }
import ../rules/sleeve { Style }

pub data Chosen {
  style: Style,
  machine: Machine,
  ordered: Order,
  method: Method,
  is_repaired: Bool,
  cuff: Cuff,
}

pub fn open_with(chosen: Chosen) -> BrowserTab {
  tab = open_tab("/")
  tab.click(css("#drawing button", text: chosen.style.label))
  tab.click("Most stitches in a step: {chosen.machine.most_stitches}")
  tab.click("Fewest rows between steps: {chosen.machine.fewest_rows}")
  tab.type("Stitch size", "{chosen.ordered.stitch_width}")
  tab.type("Washing shrinkage", "{chosen.ordered.shrinkage}")
  tab.type("Garment size", "{Int(chosen.ordered.size)}")
  if chosen.method == :start_from_drawing { tab.click("Start from the drawing") }
  if chosen.is_repaired and tab.is_enabled("Fit it for me") { tab.click("Fit it for me") }
  tab.click("Rows in the cuff: {chosen.cuff}")
  tab
}
