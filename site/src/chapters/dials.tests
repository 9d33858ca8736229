import test_tabs { BrowserTab, css, open_blank_tab }

with test_tabs

// A phone, on which size L has been repaired by altering C.
fn open_repaired() -> BrowserTab {
  tab = open_blank_tab()
  tab.add_touch_screen()
  tab.resize(390, 800)
  tab.visit("/")
  tab.type("Garment size", "3")
  tab.click("Fit it for me")
  tab
}

fn altered(tab: BrowserTab) -> List<Text> { tab.texts(css(".slopes .altered > strong")) }

// Scrolls a slider to the middle of the screen, and returns its width and half of its height.
fn bring_to_middle(tab: BrowserTab, slider: Str) -> (F64, F64) {
  tab.hover(slider)
  tab.scroll_by(slider, 0.0, tab.bounding_box(slider).y - 400.0)
  box = tab.bounding_box(slider)
  (box.width, box.height / 2.0)
}

// Swipes from `x` pixels along a slider, and expects the page to scroll.
fn swipe(tab: BrowserTab, slider: Str, x: F64, right: F64, down: F64) {
  (_, y) = bring_to_middle(tab, slider)
  before = tab.bounding_box(slider).y
  tab.finger_down(slider, x, y)
  tab.finger_move(slider, x + right, y + down)
  tab.finger_up()
  expect (tab.bounding_box(slider).y - before) / down > 0.5
}

test "scrolling case 6: a swipe from a slider's track only scrolls, and its knob still drags" {
  wash = "Washing shrinkage"
  tab = open_repaired()
  (width, y) = bring_to_middle(tab, wash)
  swipe(tab, wash, width / 2.0, 0.0, each(-150.0, 150.0))
  expect tab.value(wash) == "0" and tab.texts(css(".dial output"))[1] == "0% in length"
  expect altered(tab) == ["C"] and tab.texts(css("#repair .sewing strong")) == ["248 mm", "255 mm"]

  tab.finger_down(wash, 8.0, y)
  tab.finger_move(wash, width / 2.0 + 10.0, y)
  tab.finger_up()
  expect tab.value(wash) == "8" and altered(tab) == []
  expect tab.texts(css("#repair .verdict"))
    == ["It doesn't fit. The cap is 17 mm too short, and will pull."]
}
