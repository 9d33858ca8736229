// Dragging, tapping and scrolling past the four sliders.
import test_tabs { BrowserTab, css, open_blank_tab }
import ./helpers { altered, choose_cuff, column, fit, seams, tally, verdicts }

with test_tabs

// A phone, on which size L has been repaired by altering C.
fn open_repaired() -> BrowserTab {
  tab = open_blank_tab()
  tab.add_touch_screen()
  tab.resize(390, 800)
  tab.visit("/")
  tab.type("Garment size", "3")
  tab.click(fit)
  tab
}

// Scrolls a slider to the middle of the screen, and returns its width and half of its height.
fn bring_to_middle(tab: BrowserTab, slider: Str) -> (F64, F64) {
  tab.hover(slider)
  tab.scroll_by(slider, 0.0, tab.bounding_box(slider).y - 400.0)
  box = tab.bounding_box(slider)
  (box.width, box.height / 2.0)
}

// Swipes from `x` pixels along a slider, and expects the page to scroll.
fn swipe(tab: BrowserTab, slider: Str, x: F64, right: F64, down: F64) {
  (_, y) = bring_to_middle(tab, slider)
  before = tab.bounding_box(slider).y
  tab.finger_down(slider, x, y)
  tab.finger_move(slider, x + right, y + down)
  tab.finger_up()
  expect (tab.bounding_box(slider).y - before) / down > 0.5
}

test "a swipe from a slider's track only scrolls, and its knob still drags" {
  wash = "Washing shrinkage"
  tab = open_repaired()
  (width, y) = bring_to_middle(tab, wash)
  swipe(tab, wash, width / 2.0, 0.0, each(-150.0, 150.0))
  expect tab.value(wash) == "0" and tab.texts(css(".dial output"))[1] == "0% in length"
  expect altered(tab) == ["C"] and seams(tab, "#repair") == ["248 mm", "255 mm"]

  tab.finger_down(wash, 8.0, y)
  tab.finger_move(wash, width / 2.0 + 10.0, y)
  tab.finger_up()
  expect tab.value(wash) == "8" and altered(tab) == []
  expect verdicts(tab, "#repair") == ["It doesn't fit. The cap is 17 mm too short, and will pull."]
}

const sliders = ["Stitch size", "Washing shrinkage", "Garment size", "Row"]

// How many pixels along a slider the middle of its knob is.
fn knob(tab: BrowserTab, slider: Str) -> F64 {
  [low, high, at] = [
    tab.attribute(slider, "min") else "",
    tab.attribute(slider, "max") else "",
    tab.value(slider),
  ].filter_map(text => text.to_float()) else panic("a slider has numbers")
  8.0 + (tab.bounding_box(slider).width - 16.0) * (at - low) / (high - low)
}

fn everything(tab: BrowserTab) -> List<Text> {
  sliders.map(slider => tab.value(slider)) + tab.texts(css(".chapter"))
}

test "no swipe up or down changes anything, wherever on any slider it starts" {
  set_time_limit(120s)
  slider = each(sliders)
  tab = open_repaired()
  expect tab.count(css("input[type=range]")) == sliders.size

  // The machine is left running, since moving its slider would stop it. No time passes here.
  tab.type("Row", "30")
  tab.click("Knit it")
  before = everything(tab)
  (width, at) = (tab.bounding_box(slider).width, knob(tab, slider))
  for x in [0.25 * width, width - 40.0, at, at + 7.0] {
    for (right, down) in [(0.0, 150.0), (0.0, -150.0), (35.0, -100.0)] {
      swipe(tab, slider, x, right, down)
      expect everything(tab) == before
    }
  }
}

// Chromium takes an exact diagonal both for a scroll and for a slide.
test "a swipe that's as far across as down only scrolls, and a tap does nothing" {
  wash = "Washing shrinkage"
  tab = open_repaired()
  before = everything(tab)
  swipe(tab, wash, 160.0, 96.0, 96.0)
  expect everything(tab) == before
  tab.tap(wash)
  expect everything(tab) == before

  // Neither leaves the slider deaf to a key.
  tab.press_in(wash, "right")
  expect tab.value(wash) == "1" and altered(tab) == [] and tab.is_enabled("Lengthen C")
}

test "a click on a track, or a knob that's let go somewhere new, takes the alterations out for good" {
  size = "Garment size"
  tab = open_repaired()
  (width, y) = bring_to_middle(tab, size)
  tab.point_at(size, each(width / 2.0, width - 8.0), y)
  tab.pointer_down()
  tab.point_at(size, width - 8.0, y + 60.0)
  tab.pointer_up()
  expect tab.value(size) == "6" and tab.is_enabled("Lengthen C")
  tab.type(size, "3")
  expect altered(tab) == []
}

test "a finger drags the row's knob, and stops the machine" {
  tab = open_repaired()
  tab.click("Knit it")
  (width, y) = bring_to_middle(tab, "Row")
  tab.finger_down("Row", 8.0, y)
  tab.finger_move("Row", 8.0 + (width - 16.0) * 40.0 / 75.0, y)
  tab.finger_up()
  expect tab.has_text(css(".progress"), "Row 40 of 75") and tab.is_visible("Knit it")
}

test "while a finger holds a knob, another can't alter the preview, and an interruption undoes it" {
  size = "Garment size"
  tab = open_repaired()
  (_, y) = bring_to_middle(tab, size)
  (before, x) = (everything(tab), knob(tab, size))
  tab.finger_down(size, x, y)
  tab.finger_move(size, x + 120.0, y)
  expect tab.value(size) == "5" and tab.is_disabled("Lengthen C") and tab.is_disabled(fit)
  tab.cancel_touch()
  expect everything(tab) == before
}

test "a knob that's dragged away and back keeps the alterations, by mouse or finger" {
  set_time_limit(120s)
  (slider, is_finger) = (each(sliders[..3]), each(false, true))
  tab = open_repaired()
  (_, y) = bring_to_middle(tab, slider)
  (before, x) = (everything(tab), knob(tab, slider))
  if is_finger {
    tab.finger_down(slider, x, y)
  } else {
    tab.point_at(slider, x, y)
    tab.pointer_down()
  }

  for offset in [120.0, 0.0] {
    if is_finger {
      tab.finger_move(slider, x + offset, y)
    } else {
      tab.point_at(slider, x + offset, y)
    }

    if offset > 0.0 { expect altered(tab) == [] }
  }

  if is_finger { tab.finger_up() } else { tab.pointer_up() }
  expect everything(tab) == before
}

test "chapter 5 follows a knob that's held, with its cuff but without the alterations" {
  size = "Garment size"
  tab = open_repaired()
  choose_cuff(tab, 8)
  (width, y) = bring_to_middle(tab, size)
  x = knob(tab, size)
  tab.point_at(size, x, y)
  tab.pointer_down()
  tab.point_at(size, width - 8.0, y)
  expect tab.has_text(css(".order"), "Size 3XL")
  expect tally(tab, "#program") == ["88", "74", "14", "89"]
  expect column(tab, 1) == ["Cuff", "A", "B", "C", "D", "E", "F (nearest)"]

  tab.point_at(size, x, y)
  tab.pointer_up()
  expect tally(tab, "#program") == ["82", "70", "12", "75"]
  expect column(tab, 1) == ["Cuff", "A", "B", "C (altered)", "D", "E", "F"]
}
