// The marks in every picture, and what the captions, the table and the download say of them.
import test_tabs { BrowserTab, css, open_tab }
import ../rules/fixtures { Choices }
import ../rules/gauge { Gauge }
import ../rules/machine { Machine }
import ../rules/order { sample_order }
import ../rules/piece { Cuff }
import ./helpers {
  board_button, cap_slopes, choose_cuff, click_times, column, corner, downloaded, expect_inside,
  fit, nudge, open_hopeless_sleeve, open_with, points_of, tally,
}

with test_tabs

const pictures = [
  "#yarn .body",
  "#yarn .cap",
  "#repair .body",
  "#repair .cap",
  "#program .stage svg",
]

fn count_in_pictures(tab: BrowserTab, shapes: Str) -> List<Int> {
  pictures.map(picture => tab.count(css("{picture} {shapes}")))
}

// The lines of one kind in a picture that go between just these points.
fn lines(tab: BrowserTab, picture: Str, kind: Str, points: Str) -> Int {
  tab.count(css("{picture} .stage .{kind}[points='{points}']"))
}

// The stitches and rows of each line of one kind in a picture, measured from its two ends.
fn measure(tab: BrowserTab, picture: Str, kind: Str, stitch: Gauge) -> List<(Int, Int)> {
  var slopes = List<(Int, Int)>()
  for place in 1..=tab.count(css("{picture} polyline")) {
    line = css("{picture} polyline{kind}:nth-of-type({place})")
    if tab.count(line) == 0 { continue }
    ends = (tab.attribute(line, "points") else "").replace(",", " ").words().list()
    [x1, y1, x2, y2] = ends.filter_map(word => word.to_float()) else panic("a line has two ends")
    slopes.push(
      (
        ((x1 - x2) * 1000.0 / F64(stitch.width)).round().to_int_clamped(),
        ((y1 - y2) * 1000.0 / F64(stitch.height)).round().to_int_clamped(),
      )
    )
  }

  slopes
}

const red_words =
  "a red line is a slope too flat to knit, and green dashes are the nearest knittable one"

const blue_words = "A hollow blue line is a slope that was too flat in the sample."

// Whether the captions of chapters 3, 4 and 5 have these words.
fn captions_say(tab: BrowserTab, phrase: Str) -> List<Bool> {
  ["#yarn", "#repair", "#program"].map(chapter => {
    tab.texts(css("{chapter} figure > .aside")).any(caption => caption.contains(phrase))
  })
}

// Where a slope that the machine can't knit is marked.

test "every chapter marks the sample's flat slopes, however its program is written" {
  style = each("Classic", "Flutter", "Square top")
  (most, fewest) = each((3, 2), (1, 2), (2, 4))
  tab = open_tab("/")
  tab.click(board_button(style))
  tab.click("Most stitches in a step: {most}")
  tab.click("Fewest rows between steps: {fewest}")
  letters = ["A", "B", "C", "D", "E", "F"]
  flat = letters.map(letter => tab.is_visible("Slope {letter} can't be knitted."))
  for index, letter in letters {
    tab.click(letter)
    expect tab.is_visible(css("#spread .replaced")) == flat[index]
  }

  for method in ["Scale the program", "Start from the drawing"] {
    tab.click(method)
    expect tab.count(css("#yarn .cap .unknittable")) == flat[1..].count(is_flat => is_flat)
    expect tab.count(css("#program .unknittable")) == flat.count(is_flat => is_flat)
    listed = column(tab, 1)
    expect listed.map(slope => slope.ends_with("(nearest)")) == flat
  }
}

test "each of two marks is on its own slope, in every picture" {
  tab = open_tab("/")
  tab.click("Fewest rows between steps: 4")
  tab.click("Start from the drawing")
  expect tab.texts(css("#limits .choice [aria-pressed='true']")) == ["3", "4"]
  expect tab.texts(css(".marks p"))[0]
    == "Slope B can't be knitted. It asks for 6 stitches in 7 rows, and that many rows allow 3. "
      + "The nearest that can is 6 stitches in 8 rows."

  // B starts 34 stitches out and 31 rows up. F starts 12 out and 71 up, since B has gained a row.
  for picture in ["#drawing", "#limits"] {
    expect lines(tab, picture, "unknittable", "171,-112 138,-136") == 1
    expect lines(tab, picture, "unknittable", "62,-251 31,-266") == 1
  }

  expect lines(tab, "#program", "unknittable", "170,-111.6 140,-136.8") == 1
  expect lines(tab, "#program", "unknittable", "60,-255.6 30,-270") == 1
  for picture in ["#drawing", "#limits", "#program"] {
    expect lines(tab, picture, "nearest", "170,-111.6 140,-140.4") == 1
    expect lines(tab, picture, "nearest", "60,-255.6 30,-284.4") == 1
    expect tab.count(css("{picture} .stage .unknittable")) == 2
  }

  // On the seam, the underarm is pinned at -16. The armhole's first slope, 6×6, is too flat too.
  expect lines(tab, "#yarn", "unknittable", "-16,0 -46,-25.2") == 1
  expect tab.count(css("#yarn .cap .unknittable")) == 2
  expect points_of(tab, "#yarn .body .unknittable") == "-16,0 -46,-21.6"
  expect points_of(tab, "#yarn .body .nearest") == "-16,0 -46,-28.8"
  expect tab.has_text(css(".replaced"), "The machine can't knit 3 slopes of this seam")
}

test "a slope that can't be knitted is marked on the seam's picture too" {
  tab = open_tab("/")
  expect tab.count(css("#yarn .unknittable")) == 0
  tab.click("Most stitches in a step: 2")
  tab.type("Garment size", "3")
  expect tab.is_visible(css(".from-sample-note"))
  tab.click("Reset")
  tab.click(each("Scale the program", "Start from the drawing"))
  expect not tab.is_visible(css(".from-sample-note"))
  expect points_of(tab, "#yarn .cap .unknittable") == "-126,-140.4 -156,-154.8"
  expect points_of(tab, "#yarn .cap .nearest") == "-126,-140.4 -156,-162"
  expect tab.has_text(css(".replaced"), "The machine can't knit 1 slope of this seam")
}

test "the square top's flat slope is still marked in the program that's scaled from it" {
  tab = open_tab("/")
  tab.click(board_button("Square top"))
  expect tab.has_text(css(".order"), "Scaled from the sample's program.")
  expect column(tab, 1) == ["A", "B", "C", "D", "E", "F (nearest)"]

  // F starts 20 stitches out and 69 rows up. It's drawn as 12 stitches in 3 rows, and takes 8.
  expect points_of(tab, "#program .unknittable") == "100,-248.4 40,-259.2"
  expect points_of(tab, "#program .nearest") == "100,-248.4 40,-277.2"
  tab.click("Download the program")
  expect tab.downloads()[0]
    .text()
    .lines()
    .has("Slope F: 12 stitches in 8 rows, the nearest to 12 stitches in 3 rows")
}

fn is_knittable(slope: (Int, Int), machine: Machine) -> Bool {
  slope.0 <= machine.most_stitches * (slope.1 / machine.fewest_rows)
}

fn apart(a: (Int, Int), b: (Int, Int), stitch: Gauge) -> Int {
  ((a.0 - b.0) * stitch.width).pow(2) + ((a.1 - b.1) * stitch.height).pow(2)
}

test "whatever is chosen, a red line can't be knitted, and its green is the nearest that can" (
  choices: Choices,
  is_repaired: Bool,
  cuff: Cuff,
) {
  set_time_limit(120s)
  tab = open_with(choices, is_repaired, cuff)
  (machine, stitch) = (choices.machine, choices.ordered.gauge())
  for picture in pictures {
    reds = measure(tab, picture, ".unknittable", stitch)
    greens = measure(tab, picture, ".nearest", stitch)
    expect reds.size == greens.size
    for index, red in reds {
      green = greens[index]
      expect not is_knittable(red, machine) and is_knittable(green, machine)
      for stitches in 0..=red.0 + 1 {
        for rows in 0..=4 * stitches + red.1 {
          if not is_knittable((stitches, rows), machine) { continue }
          expect apart(green, red, stitch) <= apart((stitches, rows), red, stitch)
        }
      }
    }
  }

  // The table and the captions speak of each kind of mark just where it's drawn.
  for (kind, note, phrase) in [
    (".unknittable", "nearest", red_words),
    (".from-sample", "from the sample", blue_words),
  ] {
    drawn = count_in_pictures(tab, kind)
    expect column(tab, 1).count(slope => slope.contains(note)) == drawn[4]
    expect captions_say(tab, phrase)
      == [drawn[0] + drawn[1] > 0, drawn[2] + drawn[3] > 0, drawn[4] > 0]
  }
}

// Marks from the sample.

test "a slope that was only too flat in the sample has no red or green line" {
  tab = open_tab("/")
  tab.click("Most stitches in a step: 1")
  scaled = "Slope C: 6 stitches in 12 rows, "
    + "scaled from the sample's replacement for 6 stitches in 11 rows"
  tab.type("Garment size", "3")
  expect count_in_pictures(tab, ":is(.unknittable, .nearest)") == [0, 0, 0, 0, 0]
  expect count_in_pictures(tab, ".from-sample") == [1, 4, 1, 4, 4]
  expect captions_say(tab, red_words) == [false, false, false]
  expect captions_say(tab, blue_words) == [true, true, true]
  expect column(tab, 1) == [
    "A",
    "B (from the sample)",
    "C (from the sample)",
    "D",
    "E (from the sample)",
    "F (from the sample)",
  ]
  expect downloaded(tab).lines().has(scaled)

  tab.type("Garment size", "0")
  expect downloaded(tab).lines().has(scaled)

  tab.type("Garment size", "2")
  expect count_in_pictures(tab, ".unknittable") == [1, 4, 1, 4, 4]
  expect count_in_pictures(tab, ".nearest") == [1, 4, 1, 4, 4]
  expect captions_say(tab, red_words) == [true, true, true]
  expect captions_say(tab, blue_words) == [false, false, false]
  expect count_in_pictures(tab, ".from-sample") == [0, 0, 0, 0, 0]
    and column(tab, 1)[2] == "C (nearest)"
  expect downloaded(tab)
    .lines()
    .has("Slope C: 6 stitches in 12 rows, the nearest to 6 stitches in 11 rows")
}

test "an order whose ratios both come to 1 is still scaled, and has the sample's marks" {
  tab = open_tab("/")
  tab.click("Most stitches in a step: 2")
  tab.type("Stitch size", "53")
  tab.type("Garment size", "3")
  expect tab.texts(css(".explanation strong")) == ["2.00 after 2.00", "2 after 2"]
  expect tally(tab, "#program") == ["82", "70", "12", "76"]
  expect count_in_pictures(tab, ".unknittable") == [0, 0, 0, 0, 0]
  expect column(tab, 1)[5] == "F (from the sample)"
  lines = downloaded(tab).lines()
  expect lines[1] == "Scaled from the sample's program."
  expect lines.has(
    "Slope F: 6 stitches in 6 rows, scaled from the sample's replacement for 6 stitches in 4 rows"
  )
}

test "a slope can have both kinds of mark, and be altered as well" {
  tab = open_tab("/")
  tab.click("Fewest rows between steps: 4")
  tab.type("Garment size", "5")
  expect [1, 4, 5].map(index => column(tab, 1)[index])
    == ["B (nearest, from the sample)", "E (nearest)", "F (nearest, from the sample)"]
  marks = "8 stitches in 12 rows, the nearest to 8 stitches in 10 rows, "
    + "scaled from the sample's replacement for 6 stitches in 4 rows"
  expect downloaded(tab).lines().has("Slope F: {marks}")
  stitch = sample_order.gauge()
  expect measure(tab, "#yarn .cap", ".unknittable", stitch).last() == (8, 10)
  expect measure(tab, "#yarn .cap", ".nearest", stitch).last() == (8, 12)

  tab.click("Lengthen F")
  expect column(tab, 1)[5] == "F (nearest, from the sample, altered)"
  expect downloaded(tab).lines().has("Slope F: 8 stitches in 13 rows, altered from {marks}")
  expect measure(tab, "#repair .cap", ".from-sample", stitch).last() == (8, 12)
}

test "slope A's mark from the sample runs from the cuff to the underarm" {
  tab = open_tab("/")
  tab.click(board_button("Flutter"))
  tab.click("Most stitches in a step: 1")
  tab.type("Stitch size", "34")
  choose_cuff(tab, 12)
  expect column(tab, 1)[..2] == ["Cuff", "A (from the sample)"]
  expect downloaded(tab)
    .lines()
    .has(
      "Slope A: 13 stitches in 27 rows, scaled from the sample's replacement for 16 stitches in 23 rows"
    )

  // Stitches are 3.4 mm by 2.448, so the cuff's top is 29.38 mm up, and the underarm 95.47.
  expect column(tab, 4)[1] == "110 → 84"
  expect tab.count(css("#program .from-sample[points='187,-29.38 142.8,-95.47']")) == 1
  expect tab.count(css("#program .unknittable[points^='187,']")) == 0
}

test "a mark that slope A has from the sample stands on the cuff, and inside the picture" {
  set_time_limit(120s)
  tab = open_tab("/")
  tab.click(board_button("Flutter"))
  tab.focus(corner("Underarm"))
  for (key, times) in [("up", 53), ("left", 27)] {
    for _ in 0..times { tab.press(key) }
  }

  tab.click("Most stitches in a step: 2")
  tab.click("Fewest rows between steps: 4")
  tab.type("Stitch size", "80")
  tab.type("Garment size", "4")
  choose_cuff(tab, 16)
  expect column(tab, 1)[..2] == ["Cuff", "A (from the sample)"]

  // A is 20 stitches in 60 rows less the cuff's. Each is 8 mm by 5.76.
  expect points_of(tab, "#program .from-sample") == "208,-92.16 48,-345.6"
  expect tab.count(css("#program .unknittable")) == 0
  expect tab.bounding_box(css("#program .stage svg")).y
    < tab.bounding_box(css("#program .from-sample")).y
}

// Marks on an altered cap.

test "an altered slope keeps its mark, which moves with its foot and still shows the nearest slope" {
  tab = open_tab("/")
  tab.click("Most stitches in a step: 2")
  tab.click(each("Scale the program", "Start from the drawing"))
  tab.click("Lengthen E")
  tab.click("Shorten F")
  expect cap_slopes(tab)[4] == "4 stitches in 4 rows"
  expect column(tab, 1)[4..] == ["E (altered)", "F (nearest, altered)"]

  // F now starts 71 rows up. It was drawn as 6 stitches in 4 rows, and the nearest takes 6 rows.
  expect points_of(tab, "#program .unknittable") == "60,-255.6 30,-270"
  expect points_of(tab, "#program .nearest") == "60,-255.6 30,-277.2"
  expect points_of(tab, "#repair .cap .unknittable") == "-126,-144 -156,-158.4"
  expect points_of(tab, "#repair .cap .nearest") == "-126,-144 -156,-165.6"
}

test "a mark that's left standing above a shortened cap is inside the pictures too" {
  set_time_limit(120s)
  tab = open_hopeless_sleeve()
  tab.click(board_button("Square top"))
  click_times(tab, "Lengthen D", 20)
  while not tab.is_disabled("Shorten F") { tab.click("Shorten F") }
  expect_inside(tab, "#repair .stage svg", ".cap polyline")
  expect_inside(tab, "#program .stage svg", "polyline")
}

fn middles(tab: BrowserTab, shapes: Str) -> List<(F64, F64)> {
  tab.bounding_boxes(css(shapes)).map(box => (box.x + box.width / 2.0, box.y + box.height / 2.0))
}

test "a marked slope's purple runs beside its mark, and no letter covers the mark" {
  set_time_limit(120s)

  // This is half of the purple's width and half of the mark's, in pixels.
  (width, clearance) = each((360, 9.0), (1280, 10.5))
  tab = open_tab("/")
  tab.resize(width, 740)
  for button in ["Most stitches in a step: 1", "Start from the drawing", fit] { tab.click(button) }
  (purple, green) = (middles(tab, "#repair .cap .altered"), middles(tab, "#repair .cap .nearest"))
  expect purple.size == 5 and green.size == 4

  // B, C, E and F all go 5 mm across for each 7.2 mm up, and so do their green lines.
  for mark, slope in [0, 1, 3, 4] {
    (left, up) = (green[mark].0 - purple[slope].0, green[mark].1 - purple[slope].1)
    expect clearance <= (7.2 * left + 5.0 * up) / F64(5.0).hypot(7.2) <= clearance + 4.0
  }

  // A line runs up its box's diagonal, so a letter that's in the box has to be well below that.
  for letter in tab.bounding_boxes(css("#repair .tag.altered")) {
    for box in tab.bounding_boxes(css("#repair .cap .casing")) {
      below = (letter.x - box.x) * box.height + (letter.y - box.y - box.height) * box.width
      expect not box.overlaps(letter) or below / box.width.hypot(box.height) >= 4.0
    }
  }
}

test "an altered slope's purple is moved out from under a mark from the sample too" {
  tab = open_tab("/")
  tab.click("Most stitches in a step: 1")
  tab.type("Garment size", "3")
  for letter in ["C", "D"] { tab.click("Lengthen {letter}") }
  expect column(tab, 1)[2..4] == ["C (from the sample, altered)", "D (altered)"]
  expect measure(tab, "#repair .cap", ".altered.marked", sample_order.gauge()) == [(6, 13)]
}

test "the purple beside a mark at the very top is inside the picture, even on a phone" {
  set_time_limit(120s)
  tab = open_hopeless_sleeve()
  tab.resize(360, 740)
  click_times(tab, "Lengthen F", 20)
  frame = tab.bounding_box(css("#repair .stage svg"))
  expect frame.y + 5.0 <= tab.bounding_box(css("#repair .cap .altered")).y
}

// The key to the marks, in the captions.

test "the captions say what the red and green lines are, but not on a fresh page" {
  tab = open_tab("/")
  expect captions_say(tab, red_words) == [false, false, false]
  for button in ["Most stitches in a step: 1", "Start from the drawing", fit] {
    tab.click(button)
    expect captions_say(tab, red_words) == [true, true, true]
  }
}

test "a mark on the armhole alone is explained" {
  tab = open_tab("/")
  nudge(tab, "Top", "right", times: 28)
  tab.click("Most stitches in a step: 1")
  expect tab.count(css(".cap .nearest")) == 0 and tab.count(css(".body .nearest")) > 0
  expect captions_say(tab, red_words) == [true, true, false]
}

test "a mark from the sample on the armhole alone is explained in chapters 3 and 4" {
  tab = open_tab("/")
  tab.click(board_button("Square top"))
  tab.click("Most stitches in a step: 2")
  tab.click("Redraw F that way")
  tab.type("Garment size", "3")
  expect tab.is_visible("This machine can knit all six slopes.")
  expect count_in_pictures(tab, ".from-sample") == [1, 0, 1, 0, 0]
  expect count_in_pictures(tab, ":is(.unknittable, .nearest)") == [0, 0, 0, 0, 0]
  expect captions_say(tab, blue_words) == [true, true, false]
  expect captions_say(tab, red_words) == [false, false, false]
  expect tab.count(css("#program figure > .aside")) == 0
  expect column(tab, 1) == ["A", "B", "C", "D", "E", "F"]
}

test "a mark on slope A alone is explained in chapter 5, whose picture is the only one to have it" {
  tab = open_tab("/")
  nudge(tab, "Underarm", "down", times: 28)
  expect column(tab, 1)[0] == "A (nearest)" and tab.count(css(":is(#yarn, #repair) .nearest")) == 0
  expect captions_say(tab, red_words) == [false, false, true]
  tab.type("Garment size", "3")
  expect captions_say(tab, red_words) == [false, false, false]
  expect captions_say(tab, blue_words) == [false, false, true]
}

// How far each slider is below the top of its chapter.
fn slider_depths(tab: BrowserTab) -> List<F64> {
  ["#yarn", "#program"].flat_map(chapter => {
    top = tab.bounding_box(css(chapter)).y
    tab.bounding_boxes(css("{chapter} input")).map(box => box.y - top)
  })
}

test "the sliders stay still as either kind of mark comes and goes, on any screen" {
  set_time_limit(120s)
  tab = open_tab("/")
  for width in [320, 340, 360, 390, 412, 480, 544, 545, 568, 600, 640, 740, 896, 897, 1280] {
    tab.resize(width, 740)
    tab.click("Fewest rows between steps: 2")
    before = slider_depths(tab)
    tab.click("Fewest rows between steps: 4")
    for (size, is_red, is_blue) in [("3", false, true), ("5", true, true), ("2", true, false)] {
      tab.type("Garment size", size)
      expect (captions_say(tab, red_words)[0], captions_say(tab, blue_words)[0])
        == (is_red, is_blue)
      for index, depth in slider_depths(tab) { expect depth.is_near(before[index], 0.5) }
    }
  }
}

test "on a narrow screen, a mark that a slider brings doesn't move the sliders" {
  set_time_limit(120s)
  tab = open_tab("/")
  tab.resize(each(320, 412, 560, 880), 740)
  tab.click("Start from the drawing")
  before = tab.bounding_box(css("#yarn figure")).height
  expect captions_say(tab, red_words) == [false, false, false]
  tab.type("Stitch size", "80")
  expect captions_say(tab, red_words) == [true, true, true]
  expect tab.bounding_box(css("#yarn figure")).height.is_near(before, 0.5)
}
