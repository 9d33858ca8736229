// The marks on the pieces in chapters 3 to 5, and what the page and the download say of them.
import test_tabs { BrowserTab, css, open_tab }
import ../rules/fixtures { Choices }
import ../rules/gauge { Gauge }
import ../rules/machine { Machine }
import ../rules/order { sample_order }
import ../rules/piece { Cuff }
import ./helpers {
  board_button, captions_say, choose_cuff, column, downloaded, nudge, open_with, red_words,
}

with test_tabs

const pictures = [
  "#yarn .body",
  "#yarn .cap",
  "#repair .body",
  "#repair .cap",
  "#program .stage svg",
]

fn counts(tab: BrowserTab, shapes: Str) -> List<Int> {
  pictures.map(picture => tab.count(css("{picture} {shapes}")))
}

// The stitches and rows of each line of one kind in a picture, measured from its two ends.
fn measure(tab: BrowserTab, picture: Str, kind: Str, stitch: Gauge) -> List<(Int, Int)> {
  var slopes = List<(Int, Int)>()
  for place in 1..=tab.count(css("{picture} polyline")) {
    line = css("{picture} polyline{kind}:nth-of-type({place})")
    if tab.count(line) == 0 { continue }
    ends = (tab.attribute(line, "points") else "").replace(",", " ").words().list()
    [x1, y1, x2, y2] = ends.filter_map(word => word.to_float()) else panic("a line has two ends")
    slopes.push(
      (
        ((x1 - x2) * 1000.0 / F64(stitch.width)).round().to_int_clamped(),
        ((y1 - y2) * 1000.0 / F64(stitch.height)).round().to_int_clamped(),
      )
    )
  }

  slopes
}

const blue_words = "A hollow blue line is a slope that was too flat in the sample."

test "marks case 1: a slope that was only too flat in the sample has no red or green line" {
  tab = open_tab("/")
  tab.click("Most stitches in a step: 1")
  scaled = "Slope C: 6 stitches in 12 rows, "
    + "scaled from the sample's replacement for 6 stitches in 11 rows"
  tab.type("Garment size", "3")
  expect counts(tab, ":is(.unknittable, .nearest)") == [0, 0, 0, 0, 0]
  expect counts(tab, ".from-sample") == [1, 4, 1, 4, 4]
  expect captions_say(tab, red_words) == [false, false, false]
  expect captions_say(tab, blue_words) == [true, true, true]
  expect column(tab, 1) == [
    "A",
    "B (from the sample)",
    "C (from the sample)",
    "D",
    "E (from the sample)",
    "F (from the sample)",
  ]
  expect downloaded(tab).lines().has(scaled)

  tab.type("Garment size", "0")
  expect downloaded(tab).lines().has(scaled)

  tab.type("Garment size", "2")
  expect counts(tab, ".unknittable") == [1, 4, 1, 4, 4]
  expect counts(tab, ".nearest") == [1, 4, 1, 4, 4]
  expect captions_say(tab, red_words) == [true, true, true]
  expect captions_say(tab, blue_words) == [false, false, false]
  expect counts(tab, ".from-sample") == [0, 0, 0, 0, 0] and column(tab, 1)[2] == "C (nearest)"
  expect downloaded(tab)
    .lines()
    .has("Slope C: 6 stitches in 12 rows, the nearest to 6 stitches in 11 rows")
}

test "marks case 2: a slope can have both kinds of mark, and be altered as well" {
  tab = open_tab("/")
  tab.click("Fewest rows between steps: 4")
  tab.type("Garment size", "5")
  expect [1, 4, 5].map(index => column(tab, 1)[index])
    == ["B (nearest, from the sample)", "E (nearest)", "F (nearest, from the sample)"]
  marks = "8 stitches in 12 rows, the nearest to 8 stitches in 10 rows, "
    + "scaled from the sample's replacement for 6 stitches in 4 rows"
  expect downloaded(tab).lines().has("Slope F: {marks}")
  stitch = sample_order.gauge()
  expect measure(tab, "#yarn .cap", ".unknittable", stitch).last() == (8, 10)
  expect measure(tab, "#yarn .cap", ".nearest", stitch).last() == (8, 12)

  tab.click("Lengthen F")
  expect column(tab, 1)[5] == "F (nearest, from the sample, altered)"
  expect downloaded(tab).lines().has("Slope F: 8 stitches in 13 rows, altered from {marks}")
  expect measure(tab, "#repair .cap", ".from-sample", stitch).last() == (8, 12)
}

test "marks case 3: slope A's mark from the sample runs from the cuff to the underarm" {
  tab = open_tab("/")
  tab.click(board_button("Flutter"))
  tab.click("Most stitches in a step: 1")
  tab.type("Stitch size", "34")
  choose_cuff(tab, 12)
  expect column(tab, 1)[..2] == ["Cuff", "A (from the sample)"]
  expect downloaded(tab)
    .lines()
    .has(
      "Slope A: 13 stitches in 27 rows, scaled from the sample's replacement for 16 stitches in 23 rows"
    )

  // Stitches are 3.4 mm by 2.448, so the cuff's top is 29.38 mm up, and the underarm 95.47.
  expect column(tab, 4)[1] == "110 → 84"
  expect tab.count(css("#program .from-sample[points='187,-29.38 142.8,-95.47']")) == 1
  expect tab.count(css("#program .unknittable[points^='187,']")) == 0
}

fn is_knittable(slope: (Int, Int), machine: Machine) -> Bool {
  slope.0 <= machine.most_stitches * (slope.1 / machine.fewest_rows)
}

fn apart(a: (Int, Int), b: (Int, Int), stitch: Gauge) -> Int {
  ((a.0 - b.0) * stitch.width).pow(2) + ((a.1 - b.1) * stitch.height).pow(2)
}

test "whatever is chosen, a red line can't be knitted, and its green is the nearest that can" (
  choices: Choices,
  is_repaired: Bool,
  cuff: Cuff,
) {
  set_time_limit(120s)
  tab = open_with(choices, is_repaired, cuff)
  (machine, stitch) = (choices.machine, choices.ordered.gauge())
  for picture in pictures {
    reds = measure(tab, picture, ".unknittable", stitch)
    greens = measure(tab, picture, ".nearest", stitch)
    expect reds.size == greens.size
    for index, red in reds {
      green = greens[index]
      expect not is_knittable(red, machine) and is_knittable(green, machine)
      for stitches in 0..=red.0 + 1 {
        for rows in 0..=4 * stitches + red.1 {
          if not is_knittable((stitches, rows), machine) { continue }
          expect apart(green, red, stitch) <= apart((stitches, rows), red, stitch)
        }
      }
    }
  }

  // The table and the captions speak of each kind of mark just where it's drawn.
  for (kind, note, phrase) in [
    (".unknittable", "nearest", red_words),
    (".from-sample", "from the sample", blue_words),
  ] {
    drawn = counts(tab, kind)
    expect column(tab, 1).count(slope => slope.contains(note)) == drawn[4]
    expect captions_say(tab, phrase)
      == [drawn[0] + drawn[1] > 0, drawn[2] + drawn[3] > 0, drawn[4] > 0]
  }
}

test "a mark on slope A alone is explained in chapter 5, whose picture is the only one to have it" {
  tab = open_tab("/")
  nudge(tab, "Underarm", "down", times: 28)
  expect captions_say(tab, red_words) == [false, false, true]
  tab.type("Garment size", "3")
  expect captions_say(tab, red_words) == [false, false, false]
  expect captions_say(tab, blue_words) == [false, false, true]
}

// How far each slider is below the top of its chapter.
fn slider_depths(tab: BrowserTab) -> List<F64> {
  ["#yarn", "#program"].flat_map(chapter => {
    top = tab.bounding_box(css(chapter)).y
    tab.bounding_boxes(css("{chapter} input")).map(box => box.y - top)
  })
}

test "the sliders stay still as either kind of mark comes and goes, on any screen" {
  set_time_limit(120s)
  tab = open_tab("/")
  for width in [320, 340, 360, 390, 412, 480, 544, 545, 568, 600, 640, 740, 896, 897, 1280] {
    tab.resize(width, 740)
    tab.click("Fewest rows between steps: 2")
    before = slider_depths(tab)
    tab.click("Fewest rows between steps: 4")
    for (size, is_red, is_blue) in [("3", false, true), ("5", true, true), ("2", true, false)] {
      tab.type("Garment size", size)
      expect (captions_say(tab, red_words)[0], captions_say(tab, blue_words)[0])
        == (is_red, is_blue)
      for index, depth in slider_depths(tab) { expect depth.is_near(before[index], 0.5) }
    }
  }
}

test "an altered slope's purple is moved out from under a mark from the sample too" {
  tab = open_tab("/")
  tab.click("Most stitches in a step: 1")
  tab.type("Garment size", "3")
  for letter in ["C", "D"] { tab.click("Lengthen {letter}") }
  expect column(tab, 1)[2..4] == ["C (from the sample, altered)", "D (altered)"]
  expect measure(tab, "#repair .cap", ".altered.marked", sample_order.gauge()) == [(6, 13)]
}
