// What the page tests share: things that a reader does, and ways to read the page back. A chapter
// is named by its id, such as "#repair".
import test_tabs { BrowserTab, css, open_tab }
import ../rules/fixtures { Choices }
import ../rules/piece { Cuff }

pub const fit = "Fit it for me"
pub const take_out = "Take out the alterations"
pub const caveat = "The seam fits, but the sleeve is off its drawing."

// The opening has a drawing board, and chapter 2, which is "#limits", has another.
pub const opening_board = css("#drawing .stage svg")

pub fn corner(name: Str, board: Str = "#drawing") -> Text {
  css("{board} [aria-label='{name} corner']")
}

// A style's button, or "Undo".
pub fn board_button(text: Str, board: Str = "#drawing") -> Text {
  css("{board} button", text: text)
}

// Picks up a corner and pulls it to a point in millimeters, without letting go.
pub fn pull(tab: BrowserTab, name: Str, x: F64, y: F64) {
  tab.hover(css("h1"))  // This scrolls back up to the board.
  tab.hover(corner(name))
  tab.pointer_down()
  tab.point_at(opening_board, x, -y)
}

// Presses an arrow key on a corner.
pub fn nudge(tab: BrowserTab, name: Str, key: Str, times: Int = 1) {
  for _ in 0..times { tab.press_in(corner(name), key) }
}

pub fn click_times(tab: BrowserTab, button: Str, times: Int) {
  for _ in 0..times { tab.click(button) }
}

pub fn choose_cuff(tab: BrowserTab, rows: Int) { tab.click("Rows in the cuff: {rows}") }

pub fn open_with(choices: Choices, is_repaired: Bool, cuff: Cuff) -> BrowserTab {
  tab = open_tab("/")
  tab.click(board_button(choices.style.label))
  tab.click("Most stitches in a step: {choices.machine.most_stitches}")
  tab.click("Fewest rows between steps: {choices.machine.fewest_rows}")
  tab.type("Stitch size", "{choices.ordered.stitch_width}")
  tab.type("Washing shrinkage", "{choices.ordered.shrinkage}")
  tab.type("Garment size", "{Int(choices.ordered.size)}")
  if choices.method == :start_from_drawing { tab.click("Start from the drawing") }
  if is_repaired and tab.is_enabled(fit) { tab.click(fit) }
  choose_cuff(tab, cuff)
  tab
}

// All six slopes are too flat for this machine, and no alterations can make the seam fit.
pub fn open_hopeless_sleeve() -> BrowserTab {
  tab = open_tab("/")
  tab.click(board_button("Flutter"))
  tab.click("Most stitches in a step: 1")
  tab.click("Fewest rows between steps: 4")
  tab.click("Start from the drawing")
  tab
}

pub fn points_of(tab: BrowserTab, shape: Str) -> Text {
  tab.attribute(css(shape), "points") else panic("the shape has no points")
}

pub fn outline(tab: BrowserTab) -> Text { points_of(tab, "#drawing .stage .drawn") }

// The stitches that are cast on, decreased and cast off, and then the rows.
pub fn tally(tab: BrowserTab, chapter: Str) -> List<Text> { tab.texts(css("{chapter} .tally dd")) }

// The cap's length, and then the armhole's.
pub fn seams(tab: BrowserTab, chapter: Str) -> List<Text> {
  tab.texts(css("{chapter} .sewing strong"))
}

// Chapters 1 and 5 don't always have a verdict.
pub fn verdicts(tab: BrowserTab, chapter: Str) -> List<Text> {
  tab.texts(css("{chapter} .verdict"))
}

pub fn verdict(tab: BrowserTab, chapter: Str) -> Text { verdicts(tab, chapter)[0] }

// The stitches and rows of slopes B to F, as chapter 4 lists them.
pub fn cap_slopes(tab: BrowserTab) -> List<Text> { tab.texts(css(".slopes span")) }

// The letters of those that are altered.
pub fn altered(tab: BrowserTab) -> List<Text> { tab.texts(css(".slopes .altered > strong")) }

// A column of chapter 5's table. They're the slope, its intervals, its decreases and the needles.
pub fn column(tab: BrowserTab, number: Int) -> List<Text> {
  tab.texts(css(".listing tbody tr > :nth-child({number})"))
}

pub fn progress(tab: BrowserTab) -> Text { tab.texts(css(".progress"))[0] }

pub fn downloaded(tab: BrowserTab) -> Text {
  tab.click("Download the program")
  files = tab.downloads()
  files[files.size - 1].text()
}

// The words, the fabrics and chapter 3's bar for the size, from the opening to chapter `last`.
pub fn chapters_up_to(tab: BrowserTab, last: Size) -> List<Text> {
  var shown: List<Text> = [tab.attribute(css(".dial-size .current"), "y2") else panic("no bar")]
  for chapter in ["#drawing", "#spread", "#limits", "#yarn", "#repair"][..last + 1] {
    shown += tab.texts(css(chapter))
    if chapter is "#yarn" | "#repair" {
      shown += [".cap", ".body"].map(part => points_of(tab, "{chapter} {part} .fabric"))
    } else {
      shown.push(points_of(tab, "{chapter} .stage .fabric"))
    }
  }

  shown
}

pub fn expect_inside(tab: BrowserTab, picture: Str, shapes: Str) {
  frame = tab.bounding_box(css(picture))
  for box in tab.bounding_boxes(css("{picture} :is({shapes})")) {
    expect frame.x <= box.x and box.x + box.width <= frame.x + frame.width
    expect frame.y <= box.y and box.y + box.height <= frame.y + frame.height
  }
}
