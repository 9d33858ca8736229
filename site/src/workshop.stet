// What the whole essay shares: the reader's sleeve, the machine, and the sample knitted from them.
import extra/undo
import ./rules/machine { Machine, Setting }
import ./rules/order { sample_order }
import ./rules/piece { Piece }
import ./rules/sleeve { CornerIndex, Sleeve, SlopeIndex, Style }
import ./tracked { Tracked }

pub const sample_gauge = sample_order.gauge()

var tracked_sleeve = Tracked(Sleeve(:classic))
var tracked_machine = Tracked(Machine { most_stitches: 3, fewest_rows: 2 })
var history = undo.History<Sleeve>.new()

pub var last_corner: CornerIndex = 2

pub live sleeve = @tracked_sleeve.shown()
pub live machine = @tracked_machine.shown()
pub live sample = Piece.from_drawing(@sleeve.outline, @machine, sample_gauge)
pub live is_previewing = @tracked_sleeve.is_previewing()
pub live can_undo = @history.can_undo()

// This goes up at every change of sleeve or machine.
pub live revision = @tracked_sleeve.changes + @tracked_machine.changes

// If `next` is a change, it's one step to undo.
fn choose_sleeve(take next: Sleeve) {
  if next != @tracked_sleeve.settled { @history.record(@tracked_sleeve.settled) }
  @tracked_sleeve.settle(next)
}

// This starts from the settled sleeve, so the corners that a drag has pushed spring back when it
// retreats.
fn with_corner_at(index: CornerIndex, x: Int, y: Int) -> Sleeve {
  var moved = @tracked_sleeve.settled
  moved.move_corner(index, x, y)
  moved
}

pub fn preview_corner(index: CornerIndex, x: Int, y: Int) {
  @last_corner = index
  @tracked_sleeve.preview(with_corner_at(index, x, y))
}

pub fn release_corner(is_kept: Bool) { choose_sleeve(@tracked_sleeve.released(is_kept)) }

// Moves a corner by whole stitches and rows.
pub fn nudge_corner(index: CornerIndex, right: Int, up: Int) {
  corner = @tracked_sleeve.settled.outline.corners[index]
  (x, y) = (corner.x + right * sample_gauge.width, corner.y + up * sample_gauge.height)
  @last_corner = index
  choose_sleeve(with_corner_at(index, x, y))
}

pub fn choose_style(style: Style) { choose_sleeve(Sleeve(style)) }

pub fn redraw_as_nearest(index: SlopeIndex) {
  redrawn = @tracked_sleeve.settled.with_nearest(index, @machine, sample_gauge) else return
  choose_sleeve(redrawn)
}

pub fn set_most_stitches(limit: Setting) {
  @tracked_machine.settle(Machine { ..@machine, most_stitches: limit })
}

pub fn set_fewest_rows(limit: Setting) {
  @tracked_machine.settle(Machine { ..@machine, fewest_rows: limit })
}

pub fn undo_change() {
  var earlier = @tracked_sleeve.settled
  @history.undo(edit earlier)
  @tracked_sleeve.settle(earlier)
}
