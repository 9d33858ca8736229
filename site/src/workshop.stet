// What the whole essay shares: the reader's sleeve, the machine, and the sample knitted from them.
import extra/undo
import ./rules/machine { Machine, Setting }
import ./rules/order { sample_order }
import ./rules/piece { Piece }
import ./rules/sleeve { CornerIndex, Sleeve, SlopeIndex, Style }

pub const sample_gauge = sample_order.gauge()

var settled = Sleeve(:classic)
var history = undo.History<Sleeve>.new()

// A drag is only a preview until it's let go. So it can be called off, and the corners that it has
// pushed spring back when it retreats.
var preview: Sleeve? = none

pub var last_corner: CornerIndex = 2
pub var machine = Machine { most_stitches: 3, fewest_rows: 2 }

// Counts the changes of sleeve and machine. A drag is one when it's let go.
pub var revision = 0

pub live sleeve = @preview else @settled
pub live sample = Piece.from_drawing(@sleeve.outline, @machine, sample_gauge)
pub live is_previewing = @sleeve != @settled
pub live can_undo = @history.can_undo()

fn settle(take next: Sleeve) {
  @preview = none
  if next == @settled { return }
  @history.record(replace(edit @settled, next))
  @revision += 1
}

fn with_corner_at(index: CornerIndex, x: Int, y: Int) -> Sleeve {
  var moved = @settled
  moved.move_corner(index, x, y)
  moved
}

pub fn pull_corner(index: CornerIndex, x: Int, y: Int) {
  @last_corner = index
  @preview = with_corner_at(index, x, y)
}

pub fn release_corner(is_kept: Bool) {
  if @preview.take() is some(pulled) and is_kept { settle(pulled) }
}

// Moves a corner by whole stitches and rows.
pub fn nudge_corner(index: CornerIndex, right: Int, up: Int) {
  corner = @settled.outline.corners[index]
  (x, y) = (corner.x + right * sample_gauge.width, corner.y + up * sample_gauge.height)
  @last_corner = index
  settle(with_corner_at(index, x, y))
}

pub fn choose_style(style: Style) { settle(Sleeve(style)) }

pub fn redraw_as_nearest(index: SlopeIndex) {
  if @settled.with_nearest(index, @machine, sample_gauge) is some(redrawn) { settle(redrawn) }
}

fn set_machine(next: Machine) {
  if next != @machine { @revision += 1 }
  @machine = next
}

pub fn set_most_stitches(limit: Setting) {
  set_machine(Machine { ..@machine, most_stitches: limit })
}

pub fn set_fewest_rows(limit: Setting) { set_machine(Machine { ..@machine, fewest_rows: limit }) }

pub fn undo_change() {
  @preview = none
  if @can_undo { @revision += 1 }
  @history.undo(edit @settled)
}
