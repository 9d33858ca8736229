// The order that the reader has dialed in, and the garment that it makes.
import ./rules/order { Method, Order, sample_order }
import ./rules/seam { Fitting }
import ./workshop

var settled = sample_order

// As with a corner, a slider's drag is only a preview until it's let go.
var preview: Order? = none

pub var method = Method.scale_program
var changes = 0

pub live current = @preview else @settled
pub live is_previewing = workshop.is_previewing or @current != @settled
pub live fitting = Fitting(workshop.sleeve, workshop.machine, @current, @method)

// This goes up at every change of sleeve, machine, order or method, even one that goes back.
pub live revision = workshop.revision + @changes

pub fn change(next: Order) {
  @preview = none
  if next != @settled { @changes += 1 }
  @settled = next
}

pub fn slide(next: Order) { @preview = next }

pub fn release(is_kept: Bool) {
  change(if is_kept { @current } else { @settled })
}

pub fn choose_method(chosen: Method) {
  if chosen != @method { @changes += 1 }
  @method = chosen
}
