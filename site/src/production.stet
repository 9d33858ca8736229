// The order that the reader has dialed in, and the garment that it makes.
import ./rules/order { Method, Order, sample_order }
import ./rules/seam { Fitting }
import ./workshop

pub var current = sample_order
pub var method = Method.scale_program
var changes = 0

pub live fitting = Fitting(workshop.sleeve, workshop.machine, @current, @method)

// This goes up at every change of sleeve, machine, order or method, even one that goes back.
pub live revision = workshop.revision + @changes

pub fn change(next: Order) {
  if next != @current { @changes += 1 }
  @current = next
}

pub fn choose_method(chosen: Method) {
  if chosen != @method { @changes += 1 }
  @method = chosen
}
