// The order that the reader has dialed in, and the garment that it makes.
import ./rules/order { Method, Order, sample_order }
import ./rules/seam { Fitting }
import ./workshop

pub var current = sample_order
pub var method = Method.scale_program

pub live fitting = Fitting(workshop.sleeve, workshop.machine, @current, @method)

pub fn change(next: Order) { @current = next }

pub fn choose_method(chosen: Method) { @method = chosen }
