// The order that the reader has dialed in, and the garment that it makes.
import ./rules/fitting { Fitting }
import ./rules/order { Method, Order, sample_order }
import ./tracked { Tracked }
import ./workshop

var tracked_order = Tracked(sample_order)
var tracked_method = Tracked(Method.scale_program)

pub live order = @tracked_order.shown()
pub live method = @tracked_method.shown()
pub live is_previewing = workshop.is_previewing or @tracked_order.is_previewing()

// Chapter 3's garment, which has no alterations and no cuff.
pub live unaltered_fitting = Fitting(workshop.sleeve, workshop.machine, @order, @method)

// This goes up at every change of sleeve, machine, order or method.
pub live revision = workshop.revision + @tracked_order.changes + @tracked_method.changes

pub fn choose_order(next: Order) { @tracked_order.settle(next) }

pub fn preview_order(next: Order) { @tracked_order.preview(next) }

pub fn release_order(is_kept: Bool) { choose_order(@tracked_order.released(is_kept)) }

pub fn choose_method(next: Method) { @tracked_method.settle(next) }
