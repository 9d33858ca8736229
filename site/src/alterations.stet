// What the reader has done to the order's program in chapter 4.
import ./production
import ./rules/repair { CapIndex, Press, Repair }
import ./workshop

// `revision` is production's, when the work was done. It's stuck if "Fit it for me" has just
// failed.
data Work { revision: Int, repair: Repair, is_stuck: Bool = false }

var work: Work? = none

// A revision never comes back, so any change takes the work out for good. A drag only hides it,
// since the drag may yet be called off.
live standing = if @work?.revision == production.revision and not production.is_previewing {
  @work
} else {
  none
}

live untouched = Repair(workshop.sleeve, workshop.machine, production.order, production.method)
pub live repair = @standing?.repair else @untouched

// Chapter 4's garment, which has the alterations but no cuff.
pub live altered_fitting = @repair.fitting
pub live is_stuck = @standing?.is_stuck == true

// The program that a drag previews can't be altered, which would lose the work that's hidden.
pub fn can_press(index: CapIndex, button: Press) -> Bool {
  not production.is_previewing and @repair.can_press(index, button)
}

pub fn press(index: CapIndex, button: Press) {
  var pressed = @repair
  pressed.press(index, button)
  @work = Work { revision: production.revision, repair: pressed }
}

pub live can_fit = not production.is_previewing and not @altered_fitting.fits()

pub fn fit() {
  var fitted = @repair
  has_fitted = fitted.fit()
  @work = Work { revision: production.revision, repair: fitted, is_stuck: not has_fitted }
}

pub fn take_out() { @work = none }
