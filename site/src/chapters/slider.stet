// A slider that a finger can scroll past. The browser's own jumps to a finger as soon as it lands,
// before anyone knows which way that finger will go.

// How many pixels a finger has to go sideways before it's sliding, and not just trembling.
const least_slide = 4.0

// A finger isn't sliding until it has gone further sideways than up or down. A mouse always is.
data Grip { pointer: Int, x: F64, y: F64, is_sliding: Bool }

// Each `on.slide` is a preview. It's followed by an `on.release`, which says whether to keep it.
pub view Slider(setting: Int, on.slide: Int, on.release: Bool, ...input) {
  var grip: Grip? = none

  fn take_hold(event: PointerEvent) {
    if event.button != 0 { return }

    // This stops a tap, which may be a short swipe, from being sent again as a click of the mouse.
    if event.touch { event.prevent_default() }
    @grip = Grip {
      pointer: event.id,
      x: event.client_x,
      y: event.client_y,
      is_sliding: not event.touch,
    }
  }

  fn follow(event: PointerEvent) {
    held = @grip else return
    (across, down) = ((event.client_x - held.x).abs(), (event.client_y - held.y).abs())
    if held.pointer == event.id and across > max(down, least_slide) {
      @grip = Grip { ..held, is_sliding: true }
    }
  }

  // The browser can go on moving the slider under a finger that it has taken for a scroll or a
  // pinch. So a finger keeps its grip, without sliding, until its touch ends.
  fn let_go(event: PointerEvent, is_kept: Bool) {
    held = @grip else return
    if held.pointer != event.id { return }
    @grip = if event.touch { Grip { ..held, is_sliding: false } } else { none }
    on.release(is_kept)
  }

  fn end_touch() {
    if @grip?.is_sliding == false { @grip = none }
  }

  fn move_to(wanted: Int) {
    if @grip?.is_sliding == false { return }
    on.slide(wanted)
    if @grip is none { on.release(true) }
  }

  <input
    type="range"
    value={setting}
    on.pointerdown={take_hold(event)}
    on.pointermove={follow(event)}
    on.pointerup={let_go(event, true)}
    on.pointercancel={let_go(event, false)}
    on.touchend={end_touch()}
    on.touchcancel={end_touch()}
    on.input={move_to(value)}
    ...
  />
}
