// A picture of part of the fabric, with handles to drag and tags to read. Those two are HTML on top
// of the SVG, so that they keep their size however far the picture is zoomed.
import ./geometry { Frame, Point }

pub data Handle { label: Text, at: Point }

pub data Tag { text: Text, at: Point, kind: Literal }

// A handle that's being pulled toward a point, or moved a notch by an arrow key.
pub data Pull { handle: Size, to: Point }
pub data Nudge { handle: Size, right: Int, up: Int }

// The frame holds still during a drag, or the picture would slide away under the pointer.
data Drag { handle: Size, pointer: Int, frame: Frame, from: Point, grip: (F64, F64) }

// Each `on.pull` is a preview. The drag ends in one `on.release`, which says whether to keep it.
pub view Stage(
  frame: Frame,
  label: Str,
  children: view(),
  handles: [Handle] = [],
  tags: [Tag] = [],
  on.pull: Pull,
  on.release: Bool,
  on.nudge: Nudge,
) {
  var drag: Drag? = none
  live shown = @drag?.frame else frame

  fn begin_drag(handle: Size, event: PointerEvent) {
    if @drag is not none or event.button != 0 { return }
    grip = (event.client_x, event.client_y)
    @drag = Drag { handle, pointer: event.id, frame, from: handles[handle].at, grip }
  }

  fn follow(event: PointerEvent) {
    held = @drag else return
    if held.pointer != event.id { return }
    scale = held.frame.width / event.width
    x = held.from.x + (event.client_x - held.grip.0) * scale
    y = held.from.y - (event.client_y - held.grip.1) * scale
    on.pull(Pull { handle: held.handle, to: Point { x, y } })
  }

  fn end_drag(is_kept: Bool) {
    if @drag.take() is not none { on.release(is_kept) }
  }

  // A drag that ends on the pixel where it began is called off. Keeping it would round a handle
  // that was between two of the places that a drag can reach.
  fn let_go(event: PointerEvent) {
    held = @drag else return
    if held.pointer != event.id { return }
    end_drag(max((event.client_x - held.grip.0).abs(), (event.client_y - held.grip.1).abs()) >= 1.0)
  }

  fn press_key(handle: Size, event: KeyEvent) {
    if event.key == "Escape" { end_drag(false) }
    (right, up) = arrow(event.key) else return
    if event.alt or event.ctrl or event.meta { return }
    event.prevent_default()
    if @drag is none { on.nudge(Nudge { handle, right, up }) }
  }

  <div
    class="stage"
    on.pointermove={follow(event)}
    on.pointerup={let_go(event)}
    on.pointercancel={if @drag?.pointer == event.id { end_drag(false) }}
  >
    <svg viewBox={@shown.view_box()} role="img" aria-label={label}>children()</svg>
    for i, tag in tags key i {
      if not @shown.shows(tag.at) { continue }
      <span
        class="tag {tag.kind}"
        style.left="{@shown.percent_across(tag.at)}%"
        style.bottom="{@shown.percent_up(tag.at)}%"
      >
        {tag.text}
      </span>
    }
    // With a move handler, a handle keeps the pointer, and its moves bubble up to the stage.
    for i, handle in handles key i {
      if not @shown.shows(handle.at) and @drag?.handle != i { continue }
      <button
        class="plain handle"
        class.held={@drag?.handle == i}
        aria-label={handle.label}
        aria-description="Drag it, or move it with the arrow keys."
        style.left="{@shown.percent_across(handle.at)}%"
        style.bottom="{@shown.percent_up(handle.at)}%"
        on.pointerdown={begin_drag(i, event)}
        on.pointermove={}
        on.keydown={press_key(i, event)}
      ></button>
    }
  </div>
}

fn arrow(key: Str) -> (Int, Int)? {
  match key {
    "ArrowLeft" => (-1, 0)
    "ArrowRight" => (1, 0)
    "ArrowUp" => (0, 1)
    "ArrowDown" => (0, -1)
    else => none
  }
}
