// A picture of part of the fabric.
import ./geometry { Frame }

pub view Stage(frame: Frame, label: Str, children: view()) {
  <div class="stage">
    <svg
      viewBox="{frame.left} {-frame.bottom - frame.height} {frame.width} {frame.height}"
      role="img"
      aria-label={label}
    >
      children()
    </svg>
  </div>
}
