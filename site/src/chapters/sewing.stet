// The seam's two sides, pulled straight and sewn together.
import ../rules/fitting { Fitting, tolerance }

const thread_count = 30

// Each thread joins two points that meet in the drawing, so it leans by the error so far.
pub view Sewing(fitting: Fitting) {
  (cap, armhole) = (fitting.sleeve.side, fitting.body.side)
  (cap_end, armhole_end) = (cap.length(), armhole.length())

  <div class="sewing" class.misfit={not fitting.fits()}>
    <p>"Sleeve cap " <strong>"{cap_end} mm"</strong></p>
    <svg
      viewBox="-1 0 {max(270, max(cap_end, armhole_end)) + 2} 100"
      preserveAspectRatio="none"
      role="img"
      aria-label="The two seams, pulled straight and joined by threads"
    >
      <rect class="tape cap" width={cap_end} height="18"/>
      for index, section in fitting.sleeve.piece.sections[1..] key index {
        if not section.is_altered() { continue }
        <rect
          class="altered"
          x={cap.knitted[..index].sum().round_to(1)}
          width={cap.knitted[index].round_to(1)}
          height="18"
        />
      }
      <rect class="tape body" y="82" width={armhole_end} height="18"/>
      <rect
        class="overhang"
        x={min(cap_end, armhole_end)}
        y={if cap_end > armhole_end { 0 } else { 82 }}
        width={fitting.gap().abs()}
        height="18"
      />
      for thread in 0..=thread_count {
        fraction = F64(thread) / F64(thread_count)
        (top, bottom) = (cap.reach(fraction).round(), armhole.reach(fraction).round())
        <line
          class.strained={(top - bottom).abs() > F64(tolerance)}
          x1={top}
          y1="9"
          x2={bottom}
          y2="91"
        />
      }
    </svg>
    <p>"Armhole " <strong>"{armhole_end} mm"</strong><span>"underarm → shoulder"</span></p>
  </div>
}
