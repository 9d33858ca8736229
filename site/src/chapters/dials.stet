// The three sliders that change the order.
import ../production
import ../rules/fitting { Fitting, tolerance }
import ../rules/order { GarmentSize, Order }
import ../words
import ../workshop
import ./slider { Slider }

pub view Dials() {
  for dial in Dial.all { <DialWithBars dial={dial}/> }
  <p class="aside key">"Bars show how long (up) or short (down) the cap comes out."</p>
}

table Dial | label: Str          | low: Int | high: Int {
  stitch   | "Stitch size"       | 30       | 80
  wash     | "Washing shrinkage" | 0        | 15
  size     | "Garment size"      | 0        | 6
}

fn Dial.setting(self, ordered: Order) -> Int {
  match self {
    :stitch => ordered.stitch_width
    :wash => ordered.shrinkage
    :size => Int(ordered.size)
  }
}

fn Dial.turned(self, ordered: Order, setting: Int) -> Order {
  match self {
    :stitch => Order { ..ordered, stitch_width: setting }
    :wash => Order { ..ordered, shrinkage: setting }
    :size => Order { ..ordered, size: GarmentSize.all[setting] }
  }
}

fn Dial.reading(self, ordered: Order) -> Text {
  match self {
    :stitch => "{words.stitch_width(ordered)} wide"
    :wash => "{ordered.shrinkage}% in length"
    :size => "{ordered.size.label}, {ordered.size.percent}%"
  }
}

// The bars above a slider show how much too long or short the cap would be at each of its settings.
view DialWithBars(dial: Dial) {
  live setting = dial.setting(production.order)

  // This doesn't change while the slider itself moves, so its bars aren't worked out again.
  live others = dial.turned(production.order, dial.low)
  live gaps = List.filled_by(dial.high - dial.low + 1, i => {
    Fitting(
      workshop.sleeve,
      workshop.machine,
      dial.turned(@others, dial.low + i),
      production.method,
    ).gap()
  })

  <div class="dial dial-{dial.name}">
    <p>
      <span>{dial.label}</span><output aria-live="off">{dial.reading(production.order)}</output>
    </p>
    <svg viewBox="0 -35 {@gaps.size - 1} 70" preserveAspectRatio="none" aria-hidden="true">
      <rect class="allowed" y={-tolerance} width={@gaps.size - 1} height={2 * tolerance}/>
      for i, gap in @gaps key i {
        <line
          class.over={gap.abs() > tolerance}
          class.current={dial.low + i == @setting}
          x1={i}
          x2={i}
          y2={-gap.clamp(-35, 35)}
        />
      }
    </svg>
    <Slider
      aria-label={dial.label}
      aria-valuetext={dial.reading(production.order)}
      min={dial.low}
      max={dial.high}
      setting={@setting}
      on.slide={production.preview_order(dial.turned(production.order, value))}
      on.release={production.release_order(value)}
    />
  </div>
}
