// The values that the tests start from, and the types that they generate. Nothing here checks
// anything: each plain model is beside the tests that use it.
import ./gauge { Gauge, millimeter }
import ./machine { Machine }
import ./order { Method, Order }
import ./repair { CapIndex, Press, Repair }
import ./sleeve { CornerIndex, Sleeve, Style }

// The machine and the stitch that a fresh page has.
pub const usual_machine = Machine { most_stitches: 3, fewest_rows: 2 }
pub const sample_stitch = Gauge { width: 5000, height: 3600 }

// A corner, and how many notches across and up the board it's dragged to.
pub data Drag { corner: CornerIndex, x: u8, y: u8 }

// In microns. The board is 240 mm by 320, so 255 notches of these go just past each far edge.
const notch_across = millimeter
const notch_up = 1300

pub fn dragged(style: Style, drags: [Drag]) -> Sleeve {
  var sleeve = Sleeve(style)
  for drag in drags {
    sleeve.move_corner(drag.corner, Int(drag.x) * notch_across, Int(drag.y) * notch_up)
  }

  sleeve
}

// All that a reader can choose with the buttons and sliders before chapter 4.
pub data Choices { style: Style, machine: Machine, ordered: Order, method: Method }

// One of chapter 4's buttons, and how many times it's pressed.
pub data Burst { index: CapIndex, press: Press, times: Int } where 1 <= times <= 24

// A burst stops early if its button is disabled.
pub fn repair_for(choices: Choices, drags: [Drag], bursts: [Burst] = []) -> Repair {
  drawn = dragged(choices.style, drags)
  var repair = Repair(drawn, choices.machine, choices.ordered, choices.method)
  for burst in bursts {
    for _ in 0..burst.times {
      if not repair.can_press(burst.index, burst.press) { break }
      repair.press(burst.index, burst.press)
    }
  }

  repair
}
