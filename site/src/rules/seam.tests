import ./order { sample_order }
import ./sleeve { CornerIndex, Style }

const usual = Machine { most_stitches: 3, fewest_rows: 2 }

type Drag { corner: CornerIndex, x: u8, y: u8 }

test "the sample's seam is measured along its slopes, and across half of the cap's top" {
  fitting = Fitting(Sleeve(:classic), usual, sample_order, :scale_program)

  // In stitches and rows, the cap is 6×7, 6×11, 4×13, 6×8, 6×4 and 6×0, which is 39.2 + 49.7 + 50.9
  // + 41.6 + 33.3 + 30 mm. The armhole is 6×6, 2×8 and 0×49, which is 37.0 + 30.5 + 176.4.
  expect (fitting.sleeve.side.length(), fitting.body.side.length()) == (245, 244)
  expect fitting.gap() == 1 and fitting.fits()
}

test "a point on the drawing is found in the fabric stretch by stretch" {
  side = Side { drawn: [10.0, 30.0], knitted: [20.0, 15.0] }
  expect [0.0, 0.125, 0.25, 0.625, 1.0].map(fraction => side.reach(fraction))
    == [0.0, 10.0, 20.0, 27.5, 35.0]
}

test "any sleeve can be knitted for any order, and on paper it matches its armhole" (
  style: Style,
  drags: [Drag],
  machine: Machine,
  ordered: Order,
  method: Method,
) {
  var dragged = Sleeve(style)
  for drag in drags {
    dragged.move_corner(drag.corner, Int(drag.x) * 1000, Int(drag.y) * 1300)
  }

  fitting = Fitting(dragged, machine, ordered, method)
  expect fitting.sleeve.side.drawn.sum().is_near(fitting.body.side.drawn.sum(), 0.05)
  expect fitting.sleeve.side.reach(1.0).is_near(fitting.sleeve.side.knitted.sum(), 0.001)
}

// This is the essay's moral, so it's checked for every order that the sliders can make.
test "starting from the drawing fits nearly always, and scaling less than half of the time" {
  var orders = List<Order>()
  for stitch_width in 30..=80 {
    for shrinkage in 0..=15 {
      for size in order.GarmentSize.all { orders.push(Order { stitch_width, shrinkage, size }) }
    }
  }

  classic = Sleeve(:classic)
  redrawn = orders.count(each => Fitting(classic, usual, each, :start_from_drawing).fits())
  scaled = orders.count(each => Fitting(classic, usual, each, :scale_program).fits())
  expect redrawn * 100 >= orders.size * 95
  expect scaled * 2 < orders.size
}
