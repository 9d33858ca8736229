import ./fixtures { usual_machine }
import ./order { GarmentSize }

// This is the essay's moral, so it's checked for every order that the sliders can make.
test "starting from the drawing fits nearly always, and scaling less than half of the time" {
  var orders = List<Order>()
  for stitch_width in 30..=80 {
    for shrinkage in 0..=15 {
      for size in GarmentSize.all { orders.push(Order { stitch_width, shrinkage, size }) }
    }
  }

  classic = Sleeve(:classic)
  redrawn = orders.count(each => Fitting(classic, usual_machine, each, :start_from_drawing).fits())
  scaled = orders.count(each => Fitting(classic, usual_machine, each, :scale_program).fits())
  expect redrawn * 100 >= orders.size * 95
  expect scaled * 2 < orders.size
}
