import ./fitting { Fitting }
import ./fixtures { usual_machine }
import ./order { Order }
import ./sleeve { Sleeve }

fn knitted_and_drawn(ordered: Order) -> List<(Int, Int)> {
  part = Fitting(Sleeve(:classic), usual_machine, ordered, :scale_program).sleeve
  Dimension.all.map(dimension => {
    measured = dimension.measure(part)
    (measured.knitted, measured.drawn)
  })
}

test "a sleeve is measured after washing, and a half rounds up" {
  // It's still 82 to 12 stitches, of 4.75 mm, so the hem is 389.5. Slope A's three intervals of 5
  // rows have become 6, which makes 77 rows of 3.24 mm, and the cap still has 43.
  expect knitted_and_drawn(Order { stitch_width: 50, shrinkage: 10, size: :m })
    == [(390, 414), (249, 266), (139, 154), (57, 62)]
}

test "a measurement is flagged from 9 mm out, either way" {
  expect [91, 92, 100, 108, 109].map(knitted => Measurement { knitted, drawn: 100 }.is_flagged())
    == [true, false, false, false, true]
}
