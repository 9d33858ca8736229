// What a repair has cost: the sleeve's measurements, beside its drawing's.
import fields
import extra/data_table
import ../rules/fitting { Part }
import ../rules/measurement { Dimension, leeway }

data Line { name: Text, knitted: Text, drawn: Text, flag: Text }

Line is fields.Fields

fn line_for(dimension: Dimension, sleeve: Part) -> Line {
  measured = dimension.measure(sleeve)
  over = measured.knitted - measured.drawn
  Line {
    name: dimension.label,
    knitted: "{measured.knitted}",
    drawn: "{measured.drawn}",
    flag: if measured.is_flagged() {
      "{over.abs()} {if over > 0 { "over" } else { "under" }}"
    } else {
      ""
    },
  }
}

pub view Measurements(sleeve: Part) {
  live columns = [
    data_table.column("name", "In mm", sortable: false),
    data_table.column("knitted", "Knitted", sortable: false, numeric: true),
    data_table.column("drawn", "Drawn", sortable: false, numeric: true),
    data_table.column("flag", "Flag", sortable: false, cell_class: "flag"),
  ]
  live lines = Dimension.all.map(dimension => line_for(dimension, sleeve))
  live table = data_table.table(@lines, line => line.name, @columns)

  <div class="measurements">
    <data_table.Table table={@table} label="The sleeve's measurements" cards={false}/>
    <p class="aside">
      "The knitted sleeve is measured after washing, and the drawing in the order's size. A "
      "measurement is flagged when they're over {leeway}\u{a0}mm apart."
    </p>
  </div>
}
