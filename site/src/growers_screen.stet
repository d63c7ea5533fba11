// The book's growers, in a table.
import extra/data_table { DataTable }
import ../../src/growers
import ./layout { Shell }
import ./parts { SampleMark }

view GrowersScreen() at "/growers" in Shell {
  live everyone = await Server.growers.list()
  live columns = [
    data_table.column("name", "Grower"),
    data_table.column("town", "Town"),
    data_table.column("distance", "Distance"),
    data_table.column("crops", "Crops", cell_class: "wrap"),
    data_table.column("contact", "Contact"),
    data_table.column("phone", "Phone", sortable: false),
  ]
  live table = data_table.table(@everyone, grower => grower.id, @columns, default_sort: "name")

  <title>"Growers"</title>
  <header><h1>"Growers"</h1><a class="button primary" href="/new-grower">"Add a grower"</a></header>
  <DataTable table={@table} label="Growers" empty="There are no growers in the book yet.">
    view cell(grower, field) {
      match field {
        "name" => {
          <a class="row-link" href="/growers/{grower.id}">{grower.name}</a>
          <SampleMark is_sample={grower.is_sample}/>
        }
        "distance" => if grower.distance is some(distance) { "{distance} km" }
        else => "{@table.cell_text(grower, field)}"
      }
    }
  </DataTable>
}
