// A signed grower's offered, agreed and spare crates in each remaining week.
import fields
import extra/data_table
import ../../share/supply { Source }
import ../../share/weeks

data SpareRow { week: Text, offered: Int, agreed: Int, spare: Int }

SpareRow is fields.Fields

fn rows_of(source: Source) -> List<SpareRow> {
  spare = source.spare()
  source.offered.weeks().map(week => SpareRow {
    week: weeks.dated_label(week),
    offered: source.offered.at(week),
    agreed: source.agreed.at(week),
    spare: spare.at(week),
  })
}

pub view SpareTable(source: Source) {
  var query = data_table.Query { page_size: 200 }  // No offer spans that many weeks.
  live columns = [
    data_table.column("week", "Week", sortable: false),
    data_table.column("offered", "Offered"),
    data_table.column("agreed", "Agreed"),
    data_table.column("spare", "Spare"),
  ]
  live table =
    data_table.table(rows_of(source), row => row.week, @columns, @query, on.query: @query = value)

  <div class="spare-table"><data_table.Table table={@table} label="Crates by week"/></div>
}
