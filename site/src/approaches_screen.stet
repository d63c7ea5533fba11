// Every approach for the seasons ahead, in a table whose filters are kept in the address.
import extra/data_table { DataTable, FilterOption, Query }
import ../../share/stages { Stage }
import ../../src/overview
import ./agenda
import ./layout { Shell }
import ./parts { FollowUp, SampleMark, StageBadge }

view ApproachesScreen(
  edit search: Text = "",
  edit filter: Text = "",
  edit sort: Text = "",
  edit page: Int = 1,
  edit page_size: Int = 25,
) at "/approaches" in Shell {
  live book = await Server.overview.get()
  live stages = Stage.all.map(stage => FilterOption { value: stage.name, label: stage.label })
  live columns = [
    data_table.column("grower", "Grower"),
    data_table.column("crop", "Crop", filter: true),
    data_table.column("stage", "Stage", options: @stages),
    data_table.column("buyer", "Buyer", filter: true),
    data_table.column("follow_up", "Follow-up"),
    data_table.column("credit", "Crates it would fill", searchable: false),
  ]
  live query = Query {
    search: @search,
    filter: @filter,
    sort: @sort,
    page: @page,
    page_size: @page_size,
  }

  live table = data_table.table(
    agenda.approaches(@book.current),
    approach => approach.id,
    @columns,
    @query,
    default_sort: "-credit",
    on.query: (@search, @filter, @sort, @page, @page_size) = value.parts(),
  )

  <title>"Approaches"</title>
  <header><h1>"Approaches"</h1></header>
  <DataTable table={@table} label="Approaches" empty="There are no offers for the seasons ahead.">
    view cell(approach, field) {
      match field {
        "grower" => {
          <a class="row-link" href={approach.address()}>{approach.grower}</a>
          <SampleMark is_sample={approach.is_sample_grower}/>
        }
        "crop" => "{approach.marked_crop()}"
        "stage" => <StageBadge stage={approach.stage}/>
        "follow_up" => if approach.follow_up is some(day) {
          <FollowUp day={day} today={@book.today}/>
        }
        else => "{@table.cell_text(approach, field)}"
      }
    }
  </DataTable>
}
