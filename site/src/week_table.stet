// The figures behind a crop's chart, on the screen and as a spreadsheet.
import browser
import csv
import fields
import icons { Icon }
import time
import extra/data_table
import ../../share/supply { Supply }
import ../../share/weeks
import ./words

data WeekRow {
  week: Text,
  monday: time.Date,
  wanted: Int,
  signed: Int,
  short: Int?,  // This is none for a week that's over.
  growers: Text,
}

WeekRow is fields.Fields

fn rows_of(supply: Supply) -> List<WeekRow> {
  supply.outlook().balances.map(balance => WeekRow {
    week: weeks.label(balance.week),
    monday: weeks.monday(balance.week),
    wanted: balance.need,
    signed: balance.signed,
    short: if balance.is_over { none } else { Int(balance.shortage()) },
    growers: supply.sources
      .filter(source => source.agreed.at(balance.week) > 0)
      .map(source => "{source.grower} ({source.agreed.at(balance.week)})")
      .join(", "),
  })
}

pub view WeekTable(supply: Supply) {
  var query = data_table.Query { page_size: 200 }  // No crop spans that many weeks.
  live rows = rows_of(supply)
  live columns = [
    data_table.column("week", "Week", sortable: false),
    data_table.column("monday", "Monday"),
    data_table.column("wanted", "Wanted"),
    data_table.column("signed", "Signed"),
    data_table.column("short", "Short"),
    data_table.column("growers", "From", sortable: false, cell_class: "wrap"),
  ]
  live table =
    data_table.table(@rows, row => "{row.monday}", @columns, @query, on.query: @query = value)

  <div class="stack">
    <data_table.Table table={@table} label="Week by week">
      view cell(row, field) {
        match field {
          "monday" => "{words.date(row.monday)}"
          "short" => if row.short is some(count) {
            <span class.shortage={count > 0}>"{count}"</span>
          } else {
            <span class="muted">"Over"</span>
          }
          else => "{@table.cell_text(row, field)}"
        }
      }
    </data_table.Table>
    <div class="row">
      <button on.click={Files.download(File([spreadsheet(@rows)], "{supply.name}.csv"))}>
        <Icon name={icons.download}/>
        "Download as a spreadsheet"
      </button>
    </div>
  </div>
}

// A French Excel expects semicolons, and needs the mark at the start to read accents.
fn spreadsheet(rows: [WeekRow]) -> Text {
  var sheet = csv.Writer.for_people(';')
  sheet.write_row(["Week", "Monday", "Wanted", "Signed", "Short", "From"])
  for row in rows {
    short = row.short.map(count => "{count}") else ""
    sheet.write_row([row.week, "{row.monday}", "{row.wanted}", "{row.signed}", short, row.growers])
  }

  "\u{feff}{sheet.take_text()}"
}
