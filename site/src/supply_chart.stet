// Charts signed supply against need, with a column for each week.
import ../../share/outlook { Outlook }
import ../../share/weeks
import ../../share/weeks { Week }
import ./chart_layout
import ./chart_layout { Column, Part }

// What `trial` has signed beyond `now` is drawn in gold.
pub view SupplyChart(now: Outlook, trial: Outlook, this_week: Week) {
  live columns = chart_layout.columns(now, trial)
  live ticks = chart_layout.ticks(@columns)
  live drawn = @columns.flat_map(column => column.segments().map(segment => segment.part))
  live top = @ticks.last() else 1

  <figure class="chart" class.crowded={@columns.size * "{@top}".size > 105}>
    <div class="plot">
      for tick in @ticks {
        <div class="tick" aria-hidden="true" style.bottom="{percent(tick, @top)}%">
          <span>{tick.with_commas()}</span>
        </div>
      }
      for column in @columns {
        <WeekColumn
          column={column}
          top={@top}
          is_current={column.week == this_week}
          is_minor={not chart_layout.is_numbered_on_a_phone(column.week, this_week, @columns.size)}
        />
      }
    </div>
    <figcaption class="legend">
      <span><i class="swatch need"></i>"Crates wanted"</span>
      for part in Part.all if @drawn.has(part) {
        <span><i class="swatch {part.name}"></i>{part.label}</span>
      }
    </figcaption>
  </figure>
}

// A week that `is_minor` has no number on a phone.
view WeekColumn(column: Column, top: Int, is_current: Bool, is_minor: Bool) {
  live description = column.description()

  <div
    class="week"
    class.over={column.now.is_over}
    class.current={is_current}
    role="img"
    aria-label={@description}
    data-tip={@description}
  >
    <div class="bar">
      for segment in column.segments() {
        <div class="part {segment.part.name}" style.height="{percent(segment.crates, top)}%"></div>
      }
      if column.now.need > 0 {
        <div class="need-line" style.bottom="{percent(column.now.need, top)}%">
          if column.trial.shortage() > 0 { <b>"{column.trial.shortage()}"</b> }
        </div>
      }
    </div>
    <span class="week-number" class.minor={is_minor}>"{weeks.number(column.week)}"</span>
    <span class="month">{column.month else ""}</span>
  </div>
}

fn percent(crates: Int, top: Int) -> F64 { F64(crates * 1_000 / top) / 10.0 }
