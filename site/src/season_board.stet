// Every crop's remaining weeks on one calendar.
import ../../share/outlook { Balance, percent_covered }
import ../../share/supply { Supply }
import ../../share/weekly { Weekly }
import ../../share/weeks
import ../../share/weeks { Week }
import ./chart_layout
import ./parts { SampleMark }

pub view SeasonBoard(supplies: List<Supply>, this_week: Week) {
  live needs = supplies.map(supply => supply.need.since(this_week))
  live shown = weekly.span(@needs + [Weekly.starting(this_week, [1])])

  // The crop that runs short soonest is first.
  live rows = supplies.sorted_by(it => Int(it.outlook().short_weeks().first() else Int.max_value()))

  <nav class="board" class.long={@shown.size > 60} aria-label="Crops">
    <div class="line heading" aria-hidden="true">
      <div class="cells">
        for i, week in @shown key week {
          month = chart_layout.month_begun(week) else ""
          <div class.new-year={weeks.number(week) == 1}>
            <span class="month" class.minor={month is not ("Jan" | "Apr" | "Jul" | "Oct")}>
              {month}
            </span>
            if chart_layout.year_mark(week, @shown) is some(year) {
              <b class="year" class.last={(@shown.size - i) * 20 < @shown.size}>"{year}"</b>
            }
          </div>
        }
      </div>
      <span class="total">"Crates short"</span>
    </div>
    for supply in @rows { <CropLine supply={supply} shown={@shown}/> }
    <div class="legend" aria-hidden="true">
      <span><i class="swatch signed"></i>"Share of a week's need that's signed"</span>
      <span><i class="swatch short"></i>"Short"</span>
    </div>
  </nav>
}

view CropLine(supply: Supply, shown: List<Week>) {
  live now = supply.outlook()

  <a class="line" href="/crops/{supply.crop_id}">
    <span class="name">{supply.name}<SampleMark is_sample={supply.is_sample}/></span>
    <div class="cells" aria-hidden="true">
      for week in shown {
        if @now.balances.first_where(it => it.week == week and it.need > 0) is some(balance) {
          <WeekCell balance={balance}/>
        } else {
          <div></div>
        }
      }
    </div>
    <span class="total">
      if @now.shortage() == 0 {
        <b class="success">"Covered"</b>
      } else {
        <b class="shortage">{@now.shortage().with_commas()}</b>
        <span class="sr-only">" crates short"</span>
      }
    </span>
  </a>
}

view WeekCell(balance: Balance) {
  <div
    class="part short"
    data-tip="{weeks.dated_label(balance.week)}: {balance.signed} signed of {balance.need}"
  >
    <div
      class="part signed"
      style.height="{percent_covered(balance.need, balance.shortage())}%"
    ></div>
  </div>
}
