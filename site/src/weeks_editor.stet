// The fields for a number of crates in each week, which plans and offers share.
import editing { Draft }
import ../../share/cells
import ../../share/cells { Cell }
import ../../share/outlook { Outlook }
import ../../share/weekly { Crates, Weekly }
import ../../share/weeks
import ../../share/weeks { Week }
import ./layout { Field }
import ./words

// This ends a form, and has its buttons. If `now` is given, each week that's short says so. So
// does each that has crates `agreed`.
pub view WeeksEditor(
  edit rows: Draft<List<Cell>>,
  this_week: Week,
  save_label: Str,
  now: Outlook? = none,
  agreed: Weekly = Weekly {},
  on.cancel,
) {
  var run_crates: Crates? = none
  live shown = @rows.filter_map(row => row.week.value())
  live total = @rows.sum(row => Int(row.crates.value() else 0))

  // Adds whatever rows it takes to reach these weeks with no gaps. Someone else's edit may have
  // left the rows with gaps, or out of order.
  fn fill(first: Week, last: Week, count: Crates) {
    had = copy @shown
    for week in min(first, had.min() else first)..=max(last, had.max() else last) {
      if not had.has(week) { @rows.push(Draft.of(Cell { week })) }
    }

    @rows.sort_by(row => row.week.value() else panic("no field edits a row's week"))
    for i in 0..@rows.size {
      if @rows[i].week.value() is some(week) and first <= week <= last {
        @rows[i].crates.set(if count == 0 { none } else { count })
      }
    }
  }

  <RunFiller
    count={edit @run_crates}
    this_week={this_week}
    first={@shown.first() else this_week}
    last={@shown.last() else this_week + 12}
    on.fill={fill(value.0, value.1, value.2)}
  />
  if @rows.is_empty() {
    <p class="empty">"Fill a run of weeks, and then adjust any one of them here."</p>
  }
  <div class="week-fields">
    for i, row in @rows {
      week = row.week.value() else continue
      <div>
        <label>
          <span><b>{weeks.label(week)}</b>" {weeks.day_label(weeks.monday(week))}"</span>
          <input
            aria-label="Crates in {weeks.dated_label(week)}"
            inputmode="numeric"
            value={edit @rows[i].crates}
          />
          if agreed.at(week) > 0 { <small>"{agreed.at(week)} agreed"</small> }
          if now is some(outlook) and outlook.shortage_in(week) > 0 {
            <small class="shortage">"{outlook.shortage_in(week)} short"</small>
          }
        </label>
      </div>
    }
  </div>
  <p><output>"{words.crates(@total)} in all"</output></p>

  // A number that was left beside Fill would look as if it had been saved.
  <footer>
    if @run_crates is some(count) {
      <span class="warning">"Press Fill to use {count}, or clear it."</span>
    }
    <button class="primary" disabled={@run_crates is not none}>{save_label}</button>
    <button
      type="button"
      on.click={
        form.reset()
        on.cancel()
      }
    >
      "Cancel"
    </button>
  </footer>
}

// `first` and `last` are the run that it starts with.
view RunFiller(
  edit count: Crates?,
  this_week: Week,
  first: Week,
  last: Week,
  on.fill: (Week, Week, Crates),
) {
  var from_week = first
  var to_week = last

  fn fill() {
    crates = @count else return
    on.fill((min(@from_week, @to_week), max(@from_week, @to_week), crates))
    @count = none
  }

  <div class="run-filler">
    <WeekSelect label="From" week={edit @from_week} this_week={this_week}/>
    <WeekSelect label="To" week={edit @to_week} this_week={this_week}/>
    <Field
      label="Crates a week"
      inputmode="numeric"
      value={edit @count}
      on.keydown.enter.prevent={fill()}
    />
    <button type="button" disabled={@count is none} on.click={fill()}>"Fill"</button>
  </div>
}

view WeekSelect(label: Str, edit week: Week, this_week: Week) {
  <label>
    {label}
    <select value={edit @week}>
      for choice in min(this_week, @week)..=this_week + cells.weeks_ahead {
        <option value={choice}>"{weeks.label(choice)}, {words.date(weeks.monday(choice))}"</option>
      }
    </select>
  </label>
}
