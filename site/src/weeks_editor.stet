// The fields for a number of crates in each week, which plans and offers share.
import editing { Draft }
import ../../share/cells
import ../../share/cells { Cell }
import ../../share/outlook { Outlook }
import ../../share/weekly { Crates, Weekly }
import ../../share/weeks
import ../../share/weeks { Week }
import ./layout { Field }
import ./words

// The small print under a week's field: the figure that's in the book, the crates that are agreed
// and the shortage. Each is only shown for the weeks that have one.
pub data WeekNotes {
  in_book: Map<Week, Crates> = Map(),
  agreed: Weekly = Weekly {},
  now: Outlook? = none,
}

// This ends a form, and has its buttons. A form that changes saved crates draws it by way of
// SavedWeeksEditor.
pub view WeeksEditor(
  edit rows: Draft<List<Cell>>,
  this_week: Week,
  save_label: Str,
  always_shown: List<Week> = [],
  notes: WeekNotes = WeekNotes {},
  on.cancel,
) {
  var run_crates: Crates? = none
  var typed_in = Set<Week>()
  live shown = shown_run(always_shown, @rows, @typed_in, this_week)
  live total = @rows.sum(row => Int(row.crates.value() else 0))

  // A form that adds something starts with few rows or none, so this adds whatever rows it takes to
  // reach these weeks with no gaps.
  fn fill(first: Week, last: Week, count: Crates) {
    for week in [first, last] { _ = @typed_in.add(week) }
    had = @rows.map(week_of)
    for week in min(first, had.min() else first)..=max(last, had.max() else last) {
      if not had.has(week) { @rows.push(Draft.of(Cell { week })) }
    }

    @rows.sort_by(week_of)
    for i in 0..@rows.size {
      if first <= week_of(@rows[i]) <= last {
        @rows[i].crates.set(if count == 0 { none } else { count })
      }
    }
  }

  // A zero is saved as a blank, so it mustn't clash with a colleague's blank.
  fn clear_if_zero(i: Int) {
    if @rows[i].crates.value() == 0 { @rows[i].crates.set(none) }
  }

  <RunFiller
    count={edit @run_crates}
    this_week={this_week}
    first={@shown?.first else this_week}
    last={@shown?.last else this_week + 12}
    on.fill={fill(value.0, value.1, value.2)}
  />
  if @shown is none {
    <p class="empty">"Fill a run of weeks, and then adjust any one of them here."</p>
  }
  <div class="week-fields">
    for i, row in @rows {
      week = week_of(row)
      if not (@shown is some(run) and run.first <= week <= run.last) { continue }
      <div>
        <label>
          <span><b>{weeks.label(week)}</b>" {weeks.day_label(weeks.monday(week))}"</span>
          <input
            aria-label="Crates in {weeks.dated_label(week)}"
            inputmode="numeric"
            value={edit @rows[i].crates}
            on.input={_ = @typed_in.add(week)}
            on.change={clear_if_zero(i)}
          />
          if notes.in_book.get(week) is some(count) { <small>"{count} in the book"</small> }
          if notes.agreed.at(week) > 0 { <small>"{notes.agreed.at(week)} agreed"</small> }
          if notes.now is some(outlook) and outlook.shortage_in(week) > 0 {
            <small class="shortage">"{outlook.shortage_in(week)} short"</small>
          }
        </label>
      </div>
    }
  </div>
  <p><output>"{words.crates(@total)} in all"</output></p>

  // A number that was left beside Fill would look as if it had been saved.
  <footer>
    if @run_crates is some(count) {
      <span class="warning">"Press Fill to use {count}, or clear it."</span>
    }
    <button class="primary" disabled={@run_crates is not none}>{save_label}</button>
    <button
      type="button"
      on.click={
        form.reset()
        on.cancel()
      }
    >
      "Cancel"
    </button>
  </footer>
}

data Run { first: Week, last: Week }

// The weeks that have a field. They reach each that's always shown or has an entry, and each
// remaining one that was typed in, so that a field stays when it's cleared.
fn shown_run(
  always_shown: [Week],
  rows: Draft<List<Cell>>,
  typed_in: Set<Week>,
  this_week: Week,
) -> Run? {
  reached = rows.filter(row => not row.crates.text().is_empty()).map(week_of)
    + typed_in.keys().filter(week => week >= this_week)
    + always_shown
  Run { first: try reached.min(), last: try reached.max() }
}

pub fn week_of(row: Draft<Cell>) -> Week {
  row.week.value() else panic("no field edits a row's week")
}

// `first` and `last` are the run that it starts with.
view RunFiller(
  edit count: Crates?,
  this_week: Week,
  first: Week,
  last: Week,
  on.fill: (Week, Week, Crates),
) {
  var from_week = first
  var to_week = last

  fn fill() {
    crates = @count else return
    on.fill((min(@from_week, @to_week), max(@from_week, @to_week), crates))
    @count = none
  }

  <div class="run-filler">
    <WeekSelect label="From" week={edit @from_week} this_week={this_week}/>
    <WeekSelect label="To" week={edit @to_week} this_week={this_week}/>
    <Field
      label="Crates a week"
      inputmode="numeric"
      value={edit @count}
      on.keydown.enter.prevent={fill()}
    />
    <button type="button" disabled={@count is none} on.click={fill()}>"Fill"</button>
  </div>
}

view WeekSelect(label: Str, edit week: Week, this_week: Week) {
  <label>
    {label}
    <select value={edit @week}>
      for choice in min(this_week, @week)..=this_week + cells.weeks_ahead {
        <option value={choice}>"{weeks.label(choice)}, {words.date(weeks.monday(choice))}"</option>
      }
    </select>
  </label>
}
