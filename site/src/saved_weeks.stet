// What the forms that change a saved offer or need share, so that two people's edits are merged.
import calls { Edit }
import editing { Draft }
import ../../share/cells
import ../../share/cells { Cell }
import ../../share/weekly { Weekly }
import ../../share/weeks { Week }
import ../../src/offers { TermsForm }
import ../../src/plans { PlanForm }
import ./weeks_editor { week_of, WeekNotes, WeeksEditor }

// Two people's edits are only merged week by week if neither adds or removes a cell. So a draft is
// made from `whole`, which is the `saved` form with a cell for every week that can be planned.
//
// The page adds those cells, and the server's forms only have the weeks in use. With 105 cells in
// each, the test of a hidden address in src/access.tests outgrew Stet's limit on one message.
pub data Widened<T> { saved: T, whole: T }

pub fn widen_offer(saved: TermsForm, this_week: Week) -> Widened<TermsForm> {
  Widened { whole: TermsForm { ..saved, crates: cells.from_week(saved.crates, this_week) }, saved }
}

pub fn widen_plan(saved: PlanForm, this_week: Week) -> Widened<PlanForm> {
  Widened { whole: PlanForm { ..saved, need: cells.from_week(saved.need, this_week) }, saved }
}

// Turns an edit of `whole` into one of `saved`, which is what the server compares with its own.
pub fn Widened.for_server<T: Copy + Equal + Owned>(self, change: Edit<T>) -> Edit<T> {
  Edit.of(@saved, change.over(@whole))
}

// A WeeksEditor for a draft of a Widened form. It also shows the `saved` weeks, and gives the saved
// figure under each field that differs from it.
pub view SavedWeeksEditor(
  edit rows: Draft<List<Cell>>,
  saved: Weekly,
  this_week: Week,
  always_shown: List<Week> = [],
  notes: WeekNotes = WeekNotes {},
  on.cancel,
) {
  live weeks = always_shown + saved.weeks()
  live in_book = Map.of(
    @rows.filter(row => (row.crates.value() else 0) != saved.at(week_of(row))).map(week_of),
    week => (week, saved.at(week)),
  )

  // What was typed in a week that has ended can't be saved, so there's nothing to ask about it.
  task drop_ended_weeks {
    restart on @rows.size, this_week

    @rows.retain(row => week_of(row) >= this_week)
  }

  <WeeksEditor
    rows={edit @rows}
    this_week={this_week}
    always_shown={@weeks}
    notes={WeekNotes { ..notes, in_book: @in_book }}
    save_label="Save"
    on.cancel={on.cancel()}
  />
}
