// Weekly crates as a form has them, with a field for each week.
import ./weekly { Crates, Weekly }
import ./weeks { Week }

// Nothing can be planned for more than two years after the current week.
pub const weeks_ahead = 104

// A blank field means no crates.
pub data Cell { key week: Week, crates: Crates? = none }

pub fn of(crates: Weekly, shown: [Week]) -> List<Cell> {
  shown.map(week => Cell { week, crates: if crates.at(week) > 0 { crates.at(week) } else { none } })
}

// Has a cell for each week from the first that has crates to the last.
pub fn spanning(crates: Weekly) -> List<Cell> { of(crates, weekly.span([crates])) }

// Has a cell for every week that can be planned. site/src/saved_weeks.stet says why.
pub fn from_week(saved: [Cell], this_week: Week) -> List<Cell> {
  crates = to_weekly(saved)
  last = max(this_week + weeks_ahead, crates.weeks().last() else this_week)
  of(crates, List.filled_by(last - this_week + 1, i => Week(this_week + i)))
}

// The field that has a week's crates, in a form whose cells are called `crates`.
pub fn field_of(typed: [Cell], week: Week) -> Text? {
  "crates[{try typed.find_last_where(cell => cell.week == week)}].crates"
}

pub fn to_weekly(typed: [Cell]) -> Weekly {
  // If a week comes twice, the later cell counts.
  claim every week: Week {
    result.at(week) == (typed.last_where(cell => cell.week == week)?.crates else 0)
  }

  var crates = Weekly {}
  for cell in typed { crates.set(cell.week, cell.crates else 0) }
  crates
}
