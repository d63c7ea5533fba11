// The store's calendar. Its days begin at midnight in France, wherever the server is.
import calls
import time
import tzdata
import ../share/cells
import ../share/cells { Cell }
import ../share/weekly { Weekly }
import ../share/weeks
import ../share/weeks { Week }

pub fn today(now: Moment) -> time.Date {
  paris = tzdata.load("Europe/Paris") else panic("tzdata has Paris")
  paris.to_local(now).date
}

pub fn this_week(now: Moment) -> Week { weeks.containing(today(now)) }

// Returns `saved` with its remaining weeks as they were typed. A week that has ended since the form
// was opened stays as it was.
pub fn retyped(saved: Weekly, typed: [Cell], now: Moment) -> Weekly {
  claim if succeeds {
    every week: Week {
      result.at(week)
        == if week < this_week(now) { saved.at(week) } else { cells.to_weekly(typed).at(week) }
    }
  }

  (start, crates) = (this_week(now), cells.to_weekly(typed))
  if crates.weeks().any(week => week > start + cells.weeks_ahead) {
    fail calls.invalid("Crates can't be planned more than two years ahead.")
  }

  saved.replaced_from(start, crates)
}
