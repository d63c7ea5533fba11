// What the scenes share. Each begins on Monday, March 1, 2027, which is in week 9.
import calls { CallError }
import server/scenarios { TestClient }
import ../share/cells
import ../share/cells { Cell }
import ../share/weekly { Crates, Weekly }
import ../share/weeks { Week }
import ./plans { PlanForm }

// The week of 2027 that has this number.
pub fn week(number: Int) -> Week { 2_974 + number }

expect weeks.dated_label(week(9)) == "W9, 1 Mar"

// A form's cells, from the week that has the number `first`.
pub fn typed(first: Int, crates: [Crates]) -> List<Cell> {
  cells.spanning(Weekly.starting(week(first), crates))
}

pub fn add_crop(manager: TestClient, name: Str, first: Int, need: [Crates]) -> Text {
  manager.send(Server.plans.add(PlanForm { name, need: typed(first, need) }))
}
