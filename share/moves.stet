// Moving an offer's remaining crates, when the harvest is early or late.
import ./cells
import ./weekly { Weekly }
import ./weeks { Week }

pub const farthest = 12

pub type Direction = earlier | later
pub type Distance = Int where 1 <= it <= farthest, "Choose from 1 to 12 weeks."

pub data Shift { direction: Direction, weeks: Distance }

// What to add to a week.
pub fn Shift.offset(self) -> Int {
  claim result.abs() == @weeks and (result > 0) == (@direction is :later)

  if @direction is :later { @weeks } else { -@weeks }
}

// As in "2 weeks later".
pub fn Shift.label(self) -> Text { "{@weeks.with_noun("week", "weeks")} {@direction.name}" }

// Where the crates in the remaining weeks would land.
pub fn Shift.applied_to(self, offered: Weekly, this_week: Week) -> Weekly {
  offered.since(this_week).shifted(@offset())
}

// Why an offer can't be moved this far, or none if it can. Its agreement stays where it is.
pub fn Shift.refusal(self, offered: Weekly, agreed: Weekly, this_week: Week) -> Text? {
  // A move is refused for these reasons, and for no other.
  spec has_crates = any week: Week { week >= this_week and offered.at(week) > 0 }
  spec lands_in_time = every week: Week {
    week < this_week or offered.at(week) == 0 or this_week <= week + @offset() <= this_week + 104
  }

  spec covers_agreement = every week: Week {
    week < this_week
      or agreed.at(week) == 0
      or (week - @offset() >= this_week and agreed.at(week) <= offered.at_any(week - @offset()))
  }

  claim (result is none) == (has_crates and lands_in_time and covers_agreement)

  moved = @applied_to(offered, this_week)
  (first, last) = moved.first_and_last()
    else return "This offer has no crates in the remaining weeks, so there's nothing to move."
  if first < this_week {
    return "That would put crates in {weeks.label(first)}, which is over."
  }

  if last > this_week + cells.weeks_ahead {
    return "That would put crates more than two years ahead."
  }

  week = try agreed.first_above(moved, this_week)
  "This offer is signed for {agreed.at(week)} in {weeks.label(week)}, and that would leave {moved.at(week)} on offer there. A manager can amend or end the agreement."
}
