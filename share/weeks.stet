// Weeks, which run from Monday to Sunday and have ISO numbers, as on a French calendar.
import time

// A count of weeks since the one that had January 1, 1970. Unlike a week's number in its year, this
// keeps going up through a winter crop's season.
pub type Week = Int where 0 <= it <= 400_000

pub fn containing(day: time.Date) -> Week {
  // Day 0, January 1, 1970, was a Thursday.
  claim result * 7 - 3 <= day.day_number() <= result * 7 + 3

  (day.day_number() + 3).floor_div(7)
}

pub fn monday(week: Week) -> time.Date { time.Date.from_day_number(week * 7 - 3) }

pub fn number(week: Week) -> Int { monday(week).iso_week().1 }

// As in "W14".
pub fn label(week: Week) -> Text { "W{number(week)}" }

// As in "Apr".
pub fn month_label(day: time.Date) -> Text { time.month_names[day.month - 1].first_bytes(3) }

// As in "5 Apr".
pub fn day_label(day: time.Date) -> Text { "{day.day} {month_label(day)}" }

// As in "W14, 5 Apr".
pub fn dated_label(week: Week) -> Text { "{label(week)}, {day_label(monday(week))}" }

// As in "W14–W16", or "W14" if that's both the first and the last.
pub fn span_label(span: (Week, Week)) -> Text {
  (first, last) = span
  if first == last { label(first) } else { "{label(first)}–{label(last)}" }
}

// As in "W14–W16, W20". `listed` has to be in order.
pub fn runs_label(listed: [Week]) -> Text {
  var runs = List<(Week, Week)>()
  for week in listed {
    if edit runs.last() is some(run) and run.1 + 1 == week {
      run.1 = week
    } else {
      runs.push((week, week))
    }
  }

  runs.map(span_label).join(", ")
}
