fn week_of(day: Str) -> Week { containing(time.Date.parse(day) else panic("that's a date")) }

test "a week runs from Monday to Sunday" {
  expect week_of("2027-03-01") == week_of("2027-03-07")
  expect week_of("2027-03-08") == week_of("2027-03-07") + 1
  expect dated_label(week_of("2027-03-07")) == "W9, 1 Mar"
}

test "every week holds its own Monday" (week: Week) {
  expect monday(week).weekday() == 1 and containing(monday(week)) == week
}

test "runs of weeks carry on through a year that has 53" {
  first = week_of("2026-12-21")
  expect runs_label([first, first + 1, first + 2, first + 4]) == "W52–W1, W3"
  expect label(first + 1) == "W53" and runs_label([]) == ""
}
