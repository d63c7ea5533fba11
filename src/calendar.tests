fn week_number_at(moment: Str) -> Int {
  weeks.number(this_week(time.parse(moment) else panic("that's a time")))
}

test "a week ends at midnight in France, in winter and in summer" {
  expect week_number_at("2027-03-07T22:59:59Z") == 9
    and week_number_at("2027-03-07T23:00:00Z") == 10
  expect week_number_at("2027-07-04T21:59:59Z") == 26
  expect week_number_at("2027-07-04T22:00:00Z") == 27
}
