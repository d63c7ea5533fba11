fn column(need: Int, signed: Int, tried: Int, is_over: Bool = false) -> Column {
  now = Balance { week: 2_983, need, signed, is_over }
  Column { week: 2_983, now, trial: Balance { ..now, signed: signed + tried }, month: none }
}

fn drawn(shown: Column) -> Text {
  shown.segments().map(segment => "{segment.part.name} {segment.crates}").join(", ")
}

test "a column splits the need and the supply into its parts" {
  expect drawn(column(100, 30, 20)) == "signed 30, filled 20, short 50"
  expect drawn(column(100, 30, 90)) == "signed 30, filled 70, extra 20"
  expect drawn(column(100, 130, 5)) == "signed 100, surplus 30, extra 5"
  expect drawn(column(100, 30, 0, is_over: true)) == "signed 30, missed 70"
}

test "a few round ticks reach the tallest column" (need: u16, signed: u16) {
  marks = ticks([column(need, signed, 0)])
  expect 2 <= marks.size <= 6 and marks.last() is some(top) and top >= max(need, signed)
}

expect ticks([column(120, 0, 0)]) == [0, 50, 100, 150]
expect month_begun(2_983) == "Mar" and month_begun(2_984) is none

fn year_marks(first: Week, count: Int) -> List<(Int, Int)> {
  shown = List.filled_by(count, i => Week(first + i))
  shown.filter_map(week => (weeks.number(week), try year_mark(week, shown)))
}

test "a calendar has its first year if there's room, and each that begins" {
  expect year_marks(2_983, 1) == [(9, 2027)]
  expect year_marks(2_983, 105) == [(9, 2027), (1, 2028), (1, 2029)]
  expect year_marks(2_974, 60) == [(1, 2027), (1, 2028)]  // This starts in 2026's week 53.
}
