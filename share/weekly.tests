test "a week with no crates is left out" {
  weekly = Weekly.starting(10, [0, 5, 0, 7, 0])
  expect weekly.weeks() == [11, 13] and weekly.total() == 12 and weekly.at(12) == 0
  expect weekly == Weekly.starting(11, [5, 0, 7])
}

test "replacing the later weeks keeps the earlier ones" {
  (saved, typed) = (Weekly.starting(10, [1, 2, 3, 4]), Weekly.starting(11, [9, 9]))
  expect saved.replaced_from(12, typed) == Weekly.starting(10, [1, 2, 9])
  expect saved.since(12) == Weekly.starting(12, [3, 4])
}

test "a week that only one side has is a difference" {
  (short, long) = (Weekly.starting(10, [1]), Weekly.starting(10, [1, 2]))
  expect short.matches(long, week => week < 11)
  expect not short.matches(long, _ => true) and not long.matches(short, _ => true)
}

test "a span has no gaps" {
  expect span([Weekly.starting(13, [1]), Weekly.starting(10, [1, 1])]) == [10, 11, 12, 13]
  expect span([Weekly {}]).is_empty()
}

test "the first week above a limit is found, from a given week on" {
  (wanted, limit) = (Weekly.starting(10, [9, 5, 6, 1]), Weekly.starting(10, [5, 5, 5]))
  expect [10, 11, 13, 14].map(start => wanted.first_above(limit, start) else 0) == [10, 12, 13, 0]
}

test "what's left is never below zero, and leaves out a week that has none" {
  expect Weekly.starting(10, [9, 5, 6, 1]).less(Weekly.starting(9, [1, 4, 5, 7]))
    == Weekly.starting(10, [5, 0, 0, 1])
}
