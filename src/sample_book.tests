test "every sample season has weeks left, whenever it's loaded" {
  today = time.Date { year: 2027, month: each(1..=12), day: 15 }
  for produce in Produce.all {
    weeks_left = season_start(produce, today) + produce.weeks - weeks.containing(today)
    expect 4 <= weeks_left < 56
  }
}
