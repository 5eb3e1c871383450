import ./plan { Plan }

test "the example tells the same story on any day of a leap year" {
  today = Date { year: 2028, month: 1, day: 1 }.plus_days(each(0..366)) else panic("not a date")
  chosen = Plan(example_books(today).problem())
  expect chosen.schedule.jobs().map(job => job.id).sorted() == [0, 3, 4, 5]
  expect chosen.days.all(day => day.shortfall == 0)
}

test "none of the example's entries counts as hers" {
  today = Date { year: 2027, month: 3, day: 1 }
  expect without_example(example_books(today), today) == Books { first_day: today }
}
