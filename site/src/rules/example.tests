import ./entries { PartPayment }
import ./plan { Plan }

test "the example tells the same story on any day of a leap year" {
  today = Date { year: 2028, month: 1, day: 1 }.plus_days(each(0..366)) else panic("not a date")
  chosen = Plan(example_books(today).problem())
  expect chosen.schedule.jobs().map(job => job.id).sorted() == [0, 3, 4, 5]
  expect chosen.days.all(day => day.shortfall == 0)
}

test "none of the example's entries counts as hers" {
  today = Date { year: 2027, month: 3, day: 1 }
  expect without_example(example_books(today), today) == Books { first_day: today }
}

test "clearing resets the lateness" {
  today = Date { year: 2027, month: 3, day: 1 }
  expect without_example(Books { ..example_books(today), lateness: 14 }, today).lateness == 0
}

test "clearing keeps the first day for an overdue part payment of hers, but not of the example's" {
  (id, due, first_day) = each((10, 13, 0), (10, 0, 0), (10, 14, 14), (1, 13, 14))
  var used = example_books(Date { year: 2027, month: 3, day: 1 })
  parts: List<PartPayment> = [PartPayment { amount: 50, due: used.date_of(due) }]
  used.offers[1] = Offer { ..used.offers[1], id, parts }
  expect without_example(used, used.date_of(14)).first_day == used.date_of(first_day)
}
