import ./example { example_books }

test "if she promises the plan and follows it, catching up changes no later day's cash or work" {
  var before = example_books(Date { year: 2027, month: 1, day: 8 })
  for id in [0, 3, 4, 5] { before.set_pinned(id, true) }
  elapsed = each(0..88)
  caught_up = catch_up(before, before.date_of(elapsed))
  after = Books { ..caught_up.books, cash: Number.units(caught_up.expected_cash) }

  (old_plan, new_plan) = (Plan(before.problem()), Plan(after.problem()))
  expect new_plan.days[..88 - elapsed] == old_plan.days[elapsed..88]
  expect new_plan.schedule.spare[..88 - elapsed] == old_plan.schedule.spare[elapsed..88]
  expect Set.of(after.bills.map(bill => bill.id)).size == after.bills.size
}
