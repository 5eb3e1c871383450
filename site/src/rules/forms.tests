import ./books { Books }
import ./catch_up { catch_up }
import ./plan { Plan }

test "the invoice for a job that was finished long before its deadline can be edited" {
  var before = Books { first_day: Date { year: 2027, month: 3, day: 1 } }
  before.offers.push(Offer {
    id: 1,
    name: "Atlas",
    hours: 6,
    start: before.first_day,
    deadline: before.date_of(700),
    fee: 500,
    delay: 60,
    is_pinned: true,
  })

  after = catch_up(before, Plan(before.problem()), before.date_of(1)).books
  renamed = BillForm { ..BillForm.of(after.bills[0]), name: "World atlas" }
  expect renamed.to_bill(after.first_day) == Bill { ..after.bills[0], name: "World atlas" }
}
