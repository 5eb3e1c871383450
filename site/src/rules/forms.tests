import ./books { Books }
import ./catch_up { catch_up }
import ./plan { Plan }
import ./sample_books { random_books }

test "the invoice for a job that was finished long before its deadline can be edited" {
  var before = Books { first_day: Date { year: 2027, month: 3, day: 1 } }
  before.offers.push(Offer {
    id: 1,
    name: "Atlas",
    hours: 6,
    start: before.first_day,
    deadline: before.date_of(700),
    fee: 500,
    delay: 60,
    is_pinned: true,
  })

  after = catch_up(before, Plan(before.problem()), before.date_of(1)).books
  renamed = BillForm { ..BillForm.of(after.bills[0]), name: "World atlas" }
  expect renamed.to_bill(after.first_day) == Bill { ..after.bills[0], name: "World atlas" }
}

test "each bill and each open offer that catching up leaves can be saved as it is" (seed: u64) {
  set_time_limit(120s)
  var before = random_books(seed)
  furthest = before.date_of(max_days_ahead)
  for edit offer in before.offers {
    if offer.id % 2 == 0 {
      offer = Offer { ..offer, deadline: furthest, delay: max_delay }
    }
  }

  after = catch_up(before, Plan(before.problem()), before.date_of(Int(seed % 20))).books
  for bill in after.bills { expect BillForm.of(bill).to_bill(after.first_day) == bill }
  for offer in after.offers.filter(it => it.deadline >= after.first_day) {
    expect OfferForm.of(offer).to_offer(after.first_day) == offer
  }
}

test "a bill can be up to two years off, and an invoice up to three" {
  (is_income, last_day) = each((false, 730), (true, 1095))
  books = Books { first_day: Date { year: 2027, month: 3, day: 1 } }
  form = BillForm { id: 1, name: "Far", amount: 5, due: books.date_of(last_day), is_income }
  expect form.to_bill(books.first_day) succeeds
  expect form.to_bill(books.date_of(-1)) fails Mistake { .. }
}
