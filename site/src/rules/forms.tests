import ./books { Books }
import ./sample_books { books_after, random_books }

test "the invoice for a job that was finished long before its deadline can be edited" {
  var before = Books { first_day: Date { year: 2027, month: 3, day: 1 } }
  before.offers.push(Offer {
    id: 1,
    name: "Atlas",
    hours: 6,
    start: before.first_day,
    deadline: before.date_of(700),
    fee: 500,
    delay: 60,
    is_pinned: true,
  })

  after = books_after(1, before)
  renamed = BillForm { ..BillForm.of(after.bills[0]), name: "World atlas" }
  expect renamed.to_bill(after.first_day, 0) == Bill { ..after.bills[0], name: "World atlas" }
}

test "each bill and each open offer that catching up leaves can be saved as it is" (seed: u64) {
  set_time_limit(120s)
  var before = random_books(seed)
  before.lateness = [0, 90][Int(seed / 20 % 2)]
  furthest = before.date_of(max_days_ahead)
  for edit offer in before.offers {
    if offer.id % 2 == 0 {
      offer = Offer { ..offer, deadline: furthest, delay: max_delay }
    }
  }

  after = books_after(Int(seed % 20), before)
  for bill in after.bills {
    expect BillForm.of(bill).to_bill(after.first_day, after.lateness) == bill
  }

  for offer in after.offers.filter(it => it.deadline >= after.first_day) {
    expect OfferForm.of(offer).to_offer(after.first_day, after.lateness) == offer
  }
}

test "a bill can be up to two years off, and an invoice up to three" {
  (is_income, last_day) = each((false, 730), (true, 1095))
  books = Books { first_day: Date { year: 2027, month: 3, day: 1 } }
  form = BillForm { id: 1, name: "Far", amount: 5, due: books.date_of(last_day), is_income }
  expect form.to_bill(books.first_day, 0) succeeds
  expect form.to_bill(books.date_of(-1), 0) fails Mistake { .. }
}

test "a part payment's date may have passed if it's still expected, or if it was saved so" {
  books = Books { first_day: Date { year: 2027, month: 3, day: 15 } }
  (day, saved_day, lateness, is_taken) = each(
    (-14, 0, 14, true),
    (-15, 0, 14, false),
    (-1, 0, 0, false),
    (-5, -5, 0, true),
    (-4, -5, 0, false),
  )
  saved = PartPayment { amount: 5, due: books.date_of(saved_day) }
  part = PartForm { amount: TypedAmount.of(5), due: books.date_of(day), saved }
  today = books.first_day
  form = OfferForm {
    id: 1,
    name: "A",
    hours: 1,
    start: today,
    deadline: today,
    fee: 9,
    parts: [part],
  }

  if is_taken {
    expect form.to_offer(today, lateness).parts[0].due == books.date_of(day)
  } else {
    expect form.to_offer(today, lateness) fails Mistake { .. }
  }
}
