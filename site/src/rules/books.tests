import ./entries { PartPayment }

fn date(text: Str) -> Date { Date.parse(text) else panic("not a date") }

// January 8, 2027 is a Friday.
fn with_one_offer() -> Books {
  cover = Offer {
    id: 1,
    name: "Cover",
    hours: 7.25,
    start: date("2027-01-11"),
    deadline: date("2027-01-15"),
    fee: 400.5,
    delay: 30,
  }

  Books { first_day: date("2027-01-08"), offers: [cover] }
}

test "an offer is paid its delay after its deadline" {
  job = with_one_offer().problem().jobs[0]
  expect (job.time, job.start, job.deadline, job.fee, job.payday) == (725, 3, 7, 40_050, 37)
}

test "free time follows the week, apart from the days that are set by themselves" {
  var books = with_one_offer()
  books.set_free_hours(date("2027-01-10"), 1.5)
  books.set_free_hours(date("2027-01-11"), 2)
  books.set_free_hours(date("2027-01-11"), 6)
  books.week[0] = 8
  expect books.problem().free[..5] == [600, 0, 150, 800, 600]
}

test "a monthly bill keeps its day of the month, and leaves out the months that have passed" {
  var books = with_one_offer()
  books.bills.push(Bill { id: 2, name: "Rent", amount: 9, due: date("2026-12-31"), months: 4 })
  books.bills.push(Bill { id: 3, name: "Owed", amount: 2, due: books.first_day, is_income: true })
  expect books.problem().payments.map(it => (it.day, it.cents))
    == [(23, -900), (51, -900), (82, -900), (0, 200)]
}

test "taking off a bill's next month, again and again, gives just its dates" {
  due = days_after(date("2027-12-25"), each(0..70))
  (bill, today) = (Bill { id: 2, name: "Owed", amount: 9, due, months: 24 }, date("2028-01-31"))
  var left: Bill? = bill, taken = List<Date>()
  while left is some(rest) and rest.split_next(today) is some((next, later)) {
    expect json.try_decode<Bill>(json.encode(rest)) == rest
    taken.push(next)
    left = later
  }

  expect taken == bill.dates_from(today)
}

test "full books take an edit, but not another offer" {
  var books = with_one_offer()
  cover = books.offers[0]
  for id in 2..=20 {
    expect books.save_offer(Offer { ..cover, id }, none) == :saved
  }

  expect books.save_offer(Offer { ..cover, id: 21 }, none) == :too_many
  expect books.save_offer(Offer { ..cover, name: "Jacket" }, cover) == :saved
  expect books.offers.size == 20 and books.offers[0].name == "Jacket"
}

test "the books read back as they were saved" {
  var books = with_one_offer()
  books.set_free_hours(date("2027-01-10"), 1.5)
  books.lateness = 90
  books.offers[0].already_paid = 0.5
  books.offers[0].parts = [PartPayment { amount: 400, due: date("2027-01-11"), is_fixed: true }]
  expect json.try_decode<Books>(json.encode(books)) == books
}

fn saved_with(more_fields: Str) -> Books? {
  offer = `"id":1,"name":"Cover","hours":7.25,"start":"2027-01-11","deadline":"2027-01-15",`
    + `"fee":400.5,"delay":30`
  json.try_decode<Books>(`{"first_day":"2027-01-08","offers":[{` + offer + more_fields + "}]}")
}

test "books that were saved before there were part payments still open" {
  expect saved_with("") == with_one_offer()
}

test "an offer whose payments come to more than its fee can't be read" {
  part = `"parts":[{"amount":400,"due":"2027-01-11"}]`
  expect saved_with(`,"already_paid":0.5,` + part) is not none
  expect saved_with(`,"already_paid":0.51,` + part) is none
}

test "books that were saved before there was a lateness open with 0" {
  expect saved_with("")?.lateness == 0
}

test "a part payment that was saved before a day could be fixed has an agreed date" {
  books = saved_with(`,"parts":[{"amount":400,"due":"2027-01-11"}]`) else panic("unreadable")
  expect Books { ..books, lateness: 14 }.problem().jobs[0].payments()[0].day == 3 + 14
}
