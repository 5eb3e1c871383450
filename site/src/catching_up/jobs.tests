// The hours that are left of her jobs, and what becomes of a finished job, an unfinished one and an
// offer that isn't pinned.
import test_tabs { css }
import ../rules/books { Books }
import ../rules/entries { Bill, Offer }
import ../sample_entries {
  books_with, first_week_offer, march, march_1, part_on, pinned_book, pinned_logo, promised_a_logo,
}
import ../visits {
  answers, bill_rows, cash_steps, come_back, open_with, saved_books, wait_for_advice,
}
import ./steps {
  begin_catching_up, bills_paid, cash_field, catch_up_later, paid_to_her, pinned_jobs,
  still_to_come,
}

with test_tabs

test "a job that she pins just before catching up keeps the hours that she says are left" {
  poster = Offer { ..first_week_offer(1, "Poster", 900, 0), deadline: march(26) }
  tab = come_back(open_with(books_with(poster)), march(15))
  tab.click("Pin Poster")
  tab.click("Catch up")
  expect tab.value("Hours left: Poster") == "0.00"
  tab.type("Hours left: Poster", "24")
  expect cash_field(tab) == "1000.00" and tab.is_visible("Poster has 24 h left.")
  tab.click("Plan from today")

  expect saved_books(tab) == Books {
    first_day: march(15),
    cash: 1000,
    offers: [Offer { ..poster, hours: 24, is_pinned: true }],
  }

  expect answers(tab) == ["Promised"]
  expect tab.texts(css(".summary dd"))[..3] == ["$900", "all in by Mar 26", "24 h"]
  tab.click("Hours")
  expect tab.texts(css(".day .work")) == ["6 h Poster"; 4]
}

test "the hours left are from 0 to 10,000" {
  set_time_limit(120s)
  (typed, is_refused) =
    each(("-1", true), ("", true), ("10000.01", true), ("10,000", false), ("0.01", false))
  tab = begin_catching_up(promised_a_logo, march(15))
  tab.type("Hours left: Logo", typed)
  tab.click("Plan from today")
  expect tab.is_visible("Logo: Enter the hours left, from 0 to 10,000.") == is_refused
  expect (saved_books(tab) == promised_a_logo) == is_refused
}

test "a job with hours left isn't paid or invoiced, though its deadline has passed" {
  tab = begin_catching_up(promised_a_logo, march(15))
  if each(false, true) {
    // This date would be refused, if the fee were still listed.
    tab.click("Not paid yet: Logo, Mar 5")
    tab.type("Now expected: Logo, Mar 5", "2027-03-14")
  }

  tab.type("Hours left: Logo", "6")
  expect cash_field(tab) == "1000.00" and paid_to_her(tab).is_empty()
  tab.click("Plan from today")
  wait_for_advice()
  expect saved_books(tab).bills.is_empty() and answers(tab) == ["Promised, but won't fit"]
  expect tab.texts(css(".term strong")) == ["A deadline of Mar 15"]
}

test "a job that she finished before its planned days is done, and becomes an invoice" {
  logo = Offer { ..pinned_logo, start: march(22), deadline: march(26) }
  tab = begin_catching_up(books_with(logo), march(15))
  expect tab.value("Hours left: Logo") == "12.00"
  tab.type("Hours left: Logo", "0")
  tab.click("Plan from today")
  expect saved_books(tab) == Books {
    first_day: march(15),
    cash: 1000,
    bills: [Bill { id: 103, name: "Logo", amount: 500, due: march(26), is_income: true }],
  }
}

test "each unpaid payment of a finished job becomes an invoice of its own" {
  set_time_limit(120s)
  tab = begin_catching_up(books_with(pinned_book), march(15))
  tab.click("Not paid yet: Book (part payment 2), Mar 10")
  tab.type("Hours left: Book", "0")
  expect cash_field(tab) == "1900.00"
  expect tab.is_visible("Book is done, and becomes 3 unpaid invoices.")
  tab.click("Plan from today")

  expect answers(tab).is_empty() and saved_books(tab).cash == 1900
  expect bill_rows(tab) == [
    "Book | Mar 22 | Once | +$500",
    "Book | Mar 29 | Once | +$600",
    "Book | Apr 25 | Once | +$1,000",
  ]
  expect cash_steps(tab) == ["Mar 22: $2,400", "Mar 29: $3,000", "Apr 25: $4,000"]
}

test "a finished job that was paid in full beforehand leaves nothing to list or to invoice" {
  tab = begin_catching_up(
    books_with(Offer { ..pinned_book, hours: 6, already_paid: 3000, parts: [] }),
    march(15),
  )
  expect tab.is_visible("Book is done and paid.") and paid_to_her(tab).is_empty()
  tab.click("Plan from today")
  expect saved_books(tab) == Books { first_day: march(15), cash: 1000 }
}

test "a job for nothing counts as a payment, but a fee that's all been paid doesn't" {
  set_time_limit(120s)
  favor = Offer { ..first_week_offer(11, "Favor", 0, 30), hours: 6, is_pinned: true }
  logo = Offer { ..favor, id: 12, name: "Logo", fee: 600, already_paid: 600, delay: 60 }
  before = Books { first_day: march_1, offers: [favor, logo] }
  first_visit = open_with(before)
  expect first_visit.texts(css(".summary dd"))[..2] == ["$600", "all in by Apr 4"]
  expect first_visit.texts(css(".facts p")).filter(it => it.starts_with("Pays"))
    == ["Pays Apr 4, 30 days after the deadline"]

  tab = catch_up_later(first_visit, march(8))
  expect pinned_jobs(tab)
    == ["Favor is done, and becomes an unpaid invoice.", "Logo is done and paid."]
  expect paid_to_her(tab) + still_to_come(tab) + bills_paid(tab) == ["Favor, $0 on Apr 4"]
}

test "a promise that didn't fit has its part payments listed too, but not one that's due today" {
  tab = begin_catching_up(
    books_with(Offer { ..pinned_book, hours: 900, parts: [part_on(14, 900), part_on(15, 600)] }),
    march(15),
  )
  expect paid_to_her(tab) == ["Book (part payment 1), $900 on Mar 14"]
  tab.click("Plan from today")
  expect saved_books(tab).cash == 1900
  expect tab.is_visible("You may have to give back the $900 that's already paid.")
}

test "an offer that isn't pinned has brought nothing, and its overdue part payments move to today" {
  set_time_limit(120s)
  tab = begin_catching_up(books_with(Offer { ..pinned_book, is_pinned: false }), march(15))
  expect paid_to_her(tab).is_empty() and cash_field(tab) == "1000.00"
  tab.click("Plan from today")
  wait_for_advice()
  expect saved_books(tab).offers[0].parts == [part_on(15, 900), part_on(15, 600), part_on(22, 500)]
  expect answers(tab) == ["Decline"] and tab.texts(css(".summary .figure"))[2] == "$1,000"

  tab.click("Apply to Book: A deadline of Apr 2")
  expect cash_steps(tab) == ["Mar 15: $2,500", "Mar 22: $3,000", "May 2: $4,000"]
}
