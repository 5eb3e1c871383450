import locale
import messages { Intl }
import random
import test_tabs { css, wait }
import time { Date }
import ../catching_up/steps {
  begin_catching_up, bills_paid, cash_field, catch_up_later, disown, paid_to_her, pinned_jobs,
  still_to_come,
}
import ../rules/books { Books }
import ../rules/entries { Bill, Number, Offer, PartPayment }
import ../rules/sample_books { random_books }
import ../sample_entries {
  books_with, first_week_offer, march, march_1, owed_for_a_zine, part_on, pinned_book, pinned_logo,
  promised_a_logo, zine,
}
import ../visits {
  answers, bill_rows, cash_steps, come_back, come_back_to_pins, open_example, open_page, open_with,
  saved_books, wait_for_advice,
}

with test_tabs, Intl = messages.English {}

test "coming back later, she's asked to catch up, and promised work is carried over" {
  tab = come_back_to_pins(["Magazine cover", "Picture book", "Café mural"], march(29))
  expect tab.is_visible("This plan starts on Mar 1, 28 days ago.")
  tab.click("Catch up")
  expect pinned_jobs(tab) == [
    "Magazine cover is done and paid.",
    "Picture book has 20 h left.",
    "Café mural is done, and becomes an unpaid invoice.",
  ]
  expect cash_field(tab) == "1900.00"
  tab.type("Cash as today begins", "1700")
  tab.click("Plan from today")
  expect not tab.is_visible("Catch up")
  expect tab.texts(css(".offer h3"))
    == ["Drinks campaign", "Wedding portrait", "Picture book", "Board game box"]
  expect tab.texts(css(".shortfalls li")) == ["Apr 20 – May 1 $50 short"]
  wait_for_advice()
  expect tab.texts(css(".reason"))[0] == "Its deadline has passed."
}

test "a page that's left open notices the next day" {
  set_time_limit(120s)
  tab = open_example()
  tab.click("Hide this")
  wait(24h)
  expect tab.is_visible("This plan starts on Mar 1, 1 day ago.")
}

test "a form that's open in another tab can't bring a finished job back beside its invoice" {
  (editing, other) = (come_back_to_pins(["Magazine cover"], march(8)), open_page())
  editing.click("Edit Magazine cover")
  other.click("Catch up")
  other.click("Plan from today")
  wait_for_advice()
  editing.click("Save")
  wait_for_advice()
  expect not other.texts(css(".offer h3")).has("Magazine cover")
  expect editing.is_visible("This job is done, and is now an unpaid invoice under Bills.")
}

test "a form that's open in another tab can't bring back the hours that she has worked" {
  (editing, other) = (come_back_to_pins(["Picture book"], march(29)), open_page())
  editing.click("Edit Picture book")
  other.click("Catch up")
  other.click("Plan from today")
  wait_for_advice()
  editing.type("Job", "Storybook")
  editing.click("Save")
  wait_for_advice()
  expect other.texts(css(".facts p")).has("20 h at $175/h, Mar 8 – Apr 11")
}

test "the cash that it suggests follows another tab, until she types her own" {
  (asked, other) = (come_back_to_pins(["Magazine cover"], march(29)), open_page())
  asked.click("Catch up")
  expect cash_field(asked) == "1900.00"
  other.click("Pin Magazine cover")
  wait_for_advice()
  expect cash_field(asked) == "800.00"

  asked.type("Cash as today begins", "750")
  other.click("Pin Magazine cover")
  wait_for_advice()
  expect cash_field(asked) == "750"
}

test "an overdue invoice is named, and if it's not paid yet, counts only from its new day" {
  set_time_limit(120s)
  tab = begin_catching_up(owed_for_a_zine, march(15))
  expect paid_to_her(tab) == ["Zine, $650 on Mar 8"]
  expect cash_field(tab) == "1250.00"
  tab.click("Not paid yet: Zine, Mar 8")
  expect cash_field(tab) == "600.00" and tab.value("Now expected: Zine, Mar 8") == "2027-03-29"
  tab.click("Plan from today")

  tab.focus(css(".plot"))
  for _ in 0..13 { tab.press("right") }
  expect tab.texts(css(".readout")) == ["Mar 28 ends with $600"]
  tab.press("right")
  expect tab.texts(css(".readout")) == ["Mar 29 ends with $1,250"]
  expect bill_rows(tab) == ["Zine | Mar 29 | Once | +$650"]
}

test "a late payment is expected from today to three years off" {
  set_time_limit(120s)
  (typed, refusal) = each(
    ("2027-03-14", "Zine: Enter the day that you now expect it, which is today or later."),
    ("", "Zine: Enter the day that you now expect it, which is today or later."),
    ("2027-03-15", ""),
    ("2030-03-14", ""),
    ("2030-03-15", "Zine: That date is more than three years off. Check its year."),
  )
  tab = begin_catching_up(owed_for_a_zine, march(15))
  tab.click("Not paid yet: Zine, Mar 8")
  tab.type("Now expected: Zine, Mar 8", typed)
  expect cash_field(tab) == "600.00"
  tab.click("Plan from today")
  if refusal.is_empty() {
    expect saved_books(tab).bills.map(bill => "{bill.due}") == [typed]
  } else {
    expect tab.texts(css("dialog [role=alert]")) == [refusal]
    expect saved_books(tab) == owed_for_a_zine
  }
}

test "each month of an invoice can be late by itself, and its later months stay" {
  monthly = Bill { ..zine, months: 5 }
  tab = begin_catching_up(
    Books { first_day: march_1, bills: [monthly] },
    Date { ..march(10), month: 5 },
  )
  expect paid_to_her(tab) == ["Zine, $650 on Mar 8", "Zine, $650 on Apr 8", "Zine, $650 on May 8"]
  for month in ["Mar", "Apr", "May", "Apr"] { tab.click("Not paid yet: Zine, {month} 8") }
  tab.type("Now expected: Zine, May 8", "2027-06-08")
  expect cash_field(tab) == "650.00"
  tab.click("Plan from today")

  bills = saved_books(tab).bills
  expect bills[0] == monthly and Set.of(bills.map(bill => bill.id)).size == 3
  expect bills[1..].map(it => "{it.amount} {it.due} {it.months} {it.is_income}")
    == ["650.00 2027-05-24 1 true", "650.00 2027-06-08 1 true"]
}

test "a finished job's fee can be not paid yet" {
  tab = begin_catching_up(promised_a_logo, march(15))
  expect paid_to_her(tab) == ["Logo, $500 on Mar 5"]
  expect cash_field(tab) == "1500.00"
  tab.click("Not paid yet: Logo, Mar 5")
  expect cash_field(tab) == "1000.00"
  expect tab.is_visible("Logo is done, and becomes an unpaid invoice.")
  tab.click("Plan from today")
  expect saved_books(tab) == Books {
    first_day: march(15),
    cash: 1000,
    bills: [Bill { id: 103, name: "Logo", amount: 500, due: march(29), is_income: true }],
  }
}

test "a job that she pins just before catching up keeps the hours that she says are left" {
  poster = Offer { ..first_week_offer(1, "Poster", 900, 0), deadline: march(26) }
  tab = come_back(open_with(books_with(poster)), march(15))
  tab.click("Pin Poster")
  tab.click("Catch up")
  expect tab.value("Hours left: Poster") == "0.00"
  tab.type("Hours left: Poster", "24")
  expect cash_field(tab) == "1000.00" and tab.is_visible("Poster has 24 h left.")
  tab.click("Plan from today")

  expect saved_books(tab) == Books {
    first_day: march(15),
    cash: 1000,
    offers: [Offer { ..poster, hours: 24, is_pinned: true }],
  }

  expect answers(tab) == ["Promised"]
  expect tab.texts(css(".summary dd"))[..3] == ["$900", "all in by Mar 26", "24 h"]
  tab.click("Hours")
  expect tab.texts(css(".day .work")) == ["6 h Poster"; 4]
}

test "the hours left are from 0 to 10,000" {
  set_time_limit(120s)
  (typed, is_refused) =
    each(("-1", true), ("", true), ("10000.01", true), ("10,000", false), ("0.01", false))
  tab = begin_catching_up(promised_a_logo, march(15))
  tab.type("Hours left: Logo", typed)
  tab.click("Plan from today")
  expect tab.is_visible("Logo: Enter the hours left, from 0 to 10,000.") == is_refused
  expect (saved_books(tab) == promised_a_logo) == is_refused
}

test "a job with hours left isn't paid or invoiced, though its deadline has passed" {
  tab = begin_catching_up(promised_a_logo, march(15))
  if each(false, true) {
    // This date would be refused, if the fee were still listed.
    tab.click("Not paid yet: Logo, Mar 5")
    tab.type("Now expected: Logo, Mar 5", "2027-03-14")
  }

  tab.type("Hours left: Logo", "6")
  expect cash_field(tab) == "1000.00" and paid_to_her(tab).is_empty()
  tab.click("Plan from today")
  wait_for_advice()
  expect saved_books(tab).bills.is_empty() and answers(tab) == ["Promised, but won't fit"]
  expect tab.texts(css(".term strong")) == ["A deadline of Mar 15"]
}

test "a job that she finished before its planned days is done, and becomes an invoice" {
  logo = Offer { ..pinned_logo, start: march(22), deadline: march(26) }
  tab = begin_catching_up(books_with(logo), march(15))
  expect tab.value("Hours left: Logo") == "12.00"
  tab.type("Hours left: Logo", "0")
  tab.click("Plan from today")
  expect saved_books(tab) == Books {
    first_day: march(15),
    cash: 1000,
    bills: [Bill { id: 103, name: "Logo", amount: 500, due: march(26), is_income: true }],
  }
}

test "her own cash stands, Cancel changes nothing, and one Undo takes it all back" {
  before = Books { ..promised_a_logo, bills: owed_for_a_zine.bills }
  tab = come_back(open_with(before), march(15))
  for button in ["Cancel", "Plan from today"] {
    expect saved_books(tab) == before
    tab.click("Catch up")
    expect cash_field(tab) == "1750.00"
    tab.type("Hours left: Logo", "6")
    expect cash_field(tab) == "1250.00"
    tab.type("Cash as today begins", "700")
    tab.click("Not paid yet: Zine, Mar 8")
    expect cash_field(tab) == "700"
    tab.click(button)
  }

  expect saved_books(tab).cash == 700
  tab.click("Undo")
  expect saved_books(tab) == before and tab.is_disabled("Undo")
}

test "the hours left follow another tab until she types them, and only count for a pinned job" {
  asked = begin_catching_up(promised_a_logo, march(2))
  other = open_page()
  expect asked.value("Hours left: Logo") == "6.00"
  other.click("Edit Logo")
  other.type("Hours of work", "15")
  other.click("Save")
  wait_for_advice()
  expect asked.value("Hours left: Logo") == "9.00"

  asked.type("Hours left: Logo", each("0", "-1"))
  other.click("Pin Logo")
  wait_for_advice()
  asked.click("Plan from today")
  expect saved_books(asked).first_day == march(2)
  expect saved_books(asked).offers.map(it => it.hours.units) == [15_00]
}

// Books that she left up to ten weeks before March 1, with many invoices and pins.
fn books_left_earlier(seed: Int) -> Books {
  first_day = march_1.plus_days(-1 - seed * 13 % 70) else panic("not a date")
  var left = random_books(u64(seed), first_day: first_day)
  for edit bill in left.bills { bill.is_income = bill.id % 2 == 0 }
  for edit offer in left.offers { offer.is_pinned = offer.id % 3 != 2 }
  left
}

// All that's still to come to her, in invoices and offers.
fn total_owed(books: Books) -> Int {
  books.problem().payments.sum(it => max(0, it.cents)) + books.offers.sum(it => it.fee.units)
}

// Her cash as March 1 begins, if she has paid her bills and nobody has paid her.
fn cash_with_nothing_in(books: Books) -> Int {
  days = books.day_of(march_1)
  books.cash.units
    + books.problem().payments.filter(it => it.day < days).sum(it => min(0, it.cents))
}

test "she can disown any money that's supposed to have come, and is then still owed it" {
  set_time_limit(120s)
  before = books_left_earlier(each(0..16))
  tab = open_with(before)
  tab.click("Catch up")
  for row in 0..paid_to_her(tab).size { disown(tab, row) }

  tab.click("Plan from today")
  after = saved_books(tab)
  expect after.first_day == march_1
  expect after.cash.units == cash_with_nothing_in(before)
    and total_owed(after) == total_owed(before)
}

// Each month of each bill that's still to pay, from the plan's first day on.
fn bills_in(books: Books) -> List<(Text, Date, Int)> {
  books.bills
    .filter(it => not it.is_income)
    .flat_map(
      bill => bill.dates_from(books.first_day).map(due => (bill.name, due, bill.amount.units))
    )
}

test "whichever bills she has paid, those leave her cash and the rest are still to pay" {
  set_time_limit(120s)
  seed = each(0..16)
  var rng = random.new(u64(seed))
  var before = books_left_earlier(seed)
  before.offers.clear()
  for edit bill in before.bills { bill.is_income = false }
  tab = open_with(before)
  tab.click("Catch up")

  var real_cash = before.cash.units, to_pay = List<(Text, Date, Int)>()
  for (name, due, cents) in bills_in(before) {
    if due >= march_1 {
      to_pay.push((name, due, cents))
    } else if rng.below(2) == 0 {
      real_cash -= cents
    } else {
      (row, new_day) = ("{name}, {locale.date(due, :month_and_day)}", march(1 + rng.below(31)))
      tab.click("Not paid yet: {row}")
      tab.type("Day that you'll pay: {row}", "{new_day}")
      to_pay.push((name, new_day, cents))
    }
  }

  tab.click("Plan from today")
  after = saved_books(tab)
  expect after.first_day == march_1 and after.cash.units == real_cash
  expect bills_in(after).sorted() == to_pay.sorted()
  expect Set.of(after.bills.map(it => it.id)).size == after.bills.size
}

test "a job is done just if she says so, and each sum that she's owed ends up in one place" {
  set_time_limit(120s)
  seed = each(0..16)
  var rng = random.new(u64(seed))
  before = books_left_earlier(seed)
  tab = open_with(before)
  tab.click("Catch up")
  var unfinished = List<Offer>()
  for offer in before.offers {
    hours = if offer.is_pinned { Number.units(rng.below(3) * 725) } else { offer.hours }
    if offer.is_pinned { tab.type("Hours left: {offer.name}", "{hours}") }
    if hours > 0 { unfinished.push(Offer { ..offer, hours }) }
  }

  for row in 0..paid_to_her(tab).size {
    if rng.below(2) == 0 { disown(tab, row) }
  }

  tab.click("Plan from today")
  after = saved_books(tab)
  expect after.first_day == march_1 and after.offers == unfinished
  expect after.cash.units + total_owed(after) == cash_with_nothing_in(before) + total_owed(before)
  ids = after.offers.map(it => it.id) + after.bills.map(it => it.id)
  expect Set.of(ids).size == ids.size
}

test "a paid part payment joins what's already paid, and an unpaid one stays with its job" {
  set_time_limit(120s)
  tab = begin_catching_up(books_with(pinned_book), march(15))
  expect paid_to_her(tab)
    == ["Book (part payment 1), $900 on Mar 1", "Book (part payment 2), $600 on Mar 10"]
  expect cash_field(tab) == "2500.00"
  tab.click("Not paid yet: Book (part payment 2), Mar 10")
  expect cash_field(tab) == "1900.00" and tab.is_visible("Book has 30 h left.")
  tab.click("Plan from today")

  parts = [part_on(22, 500), PartPayment { ..part_on(29, 600), is_fixed: true }]
  expect saved_books(tab) == Books {
    first_day: march(15),
    cash: 1900,
    offers: [Offer { ..pinned_book, hours: 30, already_paid: 900, parts }],
  }

  expect cash_steps(tab) == ["Mar 22: $2,400", "Mar 29: $3,000", "Apr 25: $4,000"]
}

test "each unpaid payment of a finished job becomes an invoice of its own" {
  set_time_limit(120s)
  tab = begin_catching_up(books_with(pinned_book), march(15))
  tab.click("Not paid yet: Book (part payment 2), Mar 10")
  tab.type("Hours left: Book", "0")
  expect cash_field(tab) == "1900.00"
  expect tab.is_visible("Book is done, and becomes 3 unpaid invoices.")
  tab.click("Plan from today")

  expect answers(tab).is_empty() and saved_books(tab).cash == 1900
  expect bill_rows(tab) == [
    "Book | Mar 22 | Once | +$500",
    "Book | Mar 29 | Once | +$600",
    "Book | Apr 25 | Once | +$1,000",
  ]
  expect cash_steps(tab) == ["Mar 22: $2,400", "Mar 29: $3,000", "Apr 25: $4,000"]
}

test "an offer that isn't pinned has brought nothing, and its overdue part payments move to today" {
  set_time_limit(120s)
  tab = begin_catching_up(books_with(Offer { ..pinned_book, is_pinned: false }), march(15))
  expect paid_to_her(tab).is_empty() and cash_field(tab) == "1000.00"
  tab.click("Plan from today")
  wait_for_advice()
  expect saved_books(tab).offers[0].parts == [part_on(15, 900), part_on(15, 600), part_on(22, 500)]
  expect answers(tab) == ["Decline"] and tab.texts(css(".summary .figure"))[2] == "$1,000"

  tab.click("Apply to Book: A deadline of Apr 2")
  expect cash_steps(tab) == ["Mar 15: $2,500", "Mar 22: $3,000", "May 2: $4,000"]
}

test "payments that share a day and an amount are marked one at a time" {
  set_time_limit(120s)
  logo = Offer {
    ..pinned_logo,
    fee: 1000,
    already_paid: 100,
    parts: [part_on(5, 300), part_on(5, 300)],
  }

  tab = begin_catching_up(Books { first_day: march_1, offers: [logo] }, march(15))
  titles = ["Logo (part payment 1)", "Logo (part payment 2)", "Logo"]
  expect paid_to_her(tab) == titles.map(it => "{it}, $300 on Mar 5")
  expect cash_field(tab) == "900.00"
  tab.click("Not paid yet: {titles[each(0..3)]}, Mar 5")
  expect cash_field(tab) == "600.00"
  tab.click("Plan from today")
  expect saved_books(tab) == Books {
    first_day: march(15),
    cash: 600,
    bills: [Bill { id: 103, name: "Logo", amount: 300, due: march(29), is_income: true }],
  }
}

test "a promise that didn't fit has its part payments listed too, but not one that's due today" {
  tab = begin_catching_up(
    books_with(Offer { ..pinned_book, hours: 900, parts: [part_on(14, 900), part_on(15, 600)] }),
    march(15),
  )
  expect paid_to_her(tab) == ["Book (part payment 1), $900 on Mar 14"]
  tab.click("Plan from today")
  expect saved_books(tab).cash == 1900
  expect tab.is_visible("You may have to give back the $900 that's already paid.")
}

test "a finished job that was paid in full beforehand leaves nothing to list or to invoice" {
  tab = begin_catching_up(
    books_with(Offer { ..pinned_book, hours: 6, already_paid: 3000, parts: [] }),
    march(15),
  )
  expect tab.is_visible("Book is done and paid.") and paid_to_her(tab).is_empty()
  tab.click("Plan from today")
  expect saved_books(tab) == Books { first_day: march(15), cash: 1000 }
}

test "a job for nothing counts as a payment, but a fee that's all been paid doesn't" {
  set_time_limit(120s)
  favor = Offer { ..first_week_offer(11, "Favor", 0, 30), hours: 6, is_pinned: true }
  logo = Offer { ..favor, id: 12, name: "Logo", fee: 600, already_paid: 600, delay: 60 }
  before = Books { first_day: march_1, offers: [favor, logo] }
  first_visit = open_with(before)
  expect first_visit.texts(css(".summary dd"))[..2] == ["$600", "all in by Apr 4"]
  expect first_visit.texts(css(".facts p")).filter(it => it.starts_with("Pays"))
    == ["Pays Apr 4, 30 days after the deadline"]

  tab = catch_up_later(first_visit, march(8))
  expect pinned_jobs(tab)
    == ["Favor is done, and becomes an unpaid invoice.", "Logo is done and paid."]
  expect paid_to_her(tab) + still_to_come(tab) + bills_paid(tab) == ["Favor, $0 on Apr 4"]
}
