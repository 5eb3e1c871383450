// A payment to her that's supposed to have come, but that she marks as not paid yet.
import test_tabs { css }
import time { Date }
import ../rules/books { Books }
import ../rules/entries { Bill, Offer, PartPayment }
import ../sample_entries {
  books_with, march, march_1, owed_for_a_zine, part_on, pinned_book, pinned_logo, promised_a_logo,
  zine,
}
import ../visits { bill_rows, cash_steps, saved_books }
import ./steps { begin_catching_up, cash_field, paid_to_her }

with test_tabs

test "an overdue invoice is named, and if it's not paid yet, counts only from its new day" {
  set_time_limit(120s)
  tab = begin_catching_up(owed_for_a_zine, march(15))
  expect paid_to_her(tab) == ["Zine, $650 on Mar 8"]
  expect cash_field(tab) == "1250.00"
  tab.click("Not paid yet: Zine, Mar 8")
  expect cash_field(tab) == "600.00" and tab.value("Now expected: Zine, Mar 8") == "2027-03-29"
  tab.click("Plan from today")

  tab.focus(css(".plot"))
  for _ in 0..13 { tab.press("right") }
  expect tab.texts(css(".readout")) == ["Mar 28 ends with $600"]
  tab.press("right")
  expect tab.texts(css(".readout")) == ["Mar 29 ends with $1,250"]
  expect bill_rows(tab) == ["Zine | Mar 29 | Once | +$650"]
}

test "a payment that's not paid yet is expected from today to three years off" {
  set_time_limit(120s)
  (typed, refusal) = each(
    ("2027-03-14", "Zine: Enter the day that you now expect it, which is today or later."),
    ("", "Zine: Enter the day that you now expect it, which is today or later."),
    ("2027-03-15", ""),
    ("2030-03-14", ""),
    ("2030-03-15", "Zine: That date is more than three years off. Check its year."),
  )
  tab = begin_catching_up(owed_for_a_zine, march(15))
  tab.click("Not paid yet: Zine, Mar 8")
  tab.type("Now expected: Zine, Mar 8", typed)
  expect cash_field(tab) == "600.00"
  tab.click("Plan from today")
  if refusal.is_empty() {
    expect saved_books(tab).bills.map(bill => "{bill.due}") == [typed]
  } else {
    expect tab.texts(css("dialog [role=alert]")) == [refusal]
    expect saved_books(tab) == owed_for_a_zine
  }
}

test "each month of an invoice can be unpaid by itself, and its later months stay" {
  monthly = Bill { ..zine, months: 5 }
  tab = begin_catching_up(
    Books { first_day: march_1, bills: [monthly] },
    Date { ..march(10), month: 5 },
  )
  expect paid_to_her(tab) == ["Zine, $650 on Mar 8", "Zine, $650 on Apr 8", "Zine, $650 on May 8"]
  for month in ["Mar", "Apr", "May", "Apr"] { tab.click("Not paid yet: Zine, {month} 8") }
  tab.type("Now expected: Zine, May 8", "2027-06-08")
  expect cash_field(tab) == "650.00"
  tab.click("Plan from today")

  bills = saved_books(tab).bills
  expect bills[0] == monthly and Set.of(bills.map(bill => bill.id)).size == 3
  expect bills[1..].map(it => "{it.amount} {it.due} {it.months} {it.is_income}")
    == ["650.00 2027-05-24 1 true", "650.00 2027-06-08 1 true"]
}

test "a finished job's fee can be not paid yet" {
  tab = begin_catching_up(promised_a_logo, march(15))
  expect paid_to_her(tab) == ["Logo, $500 on Mar 5"]
  expect cash_field(tab) == "1500.00"
  tab.click("Not paid yet: Logo, Mar 5")
  expect cash_field(tab) == "1000.00"
  expect tab.is_visible("Logo is done, and becomes an unpaid invoice.")
  tab.click("Plan from today")
  expect saved_books(tab) == Books {
    first_day: march(15),
    cash: 1000,
    bills: [Bill { id: 103, name: "Logo", amount: 500, due: march(29), is_income: true }],
  }
}

test "a paid part payment joins what's already paid, and an unpaid one stays with its job" {
  set_time_limit(120s)
  tab = begin_catching_up(books_with(pinned_book), march(15))
  expect paid_to_her(tab)
    == ["Book (part payment 1), $900 on Mar 1", "Book (part payment 2), $600 on Mar 10"]
  expect cash_field(tab) == "2500.00"
  tab.click("Not paid yet: Book (part payment 2), Mar 10")
  expect cash_field(tab) == "1900.00" and tab.is_visible("Book has 30 h left.")
  tab.click("Plan from today")

  parts = [part_on(22, 500), PartPayment { ..part_on(29, 600), is_fixed: true }]
  expect saved_books(tab) == Books {
    first_day: march(15),
    cash: 1900,
    offers: [Offer { ..pinned_book, hours: 30, already_paid: 900, parts }],
  }

  expect cash_steps(tab) == ["Mar 22: $2,400", "Mar 29: $3,000", "Apr 25: $4,000"]
}

test "payments that share a day and an amount are marked one at a time" {
  set_time_limit(120s)
  logo = Offer {
    ..pinned_logo,
    fee: 1000,
    already_paid: 100,
    parts: [part_on(5, 300), part_on(5, 300)],
  }

  tab = begin_catching_up(Books { first_day: march_1, offers: [logo] }, march(15))
  titles = ["Logo (part payment 1)", "Logo (part payment 2)", "Logo"]
  expect paid_to_her(tab) == titles.map(it => "{it}, $300 on Mar 5")
  expect cash_field(tab) == "900.00"
  tab.click("Not paid yet: {titles[each(0..3)]}, Mar 5")
  expect cash_field(tab) == "600.00"
  tab.click("Plan from today")
  expect saved_books(tab) == Books {
    first_day: march(15),
    cash: 600,
    bills: [Bill { id: 103, name: "Logo", amount: 300, due: march(29), is_income: true }],
  }
}
