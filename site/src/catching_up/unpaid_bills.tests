// A bill that's supposed to have been paid, but that she marks as not paid yet.
import test_tabs { BrowserTab, css }
import ../rules/books { Books }
import ../rules/entries { Bill, Offer }
import ../sample_entries { march, march_1, quick, rent_on }
import ../visits { bill_rows, cash_steps, flags, saved_books }
import ./steps { begin_catching_up, bills_paid, cash_field, catch_up_later }

with test_tabs

const short_of_rent = Books {
  first_day: march_1,
  cash: 200,
  offers: [Offer { ..quick, delay: 14, is_pinned: true }],
  bills: [Bill { ..rent_on(3), amount: 1500, months: 2 }],
}

const pay_day = "Day that you'll pay: Rent, Mar 3"

fn mark_the_rent_on_march_8() -> BrowserTab {
  tab = begin_catching_up(short_of_rent, march(8))
  expect bills_paid(tab) == ["Rent, $1,500 on Mar 3"] and cash_field(tab) == "-1300.00"
  tab.click("Not paid yet: Rent, Mar 3")
  expect cash_field(tab) == "200.00" and tab.value(pay_day) == "2027-03-08"
  tab
}

test "a bill that she hasn't paid is due today, and its later months stay" {
  set_time_limit(120s)
  tab = mark_the_rent_on_march_8()
  tab.click("Plan from today")
  expect flags(tab)
    == ["Mar 8 – Mar 18 $1,300 short", "Mar 19 – Apr 2 $300 short", "Apr 3 onward $1,800 short"]
  expect bill_rows(tab) == [
    "Rent | Mar 8 | Once | -$1,500",
    "Quick | Mar 19 | Once | +$1,000",
    "Rent | Apr 3 | Once | -$1,500",
  ]

  tab.click("Undo")
  expect saved_books(tab) == short_of_rent
}

test "a bill that she hasn't paid counts from the day that she gives" {
  set_time_limit(120s)
  tab = mark_the_rent_on_march_8()
  tab.type(pay_day, "2027-03-20")
  tab.click("Plan from today")
  expect saved_books(tab).cash == 200
  expect cash_steps(tab) == ["Mar 19: $1,200", "Mar 20: -$300", "Apr 3: -$1,800"]
}

test "she'll pay a bill from today to two years off" {
  set_time_limit(120s)
  (typed, refusal) = each(
    ("2027-03-07", "Rent: Enter the day that you'll pay it, which is today or later."),
    ("", "Rent: Enter the day that you'll pay it, which is today or later."),
    ("2029-03-07", ""),
    ("2029-03-08", "Rent: That date is more than two years off. Check its year."),
  )
  tab = mark_the_rent_on_march_8()
  tab.type(pay_day, typed)
  tab.click("Plan from today")
  if refusal.is_empty() {
    expect saved_books(tab).bills.filter(it => not it.is_income).map(it => "{it.due} {it.months}")
      == ["2027-03-03 2", "{typed} 1"]
  } else {
    expect tab.texts(css("dialog [role=alert]")) == [refusal]
    expect saved_books(tab) == short_of_rent
  }
}

test "a bill that she has put off is listed once on its new day, and can be put off again" {
  set_time_limit(120s)
  first_visit = begin_catching_up(Books { ..short_of_rent, offers: [] }, march(8))
  first_visit.click("Not paid yet: Rent, Mar 3")
  first_visit.type(pay_day, "2027-03-10")
  first_visit.click("Plan from today")

  tab = catch_up_later(first_visit, march(15))
  expect bills_paid(tab) == ["Rent, $1,500 on Mar 10"] and cash_field(tab) == "-1300.00"
  tab.click("Not paid yet: Rent, Mar 10")
  expect tab.value("Day that you'll pay: Rent, Mar 10") == "2027-03-15"
  tab.click("Plan from today")
  expect flags(tab) == ["Mar 15 – Apr 2 $1,300 short", "Apr 3 onward $2,800 short"]
}
