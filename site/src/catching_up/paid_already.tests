// A payment to her that's still to come, but that she marks as paid already.
import test_tabs { BrowserTab }
import ../rules/books { Books }
import ../rules/entries { Bill, Offer }
import ../sample_entries { atlas, awaiting_quick, march, march_1, pinned_quick, rent_on, zine }
import ../visits { cash_steps, flags, saved_books }
import ./steps { begin_catching_up, cash_field, cash_remark, catch_up_later, still_to_come }

with test_tabs

test "a finished job's payment that has come already is in her cash, and isn't invoiced" {
  set_time_limit(120s)
  tab = begin_catching_up(awaiting_quick, march(8))
  expect still_to_come(tab) == ["Quick, $1,000 on Mar 19"] and cash_field(tab) == "200.00"
  tab.type("Cash as today begins", "1200")
  expect cash_remark(tab) == "This is $1,000 more than the suggested cash of $200."
  tab.click("Paid already: Quick, Mar 19")
  expect cash_remark(tab) == "" and tab.is_visible("Quick is done and paid.")
  tab.click("Plan from today")
  expect saved_books(tab).bills == awaiting_quick.bills
  expect flags(tab) == ["Mar 21 onward $800 short"]
  tab.click("Undo")
  expect saved_books(tab) == awaiting_quick
}

const pinned_atlas = Offer { ..atlas, is_pinned: true }

fn mark_the_part_payment() -> BrowserTab {
  bills: List<Bill> = [Bill { ..rent_on(20), amount: 1500 }]
  tab = begin_catching_up(Books { ..awaiting_quick, offers: [pinned_atlas], bills }, march(8))
  expect still_to_come(tab) == ["Atlas (part payment 1), $900 on Mar 15", "Atlas, $2,100 on May 9"]
  tab.click("Paid already: Atlas (part payment 1), Mar 15")
  expect cash_field(tab) == "1100.00"
  tab
}

test "a part payment that has come already joins what's already paid, and the fee stays" {
  set_time_limit(120s)
  tab = mark_the_part_payment()
  tab.click("Plan from today")
  expect saved_books(tab).offers
    == [Offer { ..pinned_atlas, hours: 30, already_paid: 900, parts: [] }]
  expect flags(tab) == ["Mar 20 – May 8 $400 short"]
  expect cash_steps(tab) == ["Mar 20: -$400", "May 9: $1,700"]
}

test "a job with hours left can be paid in full already" {
  set_time_limit(120s)
  tab = mark_the_part_payment()
  tab.click("Paid already: Atlas, May 9")
  expect cash_field(tab) == "3200.00"
  tab.click("Plan from today")
  expect saved_books(tab).offers
    == [Offer { ..pinned_atlas, hours: 30, already_paid: 3000, parts: [] }]
  expect cash_steps(tab) == ["Mar 20: $1,700"]
}

test "a mark stays when she says that the job is done" {
  tab = mark_the_part_payment()
  tab.type("Hours left: Atlas", "0")
  expect cash_field(tab) == "1100.00"
  expect tab.is_visible("Atlas is done, and becomes an unpaid invoice.")
  tab.click("Plan from today")
  expect saved_books(tab).bills.map(it => "{it.amount} {it.due}")
    == ["1500.00 2027-03-20", "2100.00 2027-05-09"]
}

test "the balance of a job that has run over is still to come, though its day has passed" {
  tab = begin_catching_up(Books { first_day: march_1, offers: [pinned_quick] }, march(8))
  expect still_to_come(tab).is_empty()
  tab.type("Hours left: Quick", "2")
  expect still_to_come(tab) == ["Quick, $1,000 on Mar 5"] and cash_field(tab) == "0.00"
  tab.click("Paid already: Quick, Mar 5")
  tab.click("Plan from today")
  expect saved_books(tab) == Books {
    first_day: march(8),
    cash: 1000,
    offers: [Offer { ..pinned_quick, hours: 2, already_paid: 1000 }],
  }
}

test "a balance that moves between the lists with the hours left keeps its mark in each" {
  set_time_limit(120s)
  tab = begin_catching_up(Books { first_day: march_1, offers: [pinned_quick] }, march(8))
  tab.click("Not paid yet: Quick, Mar 5")
  tab.type("Hours left: Quick", "2")
  expect not tab.is_checked("Paid already: Quick, Mar 5")
  tab.click("Paid already: Quick, Mar 5")
  tab.type("Hours left: Quick", "0")
  expect tab.is_checked("Not paid yet: Quick, Mar 5") and cash_field(tab) == "0.00"
  tab.type("Hours left: Quick", "2")
  expect tab.is_checked("Paid already: Quick, Mar 5") and cash_field(tab) == "1000.00"
}

// On Mar 29 she says that the first of three months has been paid.
fn after_an_early_month() -> BrowserTab {
  monthly = Bill { ..zine, amount: 500, due: march(31), months: 3 }
  tab = begin_catching_up(Books { first_day: march_1, bills: [monthly] }, march(29))
  expect still_to_come(tab) == ["Zine, $500 on Mar 31"]
  tab.click("Paid already: Zine, Mar 31")
  tab.click("Plan from today")
  tab
}

test "only an invoice's next month is listed, and its later months keep their dates" {
  set_time_limit(120s)
  tab = after_an_early_month()
  expect saved_books(tab).cash == 500
  expect cash_steps(tab) == ["Apr 30: $1,000", "May 31: $1,500"]

  later = catch_up_later(tab, march(30))
  expect still_to_come(later) == ["Zine, $500 on Apr 30"] and cash_field(later) == "500.00"
}

test "the form has the months that are left of an invoice, and saving it brings none back" {
  set_time_limit(120s)
  (field, typed, steps): (Str, Str, List<Text>) = each(
    ("Name", "Comic", ["Apr 30: $1,000", "May 31: $1,500"]),
    ("Months in a row", "1", ["Apr 30: $1,000"]),
    ("First due", "2027-04-20", ["Apr 20: $1,000", "May 20: $1,500"]),
  )
  tab = after_an_early_month()
  tab.click("Bills")
  tab.click("Edit Zine")
  expect tab.value("First due") == "2027-04-30" and tab.value("Months in a row") == "2"
  tab.type(field, typed)
  tab.click("Save")
  expect cash_steps(tab) == steps
}

test "one month of an invoice can be unpaid while its next is paid already" {
  set_time_limit(120s)
  monthly = Bill { ..zine, amount: 500, due: march(4), months: 3 }
  tab = begin_catching_up(Books { first_day: march_1, bills: [monthly] }, march(8))
  tab.click("Not paid yet: Zine, Mar 4")
  tab.type("Now expected: Zine, Mar 4", "2027-03-22")
  tab.click("Paid already: Zine, Apr 4")
  expect cash_field(tab) == "500.00"
  tab.click("Plan from today")
  expect cash_steps(tab) == ["Mar 22: $1,000", "May 4: $1,500"]
}

test "each month of an invoice can be paid early in turn, until the invoice is gone" {
  set_time_limit(120s)
  on_march_30 = catch_up_later(after_an_early_month(), march(30))
  on_march_30.click("Paid already: Zine, Apr 30")
  on_march_30.click("Plan from today")
  expect saved_books(on_march_30).cash == 1000 and cash_steps(on_march_30) == ["May 31: $1,500"]

  on_march_31 = catch_up_later(on_march_30, march(31))
  on_march_31.click("Paid already: Zine, May 31")
  on_march_31.click("Plan from today")
  expect saved_books(on_march_31) == Books { first_day: march(31), cash: 1500 }
  on_march_31.click("Bills")
  expect on_march_31.is_visible("No bills yet. Add your rent, and anything else that's coming.")
}
