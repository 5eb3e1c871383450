// How the whole page allows for clients who pay late.
import test_tabs { BrowserTab, css }
import ./catching_up/steps {
  begin_catching_up, cash_field, catch_up_later, paid_to_her, pinned_jobs, still_to_come,
}
import ./rules/books { Books }
import ./rules/entries { Bill, Offer }
import ./sample_entries {
  april, atlas, first_week_offer, march, march_1, part_on, quick, rent_on, zine,
}
import ./visits {
  answers, cash_steps, enter_lateness, flags, lateness_field, open_example, open_with, saved_books,
}

with test_tabs

test "each payment is expected that much later, and the card and the form keep the agreed dates" {
  set_time_limit(120s)
  (days, part_day, payday) = each(("14", "Mar 15", "May 9"), ("90", "May 30", "Jul 24"))
  tab = open_with(Books { first_day: march_1, offers: [atlas] })
  enter_lateness(tab, days)
  expect tab.texts(css(".summary dd"))
    == ["$3,000", "all in by {payday}", "60 h", "at $50/h", "$0", "on Mar 1"]
  expect cash_steps(tab) == ["{part_day}: $900", "{payday}: $3,000"]
  tab.click("Cash")
  expect tab.texts(css(".lane li")) == ["$900 on {part_day}", "$2,100 on {payday}"]

  expect tab.texts(css(".facts p"))[1..]
    == ["Pays $900 on Mar 1", "Pays the balance of $2,100 on Apr 25, 30 days after the deadline"]
  expect saved_books(tab).offers == [atlas]
  tab.click("Edit Atlas")
  expect tab.value("Date of part payment 1") == "2027-03-01"
  expect tab.value("Days from deadline to payment") == "30"
}

test "the days that a late fee leaves her short are flagged" {
  set_time_limit(120s)
  tab = open_with(Books { first_day: march_1, cash: 200, offers: [quick], bills: [rent_on(10)] })
  enter_lateness(tab, "5")
  expect flags(tab).is_empty()
  enter_lateness(tab, "6")
  expect flags(tab) == ["Mar 10 $800 short"]
  enter_lateness(tab, "14")
  expect flags(tab) == ["Mar 10 – Mar 18 $800 short"]
}

test "the choice and the suggestions allow for it, and a suggestion gives the agreed date" {
  set_time_limit(120s)
  offers = [quick, first_week_offer(12, "Big", 2000, 14)]
  tab = open_with(Books { first_day: march_1, cash: 200, offers, bills: [rent_on(19)] })
  expect answers(tab) == ["Decline", "Take"]
  enter_lateness(tab, "7")
  expect answers(tab) == ["Take", "Decline"]
  expect tab.texts(css(".term p")) == [
    "A deadline of Mar 12 7 days later",
    "Payment by Mar 12 7 days after the deadline",
    "A deposit of $800 on Mar 1, 40% of the fee",
  ]

  tab.click("Apply to Big: A deposit of $800")
  expect answers(tab) == ["Decline", "Take"]
  expect cash_steps(tab) == ["Mar 8: $1,000", "Mar 19: $0", "Mar 26: $1,200"]
}

test "bills and invoices keep their dates, and what's already paid isn't expected again" {
  set_time_limit(120s)
  invoice = Bill { ..zine, amount: 500 }
  tab = open_with(Books {
    first_day: march_1,
    cash: 200,
    offers: [Offer { ..quick, already_paid: 200 }],
    bills: [invoice, Bill { ..rent_on(10), amount: 600 }],
  })

  enter_lateness(tab, "14")
  expect cash_steps(tab) == ["Mar 8: $700", "Mar 10: $100", "Mar 19: $900"]
}

test "a week's lateness changes the example's plan, and Undo brings it back" {
  set_time_limit(120s)
  tab = open_example()
  enter_lateness(tab, "7")
  expect answers(tab) == ["Take", "Decline", "Take", "Take", "Take", "Decline"]
  figures = tab.texts(css(".summary dd"))
  expect figures[..2] == ["$6,680", "all in by May 9"] and figures[4..] == ["$530", "on May 4"]
  expect tab.texts(css("[aria-label='Board game box'] .term p")) == [
    "A deadline of Apr 13 2 days later",
    "Payment by Apr 27 16 days after the deadline",
    "A deposit of $450 on Mar 22, 20% of the fee",
  ]

  tab.click("Undo")
  expect tab.value(lateness_field) == "0" and tab.texts(css(".summary dd"))[0] == "$8,540"
}

test "a preview draws the cash that pinning the offer would give, with the lateness" {
  set_time_limit(120s)
  tab = open_example()
  enter_lateness(tab, "7")
  tab.click("Cash")
  tab.hover(css("[aria-label='Drinks campaign'] h3"))
  preview = tab.attribute(css("path.what-if"), "d")
  tab.click("Pin Drinks campaign")
  expect tab.attribute(css("path.cash"), "d") == preview
  expect tab.is_visible("all in by Jun 3")
}

test "the summary says what it allows for, until that's 0" {
  set_time_limit(120s)
  tab = open_with(Books { first_day: march_1 })
  for (days, sentence) in [("1", "1 day"), ("14", "14 days")] {
    enter_lateness(tab, days)
    expect tab.texts(css(".verdict p"))[1..] == ["This allows for clients paying {sentence} late."]
  }

  enter_lateness(tab, "0")
  expect tab.texts(css(".verdict p")) == ["Your cash never drops below your $0 floor."]
}

test "anything but a whole number from 0 to 90 is refused, and the old number stays" {
  set_time_limit(120s)
  refusal = "Enter a whole number of days from 0 to 90."
  tab = open_with(Books { first_day: march_1 })
  enter_lateness(tab, "1")
  expect not tab.is_visible(refusal)
  enter_lateness(tab, each("-1", "91", "1.5", "soon", ""))
  expect tab.is_visible(refusal) and tab.value(lateness_field) == "1"
  tab.reload()
  tab.click("Bills")
  expect tab.value(lateness_field) == "1"
}

test "the page explains the setting" {
  tab = open_with(Books { first_day: march_1 })
  tab.click("How the page chooses")
  expect tab.has_text(css("details"), "is expected that many days after its agreed day")
}

// Its part payments are expected on Mar 8 and Mar 17, and its balance on May 2.
fn a_week_late(is_pinned: Bool) -> Books {
  offer = Offer { ..atlas, hours: 90, is_pinned, parts: [part_on(1, 900), part_on(10, 600)] }
  Books { first_day: march_1, lateness: 7, offers: [offer] }
}

test "catching up only supposes what was expected, and the rest stays as it was agreed" {
  set_time_limit(120s)
  tab = begin_catching_up(a_week_late(true), march(15))
  expect tab.has_text(css("dialog"), "This allows for clients paying 7 days late.")
  expect paid_to_her(tab) == ["Atlas (part payment 1), $900 on Mar 8"]
  tab.click("Plan from today")
  expect cash_steps(tab) == ["Mar 17: $1,500", "May 2: $3,000"]

  // The unpaid $600 isn't lost when its day is no longer ahead, and the offer can still be edited.
  enter_lateness(tab, "0")
  expect cash_steps(tab) == ["Mar 15: $1,500", "Apr 25: $3,000"]
  tab.click("Edit Atlas")
  tab.type("Job", "World atlas")
  tab.click("Save")
  saved = saved_books(tab).offers[0]
  expect saved.name == "World atlas" and saved.parts == [part_on(10, 600)]
}

test "no lateness is added to a day that she now expects, or added twice to an invoice" {
  set_time_limit(120s)
  tab = begin_catching_up(a_week_late(true), march(15))
  tab.click("Not paid yet: Atlas (part payment 1), Mar 8")
  tab.type("Hours left: Atlas", each("0", "30"))
  tab.click("Plan from today")
  expect cash_steps(tab) == ["Mar 17: $600", "Mar 29: $1,500", "May 2: $3,000"]
}

test "an offer that isn't pinned has its past agreed dates moved to today" {
  set_time_limit(120s)
  tab = begin_catching_up(a_week_late(false), march(15))
  expect paid_to_her(tab).is_empty()
  tab.click("Plan from today")
  expect saved_books(tab).offers[0].parts == [part_on(15, 900), part_on(15, 600)]
}

// On Mar 16 she says that the $900 of Mar 15 hasn't come, and keeps Mar 30 as its day.
fn await_a_part_payment() -> BrowserTab {
  offer = Offer { ..atlas, hours: 120, deadline: april(2), is_pinned: true }
  left = Books {
    first_day: march_1,
    cash: 200,
    lateness: 14,
    offers: [offer],
    bills: [rent_on(20)],
  }

  tab = begin_catching_up(left, march(16))
  tab.click("Not paid yet: Atlas (part payment 1), Mar 15")
  tab.click("Plan from today")
  tab
}

test "a day that she gave stays whatever the lateness, and after a reload or a new name" {
  set_time_limit(180s)
  (days, payday) = each(("0", "May 2"), ("14", "May 16"), ("30", "Jun 1"))
  tab = await_a_part_payment()
  enter_lateness(tab, days)
  expect flags(tab) == ["Mar 20 – Mar 29 $800 short"]

  tab.reload()
  tab.click("Edit Atlas")
  expect tab.value("Date of part payment 1") == "2027-03-30"
  tab.type("Job", "World atlas")
  tab.click("Save")
  expect tab.texts(css(".facts p"))[1] == "Pays $900 on Mar 30"
  expect flags(tab) == ["Mar 20 – Mar 29 $800 short"]
  expect cash_steps(tab) == ["Mar 20: -$800", "Mar 30: $100", "{payday}: $2,200"]
}

test "a day that she gave is an agreed date again once she changes it in the form" {
  set_time_limit(120s)
  tab = await_a_part_payment()
  tab.click("Edit Atlas")
  tab.type("Date of part payment 1", "2027-03-31")
  tab.click("Save")
  expect cash_steps(tab) == ["Mar 20: -$800", "Apr 14: $100", "May 16: $2,200"]
}

test "a day that she gave is listed as it is after the lateness changes, and can be paid early" {
  set_time_limit(120s)
  first_visit = await_a_part_payment()
  enter_lateness(first_visit, "30")

  tab = catch_up_later(first_visit, march(18))
  expect pinned_jobs(tab) == ["Atlas has 42 h left."]
  expect still_to_come(tab) == ["Atlas (part payment 1), $900 on Mar 30", "Atlas, $2,100 on Jun 1"]
  tab.click("Paid already: Atlas (part payment 1), Mar 30")
  expect cash_field(tab) == "1100.00"
  tab.click("Plan from today")
  expect tab.is_visible("Already paid $900") and flags(tab).is_empty()
  expect cash_steps(tab) == ["Mar 20: $100", "Jun 1: $2,200"]
}
