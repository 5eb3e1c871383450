// How the whole page allows for clients who pay late. catching_up/late_clients.tests has the rest.
import test_tabs { css }
import ./rules/books { Books }
import ./rules/entries { Bill, Offer }
import ./sample_entries { atlas, first_week_offer, march_1, quick, rent_on, zine }
import ./visits {
  answers, cash_steps, enter_lateness, flags, lateness_field, open_example, open_with, saved_books,
}

with test_tabs

test "each payment is expected that much later, and the card and the form keep the agreed dates" {
  set_time_limit(120s)
  (days, part_day, payday) = each(("14", "Mar 15", "May 9"), ("90", "May 30", "Jul 24"))
  tab = open_with(Books { first_day: march_1, offers: [atlas] })
  enter_lateness(tab, days)
  expect tab.texts(css(".summary dd"))
    == ["$3,000", "all in by {payday}", "60 h", "at $50/h", "$0", "on Mar 1"]
  expect cash_steps(tab) == ["{part_day}: $900", "{payday}: $3,000"]
  tab.click("Cash")
  expect tab.texts(css(".lane li")) == ["$900 on {part_day}", "$2,100 on {payday}"]

  expect tab.texts(css(".facts p"))[1..]
    == ["Pays $900 on Mar 1", "Pays the balance of $2,100 on Apr 25, 30 days after the deadline"]
  expect saved_books(tab).offers == [atlas]
  tab.click("Edit Atlas")
  expect tab.value("Date of part payment 1") == "2027-03-01"
  expect tab.value("Days from deadline to payment") == "30"
}

test "the days that a late fee leaves her short are flagged" {
  set_time_limit(120s)
  tab = open_with(Books { first_day: march_1, cash: 200, offers: [quick], bills: [rent_on(10)] })
  enter_lateness(tab, "5")
  expect flags(tab).is_empty()
  enter_lateness(tab, "6")
  expect flags(tab) == ["Mar 10 $800 short"]
  enter_lateness(tab, "14")
  expect flags(tab) == ["Mar 10 – Mar 18 $800 short"]
}

test "the choice and the suggestions allow for it, and a suggestion gives the agreed date" {
  set_time_limit(120s)
  offers = [quick, first_week_offer(12, "Big", 2000, 14)]
  tab = open_with(Books { first_day: march_1, cash: 200, offers, bills: [rent_on(19)] })
  expect answers(tab) == ["Decline", "Take"]
  enter_lateness(tab, "7")
  expect answers(tab) == ["Take", "Decline"]
  expect tab.texts(css(".term p")) == [
    "A deadline of Mar 12 7 days later",
    "Payment by Mar 12 7 days after the deadline",
    "A deposit of $800 on Mar 1, 40% of the fee",
  ]

  tab.click("Apply to Big: A deposit of $800")
  expect answers(tab) == ["Decline", "Take"]
  expect cash_steps(tab) == ["Mar 8: $1,000", "Mar 19: $0", "Mar 26: $1,200"]
}

test "bills and invoices keep their dates, and what's already paid isn't expected again" {
  set_time_limit(120s)
  invoice = Bill { ..zine, amount: 500 }
  tab = open_with(Books {
    first_day: march_1,
    cash: 200,
    offers: [Offer { ..quick, already_paid: 200 }],
    bills: [invoice, Bill { ..rent_on(10), amount: 600 }],
  })

  enter_lateness(tab, "14")
  expect cash_steps(tab) == ["Mar 8: $700", "Mar 10: $100", "Mar 19: $900"]
}

test "a week's lateness changes the example's plan, and Undo brings it back" {
  set_time_limit(120s)
  tab = open_example()
  enter_lateness(tab, "7")
  expect answers(tab) == ["Take", "Decline", "Take", "Take", "Take", "Decline"]
  figures = tab.texts(css(".summary dd"))
  expect figures[..2] == ["$6,680", "all in by May 9"] and figures[4..] == ["$530", "on May 4"]
  expect tab.texts(css("[aria-label='Board game box'] .term p")) == [
    "A deadline of Apr 13 2 days later",
    "Payment by Apr 27 16 days after the deadline",
    "A deposit of $450 on Mar 22, 20% of the fee",
  ]

  tab.click("Undo")
  expect tab.value(lateness_field) == "0" and tab.texts(css(".summary dd"))[0] == "$8,540"
}

test "a preview draws the cash that pinning the offer would give, with the lateness" {
  set_time_limit(120s)
  tab = open_example()
  enter_lateness(tab, "7")
  tab.click("Cash")
  tab.hover(css("[aria-label='Drinks campaign'] h3"))
  preview = tab.attribute(css("path.what-if"), "d")
  tab.click("Pin Drinks campaign")
  expect tab.attribute(css("path.cash"), "d") == preview
  expect tab.is_visible("all in by Jun 3")
}

test "the summary says what it allows for, until that's 0" {
  set_time_limit(120s)
  tab = open_with(Books { first_day: march_1 })
  for (days, sentence) in [("1", "1 day"), ("14", "14 days")] {
    enter_lateness(tab, days)
    expect tab.texts(css(".verdict p"))[1..] == ["This allows for clients paying {sentence} late."]
  }

  enter_lateness(tab, "0")
  expect tab.texts(css(".verdict p")) == ["Your cash never drops below your $0 floor."]
}

test "anything but a whole number from 0 to 90 is refused, and the old number stays" {
  set_time_limit(120s)
  refusal = "Enter a whole number of days from 0 to 90."
  tab = open_with(Books { first_day: march_1 })
  enter_lateness(tab, "1")
  expect not tab.is_visible(refusal)
  enter_lateness(tab, each("-1", "91", "1.5", "soon", ""))
  expect tab.is_visible(refusal) and tab.value(lateness_field) == "1"
  tab.reload()
  tab.click("Bills")
  expect tab.value(lateness_field) == "1"
}

test "the page explains the setting" {
  tab = open_with(Books { first_day: march_1 })
  tab.click("How the page chooses")
  expect tab.has_text(css("details"), "is expected that many days after its agreed day")
}
