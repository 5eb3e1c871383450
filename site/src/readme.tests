// Follows the example in README.md.
import test_tabs { BrowserTab, css, open_blank_tab, wait }
import time { Date }
import ./rules/entries { days_after }
import ./sample_entries { march_1 }
import ./visits { answers, wait_for_advice }

with test_tabs

fn add_offer(tab: BrowserTab, name: Str, fee: Str, deadline: Date, delay: Str) {
  tab.click("Add an offer")
  tab.type("Job", name)
  tab.type("Hours of work", "30")
  tab.type("Fee", fee)
  tab.type("Deadline", "{deadline}")
  tab.type("Days from deadline to payment", delay)
  tab.click("Save")
}

test "the README's example works as shown, whichever day of the week it is" {
  set_time_limit(180s)
  days = each(0..7)
  today = days_after(march_1, days)
  tab = open_blank_tab()
  wait(24h * days)
  tab.visit("/")
  tab.click("Clear it and start mine")

  tab.click("Bills")
  tab.type("Cash as Mar {today.day} begins", "200")
  tab.press("enter")
  tab.click("Add a bill")
  tab.type("Name", "Rent")
  tab.type("Amount each time", "1000")
  tab.type("First due", "{days_after(today, 14)}")
  tab.click("Save")
  add_offer(tab, "Logo", "1000", days_after(today, 6), "0")
  add_offer(tab, "Mural", "2000", days_after(today, 6), "30")
  wait_for_advice()

  expect tab.is_visible("Take 1 of your 2 offers.") and answers(tab) == ["Take", "Decline"]
  expect tab.texts(css(".reason")) == [
    "It would push out Logo, and you'd be $800 below your floor on Mar {today.day + 14}. But you'd "
      + "earn $1,000 more, and pinning it would overrule the page.",
  ]

  tab.click("Apply to Mural: A deposit of $800")
  expect answers(tab) == ["Decline", "Take"]
  expect tab.is_visible("Your cash never drops below your $0 floor.")
}
