// How catching up goes by the expected days, and adds no lateness to a day that she gives.
import test_tabs { BrowserTab, css }
import ../rules/books { Books }
import ../rules/entries { Offer }
import ../sample_entries { april, atlas, march, march_1, part_on, rent_on }
import ../visits { cash_steps, enter_lateness, flags, saved_books }
import ./steps {
  begin_catching_up, cash_field, catch_up_later, paid_to_her, pinned_jobs, still_to_come,
}

with test_tabs

// Its part payments are expected on Mar 8 and Mar 17, and its balance on May 2.
fn a_week_late(is_pinned: Bool) -> Books {
  offer = Offer { ..atlas, hours: 90, is_pinned, parts: [part_on(1, 900), part_on(10, 600)] }
  Books { first_day: march_1, lateness: 7, offers: [offer] }
}

test "catching up only supposes what was expected, and the rest stays as it was agreed" {
  set_time_limit(120s)
  tab = begin_catching_up(a_week_late(true), march(15))
  expect tab.has_text(css("dialog"), "This allows for clients paying 7 days late.")
  expect paid_to_her(tab) == ["Atlas (part payment 1), $900 on Mar 8"]
  tab.click("Plan from today")
  expect cash_steps(tab) == ["Mar 17: $1,500", "May 2: $3,000"]

  // The unpaid $600 isn't lost when its day is no longer ahead, and the offer can still be edited.
  enter_lateness(tab, "0")
  expect cash_steps(tab) == ["Mar 15: $1,500", "Apr 25: $3,000"]
  tab.click("Edit Atlas")
  tab.type("Job", "World atlas")
  tab.click("Save")
  saved = saved_books(tab).offers[0]
  expect saved.name == "World atlas" and saved.parts == [part_on(10, 600)]
}

test "no lateness is added to a day that she now expects, or added twice to an invoice" {
  set_time_limit(120s)
  tab = begin_catching_up(a_week_late(true), march(15))
  tab.click("Not paid yet: Atlas (part payment 1), Mar 8")
  tab.type("Hours left: Atlas", each("0", "30"))
  tab.click("Plan from today")
  expect cash_steps(tab) == ["Mar 17: $600", "Mar 29: $1,500", "May 2: $3,000"]
}

test "an offer that isn't pinned has its past agreed dates moved to today" {
  set_time_limit(120s)
  tab = begin_catching_up(a_week_late(false), march(15))
  expect paid_to_her(tab).is_empty()
  tab.click("Plan from today")
  expect saved_books(tab).offers[0].parts == [part_on(15, 900), part_on(15, 600)]
}

// On Mar 16 she says that the $900 of Mar 15 hasn't come, and keeps Mar 30 as its day.
fn await_a_part_payment() -> BrowserTab {
  offer = Offer { ..atlas, hours: 120, deadline: april(2), is_pinned: true }
  left = Books {
    first_day: march_1,
    cash: 200,
    lateness: 14,
    offers: [offer],
    bills: [rent_on(20)],
  }

  tab = begin_catching_up(left, march(16))
  tab.click("Not paid yet: Atlas (part payment 1), Mar 15")
  tab.click("Plan from today")
  tab
}

test "a day that she gave stays whatever the lateness, and after a reload or a new name" {
  set_time_limit(180s)
  (days, payday) = each(("0", "May 2"), ("14", "May 16"), ("30", "Jun 1"))
  tab = await_a_part_payment()
  enter_lateness(tab, days)
  expect flags(tab) == ["Mar 20 – Mar 29 $800 short"]

  tab.reload()
  tab.click("Edit Atlas")
  expect tab.value("Date of part payment 1") == "2027-03-30"
  tab.type("Job", "World atlas")
  tab.click("Save")
  expect tab.texts(css(".facts p"))[1] == "Pays $900 on Mar 30"
  expect flags(tab) == ["Mar 20 – Mar 29 $800 short"]
  expect cash_steps(tab) == ["Mar 20: -$800", "Mar 30: $100", "{payday}: $2,200"]
}

test "a day that she gave is an agreed date again once she changes it in the form" {
  set_time_limit(120s)
  tab = await_a_part_payment()
  tab.click("Edit Atlas")
  tab.type("Date of part payment 1", "2027-03-31")
  tab.click("Save")
  expect cash_steps(tab) == ["Mar 20: -$800", "Apr 14: $100", "May 16: $2,200"]
}

test "a day that she gave is listed as it is after the lateness changes, and can be paid early" {
  set_time_limit(120s)
  first_visit = await_a_part_payment()
  enter_lateness(first_visit, "30")

  tab = catch_up_later(first_visit, march(18))
  expect pinned_jobs(tab) == ["Atlas has 42 h left."]
  expect still_to_come(tab) == ["Atlas (part payment 1), $900 on Mar 30", "Atlas, $2,100 on Jun 1"]
  tab.click("Paid already: Atlas (part payment 1), Mar 30")
  expect cash_field(tab) == "1100.00"
  tab.click("Plan from today")
  expect tab.is_visible("Already paid $900") and flags(tab).is_empty()
  expect cash_steps(tab) == ["Mar 20: $100", "Jun 1: $2,200"]
}
