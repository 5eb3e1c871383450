import test_tabs { BrowserTab, css, wait }
import ../catching_up/steps { begin_catching_up, disown, paid_to_her }
import ../rules/books { Books }
import ../rules/entries { Bill, Offer }
import ../rules/example { example_books }
import ../rules/sample_books { random_books }
import ../sample_entries { march, march_1, part_on }
import ../visits { begin_offer, bill_rows, come_back, open_example, open_with, saved_books }

with test_tabs

fn add_bill(tab: BrowserTab, button: Str, name: Str, due: Str) {
  tab.click(button)
  tab.type("Name", name)
  tab.type("Amount each time", "200")
  tab.type("First due", due)
  tab.click("Save")
}

test "clearing the example keeps just what she added, and Undo brings back the rest" {
  set_time_limit(120s)
  tab = open_example()
  begin_offer(tab, "Mine")
  tab.click("Save")
  tab.click("Bills")
  add_bill(tab, "Add a bill", "Studio", "2027-03-20")
  tab.click("Edit Rent")
  tab.type("Amount each time", "1400")
  tab.click("Save")
  before = saved_books(tab)

  tab.click("Clear it and start mine")
  expect tab.texts(css(".offer h3")) == ["Mine"]
  expect bill_rows(tab) == ["Studio | Mar 20 | Once | -$200"]
  expect saved_books(tab)
    == Books { first_day: march_1, offers: before.offers[6..], bills: before.bills[4..] }
  tab.click("Undo")
  expect saved_books(tab) == before
}

test "clearing an old example moves the plan to today, unless that would pass over her invoice" {
  set_time_limit(120s)
  (due, first_day) = each((15, 15), (14, 1))
  first_visit = open_example()
  first_visit.click("Bills")
  add_bill(first_visit, "Add money you're owed", "Logo", "{march(due)}")

  tab = come_back(first_visit, march(15))
  tab.click("Clear it and start mine")
  expect bill_rows(tab) == ["Logo | Mar {due} | Once | +$200"]
  expect saved_books(tab).first_day == march(first_day)
  expect tab.is_visible("Catch up") == (first_day == 1)
}

// An example from some weeks ago, which she has edited, and added drawn entries to.
fn used_example(seed: Int) -> Books {
  first_day = march_1.plus_days(-10 - seed * 13 % 60) else panic("not a date")
  var used = example_books(first_day)
  for edit offer in used.offers { offer.is_pinned = (offer.id + seed) % 3 == 0 }
  for edit bill in used.bills { bill.months = 6 }

  drawn = random_books(u64(seed), first_day: first_day)
  for offer in drawn.offers {
    used.offers.push(Offer { ..offer, id: 1_000_000 + offer.id, name: "My {offer.name}" })
  }

  for bill in drawn.bills {
    is_income = bill.id % 2 == 0
    used.bills.push(Bill { ..bill, id: 1_000_000 + bill.id, name: "My {bill.name}", is_income })
  }

  used
}

test "clearing keeps all that came from her, and nothing that came from the example" {
  set_time_limit(120s)
  tab = open_with(used_example(each(0..6)))
  if each(false, true) {
    // This turns jobs, and single months of invoices, into invoices of their own.
    tab.click("Catch up")
    for row in 0..paid_to_her(tab).size { disown(tab, row) }

    tab.click("Plan from today")
  }

  before = saved_books(tab)
  tab.click("Clear it and start mine")
  after = saved_books(tab)
  expect after.offers == before.offers.filter(it => it.name.starts_with("My "))
  expect after.bills == before.bills.filter(it => it.name.starts_with("My "))
  expect after.bills.all(it => it.dates_from(after.first_day) == it.dates_from(before.first_day))
}

test "the invoices for a finished job's part payments are hers just if the job was" {
  set_time_limit(120s)
  var used = example_books(march_1)
  parts = [part_on(2, 10), part_on(20, 20), part_on(20, 30)]
  used.offers[0] = Offer { ..used.offers[0], is_pinned: true, parts }
  used.offers.push(Offer { ..used.offers[0], id: 10, name: "Mine" })

  tab = begin_catching_up(used, march(15))
  for name in ["Magazine cover", "Mine"] {
    tab.click("Not paid yet: {name} (part payment 1), Mar 2")
  }

  tab.click("Plan from today")
  tab.click("Clear it and start mine")
  expect saved_books(tab).bills.map(it => "{it.name} {it.amount}")
    == ["Mine 20.00", "Mine 30.00", "Mine 1040.00", "Mine 10.00"]
}

test "a page that's left open notices the next day" {
  set_time_limit(120s)
  tab = open_example()
  tab.click("Hide this")
  wait(24h)
  expect tab.is_visible("This plan starts on Mar 1, 1 day ago.")
}
