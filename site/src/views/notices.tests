import test_tabs { BrowserTab, css, wait }
import ../rules/books { Books }
import ../visits { begin_offer, march, march_1, open_example, saved_books }

with test_tabs

fn add_bill(tab: BrowserTab, button: Str, name: Str, due: Str) {
  tab.click(button)
  tab.type("Name", name)
  tab.type("Amount each time", "200")
  tab.type("First due", due)
  tab.click("Save")
}

test "clearing the example keeps just what she added, and Undo brings back the rest" {
  set_time_limit(120s)
  tab = open_example()
  begin_offer(tab, "Mine")
  tab.click("Save")
  tab.click("Bills")
  add_bill(tab, "Add a bill", "Studio", "2027-03-20")
  tab.click("Edit Rent")
  tab.type("Amount each time", "1400")
  tab.click("Save")
  before = saved_books(tab)

  tab.click("Clear it and start mine")
  expect tab.texts(css(".offer h3")) == ["Mine"]
  expect tab.texts(css("tbody td")).filter(it => it != "") == ["Studio", "Mar 20", "Once", "-$200"]
  expect saved_books(tab)
    == Books { first_day: march_1, offers: before.offers[6..], bills: before.bills[4..] }
  tab.click("Undo")
  expect saved_books(tab) == before
}

test "clearing an old example moves the plan to today, unless that would pass over her invoice" {
  set_time_limit(120s)
  (due, first_day) = each((15, 15), (14, 1))
  first_visit = open_example()
  first_visit.click("Bills")
  add_bill(first_visit, "Add money you're owed", "Logo", "{march(due)}")
  first_visit.close()
  wait(24h * 14)

  tab = open_example()
  tab.click("Clear it and start mine")
  tab.click("Bills")
  expect tab.texts(css("tbody td")).filter(it => it != "") == ["Logo", "Mar {due}", "Once", "+$200"]
  expect saved_books(tab).first_day == march(first_day)
  expect tab.is_visible("Catch up") == (first_day == 1)
}
