import test_tabs { wait }
import time { Date }
import ./rules/books { Books }
import ./sample_entries { march, march_1 }
import ./visits { open_example, open_with, saved_books }

pub shared type FakeCalendar { pub date: Date }

pub FakeCalendar is Calendar {
  fn today(self) -> Date { @date }
}

with test_tabs, Calendar = FakeCalendar { date: march(8) }

test "within five minutes, the page notices that the date has jumped" {
  tab = open_with(Books { first_day: march_1 })
  expect tab.is_visible("This plan starts on Mar 1, 7 days ago.")
  Calendar.date = march(15)
  wait(5m)
  expect tab.is_visible("This plan starts on Mar 1, 14 days ago.")
}

test "whatever else starts from today goes by the date when she presses it" {
  tab = open_example()
  Calendar.date = march(15)
  if each(true, false) {
    tab.click("Clear it and start mine")
    expect saved_books(tab).first_day == march(15)
  } else {
    tab.click("Add an offer")
    expect tab.value("Start") == "2027-03-15"
  }
}
