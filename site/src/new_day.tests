// How the page copes when the date changes while it's open.
import test_tabs { wait }
import time { Date }
import ./calendar { Calendar }
import ./rules/books { Books }
import ./visits { march, march_1, open_with }

type FakeCalendar { date: Date }

FakeCalendar is Calendar {
  fn today(self) -> Date { @date }
}

with test_tabs, Calendar = FakeCalendar { date: march(8) }

test "within five minutes, the page notices that the date has jumped" {
  tab = open_with(Books { first_day: march_1 })
  expect tab.is_visible("This plan starts on Mar 1, 7 days ago.")
  Calendar.date = march(15)
  wait(5m)
  expect tab.is_visible("This plan starts on Mar 1, 14 days ago.")
}
