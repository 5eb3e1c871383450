import test_tabs { BrowserTab, css, open_blank_tab, wait }
import ../rules/books { Books }
import ../rules/entries { Offer }
import ../sample_entries { first_week_offer, march, march_1, rent_on }
import ../visits { answers, begin_offer, open_example, open_with, saved_books, wait_for_advice }

with test_tabs

fn notes_on(tab: BrowserTab, day: Str) -> List<Text> {
  tab.texts(css("[data-date='2027-{day}'] p"))
}

fn open_hours() -> BrowserTab {
  tab = open_example()
  tab.click("Hours")
  tab
}

test "the calendar has each day's work, and the deadlines of the jobs that are taken" {
  tab = open_hours()
  expect tab.count(css(".day")) == 42
  expect notes_on(tab, "03-04") == ["6 h Magazine cover"]
  expect notes_on(tab, "03-05").is_empty()
  expect notes_on(tab, "03-16") == ["4 h Café mural", "2 h Picture book"]
  expect notes_on(tab, "03-28") == ["Café mural due"]
  expect notes_on(tab, "04-09") == ["2 h Board game box"]
  expect tab.attribute(css("[data-date='2027-04-09'] .share"), "style") == "width: 33%;"
}

test "the calendar flags a day that's short" {
  tab = open_hours()
  tab.click("Pin Drinks campaign")
  expect notes_on(tab, "04-10").is_empty()
  expect notes_on(tab, "04-11") == ["Picture book due", "$1,170 short"]
}

test "a shorter day moves its work on" {
  tab = open_hours()
  tab.type("Free hours on Mar 2", "1.5")
  tab.press("enter")
  expect notes_on(tab, "03-02") == ["1.5 h Magazine cover"]
  expect notes_on(tab, "03-05") == ["4.5 h Magazine cover"]
}

test "working on Saturdays makes room for another job" {
  tab = open_hours()
  tab.type("Free hours each Saturday", "3")
  tab.press("enter")
  expect answers(tab) == ["Take", "Decline", "Take", "Take", "Take", "Take"]
}

test "hours that no day could have are turned down" {
  set_time_limit(180s)
  tab = open_hours()
  field = each("Free hours each Monday", "Free hours on Mar 2")
  tab.type(field, each("25", "-1", "six", ""))
  tab.press("enter")
  expect tab.value(field) == "6"
  expect tab.is_visible("A day has from 0 to 24 free hours, such as 6 or 7.25.")
}

test "a plan that starts on a Thursday starts in Thursday's column" {
  // The tab comes first, since a tab's clock counts a wait twice if no tab was open for it.
  tab = open_blank_tab()
  wait(24h * 3)
  tab.visit("/")
  tab.click("Hours")
  expect tab.count(css(".past")) == 3
  expect tab.attribute(css(".past + .day"), "data-date") == "2027-03-04"
  expect tab.value("Free hours on Mar 6") == "0"
}

test "a shortfall that never ends is flagged to the calendar's last day" {
  tab = open_with(Books { first_day: march_1, bills: [rent_on(3)] })
  begin_offer(tab, "Logo")
  tab.type("Deadline", "2027-03-29")
  tab.type("Days from deadline to payment", "0")
  tab.click("Save")
  tab.click("Hours")
  expect notes_on(tab, "04-04") == ["$699.75 short"]
}

const show_more = "Show four more weeks"

fn last_date_shown(tab: BrowserTab) -> Text? { tab.attribute(css(".day:last-child"), "data-date") }

test "a holiday after her last deadline moves the deadline that's suggested" {
  poster = Offer {
    ..first_week_offer(1, "Poster", 900, 0),
    hours: 36,
    start: march(22),
    deadline: march(26),
  }

  tab = open_with(Books { first_day: march_1, cash: 1000, offers: [poster] })
  tab.click("Hours")
  expect tab.texts(css(".term strong")) == ["A deadline of Mar 29"]
  expect last_date_shown(tab) == "2027-03-28"
  tab.click(show_more)
  expect last_date_shown(tab) == "2027-04-25"
  tab.type("Free hours on Mar 29", "0")
  tab.press("enter")
  wait_for_advice()
  expect tab.texts(css(".term strong")) == ["A deadline of Mar 30"]

  tab.click("Cash")
  tab.click("Hours")
  expect last_date_shown(tab) == "2027-04-25"
}

test "she can reach and change every day that a suggestion can count on, and no later one" {
  set_time_limit(180s)
  books = Books { first_day: march(each(1, 7)) }
  planned_days = books.problem().free.size
  tab = open_with(books)
  tab.click("Hours")
  while tab.count(css(".day")) < planned_days {
    shown = tab.count(css(".day"))
    tab.click(show_more)
    expect tab.count(css(".day")) == min(shown + 28, planned_days)
  }

  expect tab.is_disabled(show_more)
  tab.type(css(".day:last-child input"), "1.5")
  tab.press("enter")
  expect saved_books(tab).problem().free.last() == 150
}
