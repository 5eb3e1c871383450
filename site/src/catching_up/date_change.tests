// Catching up when the date has changed since the page looked, or changes while the dialog is open.
import random
import test_tabs { BrowserTab, css, wait }
import ../calendar { Calendar, FakeCalendar }
import ../rules/books { Books }
import ../rules/entries { Bill }
import ../sample_entries { march, march_1, rent_on, zine }
import ../visits { cash_steps, flags, open_with, saved_books }
import ./steps { bills_paid, cash_field, paid_to_her }

with test_tabs, Calendar = FakeCalendar { date: march(8) }

fn heading(tab: BrowserTab) -> Text { tab.texts(css("dialog h2")).join("") }

fn news(tab: BrowserTab) -> Text { tab.texts(css("dialog .new-date")).join("") }

test "catching up goes by the date when she presses it, and names that" {
  set_time_limit(120s)
  bills: List<Bill> = [Bill { ..zine, due: march(10) }, Bill { ..rent_on(20), amount: 1200 }]
  tab = open_with(Books { first_day: march_1, cash: 200, bills })
  Calendar.date = march(15)
  tab.click("Catch up")
  expect paid_to_her(tab) == ["Zine, $650 on Mar 10"] and cash_field(tab) == "850.00"
  expect heading(tab) == "Catch up to today, Mar 15" and news(tab) == ""
  tab.click("Plan from today")
  expect saved_books(tab).first_day == march(15)
  expect flags(tab) == ["Mar 20 onward $350 short"]
}

const before_midnight = Books {
  first_day: march_1,
  cash: 200,
  bills: [
    Bill { ..zine, due: march(4) },
    Bill { id: 102, name: "Phone", amount: 50, due: march(8) },
    Bill { ..rent_on(20), amount: 800 },
  ],
}

fn answer_until_midnight() -> BrowserTab {
  tab = open_with(before_midnight)
  tab.click("Catch up")
  tab.click("Not paid yet: Zine, Mar 4")
  tab.type("Now expected: Zine, Mar 4", "2027-03-22")
  tab.type("Cash as today begins", "200")
  Calendar.date = march(9)
  tab
}

test "if the day changes while she's catching up, her answers stay and she's told" {
  set_time_limit(120s)
  tab = answer_until_midnight()
  if each(true, false) { wait(5m) } else { tab.click("Plan from today") }
  expect saved_books(tab) == before_midnight
  expect tab.is_checked("Not paid yet: Zine, Mar 4") and cash_field(tab) == "200"
  expect tab.value("Now expected: Zine, Mar 4") == "2027-03-22"
  expect heading(tab) == "Catch up to today, Mar 9"
  expect news(tab)
    == "It's now Mar 9. Your answers are kept, but nothing is saved yet. Check them, and what has "
      + "come due since: Phone."
  expect bills_paid(tab) == ["Phone, $50 on Mar 8"]
  expect tab.is_visible("This is $50 more than the suggested cash of $150.")

  tab.type("Cash as today begins", "150")
  tab.click("Plan from today")
  expect saved_books(tab).first_day == march(9)
  expect flags(tab) == ["Mar 20 – Mar 21 $650 short"]
  expect cash_steps(tab) == ["Mar 20: -$650", "Mar 22: $0"]
}

test "a bill that she'll pay today is refused after midnight, until she gives a new day" {
  set_time_limit(120s)
  before = Books {
    first_day: march_1,
    cash: 200,
    bills: [Bill { ..rent_on(3), amount: 1500, months: 2 }],
  }

  tab = open_with(before)
  tab.click("Catch up")
  tab.click("Not paid yet: Rent, Mar 3")
  Calendar.date = march(9)
  tab.click("Plan from today")
  expect heading(tab) == "Catch up to today, Mar 9" and tab.count(css("dialog .danger")) == 0
  expect tab.value("Day that you'll pay: Rent, Mar 3") == "2027-03-08"

  tab.click("Plan from today")
  expect tab.texts(css("dialog .danger"))
    == ["Rent: Enter the day that you'll pay it, which is today or later."]
  expect saved_books(tab) == before

  tab.type("Day that you'll pay: Rent, Mar 3", "2027-03-09")
  tab.click("Plan from today")
  expect flags(tab) == ["Mar 9 – Apr 2 $1,300 short", "Apr 3 onward $2,800 short"]
}

test "a double click or a held key doesn't save for a day that she has had no time to see" {
  set_time_limit(120s)
  tab = answer_until_midnight()
  if each(true, false) {
    tab.double_click("Plan from today")
  } else {
    tab.key_down("enter")
    tab.key_repeat("enter")
  }

  expect saved_books(tab) == before_midnight and heading(tab) == "Catch up to today, Mar 9"
}

test "whenever the date jumps, her answers stay, and it saves just for a true day that she's shown" {
  set_time_limit(120s)
  var rng = random.new(u64(each(0..12)))
  var day = 8 + rng.below(2)
  tab = open_with(before_midnight)
  Calendar.date = march(day)
  tab.click("Catch up")
  tab.click("Not paid yet: Zine, Mar 4")
  tab.type("Now expected: Zine, Mar 4", "2027-03-31")
  tab.type("Cash as today begins", "123")
  for _ in 0..8 {
    // The date can go back too, as it does when she flies west.
    day = [day - 1, day, day + 1, day + 2][rng.below(4)].clamp(5, 30)
    Calendar.date = march(day)
    if rng.below(3) == 0 { wait(5m) }
    is_shown = heading(tab) == "Catch up to today, Mar {day}"
    tab.click("Plan from today")
    after = saved_books(tab)
    if is_shown {
      expect after.first_day == march(day) and after.cash == 123
      expect after.bills.filter(it => it.is_income).map(it => it.due) == [march(31)]
      return
    }

    expect after == before_midnight and news(tab).starts_with("It's now Mar {day}.")
  }
}
