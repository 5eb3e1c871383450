// Ways for page tests to open the page, and to read it.
import json
import test_tabs { BrowserTab, css, open_tab, wait }
import time { Date }
import ./rules/books { Books }

// Opens a tab on whatever this browser has saved.
pub fn open_page() -> BrowserTab {
  tab = open_tab("/")
  wait_for_advice()
  tab
}

pub fn open_example() -> BrowserTab {
  tab = open_page()
  expect tab.is_visible("This is an example.")
  tab
}

pub fn wait_for_advice() { wait(1s) }

pub fn answers(tab: BrowserTab) -> List<Text> { tab.texts(css(".answer")) }

// Fills in the form for a new offer, which the example has just enough spare time for.
pub fn begin_offer(tab: BrowserTab, name: Str) {
  tab.click("Add an offer")
  tab.type("Job", name)
  tab.type("Hours of work", "5.5")
  tab.type("Fee", "300.25")
  tab.type("Deadline", "2027-03-05")
}

pub fn open_with(saved: Books) -> BrowserTab {
  tab = open_tab("/")
  tab.store(:local, "books", json.encode(saved))
  tab.reload()
  wait_for_advice()
  tab
}

// She closes this tab, and opens the page again on a later day.
pub fn come_back(tab: BrowserTab, day: Date) -> BrowserTab {
  tab.close()
  wait(24h * time.days_between(time.date(Clock.now()), day))
  open_page()
}

// She pins these offers of the example on March 1, and comes back on a later day.
pub fn come_back_to_pins(names: [Str], day: Date) -> BrowserTab {
  tab = open_example()
  for name in names { tab.click("Pin {name}") }
  come_back(tab, day)
}

pub const lateness_field = "Days that clients pay late"

pub fn enter_lateness(tab: BrowserTab, days: Str) {
  tab.click("Bills")
  tab.type(lateness_field, days)
  tab.press("enter")
  wait_for_advice()
}

pub fn flags(tab: BrowserTab) -> List<Text> {
  tab.click("Cash")
  tab.texts(css(".shortfalls li"))
}

pub fn saved_books(tab: BrowserTab) -> Books {
  json.try_decode<Books>(tab.stored(:local, "books") else "") else panic("no books were saved")
}

// Each day on which money moves, with the cash at its end, as the Statement has them.
pub fn cash_steps(tab: BrowserTab) -> List<Text> {
  table_under(tab, "Statement").map(cells => "{cells[0]}: {cells[2]}")
}

pub fn statement_rows(tab: BrowserTab) -> List<Text> {
  table_under(tab, "Statement").map(cells => cells.join(" | "))
}

pub fn bill_rows(tab: BrowserTab) -> List<Text> {
  table_under(tab, "Bills").map(cells => cells.join(" | "))
}

// Both tables have four cells of text in a row.
fn table_under(tab: BrowserTab, side: Str) -> List<List<Text>> {
  tab.click(side)
  tab.texts(css("tbody td")).filter(it => it != "").chunks(4).map(cells => cells.map(it => it))
}
