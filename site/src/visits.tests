// Ways for page tests to open the page, and to read it.
import json
import test_tabs { BrowserTab, css, open_tab, wait }
import ./rules/books { Books }

pub fn open_example() -> BrowserTab {
  tab = open_tab("/")
  wait_for_advice()
  tab
}

pub fn wait_for_advice() { wait(1s) }

pub fn answers(tab: BrowserTab) -> List<Text> { tab.texts(css(".answer")) }

// Fills in the form for a new offer, which the example has just enough spare time for.
pub fn begin_offer(tab: BrowserTab, name: Str) {
  tab.click("Add an offer")
  tab.type("Job", name)
  tab.type("Hours of work", "5.5")
  tab.type("Fee", "300.25")
  tab.type("Deadline", "2027-03-05")
}

pub fn open_with(saved: Books) -> BrowserTab {
  tab = open_tab("/")
  tab.store(:local, "books", json.encode(saved))
  tab.reload()
  wait_for_advice()
  tab
}

// She leaves these books on March 1, and comes back this many days later.
pub fn come_back_to(left: Books, days: Int) -> BrowserTab {
  open_with(left).close()
  wait(24h * days)
  open_example()
}

pub fn cash_field(tab: BrowserTab) -> Text { tab.value("Cash as today begins") }

pub fn flags(tab: BrowserTab) -> List<Text> {
  tab.click("Cash")
  tab.texts(css(".shortfalls li"))
}

pub fn saved_books(tab: BrowserTab) -> Books {
  json.try_decode<Books>(tab.stored(:local, "books") else "") else panic("no books were saved")
}

// Each day on which money moves, with the cash at its end, as the Statement has them.
pub fn cash_steps(tab: BrowserTab) -> List<Text> {
  table_under(tab, "Statement").map(cells => "{cells[0]}: {cells[2]}")
}

pub fn statement_rows(tab: BrowserTab) -> List<Text> {
  table_under(tab, "Statement").map(cells => cells.join(" | "))
}

pub fn bill_rows(tab: BrowserTab) -> List<Text> {
  table_under(tab, "Bills").map(cells => cells.join(" | "))
}

// Both tables have four cells of text in a row.
fn table_under(tab: BrowserTab, side: Str) -> List<List<Text>> {
  tab.click(side)
  tab.texts(css("tbody td")).filter(it => it != "").chunks(4).map(cells => cells.map(it => it))
}
