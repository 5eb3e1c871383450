// Ways for page tests to open the page, and to read it. A test's clock starts on Monday,
// March 1, 2027.
import json
import test_tabs { BrowserTab, css, open_tab, wait }
import time { Date }
import ./rules/books { Books }
import ./rules/entries { Bill, Delay, Money, Offer, PartAmount, PartPayment }

pub fn open_example() -> BrowserTab {
  tab = open_tab("/")
  wait_for_advice()
  tab
}

pub fn wait_for_advice() { wait(1s) }

pub fn answers(tab: BrowserTab) -> List<Text> { tab.texts(css(".answer")) }

// Fills in the form for a new offer, which the example has just enough spare time for.
pub fn begin_offer(tab: BrowserTab, name: Str) {
  tab.click("Add an offer")
  tab.type("Job", name)
  tab.type("Hours of work", "5.5")
  tab.type("Fee", "300.25")
  tab.type("Deadline", "2027-03-05")
}

pub const march_1 = Date { year: 2027, month: 3, day: 1 }

pub fn open_with(saved: Books) -> BrowserTab {
  tab = open_tab("/")
  tab.store(:local, "books", json.encode(saved))
  tab.reload()
  wait_for_advice()
  tab
}

// She leaves these books on March 1, and comes back this many days later.
pub fn come_back_to(left: Books, days: Int) -> BrowserTab {
  open_with(left).close()
  wait(24h * days)
  open_example()
}

pub fn cash_field(tab: BrowserTab) -> Text { tab.value("Cash as today begins") }

pub fn flags(tab: BrowserTab) -> List<Text> {
  tab.click("Cash")
  tab.texts(css(".shortfalls li"))
}

pub fn saved_books(tab: BrowserTab) -> Books {
  json.try_decode<Books>(tab.stored(:local, "books") else "") else panic("no books were saved")
}

// A single bill of $1,000, this many days after March 1.
pub fn rent_on(day: Int) -> Bill {
  Bill { id: 100, name: "Rent", amount: 1000, due: Date { ..march_1, day: 1 + day } }
}

pub fn march(day: Int) -> Date { Date { ..march_1, day } }

pub fn april(day: Int) -> Date { Date { ..march_1, month: 4, day } }

// An offer that takes all the free hours from March 1 to March 5.
pub fn first_week_offer(id: Int, name: Str, fee: Money, delay: Delay) -> Offer {
  Offer { id, name, hours: 30, start: march_1, deadline: march(5), fee, delay }
}

pub fn part_on(day: Int, amount: PartAmount) -> PartPayment {
  PartPayment { amount, due: march(day) }
}

// Each day on which money moves, with the cash at its end, as the Statement has them.
pub fn cash_steps(tab: BrowserTab) -> List<Text> {
  statement_rows(tab).map(cells => "{cells[0]}: {cells[2]}")
}

pub fn statement_rows(tab: BrowserTab) -> List<List<Text>> {
  tab.click("Statement")
  tab.texts(css("tbody td")).filter(it => it != "").chunks(4).map(cells => cells.map(it => it))
}
