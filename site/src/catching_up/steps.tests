// Ways for page tests to open Catch up, and to read it.
import test_tabs { BrowserTab, css }
import time { Date }
import ../rules/books { Books }
import ../visits { come_back, open_with }

// She leaves these books on March 1, and presses Catch up on a later day.
pub fn begin_catching_up(left: Books, today: Date) -> BrowserTab {
  catch_up_later(open_with(left), today)
}

pub fn catch_up_later(tab: BrowserTab, today: Date) -> BrowserTab {
  later = come_back(tab, today)
  later.click("Catch up")
  later
}

pub fn pinned_jobs(tab: BrowserTab) -> List<Text> { tab.texts(css(".jobs p")) }

pub fn paid_to_her(tab: BrowserTab) -> List<Text> { tab.texts(css(".receipts p")) }

pub fn still_to_come(tab: BrowserTab) -> List<Text> { tab.texts(css(".to-come p")) }

pub fn bills_paid(tab: BrowserTab) -> List<Text> { tab.texts(css(".bills p")) }

pub fn cash_field(tab: BrowserTab) -> Text { tab.value("Cash as today begins") }

pub fn cash_remark(tab: BrowserTab) -> Text { tab.texts(css(".difference")).join("") }

// Marks the payment at this position under "Paid to you" as not paid yet.
pub fn disown(tab: BrowserTab, position: Size) {
  tab.click(css(".receipts li:nth-child({position + 1}) [type=checkbox]"))
}
