// Ways for page tests to open the page, and to read it. A test's clock starts on Monday,
// March 1, 2027.
import test_tabs { BrowserTab, css, open_tab, wait }

pub fn open_example() -> BrowserTab {
  tab = open_tab("/")
  wait_for_advice()
  tab
}

pub fn wait_for_advice() { wait(1s) }

pub fn answers(tab: BrowserTab) -> List<Text> { tab.texts(css(".answer")) }

// Fills in the form for a new offer, which the example has just enough spare time for.
pub fn begin_offer(tab: BrowserTab, name: Str) {
  tab.click("Add an offer")
  tab.type("Job", name)
  tab.type("Hours of work", "5.5")
  tab.type("Fee", "300.25")
  tab.type("Deadline", "2027-03-05")
}
