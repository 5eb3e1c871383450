// Ways for page tests to open the page, and to read it. A test's clock starts on Monday,
// March 1, 2027.
import test_tabs { BrowserTab, css, open_tab }

pub fn open_example() -> BrowserTab { open_tab("/") }

pub fn answers(tab: BrowserTab) -> List<Text> { tab.texts(css(".answer")) }
