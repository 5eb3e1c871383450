import test_tabs { css }
import ../visits { open_example }

with test_tabs

// The mural is open from day 7 to day 27 of 92. It gets 40 hours from day 7, and pays on day 34.
test "a lane has its job's dates, working days and payday" {
  tab = open_example()
  expect tab.attribute(css(".lane.ink-4 .window"), "style") == "left: 7.61%; width: 22.83%;"
  expect tab.count(css(".lane.ink-4 .work")) == 7
  expect tab.attribute(css(".lane.ink-4 .window + .work"), "style") == "left: 7.61%; width: 1.09%;"
  expect tab.attribute(css(".lane.ink-4 .wait"), "style") == "left: 30.43%; width: 6.52%;"
  expect tab.attribute(css(".lane.ink-4 .payday"), "style") == "left: 36.96%;"
  expect tab.texts(css(".lane.ink-4 .amount")) == ["$1,600"]
}

test "declined offers have no working days, and each bill has a mark for each month" {
  tab = open_example()
  expect tab.texts(css(".lane.declined .name")) == ["Drinks campaign", "Wedding portrait"]
  expect tab.count(css(".lane.declined .work")) == 0
  expect tab.count(css(".lane .bill")) == 8
  expect tab.attribute(css(".bill.income"), "data-tip") == "Zine invoice: $650 on Mar 8"
}
