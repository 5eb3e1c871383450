import test_tabs { css }
import ./visits { answers, open_example }

with test_tabs

test "the example turns down its best offer, which pays too late" {
  tab = open_example()
  expect answers(tab) == ["Take", "Decline", "Decline", "Take", "Take", "Take"]
  expect tab.texts(css(".verdict > *"))
    == ["Take 4 of your 6 offers.", "Your cash never drops below your $500 floor."]
  expect tab.texts(css(".summary dd"))
    == ["$8,540", "all in by May 26", "170 h", "at $50.24/h", "$650", "on Apr 20"]
  expect tab.texts(css(".facts p"))[..2]
    == ["24 h at $45.83/h, Mar 1 – Mar 14", "Pays Mar 28, 14 days after the deadline"]
}

test "a pin makes a new plan, lasts through a reload, and can be taken out" {
  tab = open_example()
  tab.click("Pin Drinks campaign")
  tab.reload()
  expect answers(tab) == ["Decline", "Promised", "Take", "Take", "Decline", "Decline"]
  expect tab.texts(css(".verdict p"))
    == ["You're below your $500 floor on 37 days, first on Apr 11, and by as much as $2,070."]
  tab.click("Pin Drinks campaign")
  expect tab.is_visible("Take 4 of your 6 offers.")
}
