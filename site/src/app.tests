import test_tabs { css }
import ./visits { answers, begin_offer, open_example, wait_for_advice }

with test_tabs

test "the example turns down its best offer, which pays too late" {
  tab = open_example()
  expect answers(tab) == ["Take", "Decline", "Decline", "Take", "Take", "Take"]
  expect tab.texts(css(".verdict > *"))
    == ["Take 4 of your 6 offers.", "Your cash never drops below your $500 floor."]
  expect tab.texts(css(".summary dd"))
    == ["$8,540", "all in by May 26", "170 h", "at $50.24/h", "$650", "on Apr 20"]
  expect tab.texts(css(".facts p"))[..2]
    == ["24 h at $45.83/h, Mar 1 – Mar 14", "Pays Mar 28, 14 days after the deadline"]
}

test "a pin makes a new plan, lasts through a reload, and can be taken out" {
  tab = open_example()
  tab.click("Pin Drinks campaign")
  tab.reload()
  expect answers(tab) == ["Decline", "Promised", "Take", "Take", "Decline", "Decline"]
  expect tab.texts(css(".verdict p"))
    == ["You're below your $500 floor on 37 days, first on Apr 11, and by as much as $2,070."]
  tab.click("Pin Drinks campaign")
  expect tab.is_visible("Take 4 of your 6 offers.")
}

test "a double click pins once" {
  tab = open_example()
  tab.double_click("Pin Magazine cover")
  expect answers(tab)[0] == "Promised"
}

test "she can clear the example and start her own" {
  tab = open_example()
  tab.click("Clear it and start mine")
  expect tab.is_visible("No offers to weigh yet.") and not tab.is_visible("Clear it and start mine")
  expect tab.texts(css(".summary .figure")) == ["$0", "0 h", "$0"]
  begin_offer(tab, "Logo")
  tab.click("Save")
  expect tab.is_visible("Take this offer.")
}

test "changes can be undone and redone, by button or by key" {
  tab = open_example()
  tab.click("Pin Drinks campaign")
  tab.click("Clear it and start mine")
  tab.click("Undo")
  expect answers(tab)[1] == "Promised"
  tab.press("ctrl+z")
  expect answers(tab)[1] == "Decline" and tab.is_disabled("Undo")
  tab.click("Redo")
  expect answers(tab)[1] == "Promised"
}

test "two tabs with forms open keep each other's offers, and neither can undo the other's" {
  (first, second) = (open_example(), open_example())
  begin_offer(first, "Logo")
  begin_offer(second, "Poster")
  first.click("Save")
  second.click("Save")
  wait_for_advice()
  expect first.texts(css(".offer h3"))[6..] == ["Logo", "Poster"]
  expect first.is_disabled("Undo")
}

test "every tab fits a phone, even with a long name and a large fee" {
  set_time_limit(120s)
  tab = open_example()
  tab.resize(360, 740)
  begin_offer(tab, "Illustrations".repeat(6))
  tab.type("Fee", "99999999.99")
  tab.click("Save")
  for side in ["Cash", "Hours", "Bills", "Statement"] {
    tab.click(side)
    expect not tab.overflows_horizontally(css("html"))
  }
}

test "she's told if what was saved can't be read" {
  tab = open_example()
  tab.store(:local, "books", `{"cash": "lots"}`)
  tab.reload()
  expect tab.has_text(css("aside[role=alert]"), "couldn't be read")
}

test "clicking and typing at random never breaks the page" {
  set_time_limit(180s)
  open_example().run_random_steps(100)
}
