import test_tabs { css, wait }
import ../visits { open_example, wait_for_advice }

with test_tabs

test "coming back later, she's asked to catch up, and promised work is carried over" {
  first_visit = open_example()
  for name in ["Magazine cover", "Picture book", "Café mural"] { first_visit.click("Pin {name}") }
  first_visit.close()
  wait(24h * 28)

  tab = open_example()
  expect tab.is_visible("This plan starts on Mar 1, 28 days ago.")
  tab.click("Catch up")
  expect tab.texts(css("dialog li")) == [
    "Magazine cover is done and paid.",
    "Picture book has 20 h left.",
    "Café mural is done, and becomes an unpaid invoice.",
  ]
  expect tab.value("Cash as today begins") == "1900.00"
  tab.type("Cash as today begins", "1700")
  tab.click("Plan from today")
  expect not tab.is_visible("Catch up")
  expect tab.texts(css(".offer h3"))
    == ["Drinks campaign", "Wedding portrait", "Picture book", "Board game box"]
  expect tab.texts(css(".shortfalls li")) == ["Apr 20 – May 1 $50 short"]
  wait_for_advice()
  expect tab.texts(css(".reason"))[0] == "Its deadline has passed."
}

test "a page that's left open notices the next day" {
  set_time_limit(120s)
  tab = open_example()
  tab.click("Hide this")
  wait(24h)
  expect tab.is_visible("This plan starts on Mar 1, 1 day ago.")
}

test "a form that's open in another tab can't bring a finished job back beside its invoice" {
  first_visit = open_example()
  first_visit.click("Pin Magazine cover")
  first_visit.close()
  wait(24h * 7)

  (editing, other) = (open_example(), open_example())
  editing.click("Edit Magazine cover")
  other.click("Catch up")
  other.click("Plan from today")
  wait_for_advice()
  editing.click("Save")
  wait_for_advice()
  expect not other.texts(css(".offer h3")).has("Magazine cover")
  expect editing.is_visible("This job is done, and is now an unpaid invoice under Bills.")
}

test "a form that's open in another tab can't bring back the hours that she has worked" {
  first_visit = open_example()
  first_visit.click("Pin Picture book")
  first_visit.close()
  wait(24h * 28)

  (editing, other) = (open_example(), open_example())
  editing.click("Edit Picture book")
  other.click("Catch up")
  other.click("Plan from today")
  wait_for_advice()
  editing.type("Job", "Storybook")
  editing.click("Save")
  wait_for_advice()
  expect other.texts(css(".facts p")).has("20 h at $175/h, Mar 8 – Apr 11")
}

test "the cash that it suggests follows another tab, until she types her own" {
  first_visit = open_example()
  first_visit.click("Pin Magazine cover")
  first_visit.close()
  wait(24h * 28)

  (asked, other) = (open_example(), open_example())
  asked.click("Catch up")
  expect asked.value("Cash as today begins") == "1900.00"
  other.click("Pin Magazine cover")
  wait_for_advice()
  expect asked.value("Cash as today begins") == "800.00"

  asked.type("Cash as today begins", "750")
  other.click("Pin Magazine cover")
  wait_for_advice()
  expect asked.value("Cash as today begins") == "750"
}
