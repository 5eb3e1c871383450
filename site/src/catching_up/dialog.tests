// Catching up from start to end, the cash that she types, Cancel and Undo.
import test_tabs { css }
import ../rules/books { Books }
import ../sample_entries { awaiting_quick, march, owed_for_a_zine, promised_a_logo }
import ../visits { come_back, come_back_to_pins, open_with, saved_books, wait_for_advice }
import ./steps { begin_catching_up, cash_field, cash_remark, pinned_jobs }

with test_tabs

test "coming back later, she's asked to catch up, and promised work is carried over" {
  tab = come_back_to_pins(["Magazine cover", "Picture book", "Café mural"], march(29))
  expect tab.is_visible("This plan starts on Mar 1, 28 days ago.")
  tab.click("Catch up")
  expect pinned_jobs(tab) == [
    "Magazine cover is done and paid.",
    "Picture book has 20 h left.",
    "Café mural is done, and becomes an unpaid invoice.",
  ]
  expect cash_field(tab) == "1900.00"
  tab.type("Cash as today begins", "1700")
  tab.click("Plan from today")
  expect not tab.is_visible("Catch up")
  expect tab.texts(css(".offer h3"))
    == ["Drinks campaign", "Wedding portrait", "Picture book", "Board game box"]
  expect tab.texts(css(".shortfalls li")) == ["Apr 20 – May 1 $50 short"]
  wait_for_advice()
  expect tab.texts(css(".reason"))[0] == "Its deadline has passed."
}

test "her own cash stands, Cancel changes nothing, and one Undo takes it all back" {
  before = Books { ..promised_a_logo, bills: owed_for_a_zine.bills }
  tab = come_back(open_with(before), march(15))
  for button in ["Cancel", "Plan from today"] {
    expect saved_books(tab) == before
    tab.click("Catch up")
    expect cash_field(tab) == "1750.00"
    tab.type("Hours left: Logo", "6")
    expect cash_field(tab) == "1250.00"
    tab.type("Cash as today begins", "700")
    tab.click("Not paid yet: Zine, Mar 8")
    expect cash_field(tab) == "700"
    tab.click(button)
  }

  expect saved_books(tab).cash == 700
  tab.click("Undo")
  expect saved_books(tab) == before and tab.is_disabled("Undo")
}

test "cash that differs from the suggested cash is remarked on, and accepted" {
  tab = begin_catching_up(awaiting_quick, march(8))
  expect cash_remark(tab) == ""
  tab.type("Cash as today begins", each("", "-92233720368547758"))
  expect cash_remark(tab) == ""
  tab.type("Cash as today begins", "199.99")
  expect cash_remark(tab) == "This is $0.01 less than the suggested cash of $200."
  tab.click("Plan from today")
  expect saved_books(tab).cash == 199.99 and saved_books(tab).bills.size == 2
}
