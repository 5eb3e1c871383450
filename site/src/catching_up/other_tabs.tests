// Catching up while another tab changes the books, or has a form open.
import test_tabs { css }
import ../sample_entries { march, promised_a_logo }
import ../views/form_dialog { Change, click_all, make, open_two_tabs }
import ../visits { come_back_to_pins, open_page, saved_books, wait_for_advice }
import ./steps { begin_catching_up, cash_field }

with test_tabs

test "a form that's open in another tab can't bring a finished job back beside its invoice" {
  (editing, other) = (come_back_to_pins(["Magazine cover"], march(8)), open_page())
  editing.click("Edit Magazine cover")
  other.click("Catch up")
  other.click("Plan from today")
  wait_for_advice()
  editing.click("Save")
  wait_for_advice()
  expect not other.texts(css(".offer h3")).has("Magazine cover")
  expect editing.is_visible("This job is done, and is now an unpaid invoice under Bills.")
}

test "a form that's open in another tab can't bring back the hours that she has worked" {
  (editing, other) = (come_back_to_pins(["Picture book"], march(29)), open_page())
  editing.click("Edit Picture book")
  other.click("Catch up")
  other.click("Plan from today")
  wait_for_advice()
  editing.type("Job", "Storybook")
  editing.click("Save")
  wait_for_advice()
  expect other.texts(css(".facts p")).has("20 h at $175/h, Mar 8 – Apr 11")
}

test "the cash that it suggests follows another tab, until she types her own" {
  (asked, other) = (come_back_to_pins(["Magazine cover"], march(29)), open_page())
  asked.click("Catch up")
  expect cash_field(asked) == "1900.00"
  other.click("Pin Magazine cover")
  wait_for_advice()
  expect cash_field(asked) == "800.00"

  asked.type("Cash as today begins", "750")
  other.click("Pin Magazine cover")
  wait_for_advice()
  expect cash_field(asked) == "750"
}

test "the hours left follow another tab until she types them, and only count for a pinned job" {
  asked = begin_catching_up(promised_a_logo, march(2))
  other = open_page()
  expect asked.value("Hours left: Logo") == "6.00"
  other.click("Edit Logo")
  other.type("Hours of work", "15")
  other.click("Save")
  wait_for_advice()
  expect asked.value("Hours left: Logo") == "9.00"

  asked.type("Hours left: Logo", each("0", "-1"))
  other.click("Pin Logo")
  wait_for_advice()
  asked.click("Plan from today")
  expect saved_books(asked).first_day == march(2)
  expect saved_books(asked).offers.map(it => it.hours.units) == [15_00]
}

test "catching up gives the same books, however long its dialog has been open" {
  set_time_limit(300s)
  (asked, other) = open_two_tabs()
  asked.click("Catch up")
  make(each(Change.unpin, Change.remove_offer, Change.edit_bill, Change.remove_bill), other)
  asked.click("Plan from today")
  caught_up = saved_books(asked)
  click_all(asked, ["Undo", "Catch up", "Plan from today"])
  expect saved_books(asked) == caught_up
}
