import test_tabs { BrowserTab }
import ../sample_entries { march }
import ../visits { come_back_to_pins, open_page, saved_books, wait_for_advice }

with test_tabs

// All that can be done to the Picture book or to the rent, and one thing that touches neither.
pub type Change =
  | unpin
  | edit_offer
  | remove_offer
  | edit_bill
  | remove_bill
  | catch_up
  | clear
  | other

pub fn make(change: Change, tab: BrowserTab) {
  match change {
    :unpin => tab.click("Pin Picture book")
    :edit_offer => edit_entry(tab, "Picture book", "Fee")
    :remove_offer => click_all(tab, ["Edit Picture book", "Remove"])
    :edit_bill => edit_entry(tab, "Rent", "Amount each time")
    :remove_bill => click_all(tab, ["Edit Rent", "Remove"])
    :catch_up => click_all(tab, ["Catch up", "Plan from today"])
    :clear => tab.click("Clear it and start mine")
    :other => tab.click("Pin Café mural")
  }

  wait_for_advice()
}

pub fn click_all(tab: BrowserTab, buttons: [Str]) {
  for button in buttons { tab.click(button) }
}

fn edit_entry(tab: BrowserTab, name: Str, field: Str) {
  tab.click("Edit {name}")
  tab.type(field, "1234")
  tab.click("Save")
}

// Both show the bills, four weeks after she pinned the Picture book.
pub fn open_two_tabs() -> (BrowserTab, BrowserTab) {
  (first, second) = (come_back_to_pins(["Picture book"], march(29)), open_page())
  for tab in [first, second] { tab.click("Bills") }
  (first, second)
}

test "saving a form undoes nothing that another tab has done since it was opened" {
  set_time_limit(300s)
  (editing, other) = open_two_tabs()
  editing.click(each("Edit Picture book", "Edit Rent"))
  make(each(Change.all), other)
  before = saved_books(other)
  editing.click("Save")
  wait_for_advice()
  expect saved_books(other) == before
}

test "a form is refused just if its own entry has changed, and then says so" {
  set_time_limit(300s)
  (entry, field, change) =
    each(("Picture book", "Job", Change.edit_offer), ("Rent", "Name", Change.edit_bill))
  (editing, other) = open_two_tabs()
  editing.click("Edit {entry}")
  make(change, other)
  editing.click("Save")
  expect editing.is_visible(outdated_form)

  click_all(editing, ["Cancel", "Edit {entry}"])
  make(:other, other)
  editing.type(field, "Renamed")
  editing.click("Save")
  wait_for_advice()
  expect other.is_visible("Edit Renamed")
}
