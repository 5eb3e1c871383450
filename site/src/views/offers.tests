import test_tabs { css }
import ../visits { answers, begin_offer, open_example }

with test_tabs

test "a new offer joins the plan" {
  tab = open_example()
  begin_offer(tab, " Logo ")
  tab.type("Days from deadline to payment", "1")
  tab.click("Save")
  expect tab.texts(css("[aria-label=Logo] .facts p"))
    == ["5.5 h at $54.59/h, Mar 1 – Mar 5", "Pays Mar 6, 1 day after the deadline"]
  expect tab.texts(css(".summary .figure")) == ["$8,840.25", "175.5 h", "$950.25"]
}

test "a mistake is explained, and nothing is saved" {
  set_time_limit(180s)
  (field, typed, message) = each(
    ("Job", "  ", "Give it a name."),
    ("Hours of work", "0", "Enter the hours, above 0 and up to 10,000."),
    ("Fee", "", "Enter the fee, from 0 to 100,000,000."),
    ("Fee", "-5", "Enter the fee, from 0 to 100,000,000."),
    ("Start", "2027-03-06", "The deadline is before the start."),
    ("Deadline", "", "Enter the deadline."),
    ("Deadline", "9999-12-31", "That date is more than two years off. Check its year."),
    ("Days from deadline to payment", "366", "Enter a payment delay from 0 to 365 days."),
  )
  tab = open_example()
  begin_offer(tab, "Logo")
  tab.type(field, typed)
  tab.click("Save")
  expect tab.texts(css("dialog .alert")) == [message]
  tab.click("Cancel")
  expect answers(tab).size == 6
}

test "an edit replaces the offer, and one that's abandoned leaves no trace" {
  tab = open_example()
  tab.click("Edit Wedding portrait")
  tab.type("Fee", "9999")
  tab.press("escape")
  tab.click("Edit Wedding portrait")
  tab.type("Hours of work", "4")
  tab.click("Save")
  expect answers(tab) == ["Take", "Decline", "Take", "Take", "Take", "Take"]
  expect tab.texts(css(".summary .figure"))[0] == "$9,020"
}

test "removing a job frees its hours for another" {
  tab = open_example()
  tab.click("Edit Board game box")
  tab.click("Remove")
  expect answers(tab) == ["Take", "Decline", "Take", "Take", "Take"]
}

test "the page says so when it can take no more offers" {
  set_time_limit(120s)
  tab = open_example()
  for n in 7..=20 {
    begin_offer(tab, "Spot {n}")
    tab.click("Save")
  }

  expect answers(tab).size == 20
  expect tab.is_disabled("Add an offer") and tab.is_visible(too_many_offers)
}
