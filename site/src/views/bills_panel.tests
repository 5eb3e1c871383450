import test_tabs { BrowserTab, css }
import ../visits { answers, bill_rows, open_example }

with test_tabs

fn open_bills() -> BrowserTab {
  tab = open_example()
  tab.click("Bills")
  tab
}

fn fill_in(tab: BrowserTab, amount: Str, due: Str) {
  tab.type("Name", "Extra")
  tab.type("Amount each time", amount)
  tab.type("First due", due)
  tab.click("Save")
}

test "the bills are listed by when they're next due" {
  expect bill_rows(open_example()) == [
    "Living costs | Mar 4 | Monthly, 3 times | -$600",
    "Zine invoice | Mar 8 | Once | +$650",
    "Rent | Mar 11 | Monthly, 3 times | -$1,350",
    "Quarterly tax | Apr 20 | Once | -$900",
  ]
}

// The plan with the campaign falls $2,070 below the floor.
test "with just enough more cash, or a lower floor, she can wait for the slow payer" {
  (field, too_tight, enough) =
    each(("Cash as Mar 1 begins", "4169.99", "4,170"), ("Floor to stay above", "-1569.99", "-1570"))
  tab = open_bills()
  tab.type(field, too_tight)
  tab.press("enter")
  expect answers(tab)[1] == "Decline"
  tab.type(field, enough)
  tab.press("enter")
  expect answers(tab)[1] == "Take"
}

test "a distant bill that leaves her a cent short is flagged" {
  tab = open_bills()
  tab.click("Add a bill")
  fill_in(tab, "4040.01", "2028-06-01")
  tab.click("Cash")
  expect tab.texts(css(".shortfalls li")) == ["Jun 1, 2028 onward $0.01 short"]
}

test "money that she's owed counts from the day that it's due" {
  (due, lowest) = each(("2027-04-20", "$750"), ("2027-04-21", "$650"))
  tab = open_bills()
  tab.click("Add money you're owed")
  fill_in(tab, "100", due)
  expect tab.texts(css(".summary .figure"))[2] == lowest
}

test "a bill in the past is refused, and not silently left out" {
  tab = open_bills()
  tab.click("Add a bill")
  fill_in(tab, "100", "2027-02-28")
  expect tab.is_visible(
    "That date has passed. If it's still unpaid, give the day that it will be paid."
  )
}

test "a bill can be changed and removed, in any currency" {
  tab = open_bills()
  tab.type("Currency", "EUR")
  tab.click("Edit Quarterly tax")
  tab.type("Amount each time", "1000")
  tab.click("Save")
  expect tab.texts(css(".summary .figure"))[2] == "€550"
  tab.click("Edit Quarterly tax")
  tab.click("Remove")
  expect tab.texts(css(".summary .figure"))[2] == "€800"
}
