// Drawn books and drawn answers, checked against each test's own account of what she really has.
import locale
import messages { Intl }
import random
import test_tabs
import time { Date }
import ../rules/books { Books }
import ../rules/entries { Number, Offer, days_after }
import ../rules/sample_books { random_books, random_split_books }
import ../sample_entries { march, march_1 }
import ../visits { open_with, saved_books }
import ./steps { disown, paid_to_her }

with test_tabs, Intl = messages.English {}

// Books that she left up to ten weeks before March 1, with many invoices and pins.
fn books_left_earlier(seed: Int) -> Books {
  first_day = march_1.plus_days(-1 - seed * 13 % 70) else panic("not a date")
  var left = random_books(u64(seed), first_day: first_day)
  for edit bill in left.bills { bill.is_income = bill.id % 2 == 0 }
  for edit offer in left.offers { offer.is_pinned = offer.id % 3 != 2 }
  left
}

// All that's still to come to her, in invoices and offers.
fn total_owed(books: Books) -> Int {
  books.problem().payments.sum(it => max(0, it.cents)) + books.offers.sum(it => it.fee.units)
}

// Her cash as March 1 begins, if she has paid her bills and nobody has paid her.
fn cash_with_nothing_in(books: Books) -> Int {
  days = books.day_of(march_1)
  books.cash.units
    + books.problem().payments.filter(it => it.day < days).sum(it => min(0, it.cents))
}

test "she can disown any money that's supposed to have come, and is then still owed it" {
  set_time_limit(120s)
  before = books_left_earlier(each(0..16))
  tab = open_with(before)
  tab.click("Catch up")
  for row in 0..paid_to_her(tab).size { disown(tab, row) }

  tab.click("Plan from today")
  after = saved_books(tab)
  expect after.first_day == march_1
  expect after.cash.units == cash_with_nothing_in(before)
    and total_owed(after) == total_owed(before)
}

test "a job is done just if she says so, and each sum that she's owed ends up in one place" {
  set_time_limit(120s)
  seed = each(0..16)
  var rng = random.new(u64(seed))
  before = books_left_earlier(seed)
  tab = open_with(before)
  tab.click("Catch up")
  var unfinished = List<Offer>()
  for offer in before.offers {
    hours = if offer.is_pinned { Number.units(rng.below(3) * 725) } else { offer.hours }
    if offer.is_pinned { tab.type("Hours left: {offer.name}", "{hours}") }
    if hours > 0 { unfinished.push(Offer { ..offer, hours }) }
  }

  for row in 0..paid_to_her(tab).size {
    if rng.below(2) == 0 { disown(tab, row) }
  }

  tab.click("Plan from today")
  after = saved_books(tab)
  expect after.first_day == march_1 and after.offers == unfinished
  expect after.cash.units + total_owed(after) == cash_with_nothing_in(before) + total_owed(before)
  ids = after.offers.map(it => it.id) + after.bills.map(it => it.id)
  expect Set.of(ids).size == ids.size
}

// Each month of each bill that's still to pay, from the plan's first day on.
fn bills_in(books: Books) -> List<(Text, Date, Int)> {
  books.bills
    .filter(it => not it.is_income)
    .flat_map(
      bill => bill.dates_from(books.first_day).map(due => (bill.name, due, bill.amount.units))
    )
}

test "whichever bills she has paid, those leave her cash and the rest are still to pay" {
  set_time_limit(120s)
  seed = each(0..16)
  var rng = random.new(u64(seed))
  var before = books_left_earlier(seed)
  before.offers.clear()
  for edit bill in before.bills { bill.is_income = false }
  tab = open_with(before)
  tab.click("Catch up")

  var real_cash = before.cash.units, to_pay = List<(Text, Date, Int)>()
  for (name, due, cents) in bills_in(before) {
    if due >= march_1 {
      to_pay.push((name, due, cents))
    } else if rng.below(2) == 0 {
      real_cash -= cents
    } else {
      (row, new_day) = ("{name}, {locale.date(due, :month_and_day)}", march(1 + rng.below(31)))
      tab.click("Not paid yet: {row}")
      tab.type("Day that you'll pay: {row}", "{new_day}")
      to_pay.push((name, new_day, cents))
    }
  }

  tab.click("Plan from today")
  after = saved_books(tab)
  expect after.first_day == march_1 and after.cash.units == real_cash
  expect bills_in(after).sorted() == to_pay.sorted()
  expect Set.of(after.bills.map(it => it.id)).size == after.bills.size
}

// A sum that she's owed. `title` is what catching up calls it.
data Owed { name: Text, title: Text, due: Date, cents: Int }

// Each month of each invoice, and each part payment and balance of each pinned job.
fn sums_owed(books: Books) -> List<Owed> {
  var owed = List<Owed>()
  for bill in books.bills.filter(it => it.is_income) {
    for due in bill.dates_from(books.first_day) {
      owed.push(Owed { name: bill.name, title: bill.name, due, cents: bill.amount.units })
    }
  }

  for offer in books.offers.filter(it => it.is_pinned) {
    name = offer.name
    for at, part in offer.parts {
      due = days_after(part.due, if part.is_fixed { 0 } else { books.lateness })
      owed.push(Owed {
        name,
        title: "{name} (part payment {at + 1})",
        due,
        cents: part.amount.units,
      })
    }

    due = days_after(offer.deadline, offer.delay + books.lateness)
    if offer.balance() > 0 {
      owed.push(Owed { name, title: name, due, cents: offer.balance().units })
    }
  }

  owed
}

test "whoever has really paid her, that's the suggested cash, and just the rest is still to come" {
  set_time_limit(180s)
  seed = each(0..16)
  var rng = random.new(u64(seed))
  var before = random_split_books(u64(seed), first_day: days_after(march_1, -1 - rng.below(40)))
  before.lateness = [0, 14][seed % 2]
  for edit bill in before.bills { bill.is_income = true }
  for edit offer in before.offers { offer.is_pinned = offer.id % 3 != 2 }
  tab = open_with(before)
  tab.click("Catch up")
  var unfinished = Set<Text>()
  for offer in before.offers.filter(it => it.is_pinned) {
    if rng.below(2) == 0 { unfinished.add(offer.name) }
    tab.type("Hours left: {offer.name}", if unfinished.has(offer.name) { "2" } else { "0" })
  }

  var real_cash = before.cash.units, still_owed = List<(Text, Date, Int)>()
  owed = sums_owed(before)
  for sum in owed {
    // A client pays an invoice's months in order, and at most one of them early.
    is_later_month = owed.any(it => it.title == sum.title and march_1 <= it.due < sum.due)
    has_come = not is_later_month and rng.below(2) == 0
    is_supposed = sum.due < march_1 and not unfinished.has(sum.title)
    row = "{sum.title}, {locale.date(sum.due, :month_and_day)}"
    if has_come and not is_supposed { tab.click("Paid already: {row}") }
    if is_supposed and not has_come { tab.click("Not paid yet: {row}") }
    if has_come {
      real_cash += sum.cents
    } else {
      still_owed.push((sum.name, if is_supposed { march(15) } else { sum.due }, sum.cents))
    }
  }

  tab.click("Plan from today")
  after = saved_books(tab)
  expect after.first_day == march_1 and after.cash.units == real_cash
  expect sums_owed(after).map(it => (it.name, it.due, it.cents)).sorted() == still_owed.sorted()
}
