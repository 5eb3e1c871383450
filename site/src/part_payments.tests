// How the whole page shows a fee that's paid in parts.
import test_tabs { css }
import ./catching_up/steps { paid_to_her }
import ./rules/books { Books }
import ./rules/entries { Offer, PartPayment }
import ./sample_entries { atlas, first_week_offer, march, march_1, part_on, quick }
import ./visits { answers, cash_steps, come_back, open_with, saved_books, statement_rows }

with test_tabs

const in_two_parts = Offer { ..atlas, parts: [part_on(15, 600), part_on(1, 900)] }

// The chart has 60 days.
test "the card, the lane and the statement show each payment with its day" {
  tab = open_with(Books { first_day: march_1, offers: [in_two_parts] })
  expect tab.texts(css(".facts p")) == [
    "60 h at $50/h, Mar 1 – Mar 26",
    "Pays $900 on Mar 1",
    "Pays $600 on Mar 15",
    "Pays the balance of $1,500 on Apr 25, 30 days after the deadline",
  ]
  expect tab.texts(css(".summary dd"))
    == ["$3,000", "all in by Apr 25", "60 h", "at $50/h", "$900", "on Mar 1"]
  expect tab.texts(css(".lane li")) == ["$900 on Mar 1", "$600 on Mar 15", "$1,500 on Apr 25"]
  expect ["Mar 1", "Mar 15", "Apr 25"].map(
    it => tab.attribute(css("[data-tip='Pays {it}']"), "style") else ""
  ) == ["left: 0%;", "left: 23.33%;", "left: 91.67%;"]
  expect statement_rows(tab) == [
    "Mar 1 | Atlas +$900 | $900 | –",
    "Mar 15 | Atlas +$600 | $1,500 | –",
    "Apr 25 | Atlas +$1,500 | $3,000 | –",
  ]
}

test "the fees are all in by a part payment that comes after the balance" {
  offer = Offer { ..first_week_offer(11, "Logo", 1000, 0), parts: [part_on(31, 400)] }
  tab = open_with(Books { first_day: march_1, offers: [offer] })
  expect tab.is_visible("all in by Mar 31")
  expect tab.texts(css(".facts p"))[1..]
    == ["Pays the balance of $600 on Mar 5, on the deadline", "Pays $400 on Mar 31"]
  expect cash_steps(tab) == ["Mar 5: $600", "Mar 31: $1,000"]
}

test "a balance of nothing isn't a payment" {
  tab = open_with(Books {
    first_day: march_1,
    offers: [Offer { ..in_two_parts, already_paid: 1500 }],
  })

  expect tab.texts(css(".summary dd"))[..2] == ["$3,000", "all in by Mar 15"]
  expect tab.texts(css(".facts p"))[1..]
    == ["Already paid $1,500", "Pays $900 on Mar 1", "Pays $600 on Mar 15"]
  expect tab.count(css(".give-back")) == 0
  expect cash_steps(tab) == ["Mar 1: $900", "Mar 15: $1,500"]
}

test "a declined offer brings in nothing, and what it has paid may have to be given back" {
  small = Offer {
    ..first_week_offer(12, "Small", 800, 30),
    already_paid: 200,
    parts: [part_on(3, 300)],
  }

  offers = [quick, small]
  tab = open_with(Books { first_day: march_1, cash: 200, offers })
  expect answers(tab) == ["Take", "Decline"]
  expect tab.texts(css("[aria-label=Small] .give-back"))
    == ["You may have to give back the $200 that's already paid."]
  expect tab.texts(css(".summary dd"))[4..] == ["$200", "on Mar 1"]
  expect cash_steps(tab) == ["Mar 5: $1,200"]

  expect tab.texts(css(".term strong")) == ["A fee of $1,001", "A deadline of Mar 12"]
  tab.click("Apply to Small: A fee of $1,001")
  expect tab.texts(css(".summary dd"))[4..] == ["$200", "on Mar 1"]
  expect cash_steps(tab) == ["Mar 3: $500", "Apr 4: $1,001"]
}

test "pointing at a declined offer draws its part payments" {
  small = Offer { ..first_week_offer(12, "Small", 900, 0), parts: [part_on(3, 300)] }
  tab = open_with(Books { first_day: march_1, offers: [quick, small] })
  tab.hover(css("[aria-label=Small] h3"))

  // The chart has 28 days, and goes from -$200 up to $1,200.
  expect tab.attribute(css("path.what-if"), "d") == "M0 85.71H7.14V64.29H14.29V21.43H100"
}

test "the page explains part payments and deposits" {
  tab = open_with(Books { first_day: march_1 })
  tab.click("How the page chooses")
  expect tab.has_text(css("details"), "part payments each count from their own day")
  expect tab.has_text(css("details"), "A deposit moves a whole amount from the balance")
}

// Five of these fit. Each has paid $100, and pays $10 on five days in March and on the last day
// that it can.
fn full_books() -> Books {
  var books = Books { first_day: march_1 }
  var parts = List.filled_by(5, n => part_on(1 + n, 10))
  parts.push(PartPayment { amount: 10, due: books.date_of(1095) })
  for id in 10..30 {
    offer = first_week_offer(id, "Spot {id}", 1000, 0)
    books.offers.push(Offer { ..offer, hours: 6, is_pinned: true, already_paid: 100, parts })
  }

  books
}

test "twenty offers with six part payments each are planned, drawn and caught up" {
  set_time_limit(300s)
  tab = open_with(full_books())
  expect tab.texts(css(".summary dd"))[..2] == ["$5,000", "all in by Feb 28, 2030"]
  expect tab.count(css(".lane li")) == 20 * 7

  later = come_back(tab, march(15))
  later.resize(360, 740)
  expect not later.overflows_horizontally(css("html"))
  later.click("Catch up")
  expect paid_to_her(later).size == 20 * 5 + 5
  later.click("Plan from today")
  after = saved_books(later)
  expect after.cash == 20 * 50 + 5 * 840
  expect after.offers.size == 15 and after.bills.size == 5
}
