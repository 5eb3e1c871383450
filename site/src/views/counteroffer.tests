import random
import test_tabs { BrowserTab, css }
import time { Date }
import ../rules/books { Books }
import ../rules/entries { Bill, Money, Number, Offer, PartPayment }
import ../rules/job { max_cents }
import ../rules/plan { Plan }
import ../rules/samples { random_problem }
import ../rules/search
import ../rules/slow_model
import ../sample_entries { first_week_offer, march, march_1, part_on, quick, rent_on }
import ../visits {
  answers, begin_offer, cash_steps, open_example, open_with, saved_books, wait_for_advice,
}

with test_tabs

test "each declined offer says why, and what would get it in" {
  tab = open_example()
  expect tab.texts(css("[aria-label='Drinks campaign'] .advice p")) == [
    "It would push out Magazine cover, Café mural, and Board game box, and you'd be $1,170 below your floor on Apr 11. But you'd earn $2,640 more, and pinning it would overrule the page.",
    "No fee would get it in. Any one of these would:",
    "A deadline of Apr 21 24 days later",
    "Payment by Apr 11 14 days after the deadline",
    "A deposit of $2,070 on Mar 1, 29% of the fee",
  ]
  expect tab.texts(css("[aria-label='Wedding portrait'] .advice p")) == [
    "It would push out Board game box, and you'd earn $1,860 less.",
    "Any one of these would get it in:",
    "A fee of $1,600 $100/h, $1,120 more in all",
    "A deadline of Apr 13 16 days later",
  ]
}

test "applying any of the terms gets its offer taken" {
  set_time_limit(180s)
  (position, button) = each(
    (1, "Drinks campaign: A deadline of Apr 21"),
    (1, "Drinks campaign: Payment by Apr 11"),
    (2, "Wedding portrait: A fee of $1,600"),
    (2, "Wedding portrait: A deadline of Apr 13"),
  )
  tab = open_example()
  tab.click("Apply to {button}")
  expect answers(tab)[position] == "Take"
}

test "advice follows a pin" {
  tab = open_example()
  tab.click("Pin Café mural")
  wait_for_advice()
  expect tab.texts(css("[aria-label='Wedding portrait'] .term strong"))
    == ["A fee of $2,340", "A deadline of Apr 13"]
}

test "a promise that can't be kept is flagged, with the deadline that would save it" {
  tab = open_example()
  tab.click("Pin Drinks campaign")
  tab.click("Pin Café mural")
  wait_for_advice()
  expect answers(tab)[1] == "Promised, but won't fit" and answers(tab)[4] == "Promised"
  expect tab.texts(css("[aria-label='Drinks campaign'] .advice p")) == [
    "Your other promises leave too few hours for it.",
    "This would get it in:",
    "A deadline of Mar 30 2 days later",
  ]
  expect tab.is_visible("You've promised more than fits, so this plan leaves out Drinks campaign.")
}

test "a promise that a higher fee would swap for another isn't told that no fee would get it in" {
  var books = Books { first_day: march_1, week: [0, 0, 0, 0, 0, 0, 0] }
  books.set_free_hours(march_1, 8)
  tab = open_with(books)
  for name in ["Logo", "Poster"] {
    begin_offer(tab, name)
    tab.click("I've already promised this job")
    tab.click("Save")
  }

  wait_for_advice()
  expect tab.texts(css("[aria-label=Poster] .lead")) == [
    "No new fee, deadline, payment delay or deposit alone would get it in without breaking another promise.",
  ]
  tab.click("Edit Poster")
  tab.type("Fee", "301")
  tab.click("Save")
  expect answers(tab) == ["Promised, but won't fit", "Promised"]
}

test "when it says flatly that no fee would get an offer in, none would" {
  set_time_limit(120s)
  for seed in 0..300 {
    // With many promises and few days, there's often no deadline that helps.
    var crowded = random_problem(u64(seed))
    crowded.free.truncate(5)
    for edit job in crowded.jobs { job.is_pinned = job.id % 3 != 0 }

    chosen = search.best(crowded)
    for position, job in crowded.jobs {
      if chosen.selection.has(position) { continue }
      said = lead_in(terms.ways_in(crowded, position, chosen), job)
      if said.starts_with("No ") and not said.ends_with("without breaking another promise.") {
        var richer = copy crowded
        richer.jobs[position].fee = max_cents
        expect not slow_model.choose(richer).has(job.id)
      }
    }
  }
}

test "a large fee that ends a shortfall is worth a month's wait, whatever other bills there are" {
  offers = [first_week_offer(1, "Small", 50, 14), first_week_offer(2, "Big", 5000, 30)]
  var books = Books { first_day: march_1, offers, bills: [rent_on(2)] }
  if each(false, true) {
    books.bills.push(Bill { id: 101, name: "Nothing", amount: 0, due: books.date_of(60) })
  }

  tab = open_with(books)
  expect answers(tab) == ["Decline", "Take"]
  expect tab.texts(css(".shortfalls li")) == ["Mar 2 – Apr 3 $1,000 short"]
  expect tab.texts(css(".term strong"))[0] == "A fee of $902"
}

// Small leaves her $1,000 short for 3 days and $500 for 176, which is as much as $1,000 for 91.
test "the shortfall is added up over exactly 180 days" {
  (delay, small, big) = each((88, "Decline", "Take"), (89, "Take", "Decline"))
  offers = [first_week_offer(1, "Small", 500, 0), first_week_offer(2, "Big", 1000, delay)]
  tab = open_with(Books { first_day: march_1, offers, bills: [rent_on(2)] })
  expect answers(tab) == [small, big]
  if delay == 89 {
    expect tab.texts(css(".term strong")).has("Payment by Jun 1")
  }
}

test "an offer that's declined over a cent says how much more it would earn, and a pin takes it" {
  tab = open_with(Books {
    first_day: march_1,
    cash: 999.99,
    offers: [first_week_offer(1, "Small", 50, 0), first_week_offer(2, "Big", 9000, 1)],
    bills: [rent_on(5), Bill { id: 101, name: "Tax", amount: 3000, due: march(7) }],
  })

  expect answers(tab) == ["Take", "Decline"]
  expect tab.texts(css(".reason")) == [
    "It would push out Small, and you'd be $0.01 below your floor on Mar 5. But you'd earn $8,950 more, and pinning it would overrule the page.",
  ]
  tab.click("Pin Big")
  expect answers(tab) == ["Decline", "Promised"]
}

test "an offer that would prolong a shortfall says what it would earn, only if that's more" {
  (fee, more) = each(
    (Money(1000), " But you'd earn $500 more, and pinning it would overrule the page."),
    (Money(500), ""),
    (Money(499), ""),
  )
  offers = [first_week_offer(1, "Small", 500, 0), first_week_offer(2, "Big", fee, 89)]
  tab = open_with(Books { first_day: march_1, offers, bills: [rent_on(2)] })
  expect tab.texts(css(".reason"))
    == ["It would push out Small, and you'd be further below your floor, or for longer.{more}"]
}

// What pinning this offer would add to her fees, if that would get it in and break no promise.
fn gain_from_pinning(take books: Books, id: Int) -> Number? {
  before = Plan(books.problem()).score
  books.set_pinned(id, true)
  after = Plan(books.problem()).score
  if after.pins_kept <= before.pins_kept or after.fees <= before.fees { return none }
  Number.units(after.fees - before.fees)
}

fn gain_in(reason: Str) -> Number? {
  rest = try reason.cut_text("But you'd earn $").1
  amount = try rest.strip_suffix(" more, and pinning it would overrule the page.")
  Number.read(amount.replace(",", ""))
}

// One or two of the offers fit, and the rent is soon, so a quick fee often beats a large one.
fn tight_books(seed: u64) -> Books {
  var rng = random.new(seed)
  var books = Books { first_day: march_1, bills: [rent_on(1 + rng.below(20))] }
  books.cash = Number.units(rng.below(1000_00))
  for id in 0..6 {
    fee = Number.units(rng.below(3000_00))
    offer = first_week_offer(id, "Offer {id}", fee, rng.below(4) * rng.below(60))
    hours = Number.units(11_00 + rng.below(19_00))
    books.offers.push(Offer { ..offer, hours, is_pinned: rng.below(12) == 0 })
  }

  books
}

test "a card offers more money just when a pin would bring it, and to the cent" {
  set_time_limit(120s)
  var gains_seen = 0
  for seed in 0..12 {
    books = tight_books(u64(seed))
    tab = open_with(books)
    for offer in books.offers {
      for reason in tab.texts(css("[aria-label='{offer.name}'] .reason")) {
        expect gain_in(reason) == gain_from_pinning(books, offer.id)
        if gain_in(reason) is not none { gains_seen += 1 }
      }
    }

    tab.close()
  }

  expect gains_seen >= 5
}

test "a deposit gets the example's best offer in, and Undo takes it back" {
  tab = open_example()
  tab.click("Apply to Drinks campaign: A deposit of $2,070")
  expect answers(tab) == ["Decline", "Take", "Take", "Take", "Decline", "Decline"]
  expect tab.texts(css(".summary .figure")) == ["$11,180", "176 h", "$500"]
  expect tab.texts(css(".summary .detail"))[2] == "on Apr 20"
  expect tab.texts(css("[aria-label='Drinks campaign'] .facts p"))[1..]
    == ["Pays $2,070 on Mar 1", "Pays the balance of $5,130 on May 27, 60 days after the deadline"]
  tab.click("Undo")
  expect tab.texts(css(".summary .figure"))[0] == "$8,540"
}

fn quick_and_slow(parts: [PartPayment]) -> Books {
  slow = Offer { ..first_week_offer(12, "Slow", 4000, 60), parts }
  Books {
    first_day: march_1,
    cash: 200,
    offers: [quick, slow],
    bills: [Bill { ..rent_on(10), amount: 1000.5 }],
  }
}

fn deposits(tab: BrowserTab) -> List<Text> {
  tab.texts(css(".term p")).filter(it => it.starts_with("A deposit"))
}

test "a deposit makes up just what the part payments don't bring in time" {
  set_time_limit(120s)
  (part, suggested): (PartPayment?, Str) = each(
    (none, "A deposit of $801 on Mar 1, 21% of the fee"),
    (part_on(11, 1000), "A deposit of $801 on Mar 1, 21% of the fee"),
    (part_on(3, 500), "A deposit of $301 on Mar 1, 8% of the fee"),
    (part_on(3, 0.5), "A deposit of $800 on Mar 1, 20% of the fee"),
  )
  tab = open_with(quick_and_slow([part].filter_map(it => it)))
  expect answers(tab) == ["Take", "Decline"] and deposits(tab) == [suggested]
  expect cash_steps(tab) == ["Mar 5: $1,200", "Mar 10: $199.50"]
}

test "a part payment on the day of the bill gets its offer in" {
  expect answers(open_with(quick_and_slow([part_on(10, 1000)]))) == ["Decline", "Take"]
}

test "a deposit is added on the job's start, or on the plan's first day if that's later" {
  (start, day) = each((Date { ..march_1, month: 2 }, 1), (march(2), 2))
  var books = quick_and_slow([part_on(3, 500)])
  books.offers[1] = Offer { ..books.offers[1], start, hours: 24 }
  tab = open_with(books)
  expect deposits(tab) == ["A deposit of $301 on Mar {day}, 8% of the fee"]
  tab.click("Apply to Slow: A deposit of $301")
  expect answers(tab) == ["Decline", "Take"]
  expect saved_books(tab).offers[1]
    == Offer { ..books.offers[1], parts: [part_on(3, 500), part_on(day, 301)] }
}

test "a shorter delay moves only the balance" {
  tab = open_with(quick_and_slow([part_on(31, 500)]))
  expect tab.is_visible("the balance, 5 days after the deadline")
  tab.click("Apply to Slow: Payment by Mar 10")
  expect cash_steps(tab) == ["Mar 10: $2,699.50", "Mar 31: $3,199.50"]
}

test "an offer with six part payments gets no deposit, and isn't told that none would help" {
  var books = quick_and_slow(List.filled(6, part_on(31, 1)))
  books.week = [0; 7]
  books.set_free_hours(march(10), 24)
  for edit offer in books.offers { offer = Offer { ..offer, hours: 24, deadline: march(10) } }
  books.offers[1].deadline = march(11)
  tab = open_with(books)
  expect tab.texts(css(".lead")) == [
    "No new fee, deadline or payment delay alone would get it in, and it has no room for a deposit.",
  ]
  tab.click("Edit Slow")
  tab.click("Remove part payment 6")
  tab.click("Save")
  wait_for_advice()
  expect tab.texts(css(".term strong")) == ["A deposit of $801"]
}

test "an outdated deposit is still drawn when the fee has become nothing" {
  tab = open_with(quick_and_slow([]))
  tab.click("Edit Slow")
  tab.type("Fee", "0")
  tab.click("Save")
  wait_for_advice()
  expect deposits(tab).is_empty() and share(801_00, 0) == ""
}
