// Moves the books on to a later day, supposing that her bills went to plan, and her promised jobs
// too unless she says otherwise. A job that the plan took but that she never pinned is still just
// an offer, with no work done.
import time { Date, epoch_day }
import ./books { Books }
import ./cash
import ./entries { Bill, HoursLeft, Number, Offer }
import ./fit
import ./job { Cents }
import ./plan { Plan }

pub type Progress = unfinished | awaiting_payment | paid

pub data PinnedJob { key id: Int, name: Text, time_left: Int, progress: Progress }

// The hours that she says are left of some pinned jobs, by their ids.
pub type HoursSaid = Map<Int, HoursLeft>

// `books` still has the old cash, since only she knows whether `expected_cash` came true. That
// counts on the `receipts`, which are the payments to her before today. Each is written as a single
// invoice, with the id of the invoice or the job that it's from.
pub data CatchUp {
  books: Books,
  expected_cash: Cents,
  receipts: List<Bill>,
  pinned: List<PinnedJob> = [],
}

// `followed` is the plan that she was shown for the books `before`.
pub fn catch_up(before: Books, followed: Plan, today: Date, said: HoursSaid = Map()) -> CatchUp {
  spec days = epoch_day(today) - epoch_day(before.first_day)
  claim result.books.first_day == today and has_same_settings(result.books, before)
  claim every date: Date {
    date < today or result.books.free_hours(date) == before.free_hours(date)
  }

  // Just the unfinished offers remain, and all that changes in one is its hours.
  claim result.books.offers.map(it => it.id)
    == before.offers.filter(it => time_left(it, followed, days, said) > 0).map(it => it.id)
  claim every offer in before.offers {
    is_carried(offer, time_left(offer, followed, days, said), result.books.offers)
  }

  claim if before.has_distinct_ids() { result.books.has_distinct_ids() }

  // She's asked about every pinned job.
  claim result.pinned.map(it => it.id) == before.offers.filter(it => it.is_pinned).map(it => it.id)

  // From last night on, no bill and no finished job's fee is lost, repeated or moved to another
  // day.
  claim every last: Int {
    if days >= 0 and last >= epoch_day(today) - 1 {
      result.cash_on(last)
        == before.cash.units
          + before.billed_by(last)
          + fees_of_finished(last, before.offers, followed, days, said)
    }
  }

  // No money comes into the expected cash but what she's shown, and all that she's shown does.
  claim if days >= 0 {
    result.expected_cash == before.cash.units + spent_before(today, before) + total(result.receipts)
  }

  elapsed = before.day_of(today)
  var caught_up = without_offers(before, today)
  spec start = caught_up
  for at, offer in before.offers {
    invariant caught_up.books.first_day == today and has_same_settings(caught_up.books, before)
    invariant identical(caught_up.books.unusual_days, start.books.unusual_days)
    invariant caught_up.books.offers.map(it => it.id)
      == before.offers[..at].filter(it => time_left(it, followed, days, said) > 0).map(it => it.id)
    invariant caught_up.pinned.map(it => it.id)
      == before.offers[..at].filter(it => it.is_pinned).map(it => it.id)
    invariant every earlier in before.offers[..at] {
      is_carried(earlier, time_left(earlier, followed, days, said), caught_up.books.offers)
    }

    invariant every last: Int {
      last < epoch_day(today) - 1
        or caught_up.cash_on(last)
          == start.cash_on(last) + fees_of_finished(last, before.offers[..at], followed, days, said)
    }

    invariant caught_up.expected_cash - total(caught_up.receipts)
      == start.expected_cash - total(start.receipts)

    daily = followed.time_by_day(offer.id)
    left = if not offer.is_pinned {
      offer.hours.units
    } else {
      said.get(offer.id)?.units
        else (offer.hours.units - daily[..elapsed.clamp(0, daily.size)].sum())
    }

    proof fit.time_until_is_a_sum(elapsed, daily)
    prove left == time_left(offer, followed, days, said)
    caught_up.carry_over(offer, left)
  }

  caught_up
}

spec fn has_same_settings(after: Books, before: Books) -> Bool {
  (after.cash, after.floor, after.currency, after.week, after.is_example)
    == (before.cash, before.floor, before.currency, before.week, before.is_example)
}

// What's left of an offer after this many days of the plan, or what she says is left.
spec fn time_left(offer: Offer, followed: Plan, days: Int, said: HoursSaid) -> Int {
  opaque
  booking = followed.schedule.bookings.first_where(it => it.job.id == offer.id)
  if offer.is_pinned and said.get(offer.id) is some(hours) {
    hours.units
  } else if offer.is_pinned and booking is some(booked) {
    offer.hours.units - fit.time_until(days, booked.daily)
  } else {
    offer.hours.units
  }
}

spec fn is_carried(offer: Offer, left: Int, offers: [Offer]) -> Bool {
  left <= 0 or any kept in offers {
    kept.hours.units == left and kept == Offer { ..offer, hours: kept.hours }
  }
}

// Her cash as the epoch day `last` ends, apart from the fees of the offers that remain.
pub spec fn CatchUp.cash_on(self, last: Int) -> Int { @expected_cash + @books.billed_by(last) }

spec fn fees_of_finished(
  last: Int,
  offers: [Offer],
  followed: Plan,
  days: Int,
  said: HoursSaid,
) -> Int {
  offers.sum(offer => if time_left(offer, followed, days, said) <= 0 {
    offer.paid_by(last)
  } else {
    0
  })
}

spec fn total(receipts: [Bill]) -> Int { receipts.sum(it => it.amount.units) }

// What just her bills have done to her cash, without her invoices.
spec fn spent_before(today: Date, books: Books) -> Int {
  books.bills.sum(bill => if bill.is_income {
    0
  } else {
    bill.cents_between(epoch_day(books.first_day), epoch_day(today) - 1)
  })
}

// Pays the bills that came due before today, and forgets the days that have gone.
fn without_offers(before: Books, today: Date) -> CatchUp {
  claim result.books.first_day == today
    and has_same_settings(result.books, before)
    and result.books.offers.is_empty()
    and result.pinned.is_empty()
  claim every date: Date {
    date < today or result.books.unusual_days.get(date) == before.unusual_days.get(date)
  }

  claim every last: Int {
    if epoch_day(before.first_day) <= epoch_day(today) <= last + 1 {
      result.cash_on(last) == before.cash.units + before.billed_by(last)
    }
  }

  claim if before.first_day <= today {
    result.expected_cash == before.cash.units + spent_before(today, before) + total(result.receipts)
  }

  elapsed = before.day_of(today)
  problem = before.problem()
  settled = problem.payments.filter(it => it.day < elapsed).sum(it => it.cents)
  prove settled == cash.balance_on(elapsed - 1, 0, problem.payments)
  prove settled == before.billed_by(epoch_day(today) - 1)

  var after = Books {
    ..before,
    first_day: today,
    offers: [],
    bills: bills_from(today, before.bills),
  }

  after.unusual_days.retain((date, _) => date >= today)
  CatchUp {
    books: after,
    expected_cash: problem.opening + settled,
    receipts: invoices_between(before.first_day, today, before.bills),
  }
}

// Each month of each invoice, from `first_day` until the day before `today`.
fn invoices_between(first_day: Date, today: Date, bills: [Bill]) -> List<Bill> {
  claim total(result) == bills.sum(bill => if not bill.is_income {
    0
  } else {
    bill.cents_between(epoch_day(first_day), epoch_day(today) - 1)
  })

  var receipts = List<Bill>()
  for bill in bills {
    if bill.is_income { receipts.append(months_between(first_day, today, bill)) }
  }

  receipts
}

fn months_between(first_day: Date, today: Date, invoice: Bill) -> List<Bill> {
  claim if invoice.is_income {
    total(result) == invoice.cents_between(epoch_day(first_day), epoch_day(today) - 1)
  }

  dates = invoice.dates_from(first_day)
  var months = List<Bill>()
  for at, due in dates {
    invariant not invoice.is_income
      or total(months) == invoice.cents_on(dates[..at], epoch_day(today) - 1)

    if due < today { months.push(Bill { ..invoice, due, months: 1 }) }
  }

  months
}

spec fn billed_between(first: Int, last: Int, bills: [Bill]) -> Int {
  bills.sum(bill => bill.cents_between(first, last))
}

fn bills_from(today: Date, bills: [Bill]) -> List<Bill> {
  claim every last: Int {
    billed_between(epoch_day(today), last, result) == billed_between(epoch_day(today), last, bills)
  }

  var kept = List<Bill>()
  for bill in bills {
    if not bill.dates_from(today).is_empty() { kept.push(bill) }
  }

  kept
}

fn CatchUp.carry_over(edit self, offer: Offer, left: Int) {
  claim identical(@books, Books { ..old @books, offers: @books.offers, bills: @books.bills })
  claim if left > 0 {
    @books.offers.last() is some(kept)
      and kept.hours.units == left
      and @books.offers == old @books.offers + [Offer { ..offer, hours: kept.hours }]
  } else {
    @books.offers == old @books.offers
  }

  claim every last: Int {
    last < epoch_day(@books.first_day) - 1
      or @cash_on(last) == (old self).cash_on(last) + if left > 0 { 0 } else { offer.paid_by(last) }
  }

  claim @expected_cash - total(@receipts) == old @expected_cash - total(old @receipts)

  claim @pinned.map(it => it.id)
    == (old @pinned).map(it => it.id) + if offer.is_pinned { [offer.id] } else { [] }

  job = offer.as_job(@books.first_day)
  progress: Progress = if left > 0 {
    @books.offers.push(Offer { ..offer, hours: Number.units(left) })
    :unfinished
  } else if job.payday >= 0 {
    @books.bills.push(invoice_for(offer, @books.date_of(job.payday)))
    :awaiting_payment
  } else {
    @expected_cash += job.fee
    @receipts.push(invoice_for(offer, @books.date_of(job.payday)))
    :paid
  }

  if offer.is_pinned {
    @pinned.push(PinnedJob { id: offer.id, name: offer.name, time_left: left, progress })
  }
}

fn invoice_for(offer: Offer, due: Date) -> Bill {
  Bill { id: offer.id, name: offer.name, amount: offer.fee, due, is_income: true }
}
