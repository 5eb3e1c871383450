// Moves the books on to a later day, supposing that her bills and her promised jobs went to plan
// unless she says otherwise. A job that the plan took but that she never pinned is still just
// an offer, with no work done. A pinned job's payments go by the days that they're expected.
import time { Date, epoch_day }
import ./books { Books }
import ./entries { Bill, HoursLeft, Money, Number, Offer, PartPayment, days_after, parts_by }
import ./fit
import ./job { Cents }
import ./plan { Plan }

// `invoices` is how many of a finished job's payments are still to come.
pub data PinnedJob { key id: Int, name: Text, time_left: Int, invoices: Size }

// One payment to her or by her, with the id of the bill, the invoice or the job that it's for. A
// part payment has its position among the job's, since two may share a day. `due` is the day that
// it was expected.
pub data Receipt {
  id: Int,
  name: Text,
  amount: Money,
  due: Date,
  part: Size? = none,
  is_income: Bool = true,
} where is_income or part is none

pub fn Receipt.signed_cents(self) -> Cents {
  if @is_income { @amount.units } else { -@amount.units }
}

pub type ReceiptKey = (Int, Date, Size?)

// This stays the same whatever she says of a job's hours, and whatever day it is.
pub fn Receipt.key(self) -> ReceiptKey { (@id, @due, @part) }

pub fn Receipt.title(self) -> Text {
  if @part is some(at) { "{@name} (part payment {at + 1})" } else { @name }
}

// The hours that she says are left of some pinned jobs, by their ids.
pub type HoursSaid = Map<Int, HoursLeft>

// The payments still to come that she says have been made already.
pub type PaidEarly = Set<ReceiptKey>

// `books` still has the old cash, since only she knows whether `expected_cash` came true. That
// counts on the `receipts`, which are the payments to her and by her before today, and on those of
// `to_come` that were paid early. `to_come` has her pinned jobs' other payments, and each invoice's
// next month.
pub data CatchUp {
  books: Books,
  expected_cash: Cents,
  receipts: List<Receipt>,
  to_come: List<Receipt> = [],
  pinned: List<PinnedJob> = [],
}

// `followed` is the plan that she was shown for the books `before`.
pub fn catch_up(
  before: Books,
  followed: Plan,
  today: Date,
  said: HoursSaid = Map(),
  early: PaidEarly = Set(),
) -> CatchUp {
  spec days = epoch_day(today) - epoch_day(before.first_day)
  spec late = before.lateness
  claim result.books.first_day == today and has_same_settings(result.books, before)
  claim every date: Date {
    date < today or result.books.free_hours(date) == before.free_hours(date)
  }

  // Just the unfinished offers remain, and all that changes in one is its hours, what it has
  // paid and its overdue part payments.
  claim result.books.offers.map(it => it.id)
    == before.offers.filter(it => time_left(it, followed, days, said) > 0).map(it => it.id)
  claim every offer in before.offers {
    is_carried(
      offer,
      time_left(offer, followed, days, said),
      today,
      late,
      early,
      result.books.offers,
    )
  }

  claim if before.has_distinct_ids() { result.books.has_distinct_ids() }

  // She's asked about every pinned job.
  claim result.pinned.map(it => it.id) == before.offers.filter(it => it.is_pinned).map(it => it.id)

  // She's also asked about all that those jobs owe her, each bill and invoice before today, and one
  // more month of each invoice that has one.
  claim if days >= 0 {
    result.listed()
      == before.billed_by(epoch_day(today) - 1)
        + next_months(today, before.bills)
        + owed_by(before.offers)
  }

  // Whatever she says, each sum is in just one place. Her bills, invoices and promised jobs bring
  // the same money on the same days, except that she has an early payment before its day.
  claim every last: Int {
    if days >= 0 and last >= epoch_day(today) - 1 {
      result.cash_on(last) + promised_by(last, late, result.books.offers)
        == before.cash.units
          + before.billed_by(last)
          + promised_by(last, late, before.offers)
          + ahead_on(last, result.to_come, early)
    }
  }

  // No money comes into the expected cash or leaves it but what she's shown, and all of that does.
  claim if days >= 0 {
    result.expected_cash
      == before.cash.units + total(result.receipts) + total_early(result.to_come, early)
  }

  elapsed = before.day_of(today)
  var caught_up = without_offers(before, today, early)
  var owed = List<Receipt>()
  spec start = caught_up
  for at, offer in before.offers {
    invariant caught_up.books.first_day == today and has_same_settings(caught_up.books, before)
    invariant identical(caught_up.books.unusual_days, start.books.unusual_days)
    invariant caught_up.books.offers.map(it => it.id)
      == before.offers[..at].filter(it => time_left(it, followed, days, said) > 0).map(it => it.id)
    invariant caught_up.pinned.map(it => it.id)
      == before.offers[..at].filter(it => it.is_pinned).map(it => it.id)
    invariant every earlier in before.offers[..at] {
      is_carried(
        earlier,
        time_left(earlier, followed, days, said),
        today,
        late,
        early,
        caught_up.books.offers,
      )
    }

    invariant every last: Int {
      last < epoch_day(today) - 1
        or caught_up.cash_on(last)
            + total_by(last, owed)
            + promised_by(last, late, caught_up.books.offers)
            - ahead_on(last, caught_up.to_come, early)
          == start.cash_on(last)
            - ahead_on(last, start.to_come, early)
            + promised_by(last, late, before.offers[..at])
    }

    invariant every payment in owed { payment.due >= today }

    invariant caught_up.opening(early) == start.opening(early)
    invariant caught_up.listed() == start.listed() + owed_by(before.offers[..at])

    daily = followed.time_by_day(offer.id)
    left = if not offer.is_pinned {
      offer.hours.units
    } else {
      said.get(offer.id)?.units
        else (offer.hours.units - daily[..elapsed.clamp(0, daily.size)].sum())
    }

    proof fit.time_until_is_a_sum(elapsed, daily)
    prove left == time_left(offer, followed, days, said)
    owed.append(caught_up.carry_over(offer, left, early))
  }

  prove if before.has_distinct_ids() { caught_up.books.has_distinct_ids() }

  // These come last, so that none is given the id of an offer that remains.
  add_invoices(edit caught_up.books, owed)
  caught_up
}

spec fn has_same_settings(after: Books, before: Books) -> Bool {
  (after.cash, after.floor, after.lateness, after.currency, after.week, after.is_example)
    == (before.cash, before.floor, before.lateness, before.currency, before.week, before.is_example)
}

// What's left of an offer after this many days of the plan, or what she says is left.
spec fn time_left(offer: Offer, followed: Plan, days: Int, said: HoursSaid) -> Int {
  opaque
  booking = followed.schedule.bookings.first_where(it => it.job.id == offer.id)
  if offer.is_pinned and said.get(offer.id) is some(hours) {
    hours.units
  } else if offer.is_pinned and booking is some(booked) {
    offer.hours.units - fit.time_until(days, booked.daily)
  } else {
    offer.hours.units
  }
}

spec fn is_carried(
  offer: Offer,
  left: Int,
  today: Date,
  late: Int,
  early: PaidEarly,
  offers: [Offer],
) -> Bool {
  left <= 0 or any kept in offers {
    kept.hours.units == left and is_moved_on(offer, today, late, early, kept)
  }
}

// A pinned job has been paid the part payments that were expected before today, and no more unless
// she says so. Another offer isn't agreed yet, so none of its part payments can be due before
// today.
spec fn is_moved_on(offer: Offer, today: Date, late: Int, early: PaidEarly, kept: Offer) -> Bool {
  Offer { hours, already_paid, parts, .. } = kept
  kept.fee == offer.fee
    and kept == Offer { ..offer, hours, already_paid, parts }
    and if not offer.is_pinned {
      already_paid == offer.already_paid
        and parts.size == offer.parts.size
        and every at, part in offer.parts {
          parts[at]
            == if part.due < today {
              PartPayment { ..part, due: today, is_fixed: false }
            } else {
              part
            }
        }
    } else if has_paid_early(offer, early) {
      every part in parts {
        offer.parts.has(part) and part.expected_day(late) >= epoch_day(today)
      }
    } else {
      already_paid.units
          == offer.already_paid.units + parts_by(epoch_day(today) - 1, late, offer.parts)
        and parts == offer.parts.filter(it => it.expected_day(late) >= epoch_day(today))
    }
}

spec fn has_paid_early(offer: Offer, early: PaidEarly) -> Bool {
  any key in early { key.0 == offer.id }
}

// Her cash as the epoch day `last` ends, apart from what the offers that remain are still to pay.
pub spec fn CatchUp.cash_on(self, last: Int) -> Int { @expected_cash + @books.billed_by(last) }

spec fn promised_by(last: Int, late: Int, offers: [Offer]) -> Int {
  offers.sum(offer => if offer.is_pinned { offer.paid_by(last, late) } else { 0 })
}

spec fn total(receipts: [Receipt]) -> Int { receipts.sum(it => it.signed_cents()) }

spec fn total_by(last: Int, receipts: [Receipt]) -> Int {
  receipts.sum(it => if epoch_day(it.due) <= last { it.signed_cents() } else { 0 })
}

spec fn total_early(to_come: [Receipt], early: PaidEarly) -> Int {
  to_come.sum(it => if early.has(it.key()) { it.signed_cents() } else { 0 })
}

// How much she has been paid that wasn't expected until after the epoch day `last`.
spec fn ahead_on(last: Int, to_come: [Receipt], early: PaidEarly) -> Int {
  to_come.sum(it => if early.has(it.key()) and last < epoch_day(it.due) {
    it.signed_cents()
  } else {
    0
  })
}

// The expected cash, without the payments that she's shown to be in it.
spec fn CatchUp.opening(self, early: PaidEarly) -> Int {
  @expected_cash - total(@receipts) - total_early(@to_come, early)
}

spec fn CatchUp.listed(self) -> Int { total(@receipts) + total(@to_come) }

spec fn next_months(today: Date, bills: [Bill]) -> Int {
  bills.sum(it => if it.is_income and it.falls_due_from(today) { it.amount.units } else { 0 })
}

spec fn owed_by(offers: [Offer]) -> Int {
  offers.sum(it => if it.is_pinned { it.fee.units - it.already_paid.units } else { 0 })
}

// Settles the bills and invoices, and forgets the days that have gone.
fn without_offers(before: Books, today: Date, early: PaidEarly) -> CatchUp {
  claim result.books.first_day == today
    and has_same_settings(result.books, before)
    and result.books.offers.is_empty()
    and result.pinned.is_empty()
  claim every date: Date {
    date < today or result.books.unusual_days.get(date) == before.unusual_days.get(date)
  }

  claim every last: Int {
    if epoch_day(before.first_day) <= epoch_day(today) <= last + 1 {
      result.cash_on(last)
        == before.cash.units + before.billed_by(last) + ahead_on(last, result.to_come, early)
    }
  }

  claim result.opening(early) == before.cash.units
  claim result.listed() == before.billed_by(epoch_day(today) - 1) + next_months(today, before.bills)

  var after = Books { ..before, first_day: today, offers: [], bills: [] }
  after.unusual_days.retain((date, _) => date >= today)
  receipts = bills_between(before.first_day, today, before.bills)
  expected_cash = before.cash.units + receipts.sum(it => it.signed_cents())
  var caught_up = CatchUp { books: after, expected_cash, receipts }
  spec start = caught_up
  for at, bill in before.bills {
    invariant caught_up.listed() == start.listed() + next_months(today, before.bills[..at])
    invariant every last: Int {
      caught_up.cash_on(last) - ahead_on(last, caught_up.to_come, early)
        == expected_cash + billed_between(epoch_day(today), last, before.bills[..at])
    }

    if caught_up.rest_of(bill, early) is some(rest) { caught_up.books.bills.push(rest) }
  }

  spec first = epoch_day(before.first_day)
  prove every last: Int {
    not (first <= epoch_day(today) <= last + 1)
      or before.billed_by(last)
        == before.billed_by(epoch_day(today) - 1)
          + billed_between(epoch_day(today), last, before.bills)
  } by {
    if first <= epoch_day(today) <= last + 1 {
      bills_split_at(before.bills, first, epoch_day(today), last)
    }
  }

  caught_up
}

// Returns the bill if it has a month left, once any month that was paid early is taken off.
fn CatchUp.rest_of(edit self, bill: Bill, early: PaidEarly) -> Bill? {
  spec today = old @books.first_day
  claim identical(@books, old @books) and @pinned == old @pinned
  claim @opening(early) == (old self).opening(early)
  claim @listed() == (old self).listed() + next_months(today, [bill])
  claim every last: Int {
    @expected_cash
        - ahead_on(last, @to_come, early)
        + (if result is some(rest) { rest.cents_between(epoch_day(today), last) } else { 0 })
      == old @expected_cash
        - ahead_on(last, old @to_come, early)
        + bill.cents_between(epoch_day(today), last)
  }

  (next, later) = try bill.split_next(@books.first_day)
  if bill.is_income and @settle(month_of(bill, next), false, early) { later } else { bill }
}

// Lists a payment as one that's supposed to have come, or as still to come. Returns whether it has
// come, and so has joined the expected cash.
fn CatchUp.settle(edit self, payment: Receipt, is_supposed: Bool, early: PaidEarly) -> Bool {
  claim result == (is_supposed or early.has(payment.key()))
  claim identical(@books, old @books) and @pinned == old @pinned
  claim @expected_cash == old @expected_cash + if result { payment.signed_cents() } else { 0 }
  claim @opening(early) == (old self).opening(early)
  claim @listed() == (old self).listed() + payment.signed_cents()
  claim every last: Int {
    ahead_on(last, @to_come, early)
      == ahead_on(last, old @to_come, early)
        + if result and not is_supposed and last < epoch_day(payment.due) {
          payment.signed_cents()
        } else {
          0
        }
  }

  if is_supposed { @receipts.push(payment) } else { @to_come.push(payment) }
  has_come = is_supposed or early.has(payment.key())
  if has_come { @expected_cash += payment.signed_cents() }
  has_come
}

// Each month of each bill and invoice, from `first_day` until the day before `today`.
fn bills_between(first_day: Date, today: Date, bills: [Bill]) -> List<Receipt> {
  claim total(result) == billed_between(epoch_day(first_day), epoch_day(today) - 1, bills)

  var receipts = List<Receipt>()
  for bill in bills { receipts.append(months_between(first_day, today, bill)) }
  receipts
}

fn months_between(first_day: Date, today: Date, bill: Bill) -> List<Receipt> {
  claim total(result) == bill.cents_between(epoch_day(first_day), epoch_day(today) - 1)

  dates = bill.dates_from(first_day)
  var months = List<Receipt>()
  for at, due in dates {
    invariant total(months) == bill.cents_on(dates[..at], epoch_day(today) - 1)

    if due < today { months.push(month_of(bill, due)) }
  }

  months
}

fn month_of(bill: Bill, due: Date) -> Receipt {
  Receipt { id: bill.id, name: bill.name, amount: bill.amount, due, is_income: bill.is_income }
}

spec fn billed_between(first: Int, last: Int, bills: [Bill]) -> Int {
  bills.sum(bill => bill.cents_between(first, last))
}

proof fn bills_split_at(bills: [Bill], first: Int, middle: Int, last: Int) {
  require first <= middle <= last + 1
  claim billed_between(first, last, bills)
    == billed_between(first, middle - 1, bills) + billed_between(middle, last, bills)

  if bills.last() is some(bill) {
    entries.months_split_at(bill, bill.months, first, middle, last)
    bills_split_at(bills[..bills.size - 1], first, middle, last)
  }
}

// Returns the payments to invoice, if the job is done.
fn CatchUp.carry_over(edit self, offer: Offer, left: Int, early: PaidEarly) -> List<Receipt> {
  proved require offer.is_pinned or left == offer.hours.units
  spec today = old @books.first_day
  spec late = old @books.lateness
  claim identical(@books, Books { ..old @books, offers: @books.offers })
  claim if left > 0 {
    @books.offers.last() is some(kept)
      and kept.hours.units == left
      and is_moved_on(offer, today, late, early, kept)
      and @books.offers == old @books.offers + [kept]
  } else {
    @books.offers == old @books.offers
  }

  claim every last: Int {
    if last >= epoch_day(today) - 1 {
      @expected_cash
          + total_by(last, result)
          + promised_by(last, late, @books.offers)
          - ahead_on(last, @to_come, early)
        == old @expected_cash
          + promised_by(last, late, old @books.offers)
          - ahead_on(last, old @to_come, early)
          + if offer.is_pinned { offer.paid_by(last, late) } else { 0 }
    }
  }

  claim every payment in result { payment.due >= today }
  claim @opening(early) == (old self).opening(early)
  claim @listed() == (old self).listed() + owed_by([offer])

  claim @pinned.map(it => it.id)
    == (old @pinned).map(it => it.id) + if offer.is_pinned { [offer.id] } else { [] }

  if not offer.is_pinned {
    @books.offers.push(postponed(offer, @books.first_day))
    return []
  }

  (rest, unpaid) = @settle_job(offer, left <= 0, early)
  if left > 0 {
    @books.offers.push(Offer { ..rest, hours: Number.units(left) })
  }

  owed = if left > 0 { [] } else { unpaid }
  @pinned.push(PinnedJob { id: offer.id, name: offer.name, time_left: left, invoices: owed.size })
  owed
}

fn postponed(offer: Offer, today: Date) -> Offer {
  parts = offer.parts.map(it => if it.due < today {
    PartPayment { ..it, due: today, is_fixed: false }
  } else {
    it
  })

  Offer { ..offer, parts }
}

// Returns a pinned job with the payments that have come as already paid, and the other payments.
fn CatchUp.settle_job(
  edit self,
  offer: Offer,
  is_done: Bool,
  early: PaidEarly,
) -> (Offer, List<Receipt>) {
  proved require offer.is_pinned
  spec first = epoch_day(old @books.first_day)
  spec lateness = old @books.lateness
  claim identical(@books, old @books) and @pinned == old @pinned
  claim @opening(early) == (old self).opening(early)
  claim @listed() == (old self).listed() + offer.fee.units - offer.already_paid.units
  claim result.0.hours == offer.hours
  claim is_done or is_moved_on(offer, @books.first_day, lateness, early, result.0)
  claim not is_done or every payment in result.1 { epoch_day(payment.due) >= first }
  claim every last: Int { total_by(last, result.1) == result.0.paid_by(last, lateness) }
  claim every last: Int {
    last < first - 1
      or @expected_cash - ahead_on(last, @to_come, early) + total_by(last, result.1)
        == old @expected_cash - ahead_on(last, old @to_come, early) + offer.paid_by(last, lateness)
  }

  (today, late) = (@books.first_day, @books.lateness)
  var paid = offer.already_paid.units, parts = List<PartPayment>(), unpaid = List<Receipt>()
  for at, part in offer.parts {
    spec seen = offer.parts[..at]

    invariant identical(@books, old @books) and @pinned == old @pinned
    invariant @opening(early) == (old self).opening(early)
    invariant @listed() == (old self).listed() + seen.sum(it => it.amount.units)
    invariant paid + parts.sum(it => it.amount.units)
      == offer.already_paid.units + seen.sum(it => it.amount.units)
    invariant @expected_cash - old @expected_cash == paid - offer.already_paid.units
    invariant every it in parts { offer.parts.has(it) and it.expected_day(late) >= first }
    invariant every it in unpaid { epoch_day(it.due) >= first }
    invariant has_paid_early(offer, early)
      or (parts == seen.filter(it => it.expected_day(late) >= first)
        and paid == offer.already_paid.units + parts_by(first - 1, late, seen))
    invariant every last: Int { total_by(last, unpaid) == parts_by(last, late, parts) }
    invariant every last: Int {
      last < first - 1
        or @expected_cash - ahead_on(last, @to_come, early) + total_by(last, unpaid)
          == old @expected_cash - ahead_on(last, old @to_come, early) + parts_by(last, late, seen)
    }

    due = part.expected_date(late)
    payment = Receipt { id: offer.id, name: offer.name, amount: part.amount, due, part: at }
    if @settle(payment, due < today, early) {
      paid += part.amount.units
    } else {
      parts.push(part)
      unpaid.push(payment)
    }
  }

  // A balance isn't supposed to have come while there's work left, even if its day has passed.
  if balance_payment(offer, @books) is some(payment) {
    if @settle(payment, is_done and payment.due < today, early) {
      paid += payment.amount.units
    } else {
      unpaid.push(payment)
    }
  }

  (Offer { ..offer, already_paid: Number.units(paid), parts }, unpaid)
}

fn balance_payment(offer: Offer, books: Books) -> Receipt? {
  if not books.job_for(offer).pays_a_balance() { return none }
  due = days_after(offer.deadline, offer.delay + books.lateness)
  Receipt { id: offer.id, name: offer.name, amount: offer.balance(), due }
}

fn add_invoices(edit books: Books, owed: [Receipt]) {
  claim identical(books, Books { ..old books, bills: books.bills })
  claim if every payment in owed { payment.due >= books.first_day } {
    every last: Int {
      books.billed_by(last) == (old books).billed_by(last) + total_by(last, owed)
    }
  }

  for payment in owed { books.bills.push(payment.as_bill(payment.due, books)) }
}

// A single bill or invoice. It has the id of what it's from, unless that's taken in these books.
pub fn Receipt.as_bill(self, due: Date, books: Books) -> Bill {
  Bill { id: books.unused_id(@id), name: @name, amount: @amount, due, is_income: @is_income }
}
