// What it means for a listing to be true of her books, and why it then leaves nothing out.
part of listing

pub spec fn total(payments: [ListedPayment]) -> Int { payments.sum(it => it.signed_cents()) }

spec fn next_months(today: Date, bills: [Bill]) -> Int {
  bills.sum(it => if it.is_income and it.falls_due_from(today) { it.amount.units } else { 0 })
}

spec fn owed_by(offers: [Offer]) -> Int {
  offers.sum(it => if it.is_pinned { it.fee.units - it.already_paid.units } else { 0 })
}

// What she says is left of a pinned job, or else what's left after this many days of the plan.
spec fn work_left_after(days: Int, offer: Offer, followed: Plan, said: HoursSaid) -> Int {
  opaque
  if said.get(offer.id) is some(hours) { return hours.units }
  booking = followed.schedule.bookings.first_where(it => it.job.id == offer.id)
  offer.hours.units - if booking is some(booked) { fit.time_until(days, booked.daily) } else { 0 }
}

pub spec fn are_past_months(months: [ListedPayment], books: Books, today: Date) -> Bool {
  total(months) == books.billed_by(epoch_day(today) - 1)
    and every month in months { is_past_month(month, today) }
}

pub spec fn is_past_month(month: ListedPayment, today: Date) -> Bool {
  month.source is :bill | :invoice and month.is_supposed and month.due < today
}

pub spec fn are_open_bills(open_bills: [OpenBill], books: Books, today: Date) -> Bool {
  open_bills.map(it => it.bill) == books.bills.filter(it => it.falls_due_from(today))
    and every open in open_bills { is_split_truly(open, today) }
}

// By any day, the next month and the later ones come to just what the bill does from today on.
pub spec fn is_split_truly(open: OpenBill, today: Date) -> Bool {
  OpenBill { bill, next, later } = open
  next.source == (if bill.is_income { Source.invoice } else { Source.bill })
    and next.amount == bill.amount
    and not next.is_supposed
    and every last: Int {
      bill.cents_between(epoch_day(today), last)
        == (if epoch_day(next.due) <= last { next.signed_cents() } else { 0 })
          + if later is some(rest) { rest.cents_between(epoch_day(today), last) } else { 0 }
    }
}

pub spec fn are_listed_offers(offers: [ListedOffer], books: Books, today: Date) -> Bool {
  offers.map(it => it.offer) == books.offers
    and every listed in offers { has_expected_days(listed, books.lateness, today) }
}

pub spec fn are_all_payments(
  parts: [ListedPart],
  balance: ListedPayment?,
  offer: Offer,
  time_left: Int,
) -> Bool {
  source = if time_left > 0 { Source.unfinished_job } else { Source.finished_job }
  rest = offer.fee.units - offer.already_paid.units - offer.parts.sum(it => it.amount.units)
  parts.map(it => it.saved) == offer.parts
    and (every it in parts { is_from(offer, source, it.saved.amount.units, it.payment) })
    and if balance is some(payment) {
      is_from(offer, source, rest, payment) and not (payment.is_supposed and time_left > 0)
    } else {
      rest == 0
    }
}

pub spec fn is_from(offer: Offer, source: Source, cents: Int, payment: ListedPayment) -> Bool {
  (payment.source, payment.id, payment.name) == (source, offer.id, offer.name)
    and payment.amount.units == cents
}

// Each payment has the day that it's expected, and is supposed to have come if that's before today.
// An unfinished job's balance never is.
pub spec fn has_expected_days(listed: ListedOffer, lateness: Int, today: Date) -> Bool {
  (every it in listed.parts {
    epoch_day(it.payment.due) == it.saved.expected_day(lateness)
      and it.payment.is_supposed == (it.payment.due < today)
  })
    and if listed.balance is some(payment) {
      epoch_day(payment.due) == epoch_day(listed.offer.deadline) + listed.offer.delay + lateness
        and payment.is_supposed == (listed.time_left <= 0 and payment.due < today)
    } else {
      true
    }
}

pub spec fn payments_of(listed: ListedOffer) -> [ListedPayment] {
  listed.parts.map(it => it.payment) + if listed.balance is some(it) { [it] } else { [] }
}

pub spec fn all_payments(
  past_months: [ListedPayment],
  open_bills: [OpenBill],
  offers: [ListedOffer],
) -> [ListedPayment] {
  past_months
    + open_bills.filter(it => it.bill.is_income).map(it => it.next)
    + offers.flat_map(it => payments_of(it))
}

proof fn all_that_is_owed_is_listed(
  past_months: [ListedPayment],
  open_bills: [OpenBill],
  offers: [ListedOffer],
  books: Books,
  today: Date,
) {
  require are_open_bills(open_bills, books, today), are_listed_offers(offers, books, today)
  claim total(all_payments(past_months, open_bills, offers))
    == total(past_months) + next_months(today, books.bills) + owed_by(books.offers)

  prove total(open_bills.filter(it => it.bill.is_income).map(it => it.next))
    == open_bills.map(it => it.bill).sum(it => if it.is_income { it.amount.units } else { 0 })
  prove total(open_bills.filter(it => it.bill.is_income).map(it => it.next))
    == next_months(today, books.bills)

  offers_list_all_they_owe(offers)
}

proof fn offers_list_all_they_owe(offers: [ListedOffer]) {
  claim total(offers.flat_map(it => payments_of(it))) == owed_by(offers.map(it => it.offer))

  if offers.last() is some(listed) {
    prove total(listed.parts.map(it => it.payment))
      == listed.parts.map(it => it.saved).sum(it => it.amount.units)
    offers_list_all_they_owe(offers[..offers.size - 1])
  }
}
