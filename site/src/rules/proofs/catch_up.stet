// What the claims on catching up mean. catch_up_sums.stet has the lemmas that they need.
part of catch_up

// A payment has been made if it's supposed so and she hasn't marked it, or the other way round.
spec fn has_come(payment: ListedPayment, marks: Marks) -> Bool {
  payment.is_supposed != marks.has(payment)
}

spec fn paid(payments: [ListedPayment], marks: Marks) -> Int {
  payments.sum(it => if has_come(it, marks) { it.signed_cents() } else { 0 })
}

// Her cash, her settings and the free hours of each day from today on are as they were.
spec fn has_new_first_day(after: Books, before: Books, today: Date) -> Bool {
  Books { unusual_days, offers, bills, .. } = after
  identical(after, Books { ..before, first_day: today, unusual_days, offers, bills })
    and every date: Date {
      date < today or after.free_hours(date) == before.free_hours(date)
    }
}

// Just the unfinished offers remain, in their order.
spec fn are_the_unfinished_offers(kept: [Offer], listing: Listing, marks: Marks) -> Bool {
  unfinished = listing.offers.filter(it => it.time_left > 0)
  kept.size == unfinished.size
    and every at, listed in unfinished { is_carried_over(kept[at], listed, marks, listing.today) }
}

// All that changes in an offer is its hours, what it has paid and its part payments.
spec fn is_carried_over(kept: Offer, listed: ListedOffer, marks: Marks, today: Date) -> Bool {
  offer = listed.offer
  Offer { hours, already_paid, parts, .. } = kept
  kept.fee == offer.fee
    and kept == Offer { ..offer, hours, already_paid, parts }
    and hours.units == listed.time_left
    and if offer.is_pinned {
      has_just_the_unpaid(kept, listed, marks)
    } else {
      is_postponed(kept, offer, today)
    }
}

spec fn is_postponed(kept: Offer, offer: Offer, today: Date) -> Bool {
  kept.already_paid == offer.already_paid
    and kept.parts.size == offer.parts.size
    and every at, part in offer.parts {
      kept.parts[at]
        == if part.due < today { PartPayment { ..part, due: today, is_fixed: false } } else { part }
    }
}

// What has come joins what's already paid, and the balance stays unless it has come. Each unpaid
// payment counts once, and only from its own day, whatever the lateness becomes.
spec fn has_just_the_unpaid(kept: Offer, listed: ListedOffer, marks: Marks) -> Bool {
  kept.already_paid.units == listed.offer.already_paid.units + paid(payments_of(listed), marks)
    and kept.parts == unpaid_parts(listed.parts, marks)
    and kept.balance().units == unpaid_balance(listed, marks)
    and every last: Int {
      every lateness: Lateness {
        kept.paid_by(last, lateness) == unpaid_by(last, lateness, listed, marks)
      }
    }
}

// Those that are still to come are unchanged. The others follow, fixed on the days that she gave.
spec fn unpaid_parts(parts: [ListedPart], marks: Marks) -> [PartPayment] {
  parts.filter(it => not it.payment.is_supposed and not marks.has(it.payment)).map(it => it.saved)
    + parts.filter(it => it.payment.is_supposed and marks.has(it.payment)).map(it => PartPayment {
      amount: it.saved.amount,
      due: new_day(it.payment, marks),
      is_fixed: true,
    })
}

// The day that she gave a payment, or else the one that it's listed with.
spec fn new_day(payment: ListedPayment, marks: Marks) -> Date {
  if marks.new_day(payment) is some(day) { day } else { payment.due }
}

spec fn unpaid_balance(listed: ListedOffer, marks: Marks) -> Int {
  if listed.balance is some(it) and not has_come(it, marks) { it.amount.units } else { 0 }
}

// What an unfinished job's client is still to pay by the epoch day `last`.
spec fn unpaid_by(last: Int, lateness: Int, listed: ListedOffer, marks: Marks) -> Int {
  payday = epoch_day(listed.offer.deadline) + listed.offer.delay + lateness
  listed.parts.sum(it => unpaid_part_by(last, lateness, it, marks))
    + if payday <= last { unpaid_balance(listed, marks) } else { 0 }
}

spec fn unpaid_part_by(last: Int, lateness: Int, part: ListedPart, marks: Marks) -> Int {
  day = if marks.has(part.payment) {
    epoch_day(new_day(part.payment, marks))
  } else {
    part.saved.expected_day(lateness)
  }

  if not has_come(part.payment, marks) and day <= last { part.saved.amount.units } else { 0 }
}

// Each bill and invoice with a month left remains as it was, unless its next month is paid already.
// They're followed by one single bill or invoice for each unpaid payment that has no other place.
spec fn has_the_unpaid_bills(after: Books, listing: Listing, marks: Marks) -> Bool {
  kept = kept_bills(listing.open_bills, marks)
  singles = listing.payments.filter(it => becomes_single(it, marks))
  after.bills.size == kept.size + singles.size
    and after.bills[..kept.size] == kept
    and every payment in singles {
      any bill in after.bills { is_bill_for(payment, bill, marks) }
    }
}

spec fn kept_bills(open_bills: [OpenBill], marks: Marks) -> [Bill] {
  open_bills.filter_map(it => if it.bill.is_income and marks.has(it.next) {
    it.later
  } else {
    it.bill
  })
}

spec fn becomes_single(payment: ListedPayment, marks: Marks) -> Bool {
  if payment.is_supposed {
    marks.has(payment) and payment.source != :unfinished_job
  } else {
    not marks.has(payment) and payment.source == :finished_job
  }
}

spec fn is_bill_for(payment: ListedPayment, bill: Bill, marks: Marks) -> Bool {
  (bill.name, bill.amount, bill.is_income)
      == (payment.name, payment.amount, payment.source != :bill)
    and (bill.due, bill.months, bill.skipped) == (new_day(payment, marks), 1, 0)
    and is_own(bill.id) == is_own(payment.id)
}

spec fn has_a_bill_for_each(
  payments: [ListedPayment],
  marks: Marks,
  after: Books,
  before: Books,
) -> Bool {
  identical(after, Books { ..before, bills: after.bills })
    and after.bills.size == before.bills.size + payments.size
    and after.bills[..before.bills.size] == before.bills
    and (every payment in payments {
      any bill in after.bills { is_bill_for(payment, bill, marks) }
    })
    and every last: Int {
      after.billed_by(last)
        == before.billed_by(last) + payments.sum(it => single_by(before.first_day, last, it, marks))
    }
}

spec fn single_by(today: Date, last: Int, payment: ListedPayment, marks: Marks) -> Int {
  day = epoch_day(new_day(payment, marks))
  if epoch_day(today) <= day <= last { payment.signed_cents() } else { 0 }
}

// From last night on, her bills, invoices and pinned jobs bring the same money on the same days as
// before, whether that's in the suggested cash or still to come. Only her marks move any of it.
spec fn has_each_sum_once(after: Books, listing: Listing, marks: Marks) -> Bool {
  every last: Int {
    if epoch_day(listing.books.first_day) <= epoch_day(listing.today) <= last + 1 {
      paid(listing.payments, marks) + expected_by(last, after)
        == expected_by(last, listing.books) + listing.payments.sum(it => moved_by(last, it, marks))
    }
  }
}

// What her bills, invoices and pinned jobs come to by the epoch day `last`.
spec fn expected_by(last: Int, books: Books) -> Int {
  books.billed_by(last) + promised_by(last, books.lateness, books.offers)
}

spec fn promised_by(last: Int, lateness: Int, offers: [Offer]) -> Int {
  offers.sum(offer => if offer.is_pinned { offer.paid_by(last, lateness) } else { 0 })
}

// Her cash has a payment that's paid already until its day, and lacks one that's not paid yet until
// its new day.
spec fn moved_by(last: Int, payment: ListedPayment, marks: Marks) -> Int {
  if not marks.has(payment) { return 0 }
  if payment.is_supposed {
    if last < epoch_day(new_day(payment, marks)) { -payment.signed_cents() } else { 0 }
  } else {
    if last < epoch_day(payment.due) { payment.signed_cents() } else { 0 }
  }
}
