// Why catching up loses no money and counts none twice. Each listed payment ends up in the
// suggested cash, in a single bill or in the entry that it came from, and that's added up a list at
// a time.
part of catch_up

proof fn the_fee_is_kept(listed: ListedOffer, marks: Marks) {
  require listed.offer.is_pinned

  spec parts = unpaid_parts(listed.parts, marks)
  claim paid(payments_of(listed), marks)
      + parts.sum(it => it.amount.units)
      + unpaid_balance(listed, marks)
    == listed.offer.fee.units - listed.offer.already_paid.units
  claim every last: Int {
    every lateness: Lateness {
      entries.parts_by(last, lateness, parts)
        == listed.parts.sum(it => unpaid_part_by(last, lateness, it, marks))
    }
  }

  parts_add_up(listed.parts, marks)
}

proof fn parts_add_up(parts: [ListedPart], marks: Marks) {
  require every it in parts { it.payment.signed_cents() == it.saved.amount.units }
  claim paid(parts.map(it => it.payment), marks)
      + unpaid_parts(parts, marks).sum(it => it.amount.units)
    == parts.map(it => it.saved).sum(it => it.amount.units)
  claim every last: Int {
    every lateness: Lateness {
      entries.parts_by(last, lateness, unpaid_parts(parts, marks))
        == parts.sum(it => unpaid_part_by(last, lateness, it, marks))
    }
  }

  if parts.size > 0 { parts_add_up(parts[..parts.size - 1], marks) }
}

// What a payment brings by the epoch day `last` as cash or as a single bill, less what its mark
// moves.
spec fn placed_by(today: Date, last: Int, payment: ListedPayment, marks: Marks) -> Int {
  (if has_come(payment, marks) { payment.signed_cents() } else { 0 })
    + (if becomes_single(payment, marks) { single_by(today, last, payment, marks) } else { 0 })
    - moved_by(last, payment, marks)
}

spec fn billed_between(first: Int, last: Int, bills: [Bill]) -> Int {
  bills.sum(bill => bill.cents_between(first, last))
}

proof fn each_sum_is_in_one_place(after: Books, listing: Listing, marks: Marks) {
  spec today = listing.today
  spec kept = kept_bills(listing.open_bills, marks)
  spec singles = listing.payments.filter(it => becomes_single(it, marks))

  require marks.has_good_days(listing.payments, today), after.lateness == listing.books.lateness
  require are_the_unfinished_offers(after.offers, listing, marks)
  require every last: Int {
    after.billed_by(last)
      == billed_between(epoch_day(today), last, kept)
        + singles.sum(it => single_by(today, last, it, marks))
  }

  claim has_each_sum_once(after, listing, marks)

  prove every last: Int {
    if epoch_day(listing.books.first_day) <= epoch_day(today) <= last + 1 {
      paid(listing.payments, marks) + expected_by(last, after)
        == expected_by(last, listing.books) + listing.payments.sum(it => moved_by(last, it, marks))
    }
  } by {
    if epoch_day(listing.books.first_day) <= epoch_day(today) <= last + 1 {
      places_add_up(today, last, listing.payments, marks)
      every_payment_is_placed(last, after.offers, listing, marks)
    }
  }
}

proof fn places_add_up(today: Date, last: Int, payments: [ListedPayment], marks: Marks) {
  claim payments.sum(it => placed_by(today, last, it, marks))
    == paid(payments, marks)
      + payments
        .filter(it => becomes_single(it, marks))
        .sum(it => single_by(today, last, it, marks))
      - payments.sum(it => moved_by(last, it, marks))

  if payments.size > 0 {
    places_add_up(today, last, payments[..payments.size - 1], marks)
  }
}

proof fn every_payment_is_placed(last: Int, kept: [Offer], listing: Listing, marks: Marks) {
  spec today = listing.today
  spec before = listing.books

  require epoch_day(before.first_day) <= epoch_day(today) <= last + 1
  require marks.has_good_days(listing.payments, today)
  require are_the_unfinished_offers(kept, listing, marks)

  claim listing.payments.sum(it => placed_by(today, last, it, marks))
      + billed_between(epoch_day(today), last, kept_bills(listing.open_bills, marks))
      + promised_by(last, before.lateness, kept)
    == expected_by(last, before)

  prove marks.has_good_days(listing.past_months, today)
  prove marks.has_good_days(listing.offers.flat_map(it => payments_of(it)), today)
  prove listing.past_months.sum(it => placed_by(today, last, it, marks))
    == total(listing.past_months)
  open_bills_are_placed(today, last, listing.open_bills, marks)
  bills_split_at(today, last, before.bills, epoch_day(before.first_day))
  unfinished = listing.offers.filter(it => it.time_left > 0)
  kept_offers_add_up(today, last, before.lateness, kept, unfinished, marks)
  offers_are_placed(today, last, before.lateness, listing.offers, marks)
}

proof fn bills_split_at(today: Date, last: Int, bills: [Bill], first: Int) {
  require first <= epoch_day(today) <= last + 1
  claim billed_between(first, last, bills)
    == billed_between(first, epoch_day(today) - 1, bills)
      + billed_between(epoch_day(today), last, bills.filter(it => it.falls_due_from(today)))

  if bills.last() is some(bill) {
    entries.months_split_at(bill, bill.months, first, epoch_day(today), last)
    entries.nothing_is_left(bill, bill.months, today, last)
    bills_split_at(today, last, bills[..bills.size - 1], first)
  }
}

proof fn open_bills_are_placed(today: Date, last: Int, open_bills: [OpenBill], marks: Marks) {
  require every open in open_bills { is_split_truly(open, today) }
  claim open_bills
        .filter(it => it.bill.is_income)
        .map(it => it.next)
        .sum(it => placed_by(today, last, it, marks))
      + billed_between(epoch_day(today), last, kept_bills(open_bills, marks))
    == billed_between(epoch_day(today), last, open_bills.map(it => it.bill))

  if open_bills.last() is some(open) {
    earlier = open_bills[..open_bills.size - 1]
    prove kept_bills(open_bills, marks) == kept_bills(earlier, marks) + kept_bills([open], marks)
    prove (if open.bill.is_income { placed_by(today, last, open.next, marks) } else { 0 })
        + billed_between(epoch_day(today), last, kept_bills([open], marks))
      == open.bill.cents_between(epoch_day(today), last)
    open_bills_are_placed(today, last, earlier, marks)
  }
}

spec fn still_promised_by(last: Int, lateness: Int, listed: ListedOffer, marks: Marks) -> Int {
  if listed.offer.is_pinned and listed.time_left > 0 {
    unpaid_by(last, lateness, listed, marks)
  } else {
    0
  }
}

proof fn kept_offers_add_up(
  today: Date,
  last: Int,
  lateness: Lateness,
  kept: [Offer],
  unfinished: [ListedOffer],
  marks: Marks,
) {
  require kept.size == unfinished.size
  require every at, listed in unfinished { is_carried_over(kept[at], listed, marks, today) }
  claim promised_by(last, lateness, kept)
    == unfinished.sum(it => still_promised_by(last, lateness, it, marks))

  if kept.size > 0 {
    kept_offers_add_up(
      today,
      last,
      lateness,
      kept[..kept.size - 1],
      unfinished[..kept.size - 1],
      marks,
    )
  }
}

proof fn offers_are_placed(
  today: Date,
  last: Int,
  lateness: Int,
  offers: [ListedOffer],
  marks: Marks,
) {
  spec payments = offers.flat_map(it => payments_of(it))

  require epoch_day(today) <= last + 1, marks.has_good_days(payments, today)
  require every listed in offers { has_expected_days(listed, lateness, today) }

  claim payments.sum(it => placed_by(today, last, it, marks))
      + offers.sum(it => still_promised_by(last, lateness, it, marks))
    == promised_by(last, lateness, offers.map(it => it.offer))

  if offers.last() is some(listed) {
    earlier = offers[..offers.size - 1]
    offer_is_placed(today, last, lateness, listed, marks)
    offers_are_placed(today, last, lateness, earlier, marks)
  }
}

proof fn offer_is_placed(today: Date, last: Int, lateness: Int, listed: ListedOffer, marks: Marks) {
  require epoch_day(today) <= last + 1, marks.has_good_days(payments_of(listed), today)
  require has_expected_days(listed, lateness, today)
  claim payments_of(listed).sum(it => placed_by(today, last, it, marks))
      + still_promised_by(last, lateness, listed, marks)
    == if listed.offer.is_pinned { listed.offer.paid_by(last, lateness) } else { 0 }

  if listed.offer.is_pinned {
    prove every it in listed.parts { payments_of(listed).has(it.payment) }
    prove listed.parts.sum(it => placed_by(today, last, it.payment, marks))
        + (if listed.time_left > 0 {
          listed.parts.sum(it => unpaid_part_by(last, lateness, it, marks))
        } else {
          0
        })
      == entries.parts_by(last, lateness, listed.parts.map(it => it.saved))
  }
}
