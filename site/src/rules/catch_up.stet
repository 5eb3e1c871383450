// Moves the books on to today. Her marks decide once whether each listed payment is paid. If so, it
// joins the suggested cash. If not, it stays with its entry or becomes a single bill or invoice.
import time { Date, epoch_day }
import ./books { Books, is_own }
import ./entries { Bill, Number, Offer, PartPayment }
import ./job { Cents, Lateness }
import ./listing {
  ListedOffer, ListedPart, ListedPayment, Listing, OpenBill, has_expected_days, is_split_truly,
  payments_of, total,
}
import ./marks { Marks }

part proofs/catch_up, proofs/catch_up_sums

pub fn suggested_cash(listing: Listing, marks: Marks) -> Cents {
  // No money comes into it or leaves it but what she's shown, and all of that does.
  claim result == listing.books.cash.units + paid(listing.payments, marks)

  listing.books.cash.units + total_paid(listing.payments, marks)
}

// The books still have their old cash, since only she knows whether the suggested cash came true.
pub fn catch_up(listing: Listing, marks: Marks) -> Books {
  claim succeeds == marks.has_good_days(listing.payments, listing.today)
  claim if succeeds { has_new_first_day(result, listing.books, listing.today) }
  claim if succeeds { are_the_unfinished_offers(result.offers, listing, marks) }
  claim if succeeds { has_the_unpaid_bills(result, listing, marks) }
  claim if succeeds { has_each_sum_once(result, listing, marks) }
  claim if succeeds and listing.books.has_distinct_ids() { result.has_distinct_ids() }

  today = listing.today
  marks.check_new_days(listing.payments, today)

  var after = Books { ..listing.books, first_day: today }
  after.unusual_days.retain((date, _) => date >= today)
  after.bills = bills_left(listing.open_bills, marks)
  after.offers = offers_left(listing, marks)

  // These come last, so that none is given the id of an entry that remains.
  add_single_bills(edit after, without_a_place(listing.payments, marks), marks)
  proof each_sum_is_in_one_place(after, listing, marks)
  after
}

fn total_paid(payments: [ListedPayment], marks: Marks) -> Cents {
  claim result == paid(payments, marks)

  payments.sum(it => if marks.is_paid(it) { it.signed_cents() } else { 0 })
}

// An invoice loses its next month if that's paid already.
fn bills_left(open_bills: [OpenBill], marks: Marks) -> List<Bill> {
  claim result == kept_bills(open_bills, marks)

  open_bills.filter_map(it => if it.bill.is_income and marks.has(it.next) {
    it.later
  } else {
    it.bill
  })
}

fn offers_left(listing: Listing, marks: Marks) -> List<Offer> {
  claim are_the_unfinished_offers(result, listing, marks)
  claim if listing.books.has_distinct_ids() { result.all_distinct(it => it.id) }

  kept =
    listing.offers.filter(it => it.time_left > 0).map(it => carry_over(it, marks, listing.today))
  prove kept.map(it => it.id)
    == listing.offers.filter(it => it.time_left > 0).map(it => it.offer.id)
  kept
}

fn carry_over(listed: ListedOffer, marks: Marks, today: Date) -> Offer {
  claim if listed.time_left > 0 { is_carried_over(result, listed, marks, today) }

  offer = listed.offer
  if not offer.is_pinned { return postpone(offer, today) }

  parts = parts_left(listed.parts, marks)
  already_paid = Number.units(offer.already_paid.units + total_paid(listed.payments(), marks))
  proof the_fee_is_kept(listed, marks)
  Offer { ..offer, hours: Number.units(listed.time_left), already_paid, parts }
}

// One that's not paid yet is fixed on the day that she gave, so that no lateness is added to it.
fn parts_left(parts: [ListedPart], marks: Marks) -> List<PartPayment> {
  claim result == unpaid_parts(parts, marks)

  to_come = parts.filter(it => not it.payment.is_supposed and not marks.has(it.payment))
  overdue = parts.filter(it => it.payment.is_supposed and marks.has(it.payment))
  to_come.map(it => it.saved)
    + overdue.map(it => PartPayment { ..it.saved, due: marks.day_for(it.payment), is_fixed: true })
}

// An offer that isn't pinned isn't agreed yet, so none of its part payments can be due before
// today.
fn postpone(offer: Offer, today: Date) -> Offer {
  parts = offer.parts.map(it => if it.due < today {
    PartPayment { ..it, due: today, is_fixed: false }
  } else {
    it
  })

  Offer { ..offer, parts }
}

// The unpaid payments that aren't in any entry that remains.
fn without_a_place(payments: [ListedPayment], marks: Marks) -> List<ListedPayment> {
  claim result == payments.filter(it => becomes_single(it, marks))

  payments.filter(
    it => not marks.is_paid(it) and match it.source {
      :bill | :invoice => it.is_supposed
      :finished_job => true
      :unfinished_job => false
    }
  )
}

// Each has the id of its source, unless that's taken. Those that are overdue go last.
fn add_single_bills(edit books: Books, payments: [ListedPayment], marks: Marks) {
  claim has_a_bill_for_each(payments, marks, books, old books)

  in_order = payments.sorted_by(it => it.is_supposed)
  for at, payment in in_order {
    invariant has_a_bill_for_each(in_order[..at], marks, books, old books)

    books.bills.push(Bill {
      id: books.unused_id(payment.id),
      name: payment.name,
      amount: payment.amount,
      due: marks.day_for(payment),
      is_income: payment.is_income(),
    })
  }
}
