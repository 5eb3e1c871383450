// The payments that catching up supposes were made, to her or by her, but that she says weren't.
import time { Date, epoch_day }
import ./books { Books, is_own }
import ./catch_up { CatchUp, Receipt, ReceiptKey }
import ./entries { Bill, Number, Offer, PartPayment, days_after }
import ./forms { Mistake }
import ./job { Cents, Lateness }

// A late payment to her is first expected this many days from today.
const usual_wait = 14

// The day that she's offered for a late payment.
pub fn usual_new_day(receipt: Receipt, today: Date) -> Date {
  if receipt.is_income { days_after(today, usual_wait) } else { today }
}

// `new_days` has the day that she has typed for each one, by its `key`.
pub data LatePayments { new_days: Map<ReceiptKey, Date?> = Map() }

pub fn LatePayments.has(self, receipt: Receipt) -> Bool { @new_days.has(receipt.key()) }

pub fn LatePayments.new_day(self, receipt: Receipt) -> Date? { try @new_days.get(receipt.key()) }

pub fn LatePayments.mark(edit self, receipt: Receipt, new_day: Date?) {
  @new_days[receipt.key()] = new_day
}

pub fn LatePayments.unmark(edit self, receipt: Receipt) { @new_days.swap_remove(receipt.key()) }

pub fn suggested_cash(caught_up: CatchUp, late: LatePayments) -> Cents {
  caught_up.expected_cash
    - caught_up.receipts.sum(it => if late.has(it) { it.signed_cents() } else { 0 })
}

// The books after catching up. A late part payment stays with its job if that's unfinished, and any
// other late payment becomes a single invoice or bill.
pub fn with_late_payments(caught_up: CatchUp, late: LatePayments) -> Books {
  spec before = caught_up.books
  claim succeeds == every receipt in caught_up.receipts {
    not late.has(receipt) or is_in_range(receipt, late.new_day(receipt), before.first_day)
  }

  // Nothing else changes, so a repeating bill or invoice keeps its later months.
  claim if succeeds {
    identical(result, Books { ..before, offers: result.offers, bills: result.bills })
      and result.bills.size
        == before.bills.size
          + caught_up.receipts.count(it => late.has(it) and not stays_with_job(it, before))
      and result.bills[..before.bills.size] == before.bills
  }

  // Money only moves from what a job has already paid to its part payments.
  claim if succeeds {
    result.offers.size == before.offers.size and every at, offer in before.offers {
      has_same_terms(result.offers[at], offer)
        and (result.offers[at] == offer
          or any receipt in caught_up.receipts { late.has(receipt) and receipt.id == offer.id })
    }
  }

  claim if succeeds {
    every receipt in caught_up.receipts {
      not late.has(receipt) or is_awaited(receipt, late.new_day(receipt), result)
    }
  }

  // Her cash lacks a late payment until its new day, and from then on has it once, whatever the
  // lateness becomes.
  claim if succeeds {
    every last: Int {
      every lateness: Lateness {
        suggested_cash(caught_up, late) + due_by(last, lateness, result)
          == caught_up.expected_cash
            + due_by(last, lateness, before)
            - caught_up.receipts.sum(it => still_unpaid(it, late, last))
      }
    }
  }

  var after = caught_up.books
  for at, receipt in caught_up.receipts {
    invariant every last: Int {
      every lateness: Lateness {
        due_by(last, lateness, after)
            + caught_up.receipts[..at].sum(it => still_unpaid(it, late, last))
          == due_by(last, lateness, before)
            + caught_up.receipts[..at].sum(it => if late.has(it) { it.signed_cents() } else { 0 })
      }
    }

    invariant after.offers.size == before.offers.size
      and every job, offer in before.offers { has_same_terms(after.offers[job], offer) }

    invariant every job, offer in before.offers {
      after.offers[job] == offer
        or any it in caught_up.receipts { late.has(it) and it.id == offer.id }
    }

    invariant after.bills.size
      == before.bills.size
        + caught_up.receipts[..at].count(it => late.has(it) and not stays_with_job(it, before))
    invariant every it in caught_up.receipts[..at] {
      not late.has(it) or is_in_range(it, late.new_day(it), before.first_day)
    }

    if not late.has(receipt) { continue }
    due = check_new_day(late.new_day(receipt), receipt, after.first_day)
    await_payment(edit after, receipt, due)
  }

  after
}

fn await_payment(edit books: Books, receipt: Receipt, due: Date) {
  proved require due >= books.first_day
  claim identical(books, Books { ..old books, offers: books.offers, bills: books.bills })
  claim books.offers.size == old books.offers.size and every at, offer in old books.offers {
    has_same_terms(books.offers[at], offer)
      and (books.offers[at] == offer or offer.id == receipt.id)
  }

  claim books.bills.size
    == old books.bills.size + if stays_with_job(receipt, old books) { 0 } else { 1 }
  claim books.bills[..old books.bills.size] == old books.bills
  claim every other: Receipt {
    stays_with_job(other, books) == stays_with_job(other, old books)
  }

  claim is_awaited(receipt, due, books)
  claim every other: Receipt {
    every day: Date? {
      is_awaited(other, day, books) or not is_awaited(other, day, old books)
    }
  }

  claim every last: Int {
    every lateness: Lateness {
      due_by(last, lateness, books)
        == due_by(last, lateness, old books)
          + if epoch_day(due) <= last { receipt.signed_cents() } else { 0 }
    }
  }

  if receipt.part is not none and books.offers.find_where(it => it.id == receipt.id) is some(at) {
    part = PartPayment { amount: receipt.amount, due, is_fixed: true }
    books.offers[at] = with_unpaid(books.offers[at], part)
    prove every last: Int {
      every lateness: Lateness {
        fees_by(last, lateness, books.offers)
          == fees_by(last, lateness, old books.offers)
            + if epoch_day(due) <= last { receipt.signed_cents() } else { 0 }
      }
    } by {
      fees_after_change(last, lateness, old books.offers, at, books.offers[at])
    }
  } else {
    books.bills.push(receipt.as_bill(due, books))
  }
}

// Takes back a part payment that catching up counted as already paid.
fn with_unpaid(offer: Offer, part: PartPayment) -> Offer {
  claim has_same_terms(result, offer) and result.parts == offer.parts + [part]
  claim every last: Int {
    every lateness: Lateness {
      result.paid_by(last, lateness)
        == offer.paid_by(last, lateness)
          + if part.expected_day(lateness) <= last { part.amount.units } else { 0 }
    }
  }

  already_paid = Number.units(offer.already_paid.units - part.amount.units)
  Offer { ..offer, already_paid, parts: offer.parts + [part] }
}

spec fn stays_with_job(receipt: Receipt, books: Books) -> Bool {
  receipt.part is not none and any offer in books.offers { offer.id == receipt.id }
}

spec fn has_same_terms(after: Offer, before: Offer) -> Bool {
  after.fee == before.fee
    and after == Offer { ..before, already_paid: after.already_paid, parts: after.parts }
    and after.balance() == before.balance()
}

// What her bills, her invoices and all her offers are expected to come to by the epoch day `last`.
spec fn due_by(last: Int, lateness: Int, books: Books) -> Int {
  books.billed_by(last) + fees_by(last, lateness, books.offers)
}

spec fn fees_by(last: Int, lateness: Int, offers: [Offer]) -> Int {
  offers.sum(offer => offer.paid_by(last, lateness))
}

proof fn fees_after_change(last: Int, lateness: Int, offers: [Offer], at: Size, changed: Offer) {
  require at < offers.size
  claim fees_by(last, lateness, offers.with_item_at(at, changed))
    == fees_by(last, lateness, offers)
      - offers[at].paid_by(last, lateness)
      + changed.paid_by(last, lateness)
}

// The payment is expected on that day, from its job or as a single bill or invoice.
spec fn is_awaited(receipt: Receipt, day: Date?, books: Books) -> Bool {
  if stays_with_job(receipt, books) {
    any offer in books.offers { has_part_for(receipt, offer, day) }
  } else {
    any bill in books.bills { is_bill_for(receipt, bill, day) }
  }
}

spec fn has_part_for(receipt: Receipt, offer: Offer, day: Date?) -> Bool {
  offer.id == receipt.id and any part in offer.parts {
    part.amount.units == receipt.amount.units and day == part.due and part.is_fixed
  }
}

spec fn is_in_range(receipt: Receipt, new_day: Date?, today: Date) -> Bool {
  years = if receipt.is_income { 3 } else { 2 }
  new_day is some(day) and 0 <= epoch_day(day) - epoch_day(today) <= years * 365
}

spec fn is_bill_for(receipt: Receipt, bill: Bill, day: Date?) -> Bool {
  (bill.name, bill.amount, bill.months, bill.is_income)
      == (receipt.name, receipt.amount, 1, receipt.is_income)
    and day == bill.due
    and bill.skipped == 0
    and is_own(bill.id) == is_own(receipt.id)
}

// What this payment has yet to do to her cash as the epoch day `last` ends.
spec fn still_unpaid(receipt: Receipt, late: LatePayments, last: Int) -> Int {
  if late.new_day(receipt) is some(day) and last < epoch_day(day) {
    receipt.signed_cents()
  } else {
    0
  }
}

fn check_new_day(typed: Date?, receipt: Receipt, today: Date) -> Date {
  name = receipt.title()
  if typed is some(day) and day >= today {
    {
      if receipt.is_income {
        forms.check_invoice_not_too_far(day, today)
      } else {
        forms.check_not_too_far(day, today)
      }
    } catch refusal {
      fail Mistake { message: "{name}: {refusal.message}" }
    }

    return day
  }

  wanted = if receipt.is_income { "you now expect it" } else { "you'll pay it" }
  fail Mistake { message: "{name}: Enter the day that {wanted}, which is today or later." }
}
