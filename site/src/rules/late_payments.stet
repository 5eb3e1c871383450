// The payments that catching up supposes have come, but that she says haven't.
import time { Date, epoch_day }
import ./books { Books, is_own }
import ./catch_up { CatchUp }
import ./entries { Bill }
import ./forms { Mistake }
import ./job { Cents }

// A late payment is first expected this many days from today.
pub const usual_wait = 14

// `new_days` has the day that she has typed for each one, by its id and the day that it was due.
pub data LatePayments { new_days: Map<(Int, Date), Date?> = Map() }

pub fn LatePayments.has(self, receipt: Bill) -> Bool { @new_days.has((receipt.id, receipt.due)) }

pub fn LatePayments.new_day(self, receipt: Bill) -> Date? {
  try @new_days.get((receipt.id, receipt.due))
}

pub fn LatePayments.mark(edit self, receipt: Bill, new_day: Date?) {
  @new_days[(receipt.id, receipt.due)] = new_day
}

pub fn LatePayments.unmark(edit self, receipt: Bill) {
  @new_days.swap_remove((receipt.id, receipt.due))
}

pub fn suggested_cash(caught_up: CatchUp, late: LatePayments) -> Cents {
  caught_up.expected_cash
    - caught_up.receipts.sum(it => if late.has(it) { it.amount.units } else { 0 })
}

// The books after catching up, with an invoice for each late payment.
pub fn with_late_invoices(caught_up: CatchUp, late: LatePayments) -> Books {
  spec before = caught_up.books
  claim succeeds == every receipt in caught_up.receipts {
    not late.has(receipt) or is_in_range(late.new_day(receipt), before.first_day)
  }

  // Nothing else changes, so a repeating invoice keeps its later months.
  claim if succeeds {
    identical(result, Books { ..before, bills: result.bills })
      and result.bills.size == before.bills.size + caught_up.receipts.count(it => late.has(it))
      and result.bills[..before.bills.size] == before.bills
  }

  claim if succeeds {
    every receipt in caught_up.receipts {
      not late.has(receipt) or any bill in result.bills { is_invoice_for(receipt, bill, late) }
    }
  }

  // Her cash lacks a late payment until its new day, and from then on has it once.
  claim if succeeds {
    every last: Int {
      suggested_cash(caught_up, late) + result.billed_by(last)
        == caught_up.cash_on(last) - caught_up.receipts.sum(it => still_unpaid(it, late, last))
    }
  }

  var after = caught_up.books
  for at, receipt in caught_up.receipts {
    invariant every last: Int {
      after.billed_by(last) + caught_up.receipts[..at].sum(it => still_unpaid(it, late, last))
        == before.billed_by(last)
          + caught_up.receipts[..at].sum(it => if late.has(it) { it.amount.units } else { 0 })
    }

    if not late.has(receipt) { continue }
    due = check_new_day(late.new_day(receipt), receipt.name, after.first_day)
    after.bills.push(Bill {
      id: after.unused_id(receipt.id),
      name: receipt.name,
      amount: receipt.amount,
      due,
      is_income: true,
    })
  }

  after
}

spec fn is_in_range(new_day: Date?, today: Date) -> Bool {
  new_day is some(day) and 0 <= epoch_day(day) - epoch_day(today) <= 3 * 365
}

spec fn is_invoice_for(receipt: Bill, bill: Bill, late: LatePayments) -> Bool {
  (bill.name, bill.amount, bill.months, bill.is_income) == (receipt.name, receipt.amount, 1, true)
    and late.new_day(receipt) == bill.due
    and is_own(bill.id) == is_own(receipt.id)
}

// What she still lacks of this payment as the epoch day `last` ends.
spec fn still_unpaid(receipt: Bill, late: LatePayments, last: Int) -> Int {
  if late.new_day(receipt) is some(day) and last < epoch_day(day) {
    receipt.amount.units
  } else {
    0
  }
}

fn check_new_day(typed: Date?, name: Str, today: Date) -> Date {
  if typed is some(day) and day >= today {
    forms.check_invoice_not_too_far(day, today) catch refusal {
      fail Mistake { message: "{name}: {refusal.message}" }
    }

    return day
  }

  fail Mistake { message: "{name}: Enter the day that you now expect it, which is today or later." }
}
