// The listed payments that she has marked, to say that they didn't go to plan. A mark on one that's
// supposed to have been made means "Not paid yet", and on any other it means "Paid already".
import time { Date, epoch_day }
import ./entries { days_after }
import ./forms { Mistake }
import ./listing { ListedPayment }

// A payment to her that's not paid yet is first expected this many days from today.
const usual_wait = 14

// This stays the same whatever day it is, unless the payment changes lists. A balance can do that
// when she changes its job's hours, and a mark from one list would mean the opposite in the other.
pub type PaymentKey = (Int, Date, Size?, Bool)

pub fn key_of(payment: ListedPayment) -> PaymentKey {
  (payment.id, payment.due, payment.part, payment.is_supposed)
}

// `new_days` has a key for each mark. If that's "Not paid yet", it has the day that she has typed.
pub data Marks { new_days: Map<PaymentKey, Date?> = Map() }

pub fn Marks.has(self, payment: ListedPayment) -> Bool { @new_days.has(key_of(payment)) }

pub fn Marks.new_day(self, payment: ListedPayment) -> Date? { try @new_days.get(key_of(payment)) }

pub fn Marks.is_paid(self, payment: ListedPayment) -> Bool {
  if payment.is_supposed { not @has(payment) } else { @has(payment) }
}

// The day that a payment which isn't paid is now expected.
pub fn Marks.day_for(self, payment: ListedPayment) -> Date { @new_day(payment) else payment.due }

pub fn Marks.mark(edit self, payment: ListedPayment, today: Date) {
  @new_days[key_of(payment)] = usual_new_day(payment, today)
}

pub fn Marks.unmark(edit self, payment: ListedPayment) { @new_days.swap_remove(key_of(payment)) }

pub fn Marks.plus(self, more: Marks) -> Marks {
  var both = copy self
  for key, day in more.new_days { both.new_days[key] = day }
  both
}

fn usual_new_day(payment: ListedPayment, today: Date) -> Date? {
  if not payment.is_supposed { return none }
  if payment.is_income() { days_after(today, usual_wait) } else { today }
}

pub fn Marks.check_new_days(self, payments: [ListedPayment], today: Date) {
  claim succeeds == @has_good_days(payments, today)

  for payment in payments {
    if payment.is_supposed and @has(payment) { check_new_day(@new_day(payment), payment, today) }
  }
}

// Each payment that's not paid yet has a day from today to three years off, or two for a bill.
pub spec fn Marks.has_good_days(self, payments: [ListedPayment], today: Date) -> Bool {
  every payment in payments {
    years = if payment.source == :bill { 2 } else { 3 }
    if payment.is_supposed and @has(payment) {
      @new_day(payment) is some(day) and 0 <= epoch_day(day) - epoch_day(today) <= years * 365
    }
  }
}

fn check_new_day(typed: Date?, payment: ListedPayment, today: Date) {
  name = payment.title()
  if typed is some(day) and day >= today {
    {
      if payment.is_income() {
        forms.check_within_three_years(day, today)
      } else {
        forms.check_within_two_years(day, today)
      }
    } catch refusal {
      fail Mistake { message: "{name}: {refusal.message}" }
    }

    return
  }

  wanted = if payment.is_income() { "you now expect it" } else { "you'll pay it" }
  fail Mistake { message: "{name}: Enter the day that {wanted}, which is today or later." }
}
