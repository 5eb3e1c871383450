// What's in a form while it's being filled in, and the checks that it has to pass.
import time { Date }
import unicode
import ./books { max_days_ahead }
import ./entries {
  Balance, Bill, Delay, HoursLeft, JobHours, Money, Months, Number, Offer, max_delay, max_months,
}

pub data Mistake { message: Text }

pub data OfferForm {
  id: Int,
  name: Text = "",
  hours: Number? = none,
  start: Date?,
  deadline: Date? = none,
  fee: Number? = none,
  delay: Int? = 30,
  is_pinned: Bool = false,
}

pub fn OfferForm.of(offer: Offer) -> OfferForm {
  Offer { id, name, hours, start, deadline, fee, delay, is_pinned, already_paid: _, parts: _ } =
    offer
  OfferForm { id, name, hours, start, deadline, fee, delay, is_pinned }
}

pub fn OfferForm.to_offer(self, first_day: Date) -> Offer {
  name = check_name(@name)
  hours = JobHours.of(@hours else 0)
    else fail Mistake { message: "Enter the hours, above 0 and up to 10,000." }
  fee = check_money(@fee, "the fee")
  start = @start else fail Mistake { message: "Enter the day that you can start." }
  deadline = @deadline else fail Mistake { message: "Enter the deadline." }
  if deadline < start {
    fail Mistake { message: "The deadline is before the start." }
  }

  if deadline < first_day { fail Mistake { message: "That deadline has passed." } }
  check_not_too_far(deadline, first_day)
  delay = Delay.of(@delay else -1)
    else fail Mistake { message: "Enter a payment delay from 0 to {max_delay} days." }
  Offer { id: @id, name, hours, start, deadline, fee, delay, is_pinned: @is_pinned }
}

pub data BillForm {
  id: Int,
  name: Text = "",
  amount: Number? = none,
  due: Date? = none,
  months: Int? = 1,
  is_income: Bool,
}

pub fn BillForm.of(bill: Bill) -> BillForm {
  Bill { id, name, amount, due, months, is_income } = bill
  BillForm { id, name, amount, due, months, is_income }
}

pub fn BillForm.to_bill(self, first_day: Date) -> Bill {
  name = check_name(@name)
  amount = check_money(@amount, "the amount")
  due = @due else fail Mistake { message: "Enter the day that it's due." }
  if @is_income {
    check_invoice_not_too_far(due, first_day)
  } else {
    check_not_too_far(due, first_day)
  }

  months = Months.of(@months else 0)
    else fail Mistake { message: "Enter from 1 to {max_months} months." }
  bill = Bill { id: @id, name, amount, due, months, is_income: @is_income }
  if bill.dates_from(first_day).is_empty() {
    fail Mistake {
      message: "That date has passed. If it's still unpaid, give the day that it will be paid.",
    }
  }

  bill
}

pub fn check_balance(typed: Number?) -> Balance {
  if typed is some(number) and Balance.of(number) is some(balance) { return balance }
  fail Mistake { message: "Enter an amount from -100,000,000 to 100,000,000." }
}

pub fn read_hours_left(typed: Number?) -> HoursLeft? { HoursLeft.of(try typed) }

fn check_name(typed: Str) -> Text {
  name = unicode.trim(typed)
  if name.is_empty() { fail Mistake { message: "Give it a name." } }
  name
}

fn check_money(typed: Number?, what: Str) -> Money {
  Money.of(typed else -1) else fail Mistake { message: "Enter {what}, from 0 to 100,000,000." }
}

fn check_not_too_far(date: Date, first_day: Date) {
  if time.days_between(first_day, date) > max_days_ahead {
    fail Mistake { message: "That date is more than two years off. Check its year." }
  }
}

// A finished job becomes an invoice, so that can be due as late as any job can pay.
pub fn check_invoice_not_too_far(date: Date, first_day: Date) {
  if time.days_between(first_day, date) > max_days_ahead + max_delay {
    fail Mistake { message: "That date is more than three years off. Check its year." }
  }
}
