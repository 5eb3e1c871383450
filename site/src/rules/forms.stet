// What's in a form while it's being filled in, and the checks that it has to pass.
import time { Date }
import unicode
import ./books { max_days_ahead }
import ./entries {
  Bill, Cash, Delay, HoursLeft, JobHours, Money, Months, Number, Offer, PartAmount, PartPayment,
  days_after, max_delay, max_months,
}
import ./job { Cents, Lateness, max_lateness }
import ./typed_amount { TypedAmount }

pub data Mistake { message: Text }

// What's already paid and the part payments come to this much more than the fee.
pub data OverFee { cents: Cents }

// `saved` is the part payment that the form was opened with.
pub data PartForm { amount: TypedAmount = TypedAmount {}, due: Date?, saved: PartPayment? = none }

pub data OfferForm {
  id: Int,
  name: Text = "",
  hours: Number? = none,
  start: Date?,
  deadline: Date? = none,
  fee: Number? = none,
  delay: Int? = 30,
  is_pinned: Bool = false,
  already_paid: Number? = 0,
  parts: List<PartForm> = [],
}

pub fn OfferForm.of(offer: Offer) -> OfferForm {
  Offer { id, name, hours, start, deadline, fee, delay, is_pinned, already_paid, parts: saved } =
    offer
  parts = saved.map(it => PartForm { amount: TypedAmount.of(it.amount), due: it.due, saved: it })

  OfferForm { id, name, hours, start, deadline, fee, delay, is_pinned, already_paid, parts }
}

pub fn OfferForm.add_part(edit self, first_day: Date) {
  due = if @start is some(start) and start > first_day { start } else { first_day }
  @parts.push(PartForm { due })
}

// What's left of the fee, which is negative if she's over. It's none while an amount is wrong. A
// part payment that's still blank is left out.
pub fn OfferForm.balance(self) -> Cents? {
  var cents = (try Money.of(try @fee)).units - (try Money.of(@already_paid else 0)).units
  for part in @parts {
    if not part.amount.text.is_blank() { cents -= (try part.read_amount(@fee)).units }
  }

  cents
}

fn PartForm.read_amount(self, fee: Number?) -> PartAmount? { PartAmount.of(try @amount.value(fee)) }

fn PartForm.to_payment(self, fee: Money, first_day: Date, lateness: Lateness) -> PartPayment {
  if not @amount.is_percentage() and not @amount.refusal.is_empty() {
    fail Mistake { message: @amount.refusal }
  }

  amount = @read_amount(fee) else fail Mistake {
    message: "Enter an amount above 0 and up to 100,000,000, or a percentage of the fee.",
  }

  due = @due else fail Mistake { message: "Enter the day that it's due." }

  // The date that it was saved with stands, even if that has passed or she gave it when catching
  // up.
  if @saved is some(saved) and saved.due == due { return PartPayment { ..saved, amount } }

  // An agreed date may have passed while she waits for a late client.
  if time.days_between(due, first_day) > lateness {
    fail Mistake {
      message: "That date is before the plan starts. If it's in your cash, enter it as already paid.",
    }
  }

  check_within_three_years(due, first_day)
  PartPayment { amount, due }
}

pub fn OfferForm.to_offer(self, first_day: Date, lateness: Lateness) -> Offer {
  name = check_name(@name)
  hours = JobHours.of(@hours else 0)
    else fail Mistake { message: "Enter the hours, above 0 and up to 10,000." }
  fee = check_money(@fee, "the fee")
  start = @start else fail Mistake { message: "Enter the day that you can start." }
  deadline = @deadline else fail Mistake { message: "Enter the deadline." }
  if deadline < start {
    fail Mistake { message: "The deadline is before the start." }
  }

  if deadline < first_day { fail Mistake { message: "That deadline has passed." } }
  check_within_two_years(deadline, first_day)
  delay = Delay.of(@delay else -1)
    else fail Mistake { message: "Enter a payment delay from 0 to {max_delay} days." }
  already_paid = check_money(@already_paid else 0, "what's already paid")
  var parts = List<PartPayment>()
  for at, part in @parts {
    payment = part.to_payment(fee, first_day, lateness) catch refusal {
      fail Mistake { message: "Part payment {at + 1}: {refusal.message}" }
    }

    parts.push(payment)
  }

  excess = already_paid.units + parts.sum(it => it.amount.units) - fee.units
  if excess > 0 { fail OverFee { cents: excess } }
  Offer {
    id: @id,
    name,
    hours,
    start,
    deadline,
    fee,
    delay,
    is_pinned: @is_pinned,
    already_paid,
    parts,
  }
}

// `saved` is the bill that the form was opened with.
pub data BillForm {
  id: Int,
  name: Text = "",
  amount: Number? = none,
  due: Date? = none,
  months: Int? = 1,
  is_income: Bool,
  saved: Bill? = none,
}

pub fn BillForm.of(bill: Bill) -> BillForm {
  Bill { id, name, amount, months, is_income, .. } = bill
  BillForm { id, name, amount, due: bill.date_of(0), months, is_income, saved: bill }
}

pub fn BillForm.to_bill(self, first_day: Date, lateness: Lateness) -> Bill {
  name = check_name(@name)
  amount = check_money(@amount, "the amount")
  first_due = @due else fail Mistake { message: "Enter the day that it's due." }

  // Unless she changes the first date, the later ones are counted as they were.
  (due, skipped) = if @saved is some(saved) and saved.date_of(0) == first_due {
    (saved.due, saved.skipped)
  } else {
    (first_due, 0)
  }

  if @is_income {
    // A job's invoice is for the day that it's expected, so the limit moves with the lateness.
    check_within_three_years(due, days_after(first_day, lateness))
  } else {
    check_within_two_years(due, first_day)
  }

  months = Months.of(@months else 0)
    else fail Mistake { message: "Enter from 1 to {max_months} months." }
  bill = Bill { id: @id, name, amount, due, months, is_income: @is_income, skipped }
  if bill.dates_from(first_day).is_empty() {
    fail Mistake {
      message: "That date has passed. If it's still unpaid, give the day that it will be paid.",
    }
  }

  bill
}

pub fn check_cash(typed: Number?) -> Cash {
  if typed is some(number) and Cash.of(number) is some(cash) { return cash }
  fail Mistake { message: "Enter an amount from -100,000,000 to 100,000,000." }
}

pub fn check_lateness(typed: Str) -> Lateness {
  spec number = unicode.trim(typed).to_int()
  claim succeeds == (number is some(days) and 0 <= days <= 90)
  claim if succeeds { number == result }

  Lateness.of(unicode.trim(typed).to_int() else -1)
    else fail Mistake { message: "Enter a whole number of days from 0 to {max_lateness}." }
}

pub fn read_hours_left(typed: Number?) -> HoursLeft? { HoursLeft.of(try typed) }

fn check_name(typed: Str) -> Text {
  name = unicode.trim(typed)
  if name.is_empty() { fail Mistake { message: "Give it a name." } }
  name
}

fn check_money(typed: Number?, what: Str) -> Money {
  Money.of(typed else -1) else fail Mistake { message: "Enter {what}, from 0 to 100,000,000." }
}

// For a deadline or a bill.
pub fn check_within_two_years(date: Date, first_day: Date) {
  if time.days_between(first_day, date) > max_days_ahead {
    fail Mistake { message: "That date is more than two years off. Check its year." }
  }
}

// For an invoice or a part payment, which can be due as late as any job can pay.
pub fn check_within_three_years(date: Date, first_day: Date) {
  if time.days_between(first_day, date) > max_days_ahead + max_delay {
    fail Mistake { message: "That date is more than three years off. Check its year." }
  }
}
