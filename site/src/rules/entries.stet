// The things that she enters, as they're saved: in dates, hours and money.
import json { Json }
import time { Date, epoch_day }
import ./job { Job, Lateness, Part, max_cents, max_parts }

pub const max_delay = 365
pub const max_months = 24

// What's typed for an amount of money or of hours, before its range has been checked.
pub type Number = Decimal(2)

pub type Money = Number where 0 <= it.units <= max_cents
pub type PartAmount = Number where 0 < it.units <= max_cents

// Her cash or her floor, either of which can be negative.
pub type Cash = Number where -max_cents <= it.units <= max_cents

pub type DayHours = Number where 0 <= it.units <= 24_00
pub type JobHours = Number where 0 < it.units <= 10_000_00
pub type HoursLeft = Number where 0 <= it.units <= 10_000_00
pub type Delay = Int where 0 <= it <= max_delay
pub type Months = Int where 1 <= it <= max_months

pub fn days_after(date: Date, count: Int) -> Date {
  claim epoch_day(result) == epoch_day(date) + count

  date.plus_days(count) else panic("the day is outside the calendar")
}

// `due` is the agreed date, unless it `is_fixed`. Then it's the day that she gave when catching up,
// and no lateness is added to it.
pub data PartPayment is Json { amount: PartAmount, due: Date, is_fixed: Bool = false }

pub spec fn PartPayment.expected_day(self, lateness: Int) -> Int {
  epoch_day(@due) + if @is_fixed { 0 } else { lateness }
}

pub fn PartPayment.expected_date(self, lateness: Lateness) -> Date {
  claim epoch_day(result) == @expected_day(lateness)

  if @is_fixed { @due } else { days_after(@due, lateness) }
}

// What's `already_paid` and the part payments come out of the fee. The rest is the balance, and
// `delay` is how many days after the deadline the client pays that.
pub data Offer is Json {
  key id: Int,
  name: Text,
  hours: JobHours,
  start: Date,
  deadline: Date,
  fee: Money,
  delay: Delay,
  is_pinned: Bool = false,
  already_paid: Money = 0,
  parts: List<PartPayment> = [],
}
  where parts.size <= max_parts
    and already_paid.units + parts.sum(part => part.amount.units) <= fee.units

pub fn Offer.balance(self) -> Money {
  claim @already_paid.units + @parts.sum(part => part.amount.units) + result.units == @fee.units

  Number.units(@fee.units - @already_paid.units - @parts.sum(part => part.amount.units))
}

pub fn Offer.as_job(self, first_day: Date, lateness: Lateness) -> Job {
  claim result.id == @id and result.is_pinned == @is_pinned and result.lateness == lateness
  claim result.time == @hours.units and result.fee == @fee.units
  claim result.start == epoch_day(@start) - epoch_day(first_day)
  claim result.deadline == epoch_day(@deadline) - epoch_day(first_day)
  claim result.payday == result.deadline + @delay
  claim result.already_paid == @already_paid.units and result.parts.size == @parts.size
  claim every at, part in @parts {
    result.parts[at].day == epoch_day(part.due) - epoch_day(first_day)
      and result.parts[at].cents == part.amount.units
      and result.parts[at].is_fixed == part.is_fixed
  }

  deadline = time.days_between(first_day, @deadline)
  Job {
    id: @id,
    time: @hours.units,
    start: time.days_between(first_day, @start),
    deadline,
    fee: @fee.units,
    payday: deadline + @delay,
    is_pinned: @is_pinned,
    already_paid: @already_paid.units,
    parts: @parts.map(part => Part {
      day: time.days_between(first_day, part.due),
      cents: part.amount.units,
      is_fixed: part.is_fixed,
    }),
    lateness,
  }
}

// What she expects the client to have paid by the epoch day `last`, besides `already_paid`.
pub spec fn Offer.paid_by(self, last: Int, lateness: Int) -> Int {
  balance = @fee.units - @already_paid.units - @parts.sum(part => part.amount.units)
  parts_by(last, lateness, @parts)
    + if epoch_day(@deadline) + @delay + lateness <= last { balance } else { 0 }
}

pub spec fn parts_by(last: Int, lateness: Int, parts: [PartPayment]) -> Int {
  parts.sum(part => if part.expected_day(lateness) <= last { part.amount.units } else { 0 })
}

// A bill to pay, or money that she's owed for work that's done. It falls due `months` times, a
// month apart, from `skipped` months after `due`. When a month is paid early it's skipped and `due`
// stays, since the later dates are counted from that.
pub data Bill is Json {
  key id: Int,
  name: Text,
  amount: Money,
  due: Date,
  months: Months = 1,
  is_income: Bool = false,
  skipped: Size = 0,
}

pub fn Bill.date_of(self, month: Size) -> Date? { @due.plus_months(@skipped + month) }

// What the bill does to her cash from the day `first` to the day `last`, which are epoch days.
pub spec fn Bill.cents_between(self, first: Int, last: Int) -> Int {
  @cents_of_months(@months, first, last)
}

spec fn Bill.cents_of_months(self, count: Int, first: Int, last: Int) -> Int {
  require count <= max_months

  if count <= 0 { return 0 }
  is_due = @due.plus_months(@skipped + count - 1) is some(date) and first <= epoch_day(date) <= last
  cents = if not is_due { 0 } else if @is_income { @amount.units } else { -@amount.units }
  @cents_of_months(count - 1, first, last) + cents
}

pub proof fn months_split_at(bill: Bill, count: Size, first: Int, middle: Int, last: Int) {
  require count <= max_months, first <= middle <= last + 1
  claim bill.cents_of_months(count, first, last)
    == bill.cents_of_months(count, first, middle - 1) + bill.cents_of_months(count, middle, last)

  if count > 0 { months_split_at(bill, count - 1, first, middle, last) }
}

// Each date is counted from the first, so rent on the 31st goes back to the 31st after February.
pub fn Bill.dates_from(self, first_day: Date) -> List<Date> {
  claim every date in result { epoch_day(date) >= epoch_day(first_day) }
  claim every last: Int {
    @cents_on(result, last) == @cents_between(epoch_day(first_day), last)
  }

  var dates = List<Date>()
  for month in 0..@months {
    invariant every last: Int {
      @cents_on(dates, last) == @cents_of_months(month, epoch_day(first_day), last)
    }

    if @date_of(month) is some(date) and date >= first_day { dates.push(date) }
  }

  dates
}

// Returns the first date from `today` on, and a bill for any months after that one.
pub fn Bill.split_next(self, today: Date) -> (Date, Bill?)? {
  spec first = epoch_day(today)
  claim (result is not none) == @falls_due_from(today)
  claim if result is some((next, _)) { next >= today }
  claim every last: Int {
    @cents_between(first, last)
      == if result is some((next, later)) {
        (if epoch_day(next) <= last { @signed_cents() } else { 0 })
          + if later is some(rest) { rest.cents_between(first, last) } else { 0 }
      } else {
        0
      }
  }

  for month in 0..@months {
    invariant every last: Int { @cents_of_months(month, first, last) == 0 }

    if @date_of(month) is some(date) and date >= today {
      months = Months.of(@months - month - 1) else return (date, none)
      later = Bill { ..self, months, skipped: @skipped + month + 1 }
      prove every last: Int {
        @cents_between(first, last)
          == @cents_of_months(month + 1, first, last) + later.cents_between(first, last)
      } by {
        later_months_add_up(self, later, month + 1, months, first, last)
      }

      return (date, later)
    }
  }

  none
}

proof fn later_months_add_up(
  bill: Bill,
  later: Bill,
  passed: Size,
  count: Size,
  first: Int,
  last: Int,
) {
  require passed + count <= max_months, later.skipped == bill.skipped + passed
  require (later.due, later.amount, later.is_income) == (bill.due, bill.amount, bill.is_income)
  claim bill.cents_of_months(passed + count, first, last)
    == bill.cents_of_months(passed, first, last) + later.cents_of_months(count, first, last)

  if count > 0 {
    later_months_add_up(bill, later, passed, count - 1, first, last)
  }
}

pub spec fn Bill.falls_due_from(self, today: Date) -> Bool {
  any month in 0..@months {
    @due.plus_months(@skipped + month) is some(date) and date >= today
  }
}

pub proof fn nothing_is_left(bill: Bill, count: Size, today: Date, last: Int) {
  require count <= bill.months
  claim bill.falls_due_from(today) or bill.cents_of_months(count, epoch_day(today), last) == 0

  if count > 0 { nothing_is_left(bill, count - 1, today, last) }
}

// What the bill comes to by the epoch day `last`, if it falls on each of these dates.
pub spec fn Bill.cents_on(self, dates: [Date], last: Int) -> Int {
  cents = @signed_cents()
  dates.sum(date => if epoch_day(date) <= last { cents } else { 0 })
}

pub fn Bill.signed_cents(self) -> Int {
  if @is_income { @amount.units } else { -@amount.units }
}

pub table Currency | code: Str {
  usd              | "USD"
  eur              | "EUR"
  gbp              | "GBP"
  cad              | "CAD"
  aud              | "AUD"
  chf              | "CHF"
  inr              | "INR"
}
