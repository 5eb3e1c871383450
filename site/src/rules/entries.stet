// The things that she enters, as they're saved: in dates, hours and money.
import json { Json }
import time { Date }
import ./job { Job, max_cents }

pub const max_delay = 365
pub const max_months = 24

// What's typed for an amount of money or of hours, before its range has been checked.
pub type Number = Decimal(2)

pub type Money = Number where 0 <= it.units <= max_cents
pub type Balance = Number where -max_cents <= it.units <= max_cents
pub type DayHours = Number where 0 <= it.units <= 24_00
pub type JobHours = Number where 0 < it.units <= 10_000_00
pub type Delay = Int where 0 <= it <= max_delay
pub type Months = Int where 1 <= it <= max_months

// `delay` is how many days after the deadline the client pays.
pub data Offer is Json {
  key id: Int,
  name: Text,
  hours: JobHours,
  start: Date,
  deadline: Date,
  fee: Money,
  delay: Delay,
  is_pinned: Bool = false,
}

pub fn Offer.as_job(self, first_day: Date) -> Job {
  claim result.id == @id and result.is_pinned == @is_pinned
  claim result.time == @hours.units and result.fee == @fee.units
  claim result.payday == result.deadline + @delay

  deadline = time.days_between(first_day, @deadline)
  Job {
    id: @id,
    time: @hours.units,
    start: time.days_between(first_day, @start),
    deadline,
    fee: @fee.units,
    payday: deadline + @delay,
    is_pinned: @is_pinned,
  }
}

// A bill to pay, or money that she's owed for work that's done. It falls due `months` times, a
// month apart.
pub data Bill is Json {
  key id: Int,
  name: Text,
  amount: Money,
  due: Date,
  months: Months = 1,
  is_income: Bool = false,
}

// Each date is counted from the first, so rent on the 31st goes back to the 31st after February.
pub fn Bill.dates_from(self, first_day: Date) -> List<Date> {
  var dates = List<Date>()
  for month in 0..@months {
    if @due.plus_months(month) is some(date) and date >= first_day { dates.push(date) }
  }

  dates
}

pub fn Bill.signed_cents(self) -> Int {
  if @is_income { @amount.units } else { -@amount.units }
}

pub table Currency | code: Str {
  usd              | "USD"
  eur              | "EUR"
  gbp              | "GBP"
  cad              | "CAD"
  aud              | "AUD"
  chf              | "CHF"
  inr              | "INR"
}
