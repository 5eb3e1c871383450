// The things that she enters, as they're saved: in dates, hours and money.
import json { Json }
import time { Date, epoch_day }
import ./job { Job, max_cents }

pub const max_delay = 365
pub const max_months = 24

// What's typed for an amount of money or of hours, before its range has been checked.
pub type Number = Decimal(2)

pub type Money = Number where 0 <= it.units <= max_cents
pub type Balance = Number where -max_cents <= it.units <= max_cents
pub type DayHours = Number where 0 <= it.units <= 24_00
pub type JobHours = Number where 0 < it.units <= 10_000_00
pub type HoursLeft = Number where 0 <= it.units <= 10_000_00
pub type Delay = Int where 0 <= it <= max_delay
pub type Months = Int where 1 <= it <= max_months

// `delay` is how many days after the deadline the client pays.
pub data Offer is Json {
  key id: Int,
  name: Text,
  hours: JobHours,
  start: Date,
  deadline: Date,
  fee: Money,
  delay: Delay,
  is_pinned: Bool = false,
}

pub fn Offer.as_job(self, first_day: Date) -> Job {
  claim result.id == @id and result.is_pinned == @is_pinned
  claim result.time == @hours.units and result.fee == @fee.units
  claim result.start == epoch_day(@start) - epoch_day(first_day)
  claim result.deadline == epoch_day(@deadline) - epoch_day(first_day)
  claim result.payday == result.deadline + @delay

  deadline = time.days_between(first_day, @deadline)
  Job {
    id: @id,
    time: @hours.units,
    start: time.days_between(first_day, @start),
    deadline,
    fee: @fee.units,
    payday: deadline + @delay,
    is_pinned: @is_pinned,
  }
}

// What the client has paid by the epoch day `last`, if the job is done.
pub spec fn Offer.paid_by(self, last: Int) -> Int {
  if epoch_day(@deadline) + @delay <= last { @fee.units } else { 0 }
}

// A bill to pay, or money that she's owed for work that's done. It falls due `months` times, a
// month apart.
pub data Bill is Json {
  key id: Int,
  name: Text,
  amount: Money,
  due: Date,
  months: Months = 1,
  is_income: Bool = false,
}

// What the bill does to her cash from the day `first` to the day `last`, which are epoch days.
pub spec fn Bill.cents_between(self, first: Int, last: Int) -> Int {
  @cents_of_months(@months, first, last)
}

spec fn Bill.cents_of_months(self, count: Int, first: Int, last: Int) -> Int {
  require count <= max_months

  if count <= 0 { return 0 }
  is_due = @due.plus_months(count - 1) is some(date) and first <= epoch_day(date) <= last
  cents = if not is_due { 0 } else if @is_income { @amount.units } else { -@amount.units }
  @cents_of_months(count - 1, first, last) + cents
}

// Each date is counted from the first, so rent on the 31st goes back to the 31st after February.
pub fn Bill.dates_from(self, first_day: Date) -> List<Date> {
  claim every date in result { epoch_day(date) >= epoch_day(first_day) }
  claim every last: Int {
    @cents_on(result, last) == @cents_between(epoch_day(first_day), last)
  }

  var dates = List<Date>()
  for month in 0..@months {
    invariant every last: Int {
      @cents_on(dates, last) == @cents_of_months(month, epoch_day(first_day), last)
    }

    if @due.plus_months(month) is some(date) and date >= first_day { dates.push(date) }
  }

  dates
}

// What the bill comes to by the epoch day `last`, if it falls on each of these dates.
pub spec fn Bill.cents_on(self, dates: [Date], last: Int) -> Int {
  cents = @signed_cents()
  dates.sum(date => if epoch_day(date) <= last { cents } else { 0 })
}

pub fn Bill.signed_cents(self) -> Int {
  if @is_income { @amount.units } else { -@amount.units }
}

pub table Currency | code: Str {
  usd              | "USD"
  eur              | "EUR"
  gbp              | "GBP"
  cad              | "CAD"
  aud              | "AUD"
  chf              | "CHF"
  inr              | "INR"
}
