// All that she has entered, and how that becomes a problem for the planner.
import json { Json }
import time { Date }
import ./cash { Payment }
import ./entries { Balance, Bill, Currency, DayHours, Number, Offer }
import ./job { Day }
import ./problem { Problem, max_jobs }
import ./terms { Term }

// Deadlines and bills may be up to two years off. A later one is most likely a slip in the year.
pub const max_days_ahead = 730

// `cash` is what she has as `first_day` begins. `week` has her usual free hours from Monday to
// Sunday, and `unusual_days` has the dates that differ.
pub data Books is Json {
  first_day: Date,
  cash: Balance = 0,
  floor: Balance = 0,
  currency: Currency = :usd,
  week: [DayHours; 7] = [6, 6, 6, 6, 6, 0, 0],
  unusual_days: Map<Date, DayHours> = Map(),
  offers: List<Offer> = [],
  bills: List<Bill> = [],
  is_example: Bool = false,
} where offers.size <= max_jobs

pub fn Books.date_of(self, day: Day) -> Date {
  @first_day.plus_days(day) else panic("the day is outside the calendar")
}

pub fn Books.day_of(self, date: Date) -> Day { time.days_between(@first_day, date) }

pub fn Books.free_hours(self, date: Date) -> DayHours {
  @unusual_days.get(date) else @week[date.weekday() - 1]
}

// A day that's set back to its usual hours follows the week again.
pub fn Books.set_free_hours(edit self, date: Date, hours: DayHours) {
  if hours == @week[date.weekday() - 1] {
    _ = @unusual_days.swap_remove(date)
  } else {
    @unusual_days[date] = hours
  }
}

pub fn Books.problem(self) -> Problem {
  Problem {
    jobs: @offers.map(offer => offer.as_job(@first_day)),
    free: List.filled_by(max_days_ahead + 1, day => @free_hours(@date_of(day)).units),
    opening: @cash.units,
    floor: @floor.units,
    payments: @bills.flat_map(bill => @payments_of(bill)),
  }
}

pub fn Books.payments_of(self, bill: Bill) -> List<Payment> {
  bill.dates_from(@first_day)
    .map(date => Payment { day: @day_of(date), cents: bill.signed_cents() })
}

pub fn Books.offer(self, id: Int) -> Offer? { @offers.first_where(offer => offer.id == id) }

// Replaces the offer that has the same id, or else adds it. Returns false if there are too many.
pub fn Books.save_offer(edit self, offer: Offer) -> Bool {
  if @offers.find_where(it => it.id == offer.id) is some(position) {
    @offers[position] = offer
  } else if @offers.size < max_jobs {
    @offers.push(offer)
  } else {
    return false
  }

  true
}

pub fn Books.save_bill(edit self, bill: Bill) {
  if @bills.find_where(it => it.id == bill.id) is some(position) {
    @bills[position] = bill
  } else {
    @bills.push(bill)
  }
}

pub fn Books.set_pinned(edit self, id: Int, is_pinned: Bool) {
  for edit offer in @offers {
    if offer.id == id { offer.is_pinned = is_pinned }
  }
}

pub fn Books.agree(edit self, id: Int, term: Term) {
  position = @offers.find_where(it => it.id == id) else return
  match term {
    :fee(cents) => @offers[position].fee = Number.units(cents)
    :deadline(day) => @offers[position].deadline = @date_of(day)
    :delay(days) => @offers[position].delay = days
  }
}
