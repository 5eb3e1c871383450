// All that she has entered, and how that becomes a problem for the planner.
import json { Json }
import time { Date, epoch_day }
import ./cash { Payment }
import ./entries { Bill, Cash, Currency, DayHours, Number, Offer, PartPayment, days_after }
import ./job { Day, Job, Lateness }
import ./problem { Problem, max_jobs }
import ./terms { Term }

// Deadlines and bills may be up to two years off. A later one is most likely a slip in the year.
pub const max_days_ahead = 730

// An id tells the example's entries from hers, however they've been edited.
pub const first_own_id = 10

pub fn is_own(id: Int) -> Bool { id >= first_own_id }

// `cash` is what she has as `first_day` begins. `week` has her usual free hours from Monday to
// Sunday, and `unusual_days` has the dates that differ.
pub data Books is Json {
  first_day: Date,
  cash: Cash = 0,
  floor: Cash = 0,
  lateness: Lateness = 0,
  currency: Currency = :usd,
  week: [DayHours; 7] = [6, 6, 6, 6, 6, 0, 0],
  unusual_days: Map<Date, DayHours> = Map(),
  offers: List<Offer> = [],
  bills: List<Bill> = [],
  is_example: Bool = false,
} where offers.size <= max_jobs

// The page finds an offer's answer, hours and name by its id.
pub spec fn Books.has_distinct_ids(self) -> Bool { @offers.all_distinct(offer => offer.id) }

pub fn Books.date_of(self, day: Day) -> Date {
  claim epoch_day(result) == epoch_day(@first_day) + day

  days_after(@first_day, day)
}

pub fn Books.day_of(self, date: Date) -> Day {
  claim result == epoch_day(date) - epoch_day(@first_day)

  time.days_between(@first_day, date)
}

pub fn Books.free_hours(self, date: Date) -> DayHours {
  // Epoch day 0 was a Thursday, and the week begins with Monday.
  claim result
    == if @unusual_days.has(date) {
      @unusual_days[date]
    } else {
      @week[(epoch_day(date) + 3).floor_mod(7)]
    }

  @unusual_days.get(date) else @week[date.weekday() - 1]
}

// A day that's set back to its usual hours follows the week again.
pub fn Books.set_free_hours(edit self, date: Date, hours: DayHours) {
  claim every other: Date {
    @free_hours(other) == if other == date { hours } else { (old self).free_hours(other) }
  }

  claim identical(self, Books { ..old self, unusual_days: @unusual_days })

  if hours == @week[date.weekday() - 1] {
    _ = @unusual_days.swap_remove(date)
  } else {
    @unusual_days[date] = hours
  }
}

pub fn Books.set_lateness(edit self, days: Lateness) {
  // No offer's fee, hours or agreed dates change.
  claim identical(self, Books { ..old self, lateness: days })

  @lateness = days
}

// What her bills and invoices come to, from the plan's first day to the epoch day `last`.
pub spec fn Books.billed_by(self, last: Int) -> Int {
  @bills.sum(bill => bill.cents_between(epoch_day(@first_day), last))
}

pub fn Books.job_for(self, offer: Offer) -> Job { offer.as_job(@first_day, @lateness) }

pub fn Books.problem(self) -> Problem {
  claim result.jobs.size == @offers.size
  claim every position, offer in @offers {
    result.jobs[position] == offer.as_job(@first_day, @lateness)
  }

  claim result.free.size == max_days_ahead + 1
  claim every date: Date {
    day = epoch_day(date) - epoch_day(@first_day)
    if 0 <= day <= max_days_ahead { result.free[day] == @free_hours(date).units }
  }

  claim result.opening == @cash.units and result.floor == @floor.units
  claim every payment in result.payments { payment.day >= 0 }
  claim every last: Int {
    cash.balance_on(last - epoch_day(@first_day), 0, result.payments) == @billed_by(last)
  }

  var payments = List<Payment>()
  for bill in @bills { payments.append(@payments_of(bill)) }

  Problem {
    jobs: @offers.map(offer => @job_for(offer)),
    free: List.filled_by(max_days_ahead + 1, day => @free_hours(@date_of(day)).units),
    opening: @cash.units,
    floor: @floor.units,
    payments,
  }
}

pub fn Books.payments_of(self, bill: Bill) -> List<Payment> {
  claim every payment in result { payment.day >= 0 }
  claim every last: Int {
    cash.balance_on(last - epoch_day(@first_day), 0, result)
      == bill.cents_between(epoch_day(@first_day), last)
  }

  bill.dates_from(@first_day)
    .map(date => Payment { day: @day_of(date), cents: bill.signed_cents() })
}

pub fn Books.offer(self, id: Int) -> Offer? { @offers.first_where(offer => offer.id == id) }

pub fn Books.bill(self, id: Int) -> Bill? { @bills.first_where(bill => bill.id == id) }

// This is `wanted`, unless an offer or a bill has that id already. It's hers just if `wanted` is.
pub fn Books.unused_id(self, wanted: Int) -> Int {
  claim @offer(result) is none and @bill(result) is none
  claim is_own(result) == is_own(wanted)

  ids = (@offers.map(offer => offer.id) + @bills.map(bill => bill.id)).sorted()
  if not ids.has(wanted) { return wanted }
  if is_own(wanted) { ids[ids.size - 1] + 1 } else { ids[0] - 1 }
}

// An entry is `outdated` if the books have changed under its form, as they can in another tab.
pub type Saving = saved | outdated | too_many

// `original` is what the form was opened on, or none for a new offer.
pub fn Books.save_offer(edit self, offer: Offer, original: Offer?) -> Saving {
  claim (result == :outdated) == ((old self).offer(offer.id) != original)
  claim if result == :too_many { original is none and @offers.size == max_jobs }
  claim if result == :saved { @offers.has(offer) } else { identical(self, old self) }
  claim every other in old @offers { other.id == offer.id or @offers.has(other) }
  claim if (old self).has_distinct_ids() { @has_distinct_ids() }

  if @offer(offer.id) != original { return :outdated }
  if @offers.find_where(it => it.id == offer.id) is some(position) {
    @offers[position] = offer
  } else if @offers.size < max_jobs {
    @offers.push(offer)
  } else {
    return :too_many
  }

  :saved
}

// `original` is what the form was opened on, or none for a new bill. There's no limit on bills.
pub fn Books.save_bill(edit self, bill: Bill, original: Bill?) -> Saving {
  claim result == if (old self).bill(bill.id) == original { Saving.saved } else { Saving.outdated }
  claim if result == :saved { @bills.has(bill) } else { identical(self, old self) }
  claim every other in old @bills { other.id == bill.id or @bills.has(other) }

  if @bill(bill.id) != original { return :outdated }
  if @bills.find_where(it => it.id == bill.id) is some(position) {
    @bills[position] = bill
  } else {
    @bills.push(bill)
  }

  :saved
}

pub fn Books.set_pinned(edit self, id: Int, is_pinned: Bool) {
  for edit offer in @offers {
    if offer.id == id { offer.is_pinned = is_pinned }
  }
}

pub fn Books.agree(edit self, id: Int, term: Term) {
  // Apply makes just the change that the advice tried.
  claim identical(self, Books { ..old self, offers: @offers }) and @offers.size == old @offers.size
  claim every at, offer in old @offers {
    if (old @offers).find_where(it => it.id == id) == at {
      term.turns(@job_for(offer), @job_for(@offers[at]))
    } else {
      @offers[at] == offer
    }
  }

  position = @offers.find_where(it => it.id == id) else return
  match term {
    :fee(cents) => @offers[position].fee = Number.units(cents)
    :deadline(day) => @offers[position].deadline = @date_of(day)
    :delay(days) => @offers[position].delay = days
    :deposit(cents) => {
      due = @date_of(@job_for(@offers[position]).deposit_day())
      @offers[position].parts.push(PartPayment { amount: Number.units(cents), due })
    }
  }
}
