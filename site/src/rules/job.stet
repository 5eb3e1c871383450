// A job as the planner sees it. Everything is a whole number, so that no sum is ever rounded.
import ./cash { Payment }

// A day, counted from the plan's first, which is day 0. A day in the past is negative.
pub type Day = Int

pub type Cents = Int

// The largest amount that can be entered, which keeps every total far from overflowing.
pub const max_cents = 100_000_000_00

// Working time in hundredths of an hour, so seven and a half hours is 750.
pub type Time = Int where it >= 0

pub const max_parts = 6
pub const max_lateness = 90

// How many days after its agreed day she expects a client's payment.
pub type Lateness = Int where 0 <= it <= max_lateness

// A part payment. Its `day` is the agreed one, unless it `is_fixed` as the day that she expects it.
pub data Part { day: Day, cents: Cents, is_fixed: Bool = false }

pub fn Part.days_late(self, lateness: Lateness) -> Lateness {
  if @is_fixed { 0 } else { lateness }
}

// Work may be done on `start`, on `deadline` and on any day between them. What's `already_paid` and
// the part payments come out of the `fee`, and the balance is due on `payday`. These days are the
// agreed ones. `payments` has the expected ones, which allow for the `lateness`.
pub data Job {
  id: Int,
  time: Time,
  start: Day,
  deadline: Day,
  fee: Cents,
  payday: Day,
  is_pinned: Bool = false,
  already_paid: Cents = 0,
  parts: List<Part> = [],
  lateness: Lateness = 0,
}
  where time > 0
    and already_paid >= 0
    and parts.all(part => part.cents > 0)
    and already_paid + parts.sum(part => part.cents) <= fee

pub fn Job.is_open_on(self, day: Day) -> Bool { @start <= day <= @deadline }

pub fn Job.balance(self) -> Cents { @fee - @already_paid - @parts.sum(part => part.cents) }

pub fn Job.deposit_day(self) -> Day { max(0, @start) }

// Whether any of the fee comes apart from the balance.
pub fn Job.is_split(self) -> Bool { @already_paid > 0 or not @parts.is_empty() }

// A balance isn't a payment if the rest of the fee leaves nothing for it. A job for nothing has no
// other payment, so it still has this one.
pub fn Job.pays_a_balance(self) -> Bool { @balance() > 0 or not @is_split() }

// What the client pays from day 0 to `day`, if the job is taken.
pub spec fn Job.paid_by(self, day: Int) -> Int {
  claim 0 <= result <= @fee - @already_paid

  balance = @fee - @already_paid - @parts.sum(part => part.cents)
  parts = @parts.sum(part => if day >= 0 and part.day + part.days_late(@lateness) <= day {
    part.cents
  } else {
    0
  })

  parts + if 0 <= @payday + @lateness <= day { balance } else { 0 }
}

// All that's still to be paid, on the days that it's expected.
pub fn Job.payments(self) -> List<Payment> {
  claim @already_paid + result.sum(payment => payment.cents) == @fee
  claim every day: Int { cash.balance_on(day, 0, result) == @paid_by(day) }
  claim every payment in result {
    payment.day == @payday + @lateness or any part in @parts {
      payment.day == max(0, part.day + part.days_late(@lateness)) and payment.cents == part.cents
    }
  }

  if @pays_a_balance() { @expected_parts() + [@expected_balance()] } else { @expected_parts() }
}

// The last day on which anything is expected. Here a balance counts even if it's nothing, so this
// is never before the deadline.
pub fn Job.last_day(self) -> Day {
  claim @payday + @lateness <= result
  claim every part in @parts { part.day + part.days_late(@lateness) <= result }

  max(@expected_balance().day, @expected_parts().map(it => it.day).max() else 0)
}

// If she lowers the lateness after catching up, a part payment's day may have passed. It isn't in
// her cash yet, so it mustn't drop out of the plan.
fn Job.expected_parts(self) -> List<Payment> {
  @parts.map(part => Payment {
    day: max(0, part.day + part.days_late(@lateness)),
    cents: part.cents,
  })
}

fn Job.expected_balance(self) -> Payment { Payment { day: @payday + @lateness, cents: @balance() } }

// Allowing for a later client never makes her look safer on any day, and never loses her money.
pub proof fn lateness_only_delays(job: Job, later: Job, day: Int) {
  require job.payday >= 0, later.lateness >= job.lateness
  require later == Job { ..job, lateness: later.lateness }
  claim later.paid_by(day) <= job.paid_by(day)
  claim job.paid_by(day) <= later.paid_by(day + later.lateness - job.lateness)
}
