// A job as the planner sees it. Everything is a whole number, so that no sum is ever rounded.

// A day, counted from the plan's first, which is day 0. A day in the past is negative.
pub type Day = Int

pub type Cents = Int

// The largest amount that can be entered, which keeps every total far from overflowing.
pub const max_cents = 100_000_000_00

// Working time in hundredths of an hour, so seven and a half hours is 750.
pub type Time = Int where it >= 0

// Work may be done on `start`, on `deadline` and on any day between them.
pub data Job {
  id: Int,
  time: Time,
  start: Day,
  deadline: Day,
  fee: Cents,
  payday: Day,
  is_pinned: Bool = false,
} where time > 0 and fee >= 0

pub fn Job.is_open_on(self, day: Day) -> Bool { @start <= day <= @deadline }
