// Finds the smallest change to a declined offer's terms that would get it taken.
//
// The best set without that offer is the one that was chosen, whatever the offer's terms become. So
// new terms get it in just when some set that has it would beat the chosen one.
import ./job { Cents, Day, Job, max_cents }
import ./problem { Problem }
import ./score { Score }
import ./search

// `delay` is the number of days from the deadline to the payment.
pub type Term = fee(Cents) | deadline(Day) | delay(Int)

// Each of these is enough by itself. `chosen` is the best set, which lacks the job at `position`.
pub fn ways_in(problem: Problem, position: Size, chosen: Score) -> List<Term> {
  job = problem.jobs[position]

  // It's no help to keep one promise by breaking another, so a pinned job has to win on pins alone.
  rival = if job.is_pinned { Score { ..chosen, safe_days: Int.max_value() } } else { chosen }
  trial = Trial { problem, position, job, rival }
  var terms = List<Term>()
  if trial.lowest_fee() is some(cents) { terms.push(:fee(cents)) }
  if trial.earliest_deadline() is some(day) { terms.push(:deadline(day)) }
  if trial.longest_delay() is some(days) { terms.push(:delay(days)) }
  terms
}

type Trial { problem: Problem, position: Size, job: Job, rival: Score }

fn Trial.accepts(self, changed: Job) -> Bool {
  var problem = copy @problem
  problem.jobs[@position] = changed
  search.can_beat(problem, @position, @rival)
}

// Nobody quotes a fee to the cent, so this tries whole amounts.
fn Trial.lowest_fee(self) -> Cents? {
  whole = try first_that(@job.fee / 100 + 1, max_cents / 100, it => @accepts(Job {
    ..@job,
    fee: it * 100,
  }))

  whole * 100
}

fn Trial.longest_delay(self) -> Int? {
  delay = @job.payday - @job.deadline
  sooner = try first_that(1, delay, days => @accepts(Job { ..@job, payday: @job.payday - days }))
  delay - sooner
}

// A later deadline gives more time but puts off the payment, so one that works can be followed by
// one that doesn't. With the payday held still, later is always better. So this finds the first
// deadline that works with the present payday, moves the payday to match, and repeats until the two
// agree. It skips no answer, since each deadline that it passes failed even with an early payday.
fn Trial.earliest_deadline(self) -> Day? {
  delay = @job.payday - @job.deadline
  last_day = @problem.free.size - 1
  var deadline = max(0, @job.deadline + 1)
  loop {
    held = Job { ..@job, payday: deadline + delay }
    needed = try first_that(deadline, last_day, day => @accepts(Job { ..held, deadline: day }))
    if needed == deadline { return deadline }
    deadline = needed
  }
}

// The least number from `low` to `high` that works, given that any greater one works too.
fn first_that(low: Int, high: Int, works: fn(Int) -> Bool) -> Int? {
  if low > high or not works(high) { return none }
  var from = low, to = high
  while from < to {
    middle = from + (to - from) / 2
    if works(middle) { to = middle } else { from = middle + 1 }
  }

  to
}
