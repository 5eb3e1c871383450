// Finds the smallest change to a declined offer's terms that would get it taken.
//
// The best set without that offer is the one that was chosen, whatever the offer's terms become. So
// new terms get it in just when some set that has it would beat the chosen one.
import ./fit { time_within, work_within }
import ./job { Cents, Day, Job, Part, max_cents, max_parts }
import ./merit { Merit, is_best, merit_of }
import ./problem { Problem, Selection }
import ./score { Score }
import ./search

part proofs/terms

// `delay` is the number of days from the deadline to the balance. A `deposit` is a new part
// payment.
pub type Term = fee(Cents) | deadline(Day) | delay(Int) | deposit(Cents)

// Agreeing to this term turns `job` into `changed`.
pub spec fn Term.turns(self, job: Job, changed: Job) -> Bool {
  Job { fee, deadline, payday, parts, .. } = changed
  changed.already_paid == job.already_paid
    and changed == Job { ..job, fee, deadline, payday, parts }
    and (fee, deadline, payday) == match self {
      :fee(cents) => (cents, job.deadline, job.payday)
      :deadline(day) => (job.fee, day, day + job.payday - job.deadline)
      :delay(days) => (job.fee, job.deadline, job.deadline + days)
      :deposit(_) => (job.fee, job.deadline, job.payday)
    }
    and if self is :deposit(cents) {
      parts.last() is some(added)
        and parts == job.parts + [added]
        and (added.day, added.cents, added.is_fixed) == (max(0, job.start), cents, false)
    } else {
      parts == job.parts
    }
}

// A higher fee in whole amounts, a later deadline on one of the plan's days, a shorter delay, or a
// whole amount of the balance if there's room for another part payment.
spec fn Term.can_be_asked(self, job: Job, day_count: Int) -> Bool {
  match self {
    :fee(cents) => job.fee < cents <= max_cents and cents % 100 == 0
    :deadline(day) => job.deadline < day and 0 <= day < day_count
    :delay(days) => 0 <= days < job.payday - job.deadline
    :deposit(cents) => 0 < cents <= job.fee - job.already_paid - job.parts.sum(it => it.cents)
      and cents % 100 == 0
      and job.parts.size < max_parts
  }
}

spec fn Term.asks_no_more_than(self, other: Term) -> Bool {
  match (self, other) {
    (:fee(cents), :fee(more)) => cents <= more
    (:deadline(day), :deadline(later)) => day <= later
    (:delay(days), :delay(fewer)) => days >= fewer
    (:deposit(cents), :deposit(more)) => cents <= more
    else => false
  }
}

// The set has the job at `position`, and if that's a promise, it keeps more of those than before.
spec fn lets_in(selection: Selection, problem: Problem, position: Size, before: Score) -> Bool {
  require position < problem.jobs.size

  selection.includes(position)
    and (not problem.jobs[position].is_pinned
      or merit_of(selection, problem).pins_kept > before.pins_kept)
}

pub spec fn is_declined(problem: Problem, position: Size, chosen: Score) -> Bool {
  chosen.is_true_of(problem)
    and is_best(chosen.selection, problem)
    and not chosen.selection.includes(position)
}

// Once this term is agreed, the best set has the job.
pub spec fn Term.gets_in(self, problem: Problem, position: Size, chosen: Score) -> Bool {
  require position < problem.jobs.size

  @can_be_asked(problem.jobs[position], problem.free.size) and every changed: Job {
    every best: Selection {
      agreed = problem.with_job(position, changed)
      if @turns(problem.jobs[position], changed) and is_best(best, agreed) {
        lets_in(best, agreed, position, chosen)
      }
    }
  }
}

// For any term that would get the job in, these have one of its kind that asks no more.
pub spec fn are_least(terms: [Term], problem: Problem, position: Size, chosen: Score) -> Bool {
  require position < problem.jobs.size

  job = problem.jobs[position]
  every other: Term {
    every changed: Job {
      every best: Selection {
        agreed = problem.with_job(position, changed)
        if other.can_be_asked(job, problem.free.size)
            and other.turns(job, changed)
            and is_best(best, agreed)
            and lets_in(best, agreed, position, chosen) {
          any term in terms { term.asks_no_more_than(other) }
        }
      }
    }
  }
}

// Each of these is enough by itself. `chosen` is the best set, which lacks the job at `position`.
pub fn ways_in(problem: Problem, position: Size, chosen: Score) -> List<Term> {
  require position < problem.jobs.size
    and problem.jobs[position].deadline <= problem.jobs[position].payday
  claim if is_declined(problem, position, chosen) {
    every term in result { term.gets_in(problem, position, chosen) }
  }

  claim if is_declined(problem, position, chosen) { are_least(result, problem, position, chosen) }

  job = problem.jobs[position]

  // It's no help to keep one promise by breaking another, so a pinned job has to win on pins alone.
  rival = if job.is_pinned { Score { ..chosen, safe_days: Int.max_value() } } else { chosen }
  trial = Trial { problem, position, job, rival }
  var terms = List<Term>()
  if trial.lowest_fee() is some(cents) { terms.push(:fee(cents)) }
  if trial.earliest_deadline() is some(day) { terms.push(:deadline(day)) }
  if trial.longest_delay() is some(days) { terms.push(:delay(days)) }
  if trial.least_deposit() is some(cents) { terms.push(:deposit(cents)) }
  proof if is_declined(problem, position, chosen) { winning_is_getting_in(trial, chosen) }
  terms
}

type Trial { problem: Problem, position: Size, job: Job, rival: Score }
  claim @position < @problem.jobs.size
    and @job == @problem.jobs[@position]
    and @job.deadline <= @job.payday

fn Trial.accepts(self, changed: Job) -> Bool {
  claim result == @wins(changed)
  claim result or @rules_out_worse_than(changed)

  proof worse_terms_lose_too(self, changed)
  var problem = copy @problem
  problem.jobs[@position] = changed
  search.can_beat(problem, @position, @rival)
}

// Nobody quotes a fee to the cent, so this tries whole amounts.
fn Trial.lowest_fee(self) -> Cents? {
  claim if result is some(cents) { @is_won_by(:fee(cents)) }
  claim every changed: Job {
    if @can_win_by(:fee(changed.fee), changed) { result is some(cents) and cents <= changed.fee }
  }

  whole = try first_that(@job.fee / 100 + 1, max_cents / 100, it => @accepts(Job {
    ..@job,
    fee: it * 100,
  }))

  whole * 100
}

fn Trial.longest_delay(self) -> Int? {
  claim if result is some(days) { @is_won_by(:delay(days)) }
  claim every other: Int {
    every changed: Job {
      if @can_win_by(:delay(other), changed) { result is some(days) and days >= other }
    }
  }

  delay = @job.payday - @job.deadline
  sooner = try first_that(1, delay, days => @accepts(Job { ..@job, payday: @job.payday - days }))
  delay - sooner
}

fn Trial.least_deposit(self) -> Cents? {
  claim if result is some(cents) { @is_won_by(:deposit(cents)) }
  claim every other: Int {
    every changed: Job {
      if @can_win_by(:deposit(other), changed) { result is some(cents) and cents <= other }
    }
  }

  if @job.parts.size >= max_parts { return none }
  whole = try first_that(1, @job.balance() / 100, it => @accepts_deposit(it * 100))
  whole * 100
}

fn Trial.accepts_deposit(self, cents: Cents) -> Bool {
  claim not result or every changed: Job {
    not Term.deposit(cents).turns(@job, changed) or @wins(changed)
  }

  claim result or every other: Int {
    every changed: Job { other > cents or not @can_win_by(:deposit(other), changed) }
  }

  @accepts(Job { ..@job, parts: @job.parts + [Part { day: @job.deposit_day(), cents }] })
}

// A later deadline gives more time but puts off the payment, so one that works can be followed by
// one that doesn't. With the payday held still, later is always better. So this finds the first
// deadline that works with the present payday, moves the payday to match, and repeats until the two
// agree. It skips no answer, since each deadline that it passes failed even with an early payday.
fn Trial.earliest_deadline(self) -> Day? {
  claim if result is some(day) { @is_won_by(:deadline(day)) }
  claim every changed: Job {
    if @can_win_by(:deadline(changed.deadline), changed) {
      result is some(day) and day <= changed.deadline
    }
  }

  delay = @job.payday - @job.deadline
  last_day = @problem.free.size - 1
  var deadline = max(0, @job.deadline + 1)
  loop {
    invariant deadline >= max(0, @job.deadline + 1)

    // No deadline that has been passed over would have worked.
    invariant every changed: Job {
      if @can_win_by(:deadline(changed.deadline), changed) { deadline <= changed.deadline }
    }

    held = Job { ..copy @job, payday: deadline + delay }
    needed = try first_that(deadline, last_day, day => @accepts(Job { ..held, deadline: day }))
    if needed == deadline { return deadline }
    deadline = needed
  }
}

// The least number from `low` to `high` that works, given that any greater one works too.
fn first_that(low: Int, high: Int, works: fn(Int) -> Bool) -> Int? {
  claim if result is some(least) {
    low <= least <= high and works(least) and (least == low or not works(least - 1))
  } else {
    low > high or not works(high)
  }

  if low > high or not works(high) { return none }
  var from = low, to = high
  while from < to {
    invariant low <= from <= to <= high and works(to) and (from == low or not works(from - 1))

    middle = from + (to - from) / 2
    if works(middle) { to = middle } else { from = middle + 1 }
  }

  to
}
