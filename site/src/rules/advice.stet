// Says why an offer was declined, and what would change that.
import ./fit
import ./job { Cents, Day, Job }
import ./merit
import ./plan
import ./problem { Problem, Selection }
import ./room
import ./score { Score }
import ./search
import ./terms { Term }

// All but the first of these describe the best set that has the offer.
pub type Reason =
  | too_little_time(free: Int)
  | breaks_a_promise
  | short_sooner(day: Day, shortfall: Cents)
  | short_by_more
  | earns_less(Cents)
  | earns_the_same

// `instead` is the best set that has the offer, and `displaced` has the ids of the chosen jobs that
// it leaves out. Both are empty if the offer can't fit even by itself. `extra_fees` is how much
// more that set earns than the chosen one, or 0 if it earns no more.
pub data Advice {
  reason: Reason,
  terms: List<Term>,
  instead: List<Job> = [],
  displaced: List<Int> = [],
  extra_fees: Cents = 0,
}

// `chosen` is the best set, which lacks the job at `position`.
pub fn advise(problem: Problem, position: Size, chosen: Score) -> Advice {
  require position < problem.jobs.size
  claim if terms.is_declined(problem, position, chosen) {
    (every term in result.terms { term.gets_in(problem, position, chosen) })
      and terms.are_least(result.terms, problem, position, chosen)
  }

  claim if terms.is_declined(problem, position, chosen) {
    result.has_true_reason(problem.jobs[position], problem, chosen.selection.pick(problem.jobs))
  }

  // The fees that she's told she could have are those of the best set that has the offer.
  claim if terms.is_declined(problem, position, chosen)
      and result.reason is not :too_little_time(_) {
    result.extra_fees == max(0, result.instead.sum(it => it.fee) - chosen.fees)
      and any set: Selection {
        result.instead == set.pick(problem.jobs) and is_best_with(position, set, problem)
      }
  }

  ways_in = terms.ways_in(problem, position, chosen)
  other = search.best_with(problem, position) else {
    proof fits_alone_if_it_has_time(problem, position)
    free = free_time_for(problem.jobs[position], problem)
    return Advice { reason: :too_little_time(free), terms: ways_in }
  }

  instead = problem.jobs_in(other.selection)
  displaced = problem.jobs_in(chosen.selection).filter(it => not instead.has(it)).map(it => it.id)
  is_pinned = problem.jobs[position].is_pinned
  reason = if is_pinned { Reason.breaks_a_promise } else { why_worse(other, chosen, problem) }
  extra_fees = max(0, other.fees - chosen.fees)
  Advice { reason, terms: ways_in, instead, displaced, extra_fees }
}

spec fn is_best_with(position: Size, set: Selection, problem: Problem) -> Bool {
  set.includes(position) and problem.can_choose(set) and every other: Selection {
    if other.includes(position) and problem.can_choose(other) {
      not merit.merit_of(other, problem).beats(merit.merit_of(set, problem))
    }
  }
}

// What each reason tells her about the set that has the job, compared with the `taken` jobs.
spec fn Advice.has_true_reason(self, job: Job, problem: Problem, taken: [Job]) -> Bool {
  end = merit.judged_days(problem)
  lost_pins = taken.count(it => it.is_pinned) - @instead.count(it => it.is_pinned)
  lost_fees = taken.sum(it => it.fee) - @instead.sum(it => it.fee)
  match @reason {
    :too_little_time(free) =>
      free == fit.time_within(job.start, job.deadline, problem.free) and free < job.time
    _ if not @instead.has(job) or not fit.has_room(@instead, problem.free) => false
    :breaks_a_promise => job.is_pinned or lost_pins > 0
    :short_sooner(day, cents) => cents == problem.shortfall_on(day, @instead)
      and cents > 0
      and every safe in 0..=day { problem.shortfall_on(safe, taken) == 0 }
    :short_by_more =>
      merit.shortfall_until(end, @instead, problem) > merit.shortfall_until(end, taken, problem)
    :earns_less(cents) => cents == lost_fees and cents > 0
    :earns_the_same => lost_fees == 0
  }
}

proof fn fits_alone_if_it_has_time(problem: Problem, position: Size) {
  require position < problem.jobs.size

  spec job = problem.jobs[position]
  spec alone = Selection {}.plus(position)
  claim alone.includes(position)
  claim if job.time <= fit.time_within(job.start, job.deadline, problem.free) {
    problem.can_choose(alone)
  }

  prove every other in 0..32 { alone.includes(other) == (other == position) }
  prove every count in 0..=problem.jobs.size {
    alone.pick(problem.jobs[..count]) == if count > position { [job] } else { [] }
  }
}

fn free_time_for(job: Job, problem: Problem) -> Int {
  max(
    0,
    room.time_before(job.deadline + 1, problem.free) - room.time_before(job.start, problem.free),
  )
}

fn why_worse(other: Score, chosen: Score, problem: Problem) -> Reason {
  if other.pins_kept < chosen.pins_kept { return :breaks_a_promise }
  if other.safe_days < chosen.safe_days {
    days = plan.forecast_with(problem, problem.jobs_in(other.selection))
    return :short_sooner(other.safe_days, days[other.safe_days].shortfall)
  }

  if other.shortfall > chosen.shortfall { return :short_by_more }
  if other.fees < chosen.fees { :earns_less(chosen.fees - other.fees) } else { :earns_the_same }
}
