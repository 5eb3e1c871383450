// Says why an offer was declined, and what would change that.
import ./job { Cents, Day, Job }
import ./plan
import ./problem { Problem }
import ./room
import ./score { Score }
import ./search
import ./terms { Term }

// All but the first of these describe the best set that has the offer.
pub type Reason =
  | too_little_time(free: Int)
  | breaks_a_promise
  | short_sooner(day: Day, shortfall: Cents)
  | short_by_more
  | earns_less(Cents)
  | earns_the_same

// `instead` is the best set that has the offer, and `displaced` has the ids of the chosen jobs that
// it leaves out. Both are empty if the offer can't fit even by itself.
pub data Advice {
  reason: Reason,
  terms: List<Term>,
  instead: List<Job> = [],
  displaced: List<Int> = [],
}

// `chosen` is the best set, which lacks the job at `position`.
pub fn advise(problem: Problem, position: Size, chosen: Score) -> Advice {
  ways_in = terms.ways_in(problem, position, chosen)
  other = search.best_with(problem, position) else {
    free = free_time_for(problem.jobs[position], problem)
    return Advice { reason: :too_little_time(free), terms: ways_in }
  }

  instead = problem.jobs_in(other.selection)
  displaced = problem.jobs_in(chosen.selection).filter(it => not instead.has(it)).map(it => it.id)
  is_pinned = problem.jobs[position].is_pinned
  reason = if is_pinned { Reason.breaks_a_promise } else { why_worse(other, chosen, problem) }
  Advice { reason, terms: ways_in, instead, displaced }
}

fn free_time_for(job: Job, problem: Problem) -> Int {
  room.time_before(job.deadline + 1, problem.free) - room.time_before(job.start, problem.free)
}

fn why_worse(other: Score, chosen: Score, problem: Problem) -> Reason {
  if other.pins_kept < chosen.pins_kept { return :breaks_a_promise }
  if other.safe_days < chosen.safe_days {
    days = plan.forecast_with(problem, problem.jobs_in(other.selection))
    return :short_sooner(other.safe_days, days[other.safe_days].shortfall)
  }

  if other.shortfall > chosen.shortfall { return :short_by_more }
  if other.fees < chosen.fees { :earns_less(chosen.fees - other.fees) } else { :earns_the_same }
}
