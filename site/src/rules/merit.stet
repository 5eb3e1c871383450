// What a set of jobs is worth, said plainly and a day at a time. Nothing here runs: score.stet gets
// the same measures by a quicker way, and is proved to.
import ./job { Job }
import ./problem { Problem, Selection }

pub spec data Merit {
  pins_kept: Int,
  safe_days: Int,
  shortfall: Int,
  fees: Int,
  time: Int,
  selection: Selection,
}

pub spec fn merit_of(selection: Selection, problem: Problem) -> Merit {
  opaque

  claim result.selection == selection

  jobs = selection.pick(problem.jobs)
  Merit {
    pins_kept: jobs.count(job => job.is_pinned),
    safe_days: safe_days_until(judged_days(problem), jobs, problem),
    shortfall: shortfall_until(judged_days(problem), jobs, problem),
    fees: jobs.sum(job => job.fee),
    time: jobs.sum(job => job.time),
    selection,
  }
}

pub spec fn Merit.beats(self, other: Merit) -> Bool { @rank() > other.rank() }

spec fn Merit.rank(self) -> (Int, Int, Int, Int, Int, Int) {
  (@pins_kept, @safe_days, -@shortfall, @fees, -@time, -Int(@selection.bits))
}

pub spec fn is_best(selection: Selection, problem: Problem) -> Bool {
  problem.can_choose(selection) and every other: Selection {
    if problem.can_choose(other) {
      not merit_of(other, problem).beats(merit_of(selection, problem))
    }
  }
}

// Cash is judged for 180 days, or until four weeks after the last bill or invoice if that's longer.
pub spec fn judged_days(problem: Problem) -> Int {
  claim result >= 180 and every payment in problem.payments { payment.day + 28 <= result }

  max(180, (problem.payments.map(payment => payment.day).max() else 0) + 28)
}

// How many days pass before the first one below the floor, or `end` if there's none before then.
pub spec fn safe_days_until(end: Int, jobs: [Job], problem: Problem) -> Int {
  claim 0 <= result <= max(0, end)
  claim every day in 0..result { problem.shortfall_on(day, jobs) == 0 }
  claim result >= end or problem.shortfall_on(result, jobs) > 0

  if end <= 0 { return 0 }
  so_far = safe_days_until(end - 1, jobs, problem)
  if so_far == end - 1 and problem.shortfall_on(so_far, jobs) == 0 { end } else { so_far }
}

pub spec fn shortfall_until(end: Int, jobs: [Job], problem: Problem) -> Int {
  if end <= 0 { return 0 }
  shortfall_until(end - 1, jobs, problem) + problem.shortfall_on(end - 1, jobs)
}

pub proof fn more_cash_is_no_worse(end: Int, poorer: [Job], richer: [Job], problem: Problem) {
  require every day in 0..end {
    problem.balance_on(day, poorer) <= problem.balance_on(day, richer)
  }

  claim safe_days_until(end, poorer, problem) <= safe_days_until(end, richer, problem)
  claim shortfall_until(end, poorer, problem) >= shortfall_until(end, richer, problem)

  if end > 0 { more_cash_is_no_worse(end - 1, poorer, richer, problem) }
}
