// Why the best set keeps her promises and her floor whenever some set does.
part of plan

proof fn best_does_no_needless_harm(best: Selection, problem: Problem) {
  require merit.is_best(best, problem)
  claim every other: Selection {
    if keeps_every_pin(other, problem) {
      keeps_every_pin(best, problem)
        and (is_never_short(best, problem) or not is_never_short(other, problem))
    }
  } by {
    best_is_as_safe_as(other, best, problem)
  }
}

proof fn best_is_as_safe_as(other: Selection, best: Selection, problem: Problem) {
  require keeps_every_pin(other, problem), problem.can_choose(best)
  require not merit.merit_of(other, problem).beats(merit.merit_of(best, problem))
  claim keeps_every_pin(best, problem)
  claim if is_never_short(other, problem) { is_never_short(best, problem) }

  count_pins(other, problem.jobs)
  count_pins(best, problem.jobs)
  judged_days_are_enough(other, problem)
}

proof fn count_pins(selection: Selection, jobs: [Job]) {
  spec kept = selection.pick(jobs).count(job => job.is_pinned)
  claim kept <= jobs.count(job => job.is_pinned)
  claim (kept == jobs.count(job => job.is_pinned))
    == every position, job in jobs { not job.is_pinned or selection.includes(position) }

  if jobs.size > 0 { count_pins(selection, jobs[..jobs.size - 1]) }
}

// After the last bill, her cash can only rise.
proof fn judged_days_are_enough(selection: Selection, problem: Problem) {
  spec jobs = selection.pick(problem.jobs)
  spec end = merit.judged_days(problem)
  claim is_never_short(selection, problem) == (merit.safe_days_until(end, jobs, problem) == end)

  last_bill = end - 28
  prove every day: Int {
    day < last_bill or problem.balance_on(last_bill, jobs) <= problem.balance_on(day, jobs)
  }
}
