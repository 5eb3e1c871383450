// Why a trial against the chosen set tells whether new terms get a job in, and why a binary search
// of those terms misses none.
part of terms

spec fn Trial.wins(self, changed: Job) -> Bool {
  opaque
  search.has_winner(@problem.with_job(@position, changed), @position, @rival.merit())
}

spec fn Trial.can_win_by(self, term: Term, changed: Job) -> Bool {
  term.can_be_asked(@job, @problem.free.size) and term.turns(@job, changed) and @wins(changed)
}

spec fn Trial.is_won_by(self, term: Term) -> Bool {
  term.can_be_asked(@job, @problem.free.size)
    and every changed: Job { not term.turns(@job, changed) or @wins(changed) }
}

spec fn Trial.rules_out_worse_than(self, changed: Job) -> Bool {
  every worse: Job { not is_no_better(worse, changed) or not @wins(worse) }
}

// An earlier payday is only better if it isn't before day 0, when the fee wouldn't count.
spec fn is_no_better(worse: Job, better: Job) -> Bool {
  worse.time == better.time
    and worse.start == better.start
    and worse.is_pinned == better.is_pinned
    and worse.already_paid == better.already_paid
    and worse.lateness == better.lateness
    and (worse.parts == better.parts or has_less_deposit(worse, better))
    and worse.fee <= better.fee
    and worse.deadline <= better.deadline
    and min(0, worse.deadline) <= better.payday <= worse.payday
}

// They differ in their last part payments, which are both deposits.
spec fn has_less_deposit(worse: Job, better: Job) -> Bool {
  worse.parts.last() is some(less)
    and better.parts.last() is some(more)
    and worse.parts[..worse.parts.size - 1] == better.parts[..better.parts.size - 1]
    and less.day == more.day == max(0, worse.start)
    and less.is_fixed == more.is_fixed
    and less.cents <= more.cents
    and worse.deadline <= worse.payday
}

// A deposit comes no later than the balance that it's taken from, if the job has any days left.
proof fn better_terms_pay_no_later(worse: Job, better: Job, day: Int) {
  require is_no_better(worse, better), max(0, worse.start) <= worse.deadline
  claim worse.paid_by(day) <= better.paid_by(day)
}

proof fn sum_after_change(
  selection: Selection,
  jobs: [Job],
  position: Size,
  changed: Job,
  measure: fn(Job) -> Int,
) {
  require position < jobs.size
  claim selection.pick(jobs.with_item_at(position, changed)).sum(measure)
    == selection.pick(jobs).sum(measure)
      + if selection.includes(position) { measure(changed) - measure(jobs[position]) } else { 0 }

  earlier = jobs[..jobs.size - 1]
  if position < earlier.size {
    sum_after_change(selection, earlier, position, changed, measure)
    prove jobs.with_item_at(position, changed)[..earlier.size]
      == earlier.with_item_at(position, changed)
  } else {
    prove jobs.with_item_at(position, changed)[..earlier.size] == earlier
  }
}

proof fn worse_terms_lose_too(trial: Trial, changed: Job) {
  claim trial.wins(changed) or trial.rules_out_worse_than(changed)

  better = trial.problem.with_job(trial.position, changed)
  prove every job: Job {
    every selection: Selection {
      if is_no_better(job, changed)
          and selection.includes(trial.position)
          and trial.problem.with_job(trial.position, job).can_fit(selection) {
        better.can_fit(selection)
          and not merit_of(selection, trial.problem.with_job(trial.position, job))
            .beats(merit_of(selection, better))
      }
    }
  } by {
    worse = trial.problem.with_job(trial.position, job)
    better_terms_fit(selection, worse, trial.position, changed)
    better_terms_score_no_less(selection, worse, trial.position, changed)
  }
}

proof fn better_terms_fit(selection: Selection, problem: Problem, position: Size, changed: Job) {
  require position < problem.jobs.size, is_no_better(problem.jobs[position], changed)
  require selection.includes(position), problem.can_fit(selection)
  claim problem.with_job(position, changed).can_fit(selection)
  claim max(0, problem.jobs[position].start) <= problem.jobs[position].deadline

  jobs = selection.pick(problem.jobs)
  Job { time, start, deadline, .. } = problem.jobs[position]
  prove time <= work_within(start, deadline, jobs) <= time_within(start, deadline, problem.free)
  prove every first: Int {
    every last: Int {
      work_within(first, last, selection.pick(problem.jobs.with_item_at(position, changed)))
        <= work_within(first, last, jobs)
    }
  } by {
    sum_after_change(
      selection,
      problem.jobs,
      position,
      changed,
      job => if first <= job.start and job.deadline <= last { job.time } else { 0 },
    )
  }
}

proof fn better_terms_score_no_less(
  selection: Selection,
  problem: Problem,
  position: Size,
  changed: Job,
) {
  require position < problem.jobs.size,
    is_no_better(problem.jobs[position], changed),
    max(0, problem.jobs[position].start) <= problem.jobs[position].deadline

  spec agreed = problem.with_job(position, changed)
  claim not merit_of(selection, problem).beats(merit_of(selection, agreed))

  (poorer, richer) = (selection.pick(problem.jobs), selection.pick(agreed.jobs))
  end = merit.judged_days(problem)
  prove every day in 0..end {
    problem.balance_on(day, poorer) <= problem.balance_on(day, richer)
  } by {
    better_terms_pay_no_later(problem.jobs[position], changed, day)
    sum_after_change(selection, problem.jobs, position, changed, job => job.paid_by(day))
  }

  merit.more_cash_is_no_worse(end, poorer, richer, problem)
  sum_after_change(selection, problem.jobs, position, changed, job => if job.is_pinned {
    1
  } else {
    0
  })

  sum_after_change(selection, problem.jobs, position, changed, job => job.fee)
  sum_after_change(selection, problem.jobs, position, changed, job => job.time)
}

proof fn pick_ignores_the_rest(selection: Selection, jobs: [Job], others: [Job]) {
  require jobs.size == others.size
  require every position in 0..jobs.size {
    not selection.includes(position) or jobs[position] == others[position]
  }

  claim selection.pick(jobs) == selection.pick(others)

  if jobs.size > 0 {
    pick_ignores_the_rest(selection, jobs[..jobs.size - 1], others[..jobs.size - 1])
  }
}

proof fn declined_terms_change_nothing(
  selection: Selection,
  problem: Problem,
  position: Size,
  changed: Job,
) {
  require position < problem.jobs.size, not selection.includes(position)

  spec agreed = problem.with_job(position, changed)
  claim agreed.can_choose(selection) == problem.can_choose(selection)
  claim merit_of(selection, agreed) == merit_of(selection, problem)

  pick_ignores_the_rest(selection, problem.jobs, agreed.jobs)
}

proof fn winning_is_getting_in(trial: Trial, chosen: Score) {
  require is_declined(trial.problem, trial.position, chosen)
  require trial.rival
    == if trial.job.is_pinned { Score { ..chosen, safe_days: Int.max_value() } } else { chosen }
  claim every changed: Job {
    every best: Selection {
      agreed = trial.problem.with_job(trial.position, changed)
      if changed.is_pinned == trial.job.is_pinned and is_best(best, agreed) {
        lets_in(best, agreed, trial.position, chosen) == trial.wins(changed)
      }
    }
  } by {
    declined_terms_change_nothing(chosen.selection, trial.problem, trial.position, changed)
    if not best.includes(trial.position) {
      declined_terms_change_nothing(best, trial.problem, trial.position, changed)
    }

    prove every other: Selection {
      merit_of(other, trial.problem.with_job(trial.position, changed)).safe_days < Int.max_value()
    }
  }
}
