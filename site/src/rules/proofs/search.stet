// Why no branch that the search gives up could have held a better set.
part of search

// The set has all that's `taken`, and any of the `undecided` jobs.
spec fn is_in_branch(selection: Selection, taken: Selection, undecided: [Size]) -> Bool {
  taken.is_part_of(selection) and every position in 0..32 {
    if selection.includes(position) { taken.includes(position) or undecided.has(Size(position)) }
  }
}

// The set doesn't fit, or the search has found one that's at least as good.
spec fn Search.has_settled(self, selection: Selection) -> Bool {
  not @judge.problem.can_fit(selection)
    or (@best is some(best) and not merit_of(selection, @judge.problem).beats(best.merit()))
}

// Nothing has changed, except that a better set may have been found in this branch.
spec fn Search.follows(self, before: Search, taken: Selection, next: Size) -> Bool {
  @judge == before.judge
    and @order == before.order
    and @stops_at_first == before.stops_at_first
    and next <= @order.size
    and if @best == before.best {
      not @is_over
    } else {
      @best is some(best)
        and best.is_true_of(@judge.problem)
        and @judge.problem.can_fit(best.selection)
        and is_in_branch(best.selection, taken, @order[next..])
        and (if before.best is some(earlier) { best.merit().beats(earlier.merit()) })
        and @is_over == @stops_at_first
    }
}

proof fn branch_splits(taken: Selection, order: [Size], next: Size, at: Size) {
  require next <= at < order.size
  claim every position: Size {
    order[at..].has(position) == (position == order[at] or order[at + 1..].has(position))
  }

  claim every position in order[at..] { order[next..].has(position) }
}

proof fn branch_ends(taken: Selection, undecided: [Size]) {
  require undecided.is_empty()
  claim every other: Selection {
    if is_in_branch(other, taken, undecided) { other == taken }
  }
}

proof fn part_has_lower_bits(fewer: Selection, more: Selection) {
  require fewer.is_part_of(more)
  claim fewer.bits <= more.bits by bits
}

proof fn no_jobs_fit(problem: Problem) { claim problem.can_choose(Selection {}) }

proof fn part_sums_to_less(
  fewer: Selection,
  more: Selection,
  jobs: [Job],
  measure: fn(Job) -> Int,
) {
  require fewer.is_part_of(more), every job in jobs { measure(job) >= 0 }
  claim fewer.pick(jobs).sum(measure) <= more.pick(jobs).sum(measure)

  if jobs.size > 0 {
    part_sums_to_less(fewer, more, jobs[..jobs.size - 1], measure)
  }
}

proof fn more_jobs_need_more_room(fewer: Selection, problem: Problem) {
  claim every more: Selection {
    if fewer.is_part_of(more) and problem.can_fit(more) { problem.can_fit(fewer) }
  } by {
    prove every first: Int {
      every last: Int {
        work_within(first, last, fewer.pick(problem.jobs))
          <= work_within(first, last, more.pick(problem.jobs))
      }
    } by {
      part_sums_to_less(
        fewer,
        more,
        problem.jobs,
        job => if first <= job.start and job.deadline <= last { job.time } else { 0 },
      )
    }
  }
}

// More jobs are as good or better by every measure but the last two.
spec fn grows_to(fewer: Merit, more: Merit) -> Bool {
  fewer.pins_kept <= more.pins_kept
    and fewer.safe_days <= more.safe_days
    and fewer.shortfall >= more.shortfall
    and fewer.fees <= more.fees
    and fewer.time <= more.time
    and fewer.selection.bits <= more.selection.bits
}

proof fn more_jobs_earn_more(fewer: Selection, more: Selection, problem: Problem) {
  require fewer.is_part_of(more)
  claim grows_to(merit_of(fewer, problem), merit_of(more, problem))

  (poorer, richer) = (fewer.pick(problem.jobs), more.pick(problem.jobs))
  end = merit.judged_days(problem)
  prove every day in 0..end {
    problem.balance_on(day, poorer) <= problem.balance_on(day, richer)
  } by {
    part_sums_to_less(fewer, more, problem.jobs, job => job.paid_by(day))
  }

  merit.more_cash_is_no_worse(end, poorer, richer, problem)
  part_sums_to_less(fewer, more, problem.jobs, job => if job.is_pinned { 1 } else { 0 })
  part_sums_to_less(fewer, more, problem.jobs, job => job.fee)
  part_sums_to_less(fewer, more, problem.jobs, job => job.time)
  part_has_lower_bits(fewer, more)
}
