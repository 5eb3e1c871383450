// Puts the choice, its schedule and its cash together.
import ./cash { CashDay, Payment }
import ./job { Cents, Job, Time }
import ./merit
import ./problem { Problem, Selection }
import ./schedule { Schedule }
import ./score { Score }
import ./search

part proofs/plan

const min_days = 28
const days_after_last_payment = 4

pub type Plan {
  pub readonly score: Score,
  pub readonly schedule: Schedule,
  pub readonly days: List<CashDay>,
}

pub fn Plan.new(problem: Problem) -> Plan {
  // It's her own offers that are scheduled, in her own free time.
  claim result.schedule.free == problem.free
  claim every job in result.schedule.jobs() { problem.jobs.has(job) }

  // The booked jobs are just the chosen set, so no offer is booked or paid twice.
  claim is_permutation(result.schedule.jobs(), result.score.selection.pick(problem.jobs))
  claim every job: Job {
    result.schedule.jobs().count_of(job) <= problem.jobs.count_of(job)
  }

  // The only fees that count are those of the jobs that were given their hours.
  claim is_forecast(result.days, problem, result.schedule.jobs())

  // No bill or fee is too far off to be in the forecast.
  claim has_every_payment(result.days.size, problem)

  claim result.score.is_true_of(problem) and merit.is_best(result.score.selection, problem)

  // Whatever "best" means, no promise is broken if all of them can be kept.
  claim every other: Selection {
    if keeps_every_pin(other, problem) {
      every job in problem.jobs { not job.is_pinned or result.schedule.jobs().has(job) }
    }
  }

  // Nor is she ever short, if she could keep them all and stay above the floor.
  claim every other: Selection {
    if keeps_every_pin(other, problem) and is_never_short(other, problem) {
      every day in result.days { day.shortfall == 0 }
    }
  }

  best = search.best(problem)
  proof best_does_no_needless_harm(best.selection, problem)
  found = schedule.spread(problem.jobs_in(best.selection), problem.free)

  // So the panic below can't happen.
  prove found is not none
  booked = found else panic("the chosen jobs don't fit")
  Plan { score: best, schedule: booked, days: forecast_with(problem, booked.jobs()) }
}

spec fn keeps_every_pin(selection: Selection, problem: Problem) -> Bool {
  problem.can_choose(selection)
    and every position, job in problem.jobs { not job.is_pinned or selection.includes(position) }
}

spec fn is_never_short(selection: Selection, problem: Problem) -> Bool {
  every day: Int {
    day < 0 or problem.shortfall_on(day, selection.pick(problem.jobs)) == 0
  }
}

// Nothing is paid after the forecast ends, so every later day is like its last.
pub fn Plan.cash_on(self, day: Size) -> CashDay { @days[min(day, @days.size - 1)] }

// How far below the floor she stays once everything has been paid.
pub fn Plan.lasting_shortfall(self) -> Cents { @days[@days.size - 1].shortfall }

pub fn Plan.takes(self, id: Int) -> Bool { @schedule.bookings.any(it => it.job.id == id) }

// This is empty for a job that's declined.
pub fn Plan.time_by_day(self, id: Int) -> List<Time> {
  @schedule.bookings.first_where(it => it.job.id == id)?.daily else []
}

// The cash on each day if just these jobs are done.
pub fn forecast_with(problem: Problem, jobs: [Job]) -> List<CashDay> {
  claim is_forecast(result, problem, jobs)
  claim has_every_payment(result.size, problem)

  var fees = List<Payment>()
  for at, job in jobs {
    invariant every day: Int {
      cash.balance_on(day, 0, fees) == jobs[..at].sum(it => it.paid_by(day))
    }

    fees.append(job.payments())
  }

  cash.forecast(problem.opening, problem.floor, problem.payments + fees, days_to_show(problem))
}

spec fn is_forecast(days: [CashDay], problem: Problem, jobs: [Job]) -> Bool {
  every day in 0..days.size {
    days[day].balance == problem.balance_on(day, jobs)
      and days[day].shortfall == problem.shortfall_on(day, jobs)
  }
}

spec fn has_every_payment(day_count: Int, problem: Problem) -> Bool {
  day_count > 0
    and (every payment in problem.payments { payment.day < day_count })
    and every job in problem.jobs {
      job.payday + job.lateness < day_count
        and every part in job.parts { part.day + part.days_late(job.lateness) < day_count }
    }
}

// This covers the declined offers too, so that a pin doesn't change the span of the chart.
fn days_to_show(problem: Problem) -> Size {
  claim has_every_payment(result, problem)

  last_payment = problem.payments.map(it => it.day).max() else 0
  last_fee = problem.jobs.map(job => job.last_day()).max() else 0
  max(min_days, max(last_payment, last_fee) + 1 + days_after_last_payment)
}
