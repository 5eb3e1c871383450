import ./job as jobs { Part }
import ./samples { bill, job, random_problem, week_of }

test "only an accepted job's fee reaches the cash" {
  jobs = [job(1, 30, (0, 4), 9000, 20), job(2, 30, (0, 4), 1000, 10)]
  plan = Plan(week_of(jobs, bills: [bill(19, 700), bill(400, 450)]))
  expect [9, 10, 19, 20, 399, 400].map(day => plan.days[day].balance)
    == [0, 1000, 300, 300, 300, -150]
}

test "the forecast reaches a fee that comes long after the last bill" {
  plan = Plan(week_of([job(1, 30, (0, 4), 9000, 369)], opening: 700, bills: [bill(19, 700)]))
  expect [368, 369].map(day => plan.days[day].balance) == [0, 9000]
}

test "the forecast reaches a balance's day, even if nothing is left for the balance" {
  paid_in_full = Job { ..job(1, 30, (0, 4), 9000, 60), already_paid: 9000, lateness: 7 }
  expect Plan(week_of([paid_in_full])).days.size == 72
}

test "a part payment counts from its day, even after the balance, and only if its job is taken" {
  parts = [Part { day: 400, cents: 300 }, Part { day: 2, cents: 200 }]
  taken = Job { ..job(1, 30, (0, 4), 9000, 10), already_paid: 1000, parts }
  plan = Plan(week_of([taken, Job { ..job(2, 30, (0, 4), 800, 10), parts }]))
  expect [0, 1, 2, 9, 10, 399, 400].map(day => plan.days[day].balance)
    == [0, 0, 200, 200, 7700, 7700, 8000]
}

test "a late client's payments each come that much later, and the forecast reaches them" {
  parts = [Part { day: 400, cents: 300 }, Part { day: 2, cents: 200 }]
  taken = Job { ..job(1, 30, (0, 4), 9000, 10), parts, lateness: 90 }
  plan = Plan(week_of([taken], bills: [bill(5, 50)]))
  expect [4, 5, 91, 92, 99, 100, 489, 490].map(day => plan.days[day].balance)
    == [0, -50, -50, 150, 150, 8650, 8650, 8950]
}

test "a part payment whose agreed day has passed is still counted" {
  (lateness, expected) = each((14, 9), (5, 0), (4, 0), (0, 0))
  parts = [Part { day: -5, cents: 200 }]
  plan = Plan(week_of([Job { ..job(1, 30, (0, 4), 9000, 20), parts, lateness }]))
  expect plan.days.find_where(it => it.balance == 200) == expected
  expect plan.cash_on(99).balance == 9000
}

test "no promise is broken if all of them can be kept" (seed: u64) {
  problem = random_problem(seed)
  pinned = problem.jobs.filter(it => it.is_pinned)
  plan = Plan(problem)
  if schedule.spread(pinned, problem.free) is not none {
    expect pinned.all(it => plan.takes(it.id))
  }
}

test "she's never short if some set keeps her promises and stays above the floor" (seed: u64) {
  problem = random_problem(seed)
  if Plan(problem).days.all(day => day.shortfall == 0) { return }
  for bits in 0..(u32(1) << problem.jobs.size) {
    jobs = problem.jobs_in(Selection { bits })
    if problem.jobs.any(it => it.is_pinned and not jobs.has(it)) { continue }
    if schedule.spread(jobs, problem.free) is none { continue }
    expect forecast_with(problem, jobs).any(day => day.shortfall > 0)
  }
}
