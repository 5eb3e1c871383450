import random
import ./job as jobs { Part }
import ./problem { max_jobs }
import ./samples { bill, job, random_late_problem, random_problem, random_split_problem, week_of }
import ./slow_model

fn chosen(problem: Problem) -> List<Int> {
  problem.jobs_in(best(problem).selection).map(it => it.id)
}

// There's time for only one of these.
const rich_and_slow = job(1, 30, (0, 4), 9000, 20)
const poor_and_quick = job(2, 30, (0, 4), 1000, 10)

test "the search agrees with trying every set" (seed: u64) {
  problem = random_problem(seed)
  expect chosen(problem) == slow_model.choose(problem)
}

test "the search agrees with trying every set, with as many offers as the page takes" (seed: u64) {
  set_time_limit(180s)
  crowded = random_problem(seed, job_count: max_jobs)
  expect chosen(crowded) == slow_model.choose(crowded)
}

test "the search agrees with trying every set, when fees are paid in parts" (seed: u64) {
  set_time_limit(120s)
  problem = random_split_problem(seed)
  expect chosen(problem) == slow_model.choose(problem)
}

test "the search agrees with trying every set, when clients pay late" (seed: u64) {
  set_time_limit(120s)
  problem = random_late_problem(seed)
  expect chosen(problem) == slow_model.choose(problem)
}

test "a part payment pays the rent if it comes by that day, and what's already paid never does" {
  (day, taken) = each((19, 1), (20, 2))
  slow = Job { ..rich_and_slow, already_paid: 5000, parts: [Part { day, cents: 1000 }] }
  expect chosen(week_of([slow, poor_and_quick], bills: [bill(19, 1000)])) == [taken]
}

test "what's already paid counts toward earning the most" {
  expect chosen(week_of([Job { ..rich_and_slow, already_paid: 9000 }, poor_and_quick])) == [1]
}

// She's short from the start, and few jobs fit, so the choice turns on how long each fee takes.
fn problem_in_debt(seed: u64) -> Problem {
  var rng = random.new(seed)
  var problem = week_of([], opening: -1 - rng.below(2000))
  for id in 0..4 {
    problem.jobs.push(job(id, 11 + rng.below(20), (0, 4), rng.below(1500), 4 + rng.below(220)))
  }

  problem
}

test "the search agrees with trying every set, when fees and bills are months off" (seed: u64) {
  var problem = problem_in_debt(seed)
  problem.payments.push(bill(Int(seed % 220), 100))
  expect chosen(problem) == slow_model.choose(problem)
}

test "a bill of nothing in the first five months changes no choice" (seed: u64) {
  var problem = problem_in_debt(seed)
  without_it = chosen(problem)
  problem.payments.push(bill(Int(seed % 153), 0))
  expect chosen(problem) == without_it
}

test "the last of twenty offers is kept if it's pinned, though it pays the least" {
  var jobs = List.filled_by(max_jobs, id => job(id, 3, (0, 4), 900 - id, 4))
  expect chosen(week_of(jobs)) == [0, 1, 2, 3, 4, 5, 6, 7, 8, 9]
  jobs[19].is_pinned = true
  expect chosen(week_of(jobs)) == [0, 1, 2, 3, 4, 5, 6, 7, 8, 19]
}

test "with no offers, nothing is taken" { expect chosen(week_of([])).is_empty() }

test "two small jobs beat the large one that has the best rate" {
  jobs = [job(1, 20, (0, 4), 900, 4), job(2, 15, (0, 4), 500, 4), job(3, 15, (0, 4), 500, 4)]
  expect chosen(week_of(jobs)) == [2, 3]
}

test "the better fee wins only if it comes in time for the rent" {
  expect chosen(week_of([rich_and_slow, poor_and_quick], bills: [bill(20, 1000)])) == [1]
  expect chosen(week_of([rich_and_slow, poor_and_quick], bills: [bill(19, 1000)])) == [2]
}

test "the next rent isn't missed for the sake of distant bills that nothing covers" {
  bills = [bill(19, 1000), bill(100, 20_000), bill(300, 20_000)]
  expect chosen(week_of([rich_and_slow, poor_and_quick], bills: bills)) == [2]
}

test "someone who's already short doesn't give up a large fee for a small one a day sooner" {
  expect chosen(week_of([rich_and_slow, job(2, 30, (0, 4), 50, 19)], opening: -3000)) == [1]
}

test "a fee counts against a shortfall for 180 days, or until four weeks after the last bill" {
  (last_bill, payday, taken) = each((1, 179, 1), (1, 180, 2), (200, 227, 1), (200, 228, 2))
  jobs = [job(1, 30, (0, 4), 5000, payday), job(2, 30, (0, 4), 1, 18)]
  expect chosen(week_of(jobs, bills: [bill(1, 1000), bill(last_bill, 0)])) == [taken]
}

test "a pinned job is taken even if the rent is missed" {
  var problem = week_of([rich_and_slow, poor_and_quick], bills: [bill(19, 1000)])
  problem.jobs[0].is_pinned = true
  expect chosen(problem) == [1]
}

test "a tie goes to less work, and then to the offer that was entered first" {
  expect chosen(week_of([job(1, 30, (0, 4), 500, 4), job(2, 29, (0, 4), 500, 4)])) == [2]
  expect chosen(week_of([job(1, 30, (0, 4), 500, 4), job(2, 30, (0, 4), 500, 4)])) == [1]
}

test "an unpaid job doesn't hide the set that earns as much for less work" {
  jobs = [job(1, 30, (0, 4), 500, 4), job(2, 29, (0, 4), 500, 4), job(3, 5, (0, 4), 0, 4)]
  expect chosen(week_of(jobs)) == [2]
}
