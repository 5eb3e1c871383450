import ./samples { bill, job, week_of }

// Each problem here declines its last job.
fn advice_for(problem: Problem) -> Advice {
  advise(problem, problem.jobs.size - 1, search.best(problem))
}

const quick = job(1, 24, (0, 3), 1000, 10)
const slow = job(2, 24, (0, 3), 9000, 20)

test "a job that's too big for its days is told how much time they have" {
  expect advice_for(week_of([job(1, 13, (1, 2), 500, 9)])).reason == :too_little_time(12)
}

test "a job that clashes with a pin names it, and not the job that it leaves alone" {
  advice = advice_for(week_of([Job { ..quick, is_pinned: true }, job(7, 6, (4, 4), 5, 4), slow]))
  expect advice.reason == :breaks_a_promise and advice.displaced == [1]
  expect advice.instead.map(it => it.id) == [7, 2]
}

test "a slow payer is told the day and the amount that she'd be short" {
  problem = week_of([quick, slow], opening: 150, bills: [bill(12, 800)])
  expect advice_for(problem).reason == :short_sooner(12, 650)
}

test "a slow payer prolongs a shortfall that she's already in" {
  expect advice_for(week_of([quick, slow], opening: -500)).reason == :short_by_more
}

test "with cash to spare, it comes down to the fees" {
  expect advice_for(week_of([slow, quick])).reason == :earns_less(8000)
  expect advice_for(week_of([slow, Job { ..slow, id: 3 }])).reason == :earns_the_same
}
