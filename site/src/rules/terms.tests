import random
import ./samples { bill, job, random_late_problem, random_problem, random_split_problem, week_of }
import ./slow_model

fn terms_for(problem: Problem, position: Size) -> List<Term> {
  ways_in(problem, position, search.best(problem))
}

fn is_taken_with(take problem: Problem, position: Size, term: Term) -> Bool {
  offer = problem.jobs[position]
  pins_before = pins_kept(problem)
  problem.jobs[position] = match term {
    :fee(fee) => Job { ..offer, fee }
    :deadline(day) => Job { ..offer, deadline: day, payday: offer.payday + day - offer.deadline }
    :delay(days) => Job { ..offer, payday: offer.deadline + days }
    :deposit(cents) => Job {
      ..offer,
      parts: offer.parts + [Part { day: max(0, offer.start), cents }],
    }
  }

  if offer.is_pinned and pins_kept(problem) <= pins_before { return false }
  slow_model.choose(problem).has(offer.id)
}

fn pins_kept(problem: Problem) -> Int {
  chosen = slow_model.choose(problem)
  problem.jobs.count(it => it.is_pinned and chosen.has(it.id))
}

test "each term gets its job taken, and nothing less would" (seed: u64) {
  set_time_limit(120s)
  expect_least_terms_for_all(random_problem(seed))
}

test "each term gets its job taken, and nothing less would, when fees are paid in parts" (
  seed: u64,
) {
  set_time_limit(180s)
  expect_least_terms_for_all(random_split_problem(seed))
}

test "each term gets its job taken, and nothing less would, when clients pay late" (seed: u64) {
  set_time_limit(180s)
  expect_least_terms_for_all(random_late_problem(seed))
}

// Few drawn problems turn on a deposit, so here a quick payer competes with a slow one for the
// rent.
test "a deposit is the least that would do, beside other part payments" (seed: u64) {
  set_time_limit(180s)
  var rng = random.new(seed)
  var slow = job(2, 20, (rng.below(3) - 1, 4), 1500 + rng.below(500), 9)
  slow.already_paid = rng.below(2) * rng.below(900)
  for _ in 0..rng.below(7) {
    slow.parts.push(Part { day: rng.below(12), cents: 1 + rng.below(100) })
  }

  bills = [bill(rng.below(9), rng.below(700)), bill(rng.below(12), rng.below(700))]
  problem = week_of([job(1, 20, (0, 4), 1000, 4), slow], opening: rng.below(300), bills: bills)
  expect_least_terms_for_all(Problem { ..problem, free: problem.free + [0; 7] })
}

fn expect_least_terms_for_all(problem: Problem) {
  chosen = slow_model.choose(problem)
  for position, offer in problem.jobs {
    if not chosen.has(offer.id) { expect_least_terms(problem, position) }
  }
}

fn expect_least_terms(problem: Problem, position: Size) {
  offer = problem.jobs[position]
  var terms = terms_for(problem, position)

  if terms.first() is some(:fee(fee)) {
    expect fee > offer.fee and is_taken_with(problem, position, :fee(fee))
    expect not is_taken_with(problem, position, :fee(max(offer.fee, fee - 100)))
    _ = terms.remove(0)
  } else {
    expect not is_taken_with(problem, position, :fee(max_cents))
  }

  delay = offer.payday - offer.deadline
  deadlines = List.filled_by(11 - offer.deadline, n => Term.deadline(offer.deadline + 1 + n))
  delays = List.filled_by(delay, n => Term.delay(delay - 1 - n))
  balance = offer.fee - offer.already_paid - offer.parts.sum(it => it.cents)
  deposit_count = if offer.parts.size == 6 { 0 } else { balance / 100 }
  deposits = List.filled_by(deposit_count, n => Term.deposit(100 + n * 100))
  var expected = List<Term>()
  for candidates in [deadlines, delays, deposits] {
    if candidates.first_where(it => is_taken_with(problem, position, it)) is some(term) {
      expected.push(term)
    }
  }

  expect terms == expected
}

test "a job that's outbid needs to match its rival for less work, beat it, or follow it" {
  jobs = [job(1, 12, (0, 1), 90_000, 9), job(2, 7, (0, 1), 20_000, 9)]
  expect terms_for(week_of(jobs), 1) == [:fee(90_000), :deadline(3)]
  expect terms_for(week_of([jobs[0], Job { ..jobs[1], time: 12 }]), 1)
    == [:fee(90_100), :deadline(3)]
}

test "no fee helps a job that pays after the rent, but quicker payment or a deposit does" {
  jobs = [job(1, 30, (0, 4), 9000, 40), job(2, 30, (0, 4), 1000, 10)]
  expect terms_for(week_of(jobs, bills: [bill(19, 1000)]), 0) == [:delay(15), :deposit(1000)]
}

test "a pinned job can't be outbid" {
  jobs = [Job { ..job(1, 30, (0, 4), 100, 9), is_pinned: true }, job(2, 1, (0, 4), 9000, 9)]
  expect terms_for(week_of(jobs), 1).is_empty()
}

test "a promise that won't fit is given a deadline that keeps both, and not a fee that swaps them" {
  jobs = [job(1, 12, (0, 1), 900, 9), job(2, 6, (0, 1), 200, 9)]
  expect terms_for(week_of(jobs.map(it => Job { ..it, is_pinned: true })), 1) == [:deadline(2)]
}

test "a later deadline is no help if it puts the fee after the rent" {
  jobs = [job(1, 12, (0, 1), 1000, 10), job(2, 30, (0, 1), 9000, 10)]
  expect terms_for(week_of(jobs, bills: [bill(13, 1000)]), 1) == [:deadline(4)]
  expect terms_for(week_of(jobs, bills: [bill(12, 1000)]), 1).is_empty()
}

test "a deposit can be the whole balance, and no more" {
  (already_paid, has_deposit) = each((8000, true), (8001, false))
  jobs = [Job { ..job(1, 30, (0, 4), 9000, 40), already_paid }, job(2, 30, (0, 4), 1000, 10)]
  expect terms_for(week_of(jobs, bills: [bill(19, 1000)]), 0).has(:deposit(1000)) == has_deposit
}

test "a delay allows for the lateness, and a deposit is no help if that puts it after the rent" {
  (lateness, expected) = each(
    (7, [Term.delay(8), Term.deposit(1000)].list()),
    (15, [Term.delay(0), Term.deposit(1000)].list()),
    (19, [Term.deposit(1000)].list()),
    (20, List<Term>()),
  )
  jobs = [Job { ..job(1, 30, (0, 4), 9000, 40), lateness }, job(2, 30, (0, 4), 1000, 10)]
  expect terms_for(week_of(jobs, bills: [bill(19, 1000)]), 0) == expected
}
