// Small problems for generated tests. The numbers are few, so that jobs often clash and tie.
import random
import ./cash { Payment }
import ./job { Job, Part, Time, max_lateness, max_parts }
import ./problem { Problem }

pub fn job(id: Int, time: Time, days: (Int, Int), fee: Int, paid: Int) -> Job {
  Job { id, time, start: days.0, deadline: days.1, fee, payday: paid }
}

pub fn bill(day: Int, cents: Int) -> Payment { Payment { day, cents: -cents } }

// There are five days of 6 each, and a floor of 0.
pub fn week_of(jobs: [Job], opening: Int = 0, bills: [Payment] = []) -> Problem {
  Problem { jobs, free: [6, 6, 6, 6, 6], opening, floor: 0, payments: bills }
}

// Unless `job_count` is given, there are up to six jobs.
pub fn random_problem(seed: u64, job_count: Int? = none) -> Problem {
  var rng = random.new(seed)
  var problem = week_of([], opening: rng.below(12) * 100 - 100)
  problem.floor = rng.below(3) * 100
  problem.free = List.filled_by(12, _ => rng.below(4))
  for id in 0..(job_count else rng.below(7)) { problem.jobs.push(random_job(edit rng, id)) }
  for _ in 0..rng.below(4) {
    problem.payments.push(bill(rng.below(20) - 1, rng.below(16) * 50 - 100))
  }

  problem
}

// The same problems, with some of most fees paid apart from the balance, before or after it.
pub fn random_split_problem(seed: u64, job_count: Int? = none) -> Problem {
  var rng = random.new(~seed)
  var problem = random_problem(seed, job_count: job_count)
  for edit offer in problem.jobs {
    if rng.below(3) == 0 { offer.already_paid = rng.below(offer.fee + 1) }
    for _ in 0..[0, 1, 2, max_parts][rng.below(4)] {
      cents = min(offer.balance(), 1 + rng.below(150))
      if cents > 0 { offer.parts.push(Part { day: rng.below(25), cents }) }
    }
  }

  problem
}

// The split problems again, with clients who pay late. Some part payments' agreed days have passed,
// and some have a day that she gave.
pub fn random_late_problem(seed: u64) -> Problem {
  var problem = random_split_problem(seed)
  for edit offer in problem.jobs {
    offer.lateness = [1, 2, 5, 9, max_lateness][Int(seed % 5)]
    offer.parts = offer.parts.map(it => Part { ..it, day: it.day - 6, is_fixed: it.cents % 3 == 0 })
  }

  problem
}

fn random_job(edit rng: random.Rng, id: Int) -> Job {
  start = rng.below(6) - 2
  deadline = start + rng.below(7)
  Job {
    id,
    time: 1 + rng.below(5),
    start,
    deadline,
    fee: rng.below(12) * 50,
    payday: deadline + [0, 1, 3, 8, 60][rng.below(5)],
    is_pinned: rng.below(6) == 0,
  }
}
