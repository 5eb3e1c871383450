// A slow and plain chooser to check the search against. It builds every set of jobs that can be
// scheduled, and adds up its cash day by day. It deliberately shares nothing with room.stet,
// score.stet or search.stet.
import ./job { Job }
import ./problem { Problem }
import ./schedule

// Returns the ids of the jobs to take, in the order that they were entered.
pub fn choose(problem: Problem) -> List<Int> {
  var sets: List<List<Job>> = [[]]
  for job in problem.jobs {
    sets += sets
      .map(set => set + [job])
      .filter(set => schedule.spread(set, problem.free) is not none)
  }

  sets.sorted_by(set => faults(problem, set))[0].map(job => job.id)
}

// The smaller this is, the better the set.
fn faults(problem: Problem, jobs: [Job]) -> List<Int> {
  var last_bill = 0
  for payment in problem.payments { last_bill = max(last_bill, payment.day) }

  var balance = problem.opening, shortfalls = List<Int>()
  for day in 0..max(180, last_bill + 28) {
    balance += problem.payments.filter(it => it.day == day).sum(it => it.cents)
    for job in jobs {
      var rest = job.fee - job.already_paid
      for part in job.parts {
        rest -= part.cents
        wait = if part.is_fixed { 0 } else { job.lateness }
        if max(0, part.day + wait) == day { balance += part.cents }
      }

      if job.payday + job.lateness == day { balance += rest }
    }

    shortfalls.push(max(0, problem.floor - balance))
  }

  [
    -jobs.count(job => job.is_pinned),
    -(shortfalls.find_where(it => it > 0) else shortfalls.size),
    shortfalls.sum(),
    -jobs.sum(job => job.fee),
    jobs.sum(job => job.time),
  ]
}
