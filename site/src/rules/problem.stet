// All that the planner has to go on.
import ./cash { Payment }
import ./fit
import ./job { Cents, Job, Time }

// The search for the best set is exact, so at worst each further job doubles its work.
pub const max_jobs = 20

// `free` has the time to give on each day from day 0. `payments` are the bills, and any money that
// will come whichever jobs are taken.
pub data Problem {
  jobs: List<Job>,
  free: List<Time>,
  opening: Cents,
  floor: Cents,
  payments: List<Payment>,
} where jobs.size <= max_jobs

// Some of a problem's jobs, known by their positions in its list.
pub data Selection { bits: u32 = 0 }

pub spec fn Selection.includes(self, position: Int) -> Bool {
  opaque
  0 <= position < 32 and (@bits >> position) & 1 == 1
}

pub spec fn Selection.is_part_of(self, whole: Selection) -> Bool {
  every position in 0..32 { not @includes(position) or whole.includes(position) }
}

// The selected jobs, each once, in the order that they were entered.
pub spec fn Selection.pick(self, jobs: [Job]) -> [Job] {
  claim every job in result {
    any position, offered in jobs { offered == job and @includes(position) }
  }

  claim every position, job in jobs { not @includes(position) or result.has(job) }
  claim every job: Job { result.count_of(job) <= jobs.count_of(job) }

  last = jobs.last() else return []
  earlier = @pick(jobs[..jobs.size - 1])
  if @includes(jobs.size - 1) { earlier + [last] } else { earlier }
}

pub fn Selection.has(self, position: Size) -> Bool {
  claim result == @includes(position)

  (@bits >> position) & 1 == 1
}

pub fn Selection.plus(self, position: Size) -> Selection {
  claim every other in 0..32 {
    result.includes(other) == (@includes(other) or other == position)
  }

  Selection { bits: @bits | (u32(1) << position) }
}

pub spec fn Problem.can_fit(self, selection: Selection) -> Bool {
  fit.has_room(selection.pick(@jobs), @free)
}

// The set has only jobs that are on offer, and they fit.
pub spec fn Problem.can_choose(self, selection: Selection) -> Bool {
  @can_fit(selection) and every position in @jobs.size..32 { not selection.includes(position) }
}

pub spec fn Problem.with_job(self, position: Size, job: Job) -> Problem {
  require position < @jobs.size

  Problem { ..self, jobs: @jobs.with_item_at(position, job) }
}

// The cash as `day` ends, if just these jobs are done.
pub spec fn Problem.balance_on(self, day: Int, jobs: [Job]) -> Int {
  cash.balance_on(day, @opening, @payments) + jobs.sum(job => job.paid_by(day))
}

pub spec fn Problem.shortfall_on(self, day: Int, jobs: [Job]) -> Int {
  max(0, @floor - @balance_on(day, jobs))
}

pub fn Problem.jobs_in(self, selection: Selection) -> List<Job> {
  claim result == selection.pick(@jobs)

  var selected = List<Job>()
  for position, job in @jobs {
    if selection.has(position) { selected.push(job) }
  }

  selected
}
