// What it means for jobs to fit in the free time. Nothing here runs: schedule.stet and room.stet
// are each proved to agree with it, and so with each other.
import ./job { Job, Time }

// No run of days has less free time than the work that has to be done within it.
pub spec fn has_room(jobs: [Job], free: [Time]) -> Bool {
  opaque
  every first: Int {
    every last: Int {
      work_within(first, last, jobs) <= time_within(first, last, free)
    }
  }
}

pub spec fn work_within(first: Int, last: Int, jobs: [Job]) -> Int {
  claim result >= 0

  jobs.sum(job => if first <= job.start and job.deadline <= last { job.time } else { 0 })
}

pub spec fn time_within(first: Int, last: Int, daily: [Time]) -> Int {
  max(0, time_until(last + 1, daily) - time_until(first, daily))
}

// All the time before `day`. Days outside the list have none.
pub spec fn time_until(day: Int, daily: [Time]) -> Int {
  claim result >= 0

  if day <= 0 { 0 } else { time_until(day - 1, daily) + (daily.get(day - 1) else 0) }
}

pub proof fn time_until_is_a_sum(day: Int, daily: [Time]) {
  claim time_until(day, daily) == daily[..max(0, min(day, daily.size))].sum()
}

pub proof fn time_until_grows(earlier: Int, later: Int, daily: [Time]) {
  about time_until(earlier, daily), time_until(later, daily)
  claim if earlier <= later { time_until(earlier, daily) <= time_until(later, daily) }
}

pub proof fn order_needs_no_room(jobs: [Job], reordered: [Job], free: [Time]) {
  require is_permutation(jobs, reordered)
  claim has_room(jobs, free) == has_room(reordered, free)
}

pub proof fn no_room_in_the_past(jobs: [Job], free: [Time]) {
  require has_room(jobs, free)
  claim every job in jobs { job.deadline >= 0 } by {
    prove job.time
      <= work_within(job.start, job.deadline, jobs)
      <= time_within(job.start, job.deadline, free)
  }
}
