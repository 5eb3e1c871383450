// Spreads jobs over days. The brief's rule about hours is on the types here, so no code can make a
// schedule that breaks it.
import ./fit { has_room, time_until, time_within, work_within }
import ./job { Job, Time }

part proofs/schedule

// An accepted job, and the time that it gets on each day.
pub type Booking { pub readonly job: Job, pub readonly daily: List<Time> }
  // The job gets all of its hours, and none before its start or after its deadline.
  claim @daily.sum() == @job.time
  claim every day in 0..@daily.size { @daily[day] == 0 or @job.start <= day <= @job.deadline }

pub fn Booking.time_on(self, day: Int) -> Time { @daily.get(day) else 0 }

// `free` is the time that each day began with, and `spare` is what's left of that.
pub type Schedule {
  pub readonly free: List<Time>,
  pub readonly spare: List<Time>,
  pub readonly bookings: List<Booking>,
}
  claim @spare.size == @free.size
  claim every booking in @bookings { booking.daily.size == @free.size }
  claim every day in 0..@free.size {
    @bookings.sum(booking => booking.time_on(day)) + @spare[day] == @free[day]
  }

// This is about any schedule that keeps the rules, however its hours are arranged.
pub proof fn only_jobs_with_room_have_a_schedule(schedule: Schedule) {
  claim has_room(schedule.jobs(), schedule.free)

  prove every first: Int {
    every last: Int {
      work_within(first, last, schedule.jobs()) <= time_within(first, last, schedule.free)
    }
  } by {
    work_is_booked_within(first, last, schedule.bookings)
    booked_time_was_free(first, last + 1, schedule)
  }
}

pub fn Schedule.new(free: [Time]) -> Schedule {
  claim result.free == free and result.spare == free and result.bookings.is_empty()

  Schedule { free, spare: free, bookings: [] }
}

// Gives the job the earliest spare time that it can use. Returns false if there's too little.
pub fn Schedule.book(edit self, job: Job) -> Bool {
  claim @free == old @free
  claim if result { @jobs() == (old self).jobs() + [job] } else { identical(self, old self) }
  claim result == (job.time <= time_within(job.start, job.deadline, old @spare))
  claim if result { is_left_after(job, old @spare, @spare) }

  daily = earliest_time(@spare, job)
  if daily.sum() < job.time { return false }
  @spare = List.filled_by(daily.size, day => @spare[day] - daily[day])
  @bookings.push(Booking { job, daily })
  true
}

pub fn Schedule.jobs(self) -> List<Job> { @bookings.map(booking => booking.job) }

fn earliest_time(spare: [Time], job: Job) -> List<Time> {
  claim result.size == spare.size and result.sum() <= job.time
  claim every day in 0..spare.size { result[day] <= spare[day] }
  claim every day in 0..spare.size { result[day] == 0 or job.is_open_on(day) }
  claim result.sum() == min(job.time, time_within(job.start, job.deadline, spare))
  claim every day in 0..spare.size {
    result[day] == done_until(day + 1, job, spare) - done_until(day, job, spare)
  }

  var daily = List<Time>(), needed = job.time
  for day, available in spare {
    invariant daily.sum() + needed == job.time
    invariant daily.sum() == done_until(day, job, spare)

    given = if job.is_open_on(day) { min(available, needed) } else { 0 }
    daily.push(given)
    needed -= given
  }

  daily
}

// Books all the jobs, or returns none. Serving the earliest deadline first finds room for them
// whenever any arrangement would.
pub fn spread(jobs: [Job], free: [Time]) -> Schedule? {
  claim (result is not none) == has_room(jobs, free)
  claim if result is some(schedule) {
    schedule.free == free and is_permutation(schedule.jobs(), jobs)
  }

  var schedule = Schedule(free)
  by_deadline = jobs.sorted_by(job => job.deadline)
  proof fit.order_needs_no_room(jobs, by_deadline, free)
  for at, job in by_deadline {
    invariant schedule.free == free and schedule.jobs() == by_deadline[..at]
    invariant if has_room(jobs, free) { has_room(by_deadline[at..], schedule.spare) }

    spec spare = schedule.spare
    proof first_job_has_room(by_deadline[at..], spare)
    if not schedule.book(job) { return none }
    proof if has_room(jobs, free) {
      earliest_deadline_leaves_room(job, by_deadline[at + 1..], spare, schedule.spare)
    }
  }

  proof { only_jobs_with_room_have_a_schedule(schedule) }

  schedule
}
