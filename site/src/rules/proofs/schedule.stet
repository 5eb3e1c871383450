// Why serving the earliest deadline first works just when the jobs have room.
part of schedule

// How much of a job is done before `day`, if it takes the earliest time that it can.
spec fn done_until(day: Int, job: Job, spare: [Time]) -> Int {
  min(job.time, time_within(job.start, min(day - 1, job.deadline), spare))
}

spec fn is_left_after(job: Job, spare: [Time], left: [Time]) -> Bool {
  left.size == spare.size and every day in 0..spare.size {
    spare[day] - left[day] == done_until(day + 1, job, spare) - done_until(day, job, spare)
  }
}

proof fn time_left_until(day: Int, job: Job, spare: [Time], left: [Time]) {
  require is_left_after(job, spare, left)
  claim time_until(day, left) == time_until(day, spare) - done_until(day, job, spare)

  if day > 0 { time_left_until(day - 1, job, spare, left) }
}

proof fn first_job_has_room(jobs: [Job], free: [Time]) {
  require jobs.size > 0
  claim if has_room(jobs, free) {
    jobs[0].time <= time_within(jobs[0].start, jobs[0].deadline, free)
  }
}

proof fn earliest_deadline_leaves_room(job: Job, rest: [Job], spare: [Time], left: [Time]) {
  require has_room([job] + rest, spare), is_left_after(job, spare, left)
  require every other in rest { job.deadline <= other.deadline }
  claim has_room(rest, left)

  prove every first: Int {
    every last: Int {
      work_within(first, last, rest) <= time_within(first, last, left)
    }
  } by {
    leaves_room_within(first, last, job, rest, spare, left)
  }
}

// If the job took any time from these days, it had used up all that came before them. So what's
// left here is what's left of the days from its start, and those had room for everything.
proof fn leaves_room_within(
  first: Int,
  last: Int,
  job: Job,
  rest: [Job],
  spare: [Time],
  left: [Time],
) {
  require is_left_after(job, spare, left), every other in rest { job.deadline <= other.deadline }
  require work_within(first, last, [job] + rest) <= time_within(first, last, spare)
  require work_within(job.start, last, [job] + rest) <= time_within(job.start, last, spare)
  claim work_within(first, last, rest) <= time_within(first, last, left)

  if last >= job.deadline {
    time_left_until(first, job, spare, left)
    time_left_until(last + 1, job, spare, left)
    prove if job.start <= first {
      work_within(first, last, rest) <= work_within(job.start, last, rest)
    }
  }
}

spec fn booked_until(day: Int, bookings: [Booking]) -> Int {
  bookings.sum(booking => time_until(day, booking.daily))
}

proof fn work_is_booked_within(first: Int, last: Int, bookings: [Booking]) {
  claim work_within(first, last, bookings.map(booking => booking.job))
    <= booked_until(max(first, last + 1), bookings) - booked_until(first, bookings)

  if bookings.last() is some(booking) {
    work_is_booked_within(first, last, bookings[..bookings.size - 1])
    progress_of(booking, first)
    progress_of(booking, max(first, last + 1))
  }
}

proof fn progress_of(booking: Booking, day: Int) {
  claim if day <= booking.job.start { time_until(day, booking.daily) == 0 }
  claim if day > booking.job.deadline { time_until(day, booking.daily) == booking.job.time }
}

proof fn booked_time_was_free(from: Int, to: Int, schedule: Schedule) {
  decreases max(0, to - from)
  claim if from <= to {
    booked_until(to, schedule.bookings) - booked_until(from, schedule.bookings)
      <= time_until(to, schedule.free) - time_until(from, schedule.free)
  }

  if from < to {
    booked_time_was_free(from, to - 1, schedule)
    booked_on(to - 1, schedule.bookings, schedule.free.size)
  }
}

proof fn booked_on(day: Int, bookings: [Booking], day_count: Size) {
  require every booking in bookings { booking.daily.size == day_count }
  claim booked_until(day + 1, bookings) - booked_until(day, bookings)
    == if 0 <= day < day_count { bookings.sum(booking => booking.time_on(day)) } else { 0 }

  if bookings.size > 0 { booked_on(day, bookings[..bookings.size - 1], day_count) }
}
