fn work(id: Int, time: Time, start: Int, deadline: Int) -> Job {
  Job { id, time, start, deadline, fee: 0, payday: deadline }
}

fn days_by_id(jobs: [Job], free: [Time]) -> List<List<Time>>? {
  schedule = try spread(jobs, free)
  schedule.bookings.sorted_by(booking => booking.job.id).map(booking => booking.daily)
}

test "a job waits for its start, skips a day off and may use its deadline" {
  expect days_by_id([work(1, 9, 1, 3)], [6, 6, 0, 6, 6]) == [[0, 6, 0, 3, 0]]
}

test "a rush job interrupts a long one" {
  expect days_by_id([work(1, 10, 0, 2), work(2, 5, 1, 1)], [6, 6, 6]) == [[6, 1, 3], [0, 5, 0]]
}

test "jobs may fill their days exactly, but no further" {
  expect spread([work(1, 7, 0, 1), work(2, 5, 0, 1)], [6, 6, 6]) is not none
  expect spread([work(1, 7, 0, 1), work(2, 6, 0, 1)], [6, 6, 6]) is none
}

test "days in the past have no time to give" {
  expect days_by_id([work(1, 6, -5, 0)], [6, 6]) == [[6, 0]]
  expect spread([work(1, 1, -5, -1)], [6, 6]) is none
}
