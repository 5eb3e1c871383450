import ./samples { random_problem }
import ./schedule

test "jobs are said to fit just when they can be scheduled" (seed: u64) {
  problem = random_problem(seed)
  room = Room(problem)
  for bits in 0..=Selection.all(problem.jobs.size).bits {
    selection = Selection { bits }
    found = schedule.spread(problem.jobs_in(selection), problem.free)
    expect room.fits(selection) == (found is not none)
  }
}
