import ./samples { random_problem }
import ./schedule

test "jobs are said to fit just when they can be scheduled" (seed: u64) {
  problem = random_problem(seed)
  room = Room(problem)
  for bits in 0..(u32(1) << problem.jobs.size) {
    selection = Selection { bits }
    found = schedule.spread(problem.jobs_in(selection), problem.free)
    expect room.fits(selection) == (found is not none)
  }
}
