// All that the planner has to go on.
import ./cash { Payment }
import ./job { Cents, Job, Time }

// The search for the best set is exact, so at worst each further job doubles its work.
pub const max_jobs = 20

// `free` has the time to give on each day from day 0. `payments` are the bills, and any money that
// will come whichever jobs are taken.
pub data Problem {
  jobs: List<Job>,
  free: List<Time>,
  opening: Cents,
  floor: Cents,
  payments: List<Payment>,
} where jobs.size <= max_jobs

// Some of a problem's jobs, known by their positions in its list.
pub data Selection { bits: u32 = 0 }

pub fn Selection.has(self, position: Size) -> Bool { (@bits >> position) & 1 == 1 }

pub fn Selection.plus(self, position: Size) -> Selection {
  Selection { bits: @bits | (u32(1) << position) }
}

pub fn Selection.minus(self, position: Size) -> Selection {
  Selection { bits: @bits & ~(u32(1) << position) }
}

pub fn Selection.all(count: Size) -> Selection { Selection { bits: (u32(1) << count) - 1 } }

pub fn Problem.jobs_in(self, selection: Selection) -> List<Job> {
  claim every job in result { @jobs.has(job) }

  var selected = List<Job>()
  for position, job in @jobs {
    if selection.has(position) { selected.push(job) }
  }

  selected
}
