// Tells whether jobs fit in the free time, much faster than building their schedule would.
import ./job { Day, Time }
import ./problem { Problem, Selection }

// Think of all the free time as one line. A job has to be done between `opens` and `closes` on it.
type Window { position: Size, time: Time, opens: Int, closes: Int }

// The windows that open latest come first.
pub type Room { windows: List<Window> }

pub fn Room.new(problem: Problem) -> Room {
  var windows = List<Window>()
  for position, job in problem.jobs {
    opens = time_before(job.start, problem.free)
    closes = time_before(job.deadline + 1, problem.free)
    windows.push(Window { position, time: job.time, opens, closes })
  }

  Room { windows: windows.sorted_by(window => -window.opens) }
}

pub fn time_before(day: Day, free: [Time]) -> Int { free[..day.clamp(0, free.size)].sum() }

// Jobs fit unless some stretch of the line is shorter than the work that has to be done inside it.
// Only the stretches from one job's opening to another's close need to be tried.
pub fn Room.fits(self, selection: Selection) -> Bool {
  for last in @windows {
    if not selection.has(last.position) { continue }
    var work = 0
    for window in @windows {
      if not selection.has(window.position) or window.closes > last.closes { continue }
      work += window.time
      if work > last.closes - window.opens { return false }
    }
  }

  true
}
