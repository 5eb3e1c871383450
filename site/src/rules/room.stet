// Tells whether jobs fit in the free time, much faster than building their schedule would.
import ./fit { has_room, time_until, time_within, work_within }
import ./job { Day, Job, Time }
import ./problem { Problem, Selection }

part proofs/room

// Think of all the free time as one line. A job has to be done between `opens` and `closes` on it.
type Window { position: Size, time: Time, opens: Int, closes: Int } where time > 0

// The windows that open latest come first.
pub type Room { windows: List<Window> }
  claim every later in 0..@windows.size {
    every earlier in 0..later { @windows[earlier].opens >= @windows[later].opens }
  }

// The room says that a set of the problem's jobs fits just when it does.
pub spec fn Room.is_for(self, problem: Problem) -> Bool {
  every selection: Selection { @allows(selection) == problem.can_fit(selection) }
}

pub spec fn Room.allows(self, selection: Selection) -> Bool {
  opaque
  every last in @windows {
    if selection.includes(last.position) { is_clear_until(last.closes, @windows, selection) }
  }
}

pub fn Room.new(problem: Problem) -> Room {
  claim result.is_for(problem)

  var windows = List<Window>()
  for position, job in problem.jobs {
    opens = time_before(job.start, problem.free)
    closes = time_before(job.deadline + 1, problem.free)
    windows.push(Window { position, time: job.time, opens, closes })
  }

  spec unsorted = windows
  room = Room { windows: windows.sorted_by(window => -window.opens) }
  prove every selection: Selection { room.allows(selection) == problem.can_fit(selection) } by {
    room_agrees(room, unsorted, problem, selection)
  }

  room
}

pub fn time_before(day: Day, free: [Time]) -> Int {
  claim result == time_until(day, free)

  free[..day.clamp(0, free.size)].sum()
}

// Jobs fit unless some stretch of the line is shorter than the work that has to be done inside it.
// Only the stretches from one job's opening to another's close need to be tried.
pub fn Room.fits(self, selection: Selection) -> Bool {
  claim result == @allows(selection)

  for last in @windows {
    if not selection.has(last.position) { continue }
    var work = 0
    for at, window in @windows {
      invariant work == load_until(last.closes, @windows[..at], selection)

      // The windows so far overfill no stretch that ends where `last` closes.
      invariant is_clear_until(last.closes, @windows[..at], selection)

      proof one_more_window(last.closes, @windows, at, selection)
      if not selection.has(window.position) or window.closes > last.closes { continue }
      work += window.time
      if work > last.closes - window.opens { return false }
    }
  }

  true
}
