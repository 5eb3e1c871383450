// Why the quick check on the line of free time agrees with `has_room`, which is about days.
part of room

spec fn are_windows_of(windows: [Window], jobs: [Job], free: [Time]) -> Bool {
  windows.size == jobs.size and every at in 0..jobs.size {
    windows[at].position == at
      and windows[at].time == jobs[at].time
      and windows[at].opens == time_until(jobs[at].start, free)
      and windows[at].closes == time_until(jobs[at].deadline + 1, free)
  }
}

// The selected work that has to be done between two points on the line.
spec fn load(opens: Int, closes: Int, windows: [Window], selection: Selection) -> Int {
  claim result >= 0

  windows.sum(
    it => if selection.includes(it.position) and opens <= it.opens and it.closes <= closes {
      it.time
    } else {
      0
    }
  )
}

spec fn load_until(closes: Int, windows: [Window], selection: Selection) -> Int {
  windows.sum(it => if selection.includes(it.position) and it.closes <= closes {
    it.time
  } else {
    0
  })
}

// No stretch that ends at `closes` has more work than time.
spec fn is_clear_until(closes: Int, windows: [Window], selection: Selection) -> Bool {
  opaque
  every opens: Int {
    load(opens, closes, windows, selection) <= max(0, closes - opens)
  }
}

proof fn one_more_window(closes: Int, windows: [Window], at: Size, selection: Selection) {
  require at < windows.size, is_clear_until(closes, windows[..at], selection)
  require every earlier in 0..at { windows[earlier].opens >= windows[at].opens }

  spec window = windows[at]
  spec is_over = selection.includes(window.position)
    and window.closes <= closes
    and load_until(closes, windows[..at], selection) + window.time > closes - window.opens
  claim if is_over { not is_clear_until(closes, windows, selection) }
  claim if not is_over { is_clear_until(closes, windows[..at + 1], selection) }

  prove load(window.opens, closes, windows[..at], selection)
    == load_until(closes, windows[..at], selection)
}

// A stretch that ends where no job closes has the same work as a shorter one.
proof fn every_stretch_is_clear(opens: Int, closes: Int, room: Room, selection: Selection) {
  require room.allows(selection), 0 <= opens
  require every window in room.windows { window.closes >= 0 }
  decreases max(0, closes + 1)
  claim load(opens, closes, room.windows, selection) <= max(0, closes - opens)

  is_a_close = room.windows.any(it => selection.includes(it.position) and it.closes == closes)
  if closes >= 0 and not is_a_close { every_stretch_is_clear(opens, closes - 1, room, selection) }
}

proof fn work_is_on_the_line(
  first: Int,
  last: Int,
  windows: [Window],
  jobs: [Job],
  free: [Time],
  selection: Selection,
) {
  require are_windows_of(windows, jobs, free)
  claim work_within(first, last, selection.pick(jobs))
    <= load(time_until(first, free), time_until(last + 1, free), windows, selection)

  if jobs.size > 0 {
    work_is_on_the_line(
      first,
      last,
      windows[..jobs.size - 1],
      jobs[..jobs.size - 1],
      free,
      selection,
    )
  }
}

// The earliest start and the latest deadline of the selected jobs that lie in a stretch.
spec fn days_of(
  opens: Int,
  closes: Int,
  windows: [Window],
  jobs: [Job],
  free: [Time],
  selection: Selection,
) -> (Job, Job)? {
  require are_windows_of(windows, jobs, free)
  claim (result is none) == (load(opens, closes, windows, selection) == 0)
  claim if result is some((first, last)) {
    opens <= time_until(first.start, free) and time_until(last.deadline + 1, free) <= closes
  }

  claim if result is some((first, last)) {
    load(opens, closes, windows, selection)
      <= work_within(first.start, last.deadline, selection.pick(jobs))
  }

  job = try jobs.last()
  at = jobs.size - 1
  others = days_of(opens, closes, windows[..at], jobs[..at], free, selection)
  if not selection.includes(at) or windows[at].opens < opens or windows[at].closes > closes {
    return others
  }

  (first, last) = others else return (job, job)
  earliest = if job.start < first.start { job } else { first }
  latest = if job.deadline > last.deadline { job } else { last }
  prove work_within(first.start, last.deadline, selection.pick(jobs[..at]))
    <= work_within(earliest.start, latest.deadline, selection.pick(jobs[..at]))
  (earliest, latest)
}

proof fn room_agrees(room: Room, windows: [Window], problem: Problem, selection: Selection) {
  require are_windows_of(windows, problem.jobs, problem.free), is_permutation(room.windows, windows)
  claim room.allows(selection) == problem.can_fit(selection)

  (jobs, free) = (problem.jobs, problem.free)
  if room.allows(selection) {
    prove every first: Int {
      every last: Int {
        work_within(first, last, selection.pick(jobs)) <= time_within(first, last, free)
      }
    } by {
      (opens, closes) = (time_until(first, free), time_until(last + 1, free))
      work_is_on_the_line(first, last, windows, jobs, free, selection)
      every_stretch_is_clear(opens, closes, room, selection)
    }
  }

  if problem.can_fit(selection) {
    prove every closes: Int {
      every opens: Int {
        load(opens, closes, room.windows, selection) <= max(0, closes - opens)
      }
    } by {
      if days_of(opens, closes, windows, jobs, free, selection) is some((first, last)) {
        prove work_within(first.start, last.deadline, selection.pick(jobs))
          <= time_within(first.start, last.deadline, free)
      }
    }
  }
}
