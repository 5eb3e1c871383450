// What makes one set of jobs better than another.
import ./job { Cents, Day, Job }
import ./merit { Merit, judged_days, merit_of, safe_days_until, shortfall_until }
import ./problem { Problem, Selection }

part proofs/score

// Cash is judged for this many days, or until this long after the final bill if that's later. The
// end can't depend on the offers, or the terms of a declined one could change how the others
// compare.
const min_judged_days = 180
const days_after_last_bill = 28

pub data Score {
  pins_kept: Int = 0,
  // How many days pass before the first one below the floor.
  safe_days: Int = 0,
  // Every day's shortfall added up, so that a dip counts for both its depth and its length.
  shortfall: Cents = 0,
  fees: Cents = 0,
  time: Int = 0,
  selection: Selection,
}

pub spec fn Score.merit(self) -> Merit {
  Score { pins_kept, safe_days, shortfall, fees, time, selection } = self
  Merit { pins_kept, safe_days, shortfall, fees, time, selection }
}

pub spec fn Score.is_true_of(self, problem: Problem) -> Bool {
  @merit() == merit_of(@selection, problem)
}

// Each measure only matters if those before it are tied. `safe_days` comes before `shortfall` so
// that next month's rent is never missed for the sake of bills that later offers may yet pay. The
// last measure prefers the jobs that were entered first, so no two sets are ever level.
pub fn Score.beats(self, other: Score) -> Bool {
  claim result == @merit().beats(other.merit())

  if @pins_kept != other.pins_kept { return @pins_kept > other.pins_kept }
  if @safe_days != other.safe_days { return @safe_days > other.safe_days }
  if @shortfall != other.shortfall { return @shortfall < other.shortfall }
  if @fees != other.fees { return @fees > other.fees }
  if @time != other.time { return @time < other.time }
  @selection.bits < other.selection.bits
}

// A client's payment has the position of its `job`. Any other comes whatever is chosen.
type Event { day: Day, cents: Cents, job: Size? = none }

// Scores sets of a problem's jobs. `events` are in order, and cash is judged up to the day `end`.
pub type Judge { pub readonly problem: Problem, events: List<Event>, end: Day }
  claim @end == judged_days(@problem) and lead_up_to(@end, @events)
  claim every selection: Selection { give_balances(@end, @events, selection, @problem) }

pub fn Judge.new(problem: Problem) -> Judge {
  claim result.problem == problem

  var events = problem.payments.map(it => Event { day: it.day, cents: it.cents })
  last_bill = events.map(event => event.day).max() else 0
  end = max(min_judged_days, last_bill + days_after_last_bill)
  for position, job in problem.jobs {
    invariant every selection: Selection {
      every day: Int {
        problem.opening + moved_by(day, events, selection)
          == problem.balance_on(day, selection.pick(problem.jobs[..position]))
      }
    }

    fees = job.payments().map(it => Event { day: it.day, cents: it.cents, job: position })
    prove every selection: Selection {
      every day: Int {
        moved_by(day, fees, selection)
          == if selection.includes(position) { job.paid_by(day) } else { 0 }
      }
    }

    events.append(fees)
  }

  spec all = events
  events.retain(event => 0 <= event.day < end)
  spec kept = events
  events.sort_by(event => event.day)
  events.push(Event { day: end, cents: 0 })
  prove every selection: Selection {
    every day in 0..end {
      problem.opening + moved_by(day, events, selection)
        == problem.balance_on(day, selection.pick(problem.jobs))
    }
  } by {
    prove moved_by(day, kept, selection) == moved_by(day, all, selection)
  }

  Judge { problem, events, end }
}

pub fn Judge.score(self, selection: Selection) -> Score {
  claim result.merit() == merit_of(selection, @problem)

  (safe_days, shortfall) = @weigh_cash(selection)
  var score = Score { safe_days, shortfall, selection }
  for position, job in @problem.jobs {
    spec jobs = selection.pick(@problem.jobs[..position])

    invariant score.pins_kept == jobs.count(it => it.is_pinned)
    invariant score.fees == jobs.sum(it => it.fee) and score.time == jobs.sum(it => it.time)

    if not selection.has(position) { continue }
    if job.is_pinned { score.pins_kept += 1 }
    score.fees += job.fee
    score.time += job.time
  }

  score
}

// Returns the safe days and the shortfall. Cash is level between events, so this steps from one to
// the next.
fn Judge.weigh_cash(self, selection: Selection) -> (Int, Cents) {
  spec jobs = selection.pick(@problem.jobs)
  claim result.0 == safe_days_until(@end, jobs, @problem)
  claim result.1 == shortfall_until(@end, jobs, @problem)

  var safe_days = @end, shortfall = 0
  var margin = @problem.opening - @problem.floor, since = 0
  for at, event in @events {
    invariant since == if at == 0 { 0 } else { @events[at - 1].day }
    invariant min(safe_days, since) == safe_days_until(since, jobs, @problem)
    invariant safe_days == @end or safe_days < since
    invariant shortfall == shortfall_until(since, jobs, @problem)

    // The margin is how far the events so far leave her above the floor.
    invariant margin
      == @problem.opening - @problem.floor + @events[..at].sum(it => it.cents_with(selection))

    proof {
      prove every day in since..event.day {
        @problem.shortfall_on(day, jobs) == max(0, -margin)
      } by {
        only_earlier_events_count(day, @events, at, selection)
      }

      level_days(since, event.day, max(0, -margin), jobs, @problem)
    }

    if margin < 0 and event.day > since {
      safe_days = min(safe_days, since)
      shortfall -= margin * (event.day - since)
    }

    since = event.day
    if event.job is some(position) and not selection.has(position) { continue }
    margin += event.cents
  }

  (safe_days, shortfall)
}
