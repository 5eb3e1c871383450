// What makes one set of jobs better than another.
import ./job { Cents, Day }
import ./problem { Problem, Selection }

// A shortfall that outlasts the final bill is counted for this many days more. The end can't depend
// on the offers, or the terms of a declined one could change how the others compare.
const days_after_last_bill = 28

pub data Score {
  pins_kept: Int = 0,
  // How many days pass before the first one below the floor.
  safe_days: Int = 0,
  // Every day's shortfall added up, so that a dip counts for both its depth and its length.
  shortfall: Cents = 0,
  fees: Cents = 0,
  time: Int = 0,
  selection: Selection,
}

// Each measure only matters if those before it are tied. `safe_days` comes before `shortfall` so
// that next month's rent is never missed for the sake of bills that later offers may yet pay. The
// last measure prefers the jobs that were entered first, so no two sets are ever level.
pub fn Score.beats(self, other: Score) -> Bool {
  if @pins_kept != other.pins_kept { return @pins_kept > other.pins_kept }
  if @safe_days != other.safe_days { return @safe_days > other.safe_days }
  if @shortfall != other.shortfall { return @shortfall < other.shortfall }
  if @fees != other.fees { return @fees > other.fees }
  if @time != other.time { return @time < other.time }
  @selection.bits < other.selection.bits
}

// A fee has the position of its `job`. Any other payment comes whatever is chosen.
type Event { day: Day, cents: Cents, job: Size? = none }

// Scores sets of a problem's jobs. `events` are in order, and cash is judged up to the day `end`.
pub type Judge { problem: Problem, events: List<Event>, end: Day }

pub fn Judge.new(problem: Problem) -> Judge {
  var events = problem.payments.map(it => Event { day: it.day, cents: it.cents })
  end = max(0, events.map(event => event.day).max() else 0) + days_after_last_bill
  for position, job in problem.jobs {
    events.push(Event { day: job.payday, cents: job.fee, job: position })
  }

  events.retain(event => 0 <= event.day < end)
  events.sort_by(event => event.day)
  events.push(Event { day: end, cents: 0 })
  Judge { problem, events, end }
}

pub fn Judge.score(self, selection: Selection) -> Score {
  (safe_days, shortfall) = @weigh_cash(selection)
  var score = Score { safe_days, shortfall, selection }
  for position, job in @problem.jobs {
    if not selection.has(position) { continue }
    if job.is_pinned { score.pins_kept += 1 }
    score.fees += job.fee
    score.time += job.time
  }

  score
}

// Returns the safe days and the shortfall. Cash is level between events, so this steps from one to
// the next.
fn Judge.weigh_cash(self, selection: Selection) -> (Int, Cents) {
  var safe_days = @end, shortfall = 0
  var margin = @problem.opening - @problem.floor, since = 0
  for event in @events {
    if margin < 0 and event.day > since {
      safe_days = min(safe_days, since)
      shortfall -= margin * (event.day - since)
    }

    since = event.day
    if event.job is some(position) and not selection.has(position) { continue }
    margin += event.cents
  }

  (safe_days, shortfall)
}
