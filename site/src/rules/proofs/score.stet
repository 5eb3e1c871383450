// Why stepping from one payment to the next gives the same measures as going a day at a time.
part of score

spec fn Event.cents_with(self, selection: Selection) -> Int {
  if @job is some(position) and not selection.includes(position) { 0 } else { @cents }
}

spec fn moved_by(day: Int, events: [Event], selection: Selection) -> Int {
  events.sum(event => if 0 <= event.day <= day { event.cents_with(selection) } else { 0 })
}

// The events are in order, from day 0 on, and the last is on the day `end`.
spec fn lead_up_to(end: Int, events: [Event]) -> Bool {
  events.size > 0 and events[events.size - 1].day == end and every later in 0..events.size {
    0 <= events[later].day <= end
      and every earlier in 0..later { events[earlier].day <= events[later].day }
  }
}

spec fn give_balances(end: Int, events: [Event], selection: Selection, problem: Problem) -> Bool {
  every day in 0..end {
    problem.opening + moved_by(day, events, selection)
      == problem.balance_on(day, selection.pick(problem.jobs))
  }
}

proof fn only_earlier_events_count(day: Int, events: [Event], count: Size, selection: Selection) {
  require count <= events.size
  require every event in events[..count] { 0 <= event.day <= day }
  require every event in events[count..] { day < event.day }
  claim moved_by(day, events, selection) == events[..count].sum(it => it.cents_with(selection))
}

proof fn level_days(from: Int, to: Int, short_by: Int, jobs: [Job], problem: Problem) {
  require 0 <= from <= to, every day in from..to { problem.shortfall_on(day, jobs) == short_by }
  decreases to - from

  spec safe = safe_days_until(from, jobs, problem)
  claim shortfall_until(to, jobs, problem)
    == shortfall_until(from, jobs, problem) + short_by * (to - from)
  claim safe_days_until(to, jobs, problem) == if safe == from and short_by == 0 { to } else { safe }

  if from < to { level_days(from, to - 1, short_by, jobs, problem) }
}
