// Works out the advice for each declined offer. That takes dozens of searches, so it's done in a
// worker, and arrives an offer at a time.
import worker
import ./rules/advice { Advice, advise }
import ./rules/entries { Offer }
import ./rules/job { Cents }
import ./rules/plan
import ./rules/problem { Problem }
import ./state

// The latest advice by offer id, with the problem that it was given for. Outdated advice is kept
// until it's replaced, so that the cards don't shrink and grow at each change.
var given = Map<Int, (Problem, Advice)>()

pub fn latest(id: Int) -> Advice? { @given.get(id).map(it => it.1) }

pub fn is_current(id: Int) -> Bool { @given.get(id) is some(it) and it.0 == state.problem }

// The offer that she's pointing at, or that has the focus.
var considered: Int? = none

pub fn consider(id: Int?) { @considered = id }

// If that offer is declined, this has each day's cash in the best plan that takes it.
pub data WhatIf { offer: Offer, balances: List<Cents> }

pub fn what_if() -> WhatIf? {
  offer = try state.books.offer(try @considered)
  jobs = (try latest(offer.id)).instead
  if jobs.is_empty() or not is_current(offer.id) { return none }
  WhatIf { offer, balances: plan.forecast_with(state.problem, jobs).map(day => day.balance) }
}

task advise_on_declined_offers {
  restart on state.problem

  asked = state.problem
  chosen = state.plan.score
  @given.retain((id, _) => asked.jobs.any(job => job.id == id))
  for position, job in asked.jobs {
    if chosen.selection.has(position) { continue }
    answer = await worker.run(() => advise(asked, position, chosen))

    // If the worker couldn't be loaded, it's better to pause the page than to give no advice.
    @given[job.id] = (asked, answer else advise(asked, position, chosen))
  }
}
