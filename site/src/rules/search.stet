// Finds the best set of jobs by branch and bound. It takes or leaves each job in turn, and gives up
// a branch only when nothing in it could win, so its answer is exact.
import ./fit { work_within }
import ./job { Job }
import ./merit { Merit, is_best, merit_of }
import ./problem { Problem, Selection }
import ./room { Room }
import ./score { Judge, Score }

part proofs/search

pub fn best(problem: Problem) -> Score {
  claim result.is_true_of(problem) and is_best(result.selection, problem)

  var search = Search(problem)
  search.explore(Selection {}, 0)
  proof no_jobs_fit(problem)

  // So the panic below can't happen.
  prove search.best is not none
  search.best else panic("taking no jobs always fits")
}

// The best of the sets that have the job at `position`, or none if that can't fit even by itself.
pub fn best_with(problem: Problem, position: Size) -> Score? {
  require position < problem.jobs.size
  claim if result is some(score) {
    score.is_true_of(problem)
      and problem.can_choose(score.selection)
      and score.selection.includes(position)
  }

  claim every other: Selection {
    if other.includes(position) and problem.can_choose(other) {
      result is some(score) and not merit_of(other, problem).beats(score.merit())
    }
  }

  var search = Search(problem)
  search.explore(Selection {}.plus(position), 0)
  search.best
}

// Whether some set that has the job at `position` would beat `rival`.
pub fn can_beat(problem: Problem, position: Size, rival: Score) -> Bool {
  require position < problem.jobs.size
  claim result == has_winner(problem, position, rival.merit())

  var search = Search(problem, best: rival, stops_at_first: true)
  search.explore(Selection {}.plus(position), 0)

  // If the search stopped early, the set that it stopped at is the winner.
  prove if search.is_over {
    search.best is some(winner)
      and winner.selection.includes(position)
      and problem.can_choose(winner.selection)
      and merit_of(winner.selection, problem).beats(rival.merit())
  }

  search.is_over
}

pub spec fn has_winner(problem: Problem, position: Size, rival: Merit) -> Bool {
  any selection: Selection {
    selection.includes(position)
      and problem.can_choose(selection)
      and merit_of(selection, problem).beats(rival)
  }
}

type Search {
  room: Room,
  judge: Judge,
  order: List<Size>,
  best: Score?,
  stops_at_first: Bool,
  is_over: Bool = false,
}
  claim @room.is_for(@judge.problem)

fn Search.new(problem: Problem, best: Score? = none, stops_at_first: Bool = false) -> Search {
  claim result.judge.problem == problem and result.best == best
  claim result.stops_at_first == stops_at_first and not result.is_over
  claim every position in 0..32 {
    result.order.has(Size(position)) == (position < problem.jobs.size)
  }

  // Deciding on the weightiest jobs first rules out the most.
  var order = List.filled_by(problem.jobs.size, position => Size(position))
  order.sort_by(at => (not problem.jobs[at].is_pinned, -problem.jobs[at].fee))
  Search { room: Room(problem), judge: Judge(problem), order, best, stops_at_first }
}

// Tries `taken`, and every way of adding the jobs from `order[next]` on to it.
fn Search.explore(edit self, taken: Selection, next: Size) {
  proved require not @is_over and next <= @order.size
  claim @follows(old self, taken, next)
  claim @is_over or every other: Selection {
    if is_in_branch(other, taken, @order[next..]) { @has_settled(other) }
  }

  proof more_jobs_need_more_room(taken, @judge.problem)
  if not @room.fits(taken) { return }
  score = @judge.score(taken)
  if @is_improvement(score) {
    @best = score
    @is_over = @stops_at_first
  }

  for at in next..@order.size {
    invariant @follows(old self, taken, next) and @has_settled(taken)
    invariant @is_over or every other: Selection {
      if is_in_branch(other, taken, @order[next..]) {
        is_in_branch(other, taken, @order[at..]) or @has_settled(other)
      }
    }

    proof branch_splits(taken, @order, next, at)
    if taken.has(@order[at]) { continue }
    if @is_over or not @is_improvement(@best_hope(score, at)) { return }
    @explore(taken.plus(@order[at]), at + 1)
  }

  proof branch_ends(taken, @order[@order.size..])
}

fn Search.is_improvement(self, score: Score) -> Bool {
  if @best is some(best) { score.beats(best) } else { true }
}

// No set can do better than to have the fees of all the jobs that are left, for no more work.
fn Search.best_hope(self, so_far: Score, next: Size) -> Score {
  proved require so_far.is_true_of(@judge.problem) and next <= @order.size
  claim every other: Selection {
    if is_in_branch(other, so_far.selection, @order[next..]) {
      not merit_of(other, @judge.problem).beats(result.merit())
    }
  }

  var all = so_far.selection
  for at, position in @order[next..] {
    invariant every other in 0..32 {
      all.includes(other)
        == (so_far.selection.includes(other) or @order[next..][..at].has(Size(other)))
    }

    all = all.plus(position)
  }

  prove every other: Selection {
    if is_in_branch(other, so_far.selection, @order[next..]) {
      grows_to(merit_of(so_far.selection, @judge.problem), merit_of(other, @judge.problem))
        and grows_to(merit_of(other, @judge.problem), merit_of(all, @judge.problem))
    }
  } by {
    more_jobs_earn_more(other, all, @judge.problem)
  }

  Score { ..@judge.score(all), time: so_far.time, selection: so_far.selection }
}
