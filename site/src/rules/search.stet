// Finds the best set of jobs by branch and bound. It takes or leaves each job in turn, and gives up
// a branch only when nothing in it could win, so its answer is exact.
import ./problem { Problem, Selection }
import ./room { Room }
import ./score { Judge, Score }

pub fn best(problem: Problem) -> Score {
  var search = Search(problem)
  search.explore(Selection {}, 0)
  search.best else panic("taking no jobs always fits")
}

// The best of the sets that have the job at `position`, or none if that can't fit even by itself.
pub fn best_with(problem: Problem, position: Size) -> Score? {
  var search = Search(problem)
  search.explore(Selection {}.plus(position), 0)
  search.best
}

// Whether some set that has the job at `position` would beat `rival`.
pub fn can_beat(problem: Problem, position: Size, rival: Score) -> Bool {
  var search = Search(problem, best: rival, stops_at_first: true)
  search.explore(Selection {}.plus(position), 0)
  search.is_over
}

type Search {
  room: Room,
  judge: Judge,
  order: List<Size>,
  best: Score?,
  stops_at_first: Bool,
  is_over: Bool = false,
}

fn Search.new(problem: Problem, best: Score? = none, stops_at_first: Bool = false) -> Search {
  // Deciding on the weightiest jobs first rules out the most.
  var order = List.filled_by(problem.jobs.size, position => Size(position))
  order.sort_by(at => (not problem.jobs[at].is_pinned, -problem.jobs[at].fee))
  Search { room: Room(problem), judge: Judge(problem), order, best, stops_at_first }
}

// Tries `taken`, and every way of adding the jobs from `order[next]` on to it.
fn Search.explore(edit self, taken: Selection, next: Size) {
  if not @room.fits(taken) { return }
  score = @judge.score(taken)
  if @is_improvement(score) {
    @best = score
    @is_over = @stops_at_first
  }

  for at in next..@order.size {
    if taken.has(@order[at]) { continue }
    if @is_over or not @is_improvement(@best_hope(score, at)) { return }
    @explore(taken.plus(@order[at]), at + 1)
  }
}

fn Search.is_improvement(self, score: Score) -> Bool {
  if @best is some(best) { score.beats(best) } else { true }
}

// No set can do better than to have the fees of all the jobs that are left, for no more work.
fn Search.best_hope(self, so_far: Score, next: Size) -> Score {
  var all = so_far.selection
  for position in @order[next..] { all = all.plus(position) }
  Score { ..@judge.score(all), time: so_far.time, selection: so_far.selection }
}
