// The books, which are saved in the browser, and the plan that follows from them.
import storage
import time { Date }
import extra/undo
import ./calendar { Calendar }
import ./rules/books { Books, first_own_id }
import ./rules/cash
import ./rules/example { example_books }
import ./rules/plan { Plan }

// The date as of the last look. Before acting on it, call `check_the_date`.
pub var today = Calendar.today()

var history = undo.History<Books>.new(max_steps: 100)

// An undo after another tab's change would erase that, so the history starts again.
live store = storage.slot("books", example_books(@today), on.outside_change: @history.clear())

pub live books = @store.value
pub live is_save_unreadable = @store.is_unreadable
pub live problem = @books.problem()
pub live plan = Plan(@problem)
pub live dips = cash.dips(@plan.days)
pub live lowest_day = cash.lowest_day(@plan.days)
pub live can_undo = @history.can_undo()
pub live can_redo = @history.can_redo()

pub fn change<R: Owned>(make_change: pure fn(edit Books) -> R) -> R {
  (before, outcome) = @store.change(it => {
    unchanged = copy it
    (unchanged, make_change(edit it))
  })

  if before != @books { @history.record(before) }
  outcome
}

pub fn replace_books(other: Books) { change(it => it = other) }

pub fn go_back() {
  var restored = copy @books
  if @history.undo(edit restored) { @store.set(restored) }
}

pub fn go_forward() {
  var restored = copy @books
  if @history.redo(edit restored) { @store.set(restored) }
}

// Ids are random so that two tabs can each add something without a clash.
pub fn new_id() -> Int { first_own_id + Random.below(1 << 50) }

pub fn check_the_date() -> Date {
  @today = Calendar.today()
  @today
}

task follow_the_date {
  loop {
    await sleep(5m)
    _ = check_the_date()
  }
}
