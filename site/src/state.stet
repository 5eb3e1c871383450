// The books, which are saved in the browser, and the plan that follows from them.
import locale
import storage
import time { Date }
import ./rules/books { Books }
import ./rules/cash
import ./rules/example { example_books }
import ./rules/plan { Plan }

pub var today = local_today()

live store = storage.slot("books", example_books(@today))

pub live books = @store.value
pub live problem = @books.problem()
pub live plan = Plan(@problem)
pub live dips = cash.dips(@plan.days)
pub live lowest_day = cash.lowest_day(@plan.days)

pub fn change(make_change: pure fn(edit Books)) { @store.change(it => make_change(edit it)) }

// Ids are random so that two tabs can each add something without a clash.
pub fn new_id() -> Int { Random.below(1 << 50) }

fn local_today() -> Date { locale.local_date(Clock.now()) else time.date(Clock.now()) }
