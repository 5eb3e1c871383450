import random
import ./entries { HoursLeft }
import ./example { example_books }
import ./forms { BillForm, OfferForm }
import ./marks { key_of }
import ./plan { Plan }
import ./sample_books { books_after, random_books, random_late_books, random_split_books }

test "if she promises the plan and follows it, catching up changes no later day's cash or work" {
  var before = example_books(Date { year: 2027, month: 1, day: 8 })
  for id in [0, 3, 4, 5] { before.set_pinned(id, true) }
  elapsed = each(0..88)
  old_plan = Plan(before.problem())
  after = books_after(elapsed, before)

  new_plan = Plan(after.problem())
  expect new_plan.days[..88 - elapsed] == old_plan.days[elapsed..88]
  expect new_plan.schedule.spare[..88 - elapsed] == old_plan.schedule.spare[elapsed..88]
  expect Set.of(after.bills.map(bill => bill.id)).size == after.bills.size
}

test "catching up on any books that she followed changes no later day's cash or work" (seed: u64) {
  set_time_limit(120s)
  expect_no_change(random_books(seed), seed)
}

test "catching up on part payments that she followed changes no later day's cash or work" (
  seed: u64,
) {
  set_time_limit(120s)

  // An offer that's declined might win once its overdue part payments have moved to today.
  var before = random_split_books(seed)
  offered = Plan(before.problem())
  before.offers.retain(it => offered.takes(it.id))
  expect_no_change(before, seed)
}

test "catching up on clients who pay late changes no later day's cash or work" (seed: u64) {
  set_time_limit(120s)
  var before = random_late_books(seed)
  offered = Plan(before.problem())
  before.offers.retain(it => offered.takes(it.id))
  expect_no_change(before, seed)
}

fn expect_no_change(take before: Books, seed: u64) {
  offered = Plan(before.problem())
  for id in before.offers.map(it => it.id) { before.set_pinned(id, offered.takes(id)) }

  old_plan = Plan(before.problem())
  for elapsed in [0, 1, 2 + Int(seed % 10), 12 + Int(seed % 31), 800] {
    new_plan = Plan(books_after(elapsed, before).problem())
    expect List.filled_by(150, day => new_plan.cash_on(day).balance)
      == List.filled_by(150, day => old_plan.cash_on(elapsed + day).balance)
    for offer in before.offers {
      (was, now) = (old_plan.time_by_day(offer.id), new_plan.time_by_day(offer.id))
      expect List.filled_by(30, day => now.get(day) else 0)
        == List.filled_by(30, day => was.get(elapsed + day) else 0)
    }
  }
}

test "catching up never breaks promises that fitted, or changes an unpinned offer" (seed: u64) {
  set_time_limit(120s)
  before = random_books(seed)
  after = books_after(Int(seed % 20), before)
  expect after.offers.filter(it => not it.is_pinned) == before.offers.filter(it => not it.is_pinned)

  (old_plan, new_plan) = (Plan(before.problem()), Plan(after.problem()))
  if before.offers.all(it => not it.is_pinned or old_plan.takes(it.id)) {
    expect after.offers.all(it => not it.is_pinned or new_plan.takes(it.id))
  }
}

// All that an offer's client has paid, or is still to pay as a part of it or as an invoice.
fn accounted_for(offer: Offer, came: [ListedPayment], after: Books) -> Int {
  invoiced = after.bills.filter(it => it.name == offer.name).sum(it => it.amount.units)
  to_come = after.offer(offer.id).map(it => it.fee.units - it.already_paid.units) else 0
  offer.already_paid.units
    + came.filter(it => it.name == offer.name).sum(it => it.amount.units)
    + invoiced
    + to_come
}

test "whatever she answers, each cent of each fee ends up in just one place" (seed: u64) {
  set_time_limit(120s)
  expect_each_cent_once(random_split_books(seed), seed)
}

test "whatever she answers, each cent ends up in just one place when clients pay late" (seed: u64) {
  set_time_limit(120s)
  expect_each_cent_once(random_late_books(seed), seed)
}

fn expect_each_cent_once(take before: Books, seed: u64) {
  var rng = random.new(seed)
  var said = Map<Int, HoursLeft>()
  for edit offer in before.offers {
    offer.is_pinned = rng.below(4) != 0
    if rng.below(2) == 0 { said[offer.id] = Number.units(rng.below(2) * 725) }
  }

  today = before.date_of(rng.below(50))
  listing = Listing(before, Plan(before.problem()), today, said: said)
  var marks = Marks {}, came = List<ListedPayment>()
  for payment in listing.payments {
    has_come = rng.below(if payment.is_supposed { 2 } else { 3 }) == 0
    if has_come { came.push(payment) }
    if has_come and not payment.is_supposed { marks.mark(payment, today) }
    if payment.is_supposed and not has_come {
      marks.new_days[key_of(payment)] = today.plus_days(rng.below(9))
    }
  }

  after = catch_up(listing, marks)
  expect suggested_cash(listing, marks) == before.cash.units + came.sum(it => it.signed_cents())
  for bill in before.bills {
    still_due = after.bills.filter(it => it.name == bill.name).flat_map(it => after.payments_of(it))
    expect came.filter(it => it.name == bill.name).sum(it => it.signed_cents())
        + still_due.sum(it => it.cents)
      == before.payments_of(bill).sum(it => it.cents)
  }

  for offer in before.offers {
    expect accounted_for(offer, came, after) == offer.fee.units
    parts = listing.payments.filter(it => it.name == offer.name and it.part is not none)
    expect parts
        .filter(it => it.is_supposed)
        .map(it => PartPayment { amount: it.amount, due: it.due })
      == offer.parts
        .map(it => PartPayment {
          amount: it.amount,
          due: before.date_of(
            before.day_of(it.due) + if it.is_fixed { 0 } else { before.lateness }
          ),
        })
        .filter(it => offer.is_pinned and it.due < today)
  }

  // What's left can be told apart, and saved again from its form.
  ids = after.offers.map(it => it.id) + after.bills.map(it => it.id)
  expect Set.of(ids).size == ids.size
  for bill in after.bills {
    expect BillForm.of(bill).to_bill(today, after.lateness) == bill
  }

  for offer in after.offers.filter(it => it.deadline >= today) {
    expect OfferForm.of(offer).to_offer(today, after.lateness) == offer
  }
}

test "a day that she gave stays on an offer that she has unpinned, until that day has passed" {
  (days, due, is_fixed) = each((10, 10, true), (11, 11, false))
  var before = example_books(Date { year: 2027, month: 3, day: 1 })
  before.offers[1].parts = [PartPayment { amount: 50, due: before.date_of(10), is_fixed: true }]
  expect books_after(days, before).offers[1].parts
    == [PartPayment { amount: 50, due: before.date_of(due), is_fixed }]
}
