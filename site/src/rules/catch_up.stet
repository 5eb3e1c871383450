// Moves the books on to a later day, supposing that her promised jobs and her bills went to plan.
// A job that the plan took but that she never pinned is still just an offer, with no work done.
import time { Date }
import ./books { Books }
import ./entries { Bill, Number, Offer }
import ./job { Cents }
import ./plan { Plan }

// What's supposed of one promised job.
pub type Progress = underway(time_left: Int) | awaiting_payment | paid

// `books` still has the old cash, since only she knows whether `expected_cash` came true.
pub data CatchUp { books: Books, expected_cash: Cents, progress: List<(Text, Progress)> = [] }

pub fn catch_up(before: Books, today: Date) -> CatchUp {
  elapsed = before.day_of(today)
  problem = before.problem()
  followed = Plan(problem)
  var caught_up = CatchUp {
    books: Books { ..before, first_day: today, offers: [] },
    expected_cash: problem.opening
      + problem.payments.filter(it => it.day < elapsed).sum(it => it.cents),
  }

  caught_up.books.bills.retain(bill => not bill.dates_from(today).is_empty())
  caught_up.books.unusual_days.retain((date, _) => date >= today)
  for offer in before.offers {
    daily = followed.time_by_day(offer.id)
    done = if offer.is_pinned { daily[..elapsed.clamp(0, daily.size)].sum() } else { 0 }
    caught_up.carry_over(offer, done)
  }

  caught_up
}

fn CatchUp.carry_over(edit self, offer: Offer, time_done: Int) {
  job = offer.as_job(@books.first_day)
  if time_done == 0 {
    @books.offers.push(offer)
  } else if time_done < job.time {
    @books.offers.push(Offer { ..offer, hours: Number.units(job.time - time_done) })
    @progress.push((offer.name, :underway(job.time - time_done)))
  } else if job.payday >= 0 {
    due = @books.date_of(job.payday)
    @books.bills.push(Bill {
      id: offer.id,
      name: offer.name,
      amount: offer.fee,
      due,
      is_income: true,
    })

    @progress.push((offer.name, :awaiting_payment))
  } else {
    @expected_cash += job.fee
    @progress.push((offer.name, :paid))
  }
}
