// The brief's rules from end to end: from the dates, hours and amounts that she enters, to what the
// views look up in the plan. Nothing here runs.
import time { Date, epoch_day }
import ./books { Books, max_days_ahead }
import ./entries { Offer, PartPayment }
import ./fit
import ./job { Job, Lateness, Part }
import ./plan { Plan }
import ./problem { Problem, Selection }

// These are the two calls that state.stet makes.
spec fn leads_to(entered: Books, posed: Problem, shown: Plan) -> Bool {
  entered.problem() returns _
    and identical(entered.problem(), posed)
    and Plan(posed) returns _
    and identical(Plan(posed), shown)
}

pub proof fn accepted_offers_get_their_hours(entered: Books, posed: Problem, shown: Plan) {
  require leads_to(entered, posed, shown), entered.has_distinct_ids()

  // An offer is taken just when it's in the chosen set, so every other offer gets advice.
  claim every position, offer in entered.offers {
    shown.takes(offer.id) == shown.score.selection.includes(position)
  }

  // If so it gets all of its hours, between its start and its deadline. If not it gets none.
  claim every offer in entered.offers {
    shown.time_by_day(offer.id).sum() == if shown.takes(offer.id) { offer.hours.units } else { 0 }
  }

  claim every offer in entered.offers {
    every day, hours in shown.time_by_day(offer.id) {
      hours == 0
        or epoch_day(offer.start) <= epoch_day(entered.first_day) + day <= epoch_day(offer.deadline)
    }
  }

  chosen = shown.score.selection
  prove every booking in shown.schedule.bookings { chosen.pick(posed.jobs).has(booking.job) }
  prove every booking in shown.schedule.bookings {
    every position, offer in entered.offers {
      booking.job.id != offer.id
        or (chosen.includes(position) and booking.job == posed.jobs[position])
    }
  }
}

pub proof fn no_date_is_overfilled(entered: Books, posed: Problem, shown: Plan, date: Date) {
  require leads_to(entered, posed, shown)

  spec day = entered.day_of(date)
  claim shown.schedule.bookings.sum(booking => booking.time_on(day))
    <= entered.free_hours(date).units

  cases 0 <= day <= max_days_ahead
}

pub proof fn money_counts_from_its_date(entered: Books, posed: Problem, shown: Plan) {
  require leads_to(entered, posed, shown)

  spec first = epoch_day(entered.first_day)
  spec chosen = shown.score.selection
  claim every day, ending in shown.days {
    ending.balance
      == entered.cash.units
        + entered.billed_by(first + day)
        + fees_by(first + day, entered.lateness, entered.offers, chosen)
  }

  claim every ending in shown.days {
    ending.shortfall == max(0, entered.floor.units - ending.balance)
  }

  // The statement can look up the day of every fee and bill.
  claim every job in shown.schedule.jobs() {
    0 <= job.payday <= job.payday + job.lateness < shown.days.size
  }

  claim every job in shown.schedule.jobs() {
    every part in job.parts { part.day + part.days_late(job.lateness) < shown.days.size }
  }

  claim every payment in posed.payments { 0 <= payment.day < shown.days.size }

  prove every day in 0..shown.days.size {
    posed.balance_on(day, shown.schedule.jobs()) == posed.balance_on(day, chosen.pick(posed.jobs))
  } by {
    permutation_sum(shown.schedule.jobs(), chosen.pick(posed.jobs), job => job.paid_by(day))
  }

  fit.no_room_in_the_past(chosen.pick(posed.jobs), posed.free)
  prove every day in 0..shown.days.size {
    posed.balance_on(day, chosen.pick(posed.jobs))
      == entered.cash.units
        + entered.billed_by(first + day)
        + fees_by(first + day, entered.lateness, entered.offers, chosen)
  } by {
    prove every position, offer in entered.offers {
      not chosen.includes(position)
        or posed.jobs[position].paid_by(day) == offer.paid_by(first + day, entered.lateness)
    } by {
      parts_agree(first, day, entered.lateness, offer.parts, posed.jobs[position].parts)
    }

    fees_agree(first + day, entered.lateness, day, entered.offers, posed.jobs, chosen)
  }
}

// The calendar can run on past the forecast, and the summary speaks of all the days after it.
pub proof fn cash_is_right_for_good(entered: Books, posed: Problem, shown: Plan, day: Size) {
  require leads_to(entered, posed, shown)

  spec shortfall = posed.shortfall_on(day, shown.schedule.jobs())
  claim shown.cash_on(day).shortfall == shortfall
  claim day < shown.days.size or shown.lasting_shortfall() == shortfall

  last = shown.days.size - 1
  if day > last {
    prove every job in shown.schedule.jobs() { job.paid_by(day) == job.paid_by(last) }
    sum_same(shown.schedule.jobs(), job => job.paid_by(day), job => job.paid_by(last))
    prove posed.balance_on(day, shown.schedule.jobs())
      == posed.balance_on(last, shown.schedule.jobs())
  }
}

// What the clients of the chosen offers are expected to pay by the epoch day `last`.
spec fn fees_by(last: Int, lateness: Int, offers: [Offer], chosen: Selection) -> Int {
  offer = offers.last() else return 0
  fees_by(last, lateness, offers[..offers.size - 1], chosen)
    + if chosen.includes(offers.size - 1) { offer.paid_by(last, lateness) } else { 0 }
}

proof fn fees_agree(
  last: Int,
  lateness: Int,
  day: Int,
  offers: [Offer],
  jobs: [Job],
  chosen: Selection,
) {
  require jobs.size == offers.size
  require every position, offer in offers {
    not chosen.includes(position) or jobs[position].paid_by(day) == offer.paid_by(last, lateness)
  }

  claim chosen.pick(jobs).sum(job => job.paid_by(day)) == fees_by(last, lateness, offers, chosen)

  if jobs.size > 0 {
    fees_agree(last, lateness, day, offers[..jobs.size - 1], jobs[..jobs.size - 1], chosen)
  }
}

proof fn parts_agree(
  first: Int,
  day: Int,
  lateness: Lateness,
  parts: [PartPayment],
  payments: [Part],
) {
  require payments.size == parts.size, day >= 0
  require every at, part in parts {
    first + payments[at].day == epoch_day(part.due)
      and payments[at].cents == part.amount.units
      and payments[at].is_fixed == part.is_fixed
  }

  claim payments.sum(it => it.cents) == parts.sum(it => it.amount.units)
  claim payments.sum(it => if day >= 0 and it.day + it.days_late(lateness) <= day {
    it.cents
  } else {
    0
  }) == parts.sum(it => if it.expected_day(lateness) <= first + day { it.amount.units } else { 0 })

  if parts.size > 0 {
    parts_agree(first, day, lateness, parts[..parts.size - 1], payments[..parts.size - 1])
  }
}
