// Books for generated tests. They start near the end of a month, a year or a leap February,
// unless `first_day` is given.
import random
import time { Date }
import ./books { Books }
import ./catch_up { catch_up, suggested_cash }
import ./entries { Bill, Number, Offer, PartPayment }
import ./listing { Listing }
import ./marks { Marks }
import ./plan { Plan }

pub fn random_books(seed: u64, first_day: Date? = none) -> Books {
  var rng = random.new(seed)
  var sample = Books { first_day: Date { year: 2027, month: 12, day: 20 } }
  drawn_day = sample.date_of(rng.below(80))
  sample.first_day = first_day else drawn_day
  sample.cash = Number.units(rng.below(3000_00) - 500_00)
  sample.floor = Number.units(rng.below(500_00))
  for weekday in 0..7 { sample.week[weekday] = Number.units(rng.below(4) * 225) }
  for _ in 0..rng.below(8) {
    sample.set_free_hours(sample.date_of(rng.below(30)), Number.units(rng.below(12_00)))
  }

  for id in 0..rng.below(9) {
    start = rng.below(20) - 5
    sample.offers.push(Offer {
      id,
      name: "Offer {id}",
      hours: Number.units(1 + rng.below(30_00)),
      start: sample.date_of(start),
      deadline: sample.date_of(start + rng.below(15)),
      fee: Number.units(rng.below(2000_00)),
      delay: [0, 1, 7, 30][rng.below(4)],
      is_pinned: rng.below(3) == 0,
    })
  }

  for id in 100..100 + rng.below(5) {
    sample.bills.push(Bill {
      id,
      name: "Bill {id}",
      amount: Number.units(rng.below(1500_00)),
      due: sample.date_of(rng.below(80) - 40),
      months: 1 + rng.below(4),
      is_income: rng.below(4) == 0,
    })
  }

  sample
}

// The same books, with some of most fees paid apart from the balance. Days are often shared.
pub fn random_split_books(seed: u64, first_day: Date? = none) -> Books {
  var rng = random.new(~seed)
  var sample = random_books(seed, first_day: first_day)
  days = List.filled_by(8, _ => sample.date_of(rng.below(45)))
  for edit offer in sample.offers {
    if rng.below(3) == 0 {
      offer.already_paid = Number.units(rng.below(offer.fee.units + 1))
    }

    for _ in 0..[0, 1, 2, 6][rng.below(4)] {
      cents = min(offer.balance().units, 1 + rng.below(400_00))
      if cents > 0 {
        offer.parts.push(PartPayment { amount: Number.units(cents), due: days[rng.below(8)] })
      }
    }
  }

  sample
}

// The split books again, with clients who pay late, and some days that she gave when catching up.
pub fn random_late_books(seed: u64) -> Books {
  var sample = Books { ..random_split_books(seed), lateness: [1, 3, 14, 30, 90][Int(seed % 5)] }
  for edit offer in sample.offers {
    for edit part in offer.parts { part.is_fixed = part.amount.units % 3 == 0 }
  }

  sample
}

// She catches up after this many days, marks nothing, and has the suggested cash.
pub fn books_after(days: Int, before: Books) -> Books {
  listing = Listing(before, Plan(before.problem()), before.date_of(days))
  Books { ..catch_up(listing, Marks {}), cash: Number.units(suggested_cash(listing, Marks {})) }
}
