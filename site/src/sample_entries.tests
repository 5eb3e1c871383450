// Dates, offers and bills for page tests. A `day` is a day of the month, and a test's clock starts
// on Monday, March 1, 2027.
import time { Date }
import ./rules/books { Books }
import ./rules/entries { Bill, Delay, Money, Offer, PartAmount, PartPayment }

pub const march_1 = Date { year: 2027, month: 3, day: 1 }

pub fn march(day: Int) -> Date { Date { ..march_1, day } }

pub fn april(day: Int) -> Date { Date { ..march_1, month: 4, day } }

pub fn rent_on(day: Int) -> Bill {
  Bill { id: 100, name: "Rent", amount: 1000, due: march(day) }
}

pub fn part_on(day: Int, amount: PartAmount) -> PartPayment {
  PartPayment { amount, due: march(day) }
}

// An offer that takes all the free hours from March 1 to March 5.
pub fn first_week_offer(id: Int, name: Str, fee: Money, delay: Delay) -> Offer {
  Offer { id, name, hours: 30, start: march_1, deadline: march(5), fee, delay }
}

pub const quick = first_week_offer(11, "Quick", 1000, 0)

// Its balance of $2,100 is due on Apr 25.
pub const atlas = Offer {
  ..first_week_offer(12, "Atlas", 3000, 30),
  hours: 60,
  deadline: march(26),
  parts: [part_on(1, 900)],
}

pub const zine = Bill { id: 101, name: "Zine", amount: 650, due: march(8), is_income: true }

pub const pinned_quick = Offer { ..quick, is_pinned: true }

pub const pinned_logo = Offer {
  ..first_week_offer(103, "Logo", 500, 0),
  hours: 12,
  is_pinned: true,
}

// Its balance of $1,000 is due on Apr 25.
pub const pinned_book = Offer {
  ..first_week_offer(103, "Book", 3000, 30),
  hours: 90,
  deadline: march(26),
  is_pinned: true,
  parts: [part_on(1, 900), part_on(10, 600), part_on(22, 500)],
}

// She has $1,000, and just this offer.
pub fn books_with(offer: Offer) -> Books {
  Books { first_day: march_1, cash: 1000, offers: [offer] }
}

pub const promised_a_logo = books_with(pinned_logo)

pub const owed_for_a_zine = Books {
  first_day: march_1,
  cash: 1000,
  bills: [zine, Bill { ..rent_on(10), amount: 400 }],
}

pub const awaiting_quick = Books {
  first_day: march_1,
  cash: 200,
  lateness: 14,
  offers: [pinned_quick],
  bills: [Bill { ..rent_on(21), amount: 2000 }],
}
