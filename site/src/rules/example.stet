// What a first visit shows: an illustrator whose best offer pays too late for the rent.
import time { Date, epoch_day }
import ./books { Books, is_own }
import ./entries { Bill, Delay, JobHours, Money, Months, Offer }

// Days count from today. Each job spans whole weeks, so the story is the same on any weekday.
table ExampleOffer | title: Str | hours: JobHours | start: Int | deadline: Int | fee: Money
    | delay: Delay {
  cover    | "Magazine cover"   | 24 | 0  | 13 | 1100 | 14
  campaign | "Drinks campaign"  | 90 | 0  | 27 | 7200 | 60
  portrait | "Wedding portrait" | 16 | 14 | 27 | 480  | 0
  book     | "Picture book"     | 70 | 7  | 41 | 3500 | 21
  mural    | "Café mural"       | 40 | 7  | 27 | 1600 | 7
  game     | "Board game box"   | 36 | 21 | 41 | 2340 | 45
}

table ExampleBill | title: Str      | amount: Money | due: Int | months: Months | is_income: Bool {
  living          | "Living costs"  | 600           | 3        | 3              | false
  invoice         | "Zine invoice"  | 650           | 7        | 1              | true
  rent            | "Rent"          | 1350          | 10       | 3              | false
  tax             | "Quarterly tax" | 900           | 50       | 1              | false
}

pub fn example_books(today: Date) -> Books {
  var example = Books { first_day: today, cash: 2100, floor: 500, is_example: true }
  example.offers = ExampleOffer.all.map(it => Offer {
    id: Int(it),
    name: it.title,
    hours: it.hours,
    start: example.date_of(it.start),
    deadline: example.date_of(it.deadline),
    fee: it.fee,
    delay: it.delay,
  })

  // A finished job becomes an invoice and keeps its id, so no bill may share an offer's.
  example.bills = ExampleBill.all.map(it => Bill {
    id: ExampleOffer.all.size + Int(it),
    name: it.title,
    amount: it.amount,
    due: example.date_of(it.due),
    months: it.months,
    is_income: it.is_income,
  })

  example
}

// New books, with just the entries that she added. They start today, unless that would pass over a
// bill, an invoice or a part payment of hers. Then it's left for catching up to ask about.
pub fn without_example(used: Books, today: Date) -> Books {
  claim result.offers == used.offers.filter(offer => is_own(offer.id))
  claim result.bills == used.bills.filter(bill => is_own(bill.id))
  claim result.lateness == 0

  // None of her bills or invoices drops out of the plan.
  claim every last: Int {
    every bill in result.bills {
      bill.cents_between(epoch_day(result.first_day), last)
        == bill.cents_between(epoch_day(used.first_day), last)
    }
  }

  // Nor does a part payment.
  claim every offer in result.offers {
    every part in offer.parts { part.due < used.first_day or part.due >= result.first_day }
  }

  offers = used.offers.filter(offer => is_own(offer.id))
  bills = used.bills.filter(bill => is_own(bill.id))
  can_move = bills.all(bill => bill.dates_from(today) == bill.dates_from(used.first_day))
    and offers.all(offer => offer.parts.all(part => part.due >= today))
  Books { first_day: if can_move { today } else { used.first_day }, lateness: 0, offers, bills }
}
