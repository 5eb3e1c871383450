// Works out the cash at the end of each day, and how far that falls below the floor.
import ./job { Cents, Day }

// Money that comes in, or goes out if `cents` is negative. No two dates in the calendar are further
// apart than this limit.
pub data Payment { day: Day, cents: Cents } where day <= 7_000_000

pub data CashDay { balance: Cents, shortfall: Cents }

// `opening` is the cash as day 0 begins, so it already has any payment from before then.
pub spec fn balance_on(day: Day, opening: Cents, payments: [Payment]) -> Int {
  opening + payments.sum(payment => if 0 <= payment.day <= day { payment.cents } else { 0 })
}

pub fn forecast(opening: Cents, floor: Cents, payments: [Payment], length: Size) -> List<CashDay> {
  claim result.size == length

  // Money counts from the day that it arrives, and not before.
  claim every day in 0..length { result[day].balance == balance_on(day, opening, payments) }

  // Just the days below the floor are short, each by exactly what would bring it back up.
  claim every day in result {
    if day.balance < floor { day.balance + day.shortfall == floor } else { day.shortfall == 0 }
  }

  List.filled_by(length, day => {
    balance = opening + payments.filter(it => 0 <= it.day <= day).sum(it => it.cents)
    CashDay { balance, shortfall: max(0, floor - balance) }
  })
}

// The first of the days on which the cash is lowest.
pub fn lowest_day(days: [CashDay]) -> Size {
  claim days.is_empty() or result < days.size
  claim every day in 0..days.size { days[result].balance <= days[day].balance }
  claim every day in 0..result { days[result].balance < days[day].balance }

  var lowest: Size = 0
  for day, cash in days {
    if cash.balance < days[lowest].balance { lowest = day }
  }

  lowest
}

// Days in a row, from `first` to `last`, that are all short by the same amount.
pub data Dip { first: Size, last: Size, shortfall: Cents }

pub fn dips(days: [CashDay]) -> List<Dip> {
  claim every day in 0..days.size { days[day].shortfall <= 0 or is_flagged(day, result) }
  claim every dip in result { is_true_of(days, dip) }

  // The flags are in order and never overlap, so no day is named twice.
  claim every later in 0..result.size {
    every earlier in 0..later { result[earlier].last < result[later].first }
  }

  // She's safe until the day that the summary calls the first.
  claim if result.first() is some(dip) {
    every day in 0..dip.first { days[day].shortfall <= 0 }
  }

  var found = List<Dip>()
  for day, cash in days {
    if cash.shortfall <= 0 { continue }
    if found.last() is some(dip) and dip.last + 1 == day and dip.shortfall == cash.shortfall {
      found[found.size - 1].last = day
    } else {
      found.push(Dip { first: day, last: day, shortfall: cash.shortfall })
    }
  }

  found
}

spec fn is_flagged(day: Int, found: [Dip]) -> Bool {
  any dip in found { dip.first <= day <= dip.last }
}

spec fn is_true_of(days: [CashDay], dip: Dip) -> Bool {
  dip.first <= dip.last < days.size
    and dip.shortfall > 0
    and every day in dip.first..=dip.last { days[day].shortfall == dip.shortfall }
}
