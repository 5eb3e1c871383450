// How amounts, days and jobs are written on the page.
import locale
import ./rules/entries { Number }
import ./rules/job { Cents, Day, Part }
import ./state

// Cents are shown whenever there are any, so an amount is always exact.
pub fn money(cents: Cents) -> Text {
  decimals = if cents % 100 == 0 { 0 } else { 2 }
  locale.money(Number.units(cents), state.books.currency.code, decimals: decimals)
}

pub fn signed_money(cents: Cents) -> Text {
  if cents > 0 { "+{money(cents)}" } else { money(cents) }
}

// For the round amounts on the chart's axis, where there's little room.
pub fn round_money(cents: Cents) -> Text {
  is_long = cents.abs() >= 100_000_00 and cents % 100_000_00 == 0
  if is_long {
    locale.money(cents / 100, state.books.currency.code, compact: true)
  } else {
    money(cents)
  }
}

// An hourly rate, to the nearest cent.
pub fn rate(fee: Cents, time: Int) -> Text { "{money((fee * 100 + time / 2) / time)}/h" }

pub fn hours(time: Int) -> Text { "{locale.number(Number.units(time))} h" }

// The year is left out unless the day is so far off that it could be mistaken.
pub fn date(day: Day) -> Text {
  locale.date(state.books.date_of(day), if -60 < day < 300 { :month_and_day } else { :medium })
}

pub fn dates(first: Day, last: Day) -> Text {
  if first == last { date(first) } else { "{date(first)} – {date(last)}" }
}

pub fn payment(part: Part) -> Text { "{money(part.cents)} on {date(part.day)}" }

pub fn days(count: Int) -> Text { count.with_noun("day", "days") }

pub fn delay(count: Int) -> Text {
  if count == 0 { "on the deadline" } else { "{days(count)} after the deadline" }
}

pub fn lateness(count: Int) -> Text { "This allows for clients paying {days(count)} late." }

pub fn name(id: Int) -> Text {
  state.books.offer(id)?.name else panic("no offer has this id")
}

// Which of the style sheet's inks a job is drawn in.
pub fn ink(id: Int) -> Int {
  (state.books.offers.find_where(it => it.id == id) else 0) % 10
}
