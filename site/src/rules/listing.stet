// What catching up lists for her to check: the work that's left, and each payment that has come due
// or is still to come. It supposes that her bills and her pinned jobs went to plan. A job that the
// plan took but that she never pinned is still just an offer, with no work done and nothing paid.
import time { Date, epoch_day }
import ./books { Books }
import ./entries { Bill, HoursLeft, Money, Offer, PartPayment, days_after }
import ./fit
import ./job { Cents }
import ./plan { Plan }

part proofs/listing

// She pays a bill, and is paid the others.
pub type Source = bill | invoice | finished_job | unfinished_job

// One payment to her or by her, with the id and the name of its source. `due` is the day that it's
// expected. If it `is_supposed` to have been made, she can mark it as not paid yet. Otherwise it's
// still to come, and she can mark it as paid already. A part payment has its position among the
// job's, since two may share a day.
pub data ListedPayment {
  source: Source,
  id: Int,
  name: Text,
  amount: Money,
  due: Date,
  is_supposed: Bool,
  part: Size? = none,
} where source != :bill or part is none

pub fn ListedPayment.is_income(self) -> Bool { @source != :bill }

pub fn ListedPayment.signed_cents(self) -> Cents {
  if @is_income() { @amount.units } else { -@amount.units }
}

pub fn ListedPayment.title(self) -> Text {
  if @part is some(at) { "{@name} (part payment {at + 1})" } else { @name }
}

// A bill or an invoice that still has a month from today on, split into that month and the rest.
pub data OpenBill { bill: Bill, next: ListedPayment, later: Bill? }

pub data ListedPart { saved: PartPayment, payment: ListedPayment }

// A pinned job has each part payment and its balance listed. Another offer has nothing listed, and
// all of its hours left.
pub type ListedOffer {
  pub readonly offer: Offer,
  pub readonly time_left: Int,
  pub readonly parts: List<ListedPart> = [],
  pub readonly balance: ListedPayment? = none,
}
  claim if @offer.is_pinned {
    are_all_payments(@parts, @balance, @offer, @time_left)
  } else {
    @parts.is_empty() and @balance is none and @time_left == @offer.hours.units
  }

pub fn ListedOffer.payments(self) -> List<ListedPayment> {
  claim result == payments_of(self)

  parts = @parts.map(it => it.payment)
  if @balance is some(balance) { parts + [balance] } else { parts }
}

// The hours that she says are left of some pinned jobs, by their ids.
pub type HoursSaid = Map<Int, HoursLeft>

// `past_months` are those of her bills and invoices before today. `payments` has all that's listed:
// those, each invoice's next month, and the offers' payments.
pub type Listing {
  pub readonly books: Books,
  pub readonly today: Date,
  pub readonly past_months: List<ListedPayment>,
  pub readonly open_bills: List<OpenBill>,
  pub readonly offers: List<ListedOffer>,
  pub readonly payments: List<ListedPayment>,
}
  claim are_past_months(@past_months, @books, @today)
  claim are_open_bills(@open_bills, @books, @today)
  claim are_listed_offers(@offers, @books, @today)
  claim @payments == all_payments(@past_months, @open_bills, @offers)

// `followed` is the plan that she was shown for these books.
pub fn Listing.new(books: Books, followed: Plan, today: Date, said: HoursSaid = Map()) -> Listing {
  spec days = epoch_day(today) - epoch_day(books.first_day)
  claim identical(result.books, books) and result.today == today
  claim every it in result.offers {
    not it.offer.is_pinned or it.time_left == work_left_after(days, it.offer, followed, said)
  }

  // She's asked about each bill and invoice before today, one more month of each invoice that has
  // one, and all that her pinned jobs owe her.
  claim total(result.payments)
    == books.billed_by(epoch_day(today) - 1)
      + next_months(today, books.bills)
      + owed_by(books.offers)

  elapsed = books.day_of(today)
  past_months = past_months_of(books, today)
  open_bills = books.bills.filter_map(bill => split_bill(bill, today))
  offers =
    books.offers.map(it => list_offer(it, work_left(it, followed, elapsed, said), books, today))
  next_invoices = open_bills.filter(it => it.bill.is_income).map(it => it.next)
  payments = past_months + next_invoices + offers.flat_map(it => it.payments())
  prove payments == all_payments(past_months, open_bills, offers)
  proof all_that_is_owed_is_listed(past_months, open_bills, offers, books, today)
  Listing { books, today, past_months, open_bills, offers, payments }
}

pub fn Listing.pinned_jobs(self) -> List<ListedOffer> {
  claim result.map(it => it.offer) == @books.offers.filter(it => it.is_pinned)

  @offers.filter(it => it.offer.is_pinned)
}

fn past_months_of(books: Books, today: Date) -> List<ListedPayment> {
  claim are_past_months(result, books, today)

  var months = List<ListedPayment>()
  for bill in books.bills { months.append(months_between(books.first_day, today, bill)) }
  months
}

fn months_between(first_day: Date, today: Date, bill: Bill) -> List<ListedPayment> {
  claim total(result) == bill.cents_between(epoch_day(first_day), epoch_day(today) - 1)
  claim every month in result { is_past_month(month, today) }

  dates = bill.dates_from(first_day)
  var months = List<ListedPayment>()
  for at, due in dates {
    invariant total(months) == bill.cents_on(dates[..at], epoch_day(today) - 1)

    if due < today { months.push(month_of(bill, due, today)) }
  }

  months
}

fn split_bill(bill: Bill, today: Date) -> OpenBill? {
  claim (result is not none) == bill.falls_due_from(today)
  claim if result is some(open) { open.bill == bill and is_split_truly(open, today) }

  (next, later) = try bill.split_next(today)
  OpenBill { bill, next: month_of(bill, next, today), later }
}

fn month_of(bill: Bill, due: Date, today: Date) -> ListedPayment {
  Bill { id, name, amount, .. } = bill
  source: Source = if bill.is_income { :invoice } else { :bill }
  ListedPayment { source, id, name, amount, due, is_supposed: due < today }
}

fn work_left(offer: Offer, followed: Plan, elapsed: Int, said: HoursSaid) -> Int {
  claim result == work_left_after(elapsed, offer, followed, said)

  if said.get(offer.id) is some(hours) { return hours.units }
  daily = followed.time_by_day(offer.id)

  // The claim counts the planned time a day at a time, and this adds up a slice.
  proof fit.time_until_is_a_sum(elapsed, daily)
  offer.hours.units - daily[..elapsed.clamp(0, daily.size)].sum()
}

fn list_offer(offer: Offer, left: Int, books: Books, today: Date) -> ListedOffer {
  claim result.offer == offer
  claim result.time_left == if offer.is_pinned { left } else { offer.hours.units }
  claim has_expected_days(result, books.lateness, today)

  if not offer.is_pinned { return ListedOffer { offer, time_left: offer.hours.units } }

  Offer { id, name, .. } = offer
  source: Source = if left > 0 { :unfinished_job } else { :finished_job }
  var parts = List<ListedPart>(), balance: ListedPayment? = none
  for at, part in offer.parts {
    (amount, due) = (part.amount, part.expected_date(books.lateness))
    payment = ListedPayment { source, id, name, amount, due, is_supposed: due < today, part: at }
    parts.push(ListedPart { saved: part, payment })
  }

  if books.job_for(offer).pays_a_balance() {
    due = days_after(offer.deadline, offer.delay + books.lateness)

    // A balance isn't supposed to have come while there's work left, even if its day has passed.
    is_supposed = source == :finished_job and due < today
    balance = ListedPayment { source, id, name, amount: offer.balance(), due, is_supposed }
  }

  ListedOffer { offer, time_left: left, parts, balance }
}
