import ./sample_books { random_books }

test "it supposes just what the plan had coming in and going out before today, each on its day" (
  seed: u64,
) {
  set_time_limit(120s)
  before = random_books(seed)
  followed = Plan(before.problem())
  days = Int(seed % 90)
  var planned = List<(Int, Text, Int)>()
  for bill in before.bills {
    for payment in before.payments_of(bill) {
      planned.push((payment.day, bill.name, payment.cents))
    }
  }

  for offer in before.offers.filter(it => it.is_pinned and followed.takes(it.id)) {
    planned.push((before.day_of(offer.deadline) + offer.delay, offer.name, offer.fee.units))
  }

  supposed = Listing(before, followed, before.date_of(days)).payments.filter(it => it.is_supposed)
  expect supposed.map(it => (before.day_of(it.due), it.name, it.signed_cents())).sorted()
    == planned.filter(it => it.0 < days).sorted()
}
