// Why the bills from before today and those from today on add up to all of them.
part of catch_up

spec fn billed_between(first: Int, last: Int, bills: [Bill]) -> Int {
  bills.sum(bill => bill.cents_between(first, last))
}

proof fn bills_split(first: Int, today: Int, bills: [Bill]) {
  claim every last: Int {
    if first <= today <= last + 1 {
      billed_between(first, last, bills)
        == billed_between(first, today - 1, bills) + billed_between(today, last, bills)
    }
  } by {
    if bills.last() is some(bill) {
      bills_split(first, today, bills[..bills.size - 1])
      entries.bill_splits(bill, first, today, last)
    }
  }
}
