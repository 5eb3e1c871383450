fn on(day: Day, cents: Cents) -> Payment { Payment { day, cents } }

test "payments count from their own day, in whatever order they're given" {
  days = forecast(1000, 500, [on(3, 900), on(1, -801), on(9, 5000)], 5)
  expect days.map(day => day.balance) == [1000, 199, 199, 1099, 1099]
  expect days.map(day => day.shortfall) == [0, 301, 301, 0, 0]
}

test "a day that ends exactly on the floor isn't short" {
  expect forecast(1000, 500, [on(0, -500), on(1, -1)], 2).map(day => day.shortfall) == [0, 1]
}

test "a fee covers a bill that's due on the same day" {
  expect dips(forecast(0, 0, [on(1, -700), on(1, 700)], 3)).is_empty()
}

test "a payment from before the plan began isn't counted again" {
  expect forecast(100, 0, [on(-1, 900)], 1) == [CashDay { balance: 100, shortfall: 0 }]
}

test "a dip ends when the shortfall changes or the cash recovers" {
  days = forecast(0, 0, [on(0, -5), on(2, -3), on(3, 8), on(4, -8)], 6)
  expect dips(days).map(dip => (dip.first, dip.last, dip.shortfall))
    == [(0, 1, 5), (2, 2, 8), (4, 5, 8)]
}
