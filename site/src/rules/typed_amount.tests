test "a percentage is read as a share of the fee that's rounded down" {
  (typed, cents) = each(
    ("50%", 500_00),
    ("12.5 %", 125_00),
    ("99.9999%", 1000_00),
    ("100%", 1000_01),
    ("0.0001%", 0),
  )
  expect read_share(typed, Number.units(1000_01)) == Number.units(cents)
}

test "text that isn't clearly a percentage isn't guessed at" {
  typed = each("", "%", "30%%", "%30", "30", "12,50%", "1,5%", "1.000,50%", "lots%", "1e99%")
  expect read_share(typed, Number.units(1000_00)) is none
}

test "a percentage needs a fee" { expect read_share("30%", none) is none }

test "a whole percentage is never rounded up, or down by a whole cent" (fee: u32, percent: u8) {
  expect read_share("{percent}%", Number.units(fee)) == Number.units(Int(fee) * percent / 100)
}
