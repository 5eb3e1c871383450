test "an amount is read as a number, or as a share of the fee that's rounded down" {
  (typed, cents) = each(
    ("600", 600_00),
    (" 1,000.5 ", 1000_50),
    ("50%", 500_00),
    ("12.5 %", 125_00),
    ("99.9999%", 1000_00),
    ("100%", 1000_01),
    ("0.0001%", 0),
  )
  expect read_amount(typed, Number.units(1000_01), ".") == Number.units(cents)
}

test "text that isn't clearly an amount isn't guessed at" {
  typed = each("", "%", "30%%", "%30", "12,50", "1,5%", "1.005", "1.000,50", "lots", "1e99%")
  expect read_amount(typed, Number.units(1000_00), ".") is none
}

test "a percentage needs a fee" { expect read_amount("30%", none, ".") is none }

test "her decimal mark may be a comma" {
  expect read_amount("1.000,5", none, ",") == Number.units(1000_50)
  expect read_amount("12,5%", Number.units(1000_00), ",") == Number.units(125_00)
}

test "a saved amount reads back from its field" (cents: u32) {
  (amount, mark) = (Number.units(cents), each(".", ","))
  expect read_amount(write_amount(amount, mark), none, mark) == amount
}

test "a whole percentage is never rounded up, or down by a whole cent" (fee: u32, percent: u8) {
  expect read_amount("{percent}%", Number.units(fee), ".") == Number.units(Int(fee) * percent / 100)
}
