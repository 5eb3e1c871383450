test "the ticks are round, and reach past the amounts at both ends" {
  expect Scale(-157_000, 200_000).ticks() == [-200_000, -100_000, 0, 100_000, 200_000, 300_000]
  expect Scale(0, 0).ticks() == [-10_000, 0, 10_000]
}

test "the line steps as a day begins, and only the part below the floor is shaded" {
  scale = Scale(10_000, 30_000)
  balances = [30_000, 30_000, 10_000, 25_000]
  expect scale.steps(balances) == "M0 25H50V75H75V37.5H100"
  expect scale.area_below(20_000, balances) == "M0 50H50V75H75V50H100V50H0Z"
}
