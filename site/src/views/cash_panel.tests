import test_tabs { css }
import ../rules/books { Books }
import ../rules/entries { Offer }
import ../rules/sample_books { random_books }
import ../sample_entries { march_1, rent_on }
import ../visits { open_example, open_with }

with test_tabs

// The example's chart has 92 days, and goes from $0 up to $5,000.
test "the chart steps at each bill, and at each accepted job's payday" {
  tab = open_example()
  expect tab.texts(css(".money-tick")) == ["$0", "$1,000", "$2,000", "$3,000", "$4,000", "$5,000"]
  expect tab.texts(css(".date-tick"))
    == ["Mar 1", "Mar 15", "Mar 29", "Apr 12", "Apr 26", "May 10", "May 24"]

  var expected = "M0 58"
  days = [3, 7, 10, 27, 34, 41, 50, 62, 64, 71, 86]
  dollars = [1500, 2150, 800, 1900, 2900, 1550, 650, 4150, 3550, 2200, 4540]
  for i, day in days {
    x = (F64(day) / 0.92).to_fixed(2).without_trailing_zeros()
    y = (100.0 - F64(dollars[i]) / 50.0).to_fixed(2).without_trailing_zeros()
    expected.add("H{x}V{y}")
  }

  expect tab.attribute(css("path.cash"), "d") == "{expected}H100"
  expect tab.attribute(css(".floor"), "style") == "top: 90%;"
  expect not tab.is_visible("Days below your floor")
}

test "every day below the floor is flagged with its shortfall, and shaded" {
  tab = open_example()
  tab.click("Pin Drinks campaign")
  expect tab.is_visible("Days below your floor")
  expect tab.texts(css(".shortfalls li"))
    == ["Apr 11 – Apr 19 $1,170 short", "Apr 20 – May 1 $2,070 short", "May 11 – May 26 $520 short"]

  // The chart now goes from -$2,000 up to $8,000.
  expect tab.attribute(css("path.below"), "d")
    == "M0 75H44.57V86.7H54.35V95.7H67.39V75H77.17V80.2H94.57V75H100V75H0Z"
}

test "the chart reads out its lowest day, and any other by the keys" {
  tab = open_example()
  tab.click("Pin Drinks campaign")
  expect tab.texts(css(".readout")) == ["Apr 20 ends with -$1,570, which is $2,070 short"]
  tab.press_in(css(".plot"), "left")
  expect tab.texts(css(".readout")) == ["Apr 19 ends with -$670, which is $1,170 short"]
}

test "the chart reads out the day under the pointer" {
  tab = open_example()
  tab.point_at(css(".plot"), tab.bounding_box(css(".plot")).width * 27.5 / 92.0, 40.0)
  expect tab.texts(css(".readout")) == ["Mar 28 ends with $1,900"]
}

test "pointing at a declined offer draws the cash that pinning it would give" {
  tab = open_example()
  tab.hover(css("[aria-label='Drinks campaign'] h3"))
  expect tab.is_visible("If you took Drinks campaign")
  preview = tab.attribute(css("path.what-if"), "d")
  tab.click("Pin Drinks campaign")
  expect tab.attribute(css("path.cash"), "d") == preview
  expect tab.count(css("path.what-if")) == 0
}

test "a shortfall that never ends isn't said to last a few days" {
  tab = open_with(Books { first_day: march_1, bills: [rent_on(26)] })
  expect tab.texts(css(".verdict p")) == [
    "You're below your $0 floor first on Mar 26, and by as much as $1,000. Once everything is paid, you're still $1,000 short.",
  ]
}

fn said_of_cash(saved: Books) -> List<Text> {
  tab = open_with(saved)
  flags = tab.texts(css(".verdict p, .summary dd, .shortfalls li"))
  tab.click("Hours")
  calendar = tab.texts(css(".day"))
  tab.close()
  flags + calendar
}

// An offer that can't be taken still lengthens the chart, to reach its payday.
test "nothing that's said of her cash depends on where the chart ends" {
  set_time_limit(120s)
  var books = random_books(u64(each(0..20)))
  on_a_short_chart = said_of_cash(books)
  books.offers.push(Offer {
    id: 99,
    name: "Impossible",
    hours: 10_000,
    start: books.first_day,
    deadline: books.first_day,
    fee: 0,
    delay: 365,
  })

  expect said_of_cash(books) == on_a_short_chart
}
