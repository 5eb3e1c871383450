import test_tabs { css }
import ../rules/books { Books }
import ../rules/entries { Offer }
import ../sample_entries { first_week_offer, march_1, part_on }
import ../visits { open_example, open_with }

with test_tabs

// The mural is open from day 7 to day 27 of 92. It gets 40 hours from day 7, and pays on day 34.
test "a lane has its job's dates, working days and payday" {
  tab = open_example()
  expect tab.attribute(css(".lane.ink-4 .window"), "style") == "left: 7.61%; width: 22.83%;"
  expect tab.count(css(".lane.ink-4 .work")) == 7
  expect tab.attribute(css(".lane.ink-4 .window + .work"), "style") == "left: 7.61%; width: 1.09%;"
  expect tab.attribute(css(".lane.ink-4 .wait"), "style") == "left: 30.43%; width: 6.52%;"
  expect tab.attribute(css(".lane.ink-4 .payday"), "style") == "left: 36.96%;"
  expect tab.texts(css(".lane.ink-4 .amount")) == ["$1,600"]
}

test "declined offers have no working days, and each bill has a mark for each month" {
  tab = open_example()
  expect tab.texts(css(".lane.declined .name")) == ["Drinks campaign", "Wedding portrait"]
  expect tab.count(css(".lane.declined .work")) == 0
  expect tab.count(css(".lane .bill")) == 8
  expect tab.attribute(css(".bill.income"), "data-tip") == "Zine invoice: $650 on Mar 8"
}

test "each amount of a split fee is just under its own mark" {
  set_time_limit(120s)
  tab = open_example()
  tab.resize(1280, 900)
  tab.click("Apply to Drinks campaign: A deposit of $2,070")
  expect tab.texts(css(".lane li")) == ["$2,070 on Mar 1", "$5,130 on May 27"]
  for (amount, day) in [("$2,070", "Mar 1"), ("$5,130", "May 27")] {
    mark = tab.bounding_box(css(".lane.ink-1 [data-tip='Pays {day}']"))
    label = tab.bounding_box(css(".lane li", text: "{amount} on {day}"))
    expect label.x - 1.0 <= mark.x + mark.width / 2.0 <= label.x + label.width
    expect label.width < 90.0 and 0.0 <= label.y - (mark.y + mark.height) < 10.0
  }
}

// Its payments are crowded at both ends of the chart, and two share a day.
const crowded = Offer {
  ..first_week_offer(11, "Atlas", 100_000_000, 26),
  parts: [
    part_on(1, 5),
    part_on(1, 12_345_678.91),
    part_on(2, 900),
    part_on(16, 70),
    part_on(30, 1200.5),
    part_on(31, 3),
  ],
}

test "at any width, the amounts stay under their marks and within the row, and never overlap" {
  set_time_limit(120s)
  tab = open_with(Books { first_day: march_1, offers: [crowded] })
  for width in [320, 390, 700, 1000, 1280, 1920] {
    tab.resize(width, 900)
    track = tab.bounding_box(css(".track"))
    labels = List.filled_by(7, n => tab.bounding_box(css(".lane li:nth-child({n + 1})")))
    for at, day in [0, 0, 1, 15, 29, 30, 30] {
      label = labels[at]

      // The chart has 35 days.
      expect label.x - 1.0 <= track.x + track.width * F64(day) / 35.0 <= label.x + label.width
      expect track.x - 1.0 <= label.x and label.x + label.width <= track.x + track.width + 1.0
      expect not tab.overflows_horizontally(css(".lane li:nth-child({at + 1})"))
      expect not labels[..at].any(other => other.overlaps(label))
    }
  }
}
