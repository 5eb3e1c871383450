import test_tabs
import ../visits { open_example, statement_rows }

test "the statement accounts for every step in the cash" with test_tabs {
  tab = open_example()
  tab.click("Pin Drinks campaign")
  expect statement_rows(tab) == [
    "Mar 4 | Living costs -$600 | $1,500 | –",
    "Mar 8 | Zine invoice +$650 | $2,150 | –",
    "Mar 11 | Rent -$1,350 | $800 | –",
    "Mar 28 | Wedding portrait +$480 | $1,280 | –",
    "Apr 4 | Living costs -$600 | $680 | –",
    "Apr 11 | Rent -$1,350 | -$670 | $1,170",
    "Apr 20 | Quarterly tax -$900 | -$1,570 | $2,070",
    "May 2 | Picture book +$3,500 | $1,930 | –",
    "May 4 | Living costs -$600 | $1,330 | –",
    "May 11 | Rent -$1,350 | -$20 | $520",
    "May 27 | Drinks campaign +$7,200 | $7,180 | –",
  ]
}
