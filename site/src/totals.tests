import test_tabs { BrowserTab, css }
import ./helpers { small_plan }
import ./pages { open_with }

with test_tabs

fn row_of(tab: BrowserTab, position: Int) -> Text {
  tab.texts(css(".totals tbody tr:nth-of-type({position}) td")).join(" | ")
}

test "each guard's minutes add up to their shift" {
  tab = open_with(small_plan())
  expect row_of(tab, 1) == "Ann | 1 h 30 min | 10 min | 20 min | 2 h | 32 min | 20 min"
  expect row_of(tab, 3) == "Cy | 1 h | 10 min | 50 min | 2 h | 30 min | –"
}

test "a test shows the rest that's lost, and shortens a pulled guard's shift" {
  tab = open_with(small_plan())
  tab.type("Time of day", "610")
  tab.type("Pull a guard away", "Bo")
  tab.type("Away until", "680")
  expect row_of(tab, 2) == "Bo | 44 min | 5 min | 1 min | 50 min | 23 min | – | 19 min"
  expect tab.texts(css(".totals span.danger"))
    == ["1 h 10 min", "1 min", "19 min", "19 min", "1 h 10 min", "21 min"]
}
