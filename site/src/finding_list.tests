import test_tabs { css, open_tab }
import ./helpers { small_plan, strict_plan }
import ./pages { open_with }

with test_tabs

test "findings are listed in order of time, and each leads to its moment" {
  tab = open_tab("/")
  expect tab.texts(css(".findings .what"))[..2]
    == ["Theo is alone at Jetty for 27 min", "Dev reaches Inlet without Rescue board"]
  expect tab.texts(css(".findings small"))[..3] == ["10:39–11:06", "11:10–11:40", "12:39–13:06"]
  expect not tab.is_visible("Nothing goes wrong all day.")
  tab.click(css(".findings li:nth-child(2) button"))
  expect tab.texts(css(".now")) == ["11:10"]
  expect tab.texts(css(".findings .is-now small")) == ["11:10–11:40"]
}

test "every finding is in the list" {
  tab = open_with(strict_plan())
  expect tab.texts(css("[aria-label='Findings'] .badge")) == ["8"]
  expect tab.texts(css(".findings .what")) == [
    "Ann sits at Near for 32 min",
    "Bo reaches Far without Radio",
    "Bo sits at Far for 35 min",
    "Ann reaches Far without Radio",
    "Bo gets a break of only 20 min",
    "Cy reaches Far without Radio",
    "Ann gets a break of only 20 min",
    "Bo reaches Far without Radio",
  ]
}

test "a sound plan is said to be" {
  expect open_with(small_plan()).is_visible("Nothing goes wrong all day.")
}
