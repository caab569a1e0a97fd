import test_tabs { BrowserTab, css, open_tab }
import ./clock { Span }
import ./helpers { small_plan, two_crews }
import ./pages { open_with }
import ./plan { Plan }

with test_tabs

fn row_of(tab: BrowserTab, position: Int) -> Text {
  tab.texts(css(".totals tbody tr:nth-of-type({position}) td")).join(" | ")
}

test "each guard's minutes add up to their shift" {
  tab = open_with(small_plan())
  expect row_of(tab, 1) == "Ann | 1 h 30 min | 10 min | 20 min | 2 h | 32 min | 20 min"
  expect row_of(tab, 3) == "Cy | 1 h | 10 min | 50 min | 2 h | 30 min | –"
}

test "a test shows the rest that's lost, and shortens a pulled guard's shift" {
  tab = open_with(small_plan())
  tab.type("Time of day", "610")
  tab.type("Pull a guard away", "Bo")
  tab.type("Away until", "680")
  expect row_of(tab, 2) == "Bo | 44 min | 5 min | 1 min | 50 min | 23 min | – | 19 min"
  expect tab.texts(css(".totals span.danger"))
    == ["1 h 10 min", "1 min", "19 min", "19 min", "1 h 10 min", "21 min"]
}

// Bo has breaks of 8 and 20 minutes, and sits for 43 while the first relief is held up.
test "the worst turn and the worst break are shown, and aren't marked if they're just at the limit" {
  hours = Span { start: 600, end: 760 }
  tab = open_with(Plan { ..small_plan(), hours, longest_turn: 43, shortest_break: 8 })
  tab.type("Time of day", "630")
  tab.type("Delay on each walk", "4")
  tab.type("Crowded until", "650")
  expect row_of(tab, 2).ends_with("| 43 min | 8 min | 12 min")
  expect tab.texts(css(".totals tbody tr:nth-of-type(2) span.danger")) == ["12 min"]
}

test "every heading and figure fits its column in any window, with a test or without" {
  set_time_limit(120s)
  tab = open_tab("/")
  tab.type("Pull a guard away", each("Kai", "Nobody"))
  for width in [1920, 1400, 1280, 1100, 1024, 800] {
    tab.resize(width, 900)
    expect not tab.overflows_horizontally(css(".totals :is(th *, td, td *)"))
  }
}

test "at 1100 pixels and wider, all of the columns show with no scrolling, even in a test" {
  set_time_limit(120s)
  tab = open_with(two_crews())
  tab.type("Pull a guard away", each("33", "Nobody"))
  for width in [1100, 1280, 1400] {
    tab.resize(width, 900)
    expect not tab.overflows_horizontally(css("html, .totals .data-table"))
    (panel, last) =
      (tab.bounding_box(css(".totals")), tab.bounding_box(css(".totals th:last-child")))
    expect last.x + last.width <= panel.x + panel.width
  }
}
