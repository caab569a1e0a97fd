import test_tabs { BrowserTab, css, open_tab }
import ./clock { Span }
import ./helpers { small_plan, two_crews }
import ./pages { TotalsRow, open_with, totals_row }
import ./plan { Plan }

with test_tabs

test "each guard's minutes add up to their shift" {
  tab = open_with(small_plan())
  expect tab.texts(css(".totals tbody td:first-child")) == ["Ann", "Bo", "Cy"]
  expect totals_row(tab, "Ann") == TotalsRow {
    watching: "1 h 30 min",
    walking: "10 min",
    resting: "20 min",
    shift: "2 h",
    longest_turn: "32 min",
    shortest_break: "20 min",
  }

  expect totals_row(tab, "Cy") == TotalsRow {
    watching: "1 h",
    walking: "10 min",
    resting: "50 min",
    shift: "2 h",
    longest_turn: "30 min",
    shortest_break: "–",
  }
}

test "a test shows the rest that's lost, and shortens a pulled guard's shift" {
  tab = open_with(small_plan())
  tab.type("Time of day", "610")
  tab.type("Pull a guard away", "Bo")
  tab.type("Away until", "680")
  expect totals_row(tab, "Bo") == TotalsRow {
    watching: "44 min",
    walking: "5 min",
    resting: "1 min",
    shift: "50 min",
    longest_turn: "23 min",
    shortest_break: "–",
    rest_lost: "19 min",
  }

  expect tab.texts(css(".totals span.danger"))
    == ["1 h 10 min", "1 min", "19 min", "19 min", "1 h 10 min", "21 min"]
}

// Bo has breaks of 8 and 20 minutes, and sits for 43 while the first relief is held up.
test "the worst turn and the worst break are shown, and aren't marked if they're just at the limit" {
  hours = Span { start: 600, end: 760 }
  tab = open_with(Plan { ..small_plan(), hours, longest_turn: 43, shortest_break: 8 })
  tab.type("Time of day", "630")
  tab.type("Delay on each walk", "4")
  tab.type("Crowded until", "650")
  expect totals_row(tab, "Bo") is some(TotalsRow {
    longest_turn: "43 min",
    shortest_break: "8 min",
    rest_lost: some("12 min"),
    ..,
  })

  expect tab.texts(css(".totals tbody tr:nth-of-type(2) span.danger")) == ["12 min"]
}

test "every heading and figure fits its column in any window, with a test or without" {
  set_time_limit(120s)
  tab = open_tab("/")
  tab.type("Pull a guard away", each("Kai", "Nobody"))
  for width in [1920, 1400, 1280, 1100, 1024, 800] {
    tab.resize(width, 900)
    expect not tab.overflows_horizontally(css(".totals :is(th *, td, td *)"))
  }
}

test "at 1100 pixels and wider, all of the columns show with no scrolling, even in a test" {
  set_time_limit(120s)
  tab = open_with(two_crews())
  tab.type("Pull a guard away", each("33", "Nobody"))
  for width in [1100, 1280, 1400] {
    tab.resize(width, 900)
    expect not tab.overflows_horizontally(css("html, .totals .data-table"))
    (panel, last) =
      (tab.bounding_box(css(".totals")), tab.bounding_box(css(".totals th:last-child")))
    expect last.x + last.width <= panel.x + panel.width
  }
}
