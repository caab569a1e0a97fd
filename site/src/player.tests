import test_tabs { BrowserTab, css, open_tab, wait }
import ./helpers { sam_for_kai, small_plan }
import ./pages { card, card_lines, enter, extents, open_with }

with test_tabs

fn shows(tab: BrowserTab, label: Str) -> Bool { tab.count(css(".map [aria-label='{label}']")) == 1 }

test "the picture follows a relief from one tower to the next" {
  tab = open_with(small_plan())
  tab.type("Time of day", "631")
  expect shows(tab, "Cy is walking to Near") and shows(tab, "Ann is watching at Near")
  tab.type("Time of day", "632")
  expect shows(tab, "Cy is watching at Near") and shows(tab, "Ann is walking to Far")
  expect tab.texts(css(".stretch-cover")) == ["1 watching", "2 watching", "1 watching"]
  tab.type("Time of day", "640")
  expect shows(tab, "Bo is resting")
}

test "Sam is in the picture from his start, and Kai until he goes home" {
  tab = open_with(sam_for_kai())
  for (minute, shown) in [(779, "Kai"), (780, "Kai Sam"), (809, "Kai Sam"), (810, "Sam")] {
    tab.type("Time of day", "{minute}")
    expect tab.texts(css(".map .guard-name")).filter(it => it is "Kai" | "Sam").join(" ") == shown
  }
}

test "a rookie is marked just while they're alone" {
  tab = open_tab("/")
  tab.type("Time of day", "665")
  expect shows(tab, "Theo is alone at Jetty") and tab.texts(css(".map .alone")) == ["Alone"]
  tab.type("Time of day", "666")
  expect shows(tab, "Theo is watching at Jetty") and tab.count(css(".map .alone")) == 0
}

test "the day plays, pauses, stops at closing and starts again from opening" {
  tab = open_with(small_plan())
  tab.set_frame_rate(5)
  tab.type("Time of day", "600")
  tab.click("Play")
  wait(2.3s)
  tab.click("Pause")
  wait(5s)
  expect tab.texts(css(".now")) == ["10:11"]
  tab.type("Time of day", "712")
  tab.click("Play")
  wait(3s)
  expect tab.texts(css(".now")) == ["11:59"]
  tab.click("Play")
  expect tab.texts(css(".now")) == ["10:00"] and tab.is_visible("Pause")
}

test "a press on the timeline shows that moment, and a drag past its end stops at closing" {
  tab = open_with(small_plan())
  width = tab.bounding_box(css(".lanes")).width
  tab.point_at(css(".lanes"), width * 0.254, 5.0)
  tab.pointer_down()
  expect tab.texts(css(".now")) == ["10:30"]
  tab.point_at(css(".lanes"), width + 10.0, 5.0)
  tab.pointer_up()
  tab.point_at(css(".lanes"), 20.0, 5.0)
  expect tab.texts(css(".now")) == ["11:59"]
}

// The towers stand a third and two thirds of the way along, and the station is in the middle.
test "guards are drawn where they are, and only a taken chair casts its view over its water" {
  tab = open_with(small_plan())
  tab.type("Time of day", "610")
  expect extents(tab, ".sand", ".sight") == [(0.0, 67.0), (33.0, 100.0)]
  expect extents(tab, ".sand", ".head") == [(33.0, 34.0), (66.0, 67.0), (41.0, 42.0)]
  tab.type("Pull a guard away", "Bo")
  expect extents(tab, ".sand", ".sight") == [(0.0, 67.0)]
  expect extents(tab, ".sand", ".stretch.gap rect") == [(67.0, 100.0)]
}

test "long names are cut in the picture, and are whole on the cards" {
  set_time_limit(120s)
  tab = open_tab("/")
  tab.click("Guards")
  enter(tab, "Name of Marisol", "Marisol Hernandez")
  enter(tab, "Name of Noor", "Noor Malik")
  tab.click("Beach")
  enter(tab, "Name of Dune", "Lighthouse Point")
  enter(tab, "Name of Sandbar", "Outer Sandbar Channel")
  tab.click("The day")
  drawn = tab.texts(css(".map text"))
  for name in ["Marisol H…", "Noor Malik", "Lighthouse …", "Outer Sandbar…"] {
    expect drawn.has(name)
  }

  tab.click("Cards")
  expect card(tab, "Marisol Hernandez", "h2") == ["Marisol Hernandez"]
  expect card_lines(tab, "Marisol Hernandez")
    .contains("10:47–11:00 | Rest | Then walk 3 min to Lighthouse Point")
}
