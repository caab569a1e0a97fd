import json
import test_tabs { css, open_tab, role }
import ./edits { ids_in }
import ./helpers { large_plan, small_plan, two_crews, two_loops }
import ./pages {
  Figures, all_clear, all_none, card_lines, drag_by_finger, figures, listed, notice,
  open_on_touch_screen, open_with, sample_figures, saved_plan,
}
import ./plan { Plan }

with test_tabs

// Theo is at Jetty with Noor at Cove from 10:39 until 11:06, and again every two hours.
test "the page opens on a sample beach with two flaws" {
  tab = open_tab("/")
  expect tab.texts(css("h1")) == ["Sandpiper Beach"]
  expect figures(tab) == sample_figures
}

// This is "Your first plan" in README.md, so change the two together.
test "the sample is mended, tested by a pull and printed, as README.md shows" {
  set_time_limit(120s)
  tab = open_tab("/")
  expect tab.is_visible("Dev reaches Inlet without Rescue board")
  expect tab.is_visible("Theo is alone at Jetty for 27 min")

  tab.click("Guards")
  tab.type("Loop of Dev", "Off today")
  tab.type("Loop of Sam", "South loop")
  expect figures(tab) == Figures { ..sample_figures, unqualified: "None" }
  tab.type("Loop of Theo", "South loop")
  tab.type("Loop of Wren", "North loop")
  tab.click("The day")
  expect figures(tab) == all_none and tab.is_visible(all_clear)

  tab.type("Pull a guard away", "Marisol")
  expect notice(tab) == "Testing: Marisol away 10:43–11:43"
  expect figures(tab)
    == Figures { unwatched: "14 min", overlong: "3", short_breaks: "2", no_break: "2" }
  expect listed(tab, "unwatched") == ["10:43–10:57 Jetty Rip is unwatched for 14 min"]
  tab.click("End test")
  expect figures(tab) == all_none

  tab.click("Print cards")
  names = tab.texts(css(".rotation-card h2"))
  expect names.size == 8 and names.first() == "Noor"
  expect card_lines(tab, "Noor")
    .starts_with("10:00–10:33 | Dune | Wait for Wren, walk 3 min to Cove |")
}

test "the keys undo, redo, play and ask for help" {
  tab = open_tab("/")
  tab.click("Guards")
  tab.click("Remove Dev")
  tab.press("control+z")
  expect figures(tab).unqualified == "4"
  tab.press("control+shift+z")
  expect figures(tab).unqualified == "None"

  tab.press_in("Name of Kai", "p")
  expect not tab.is_visible("Pause")
  tab.press_in("Undo", "p")
  expect tab.is_visible("Pause")
  tab.press("p")
  tab.press("?")
  expect tab.is_visible(role(:dialog, "How it works"))
  expect tab.has_text(role(:dialog), "due off") and tab.has_text(role(:dialog), "Held over")
  expect tab.has_text(role(:dialog), "Leaves on time")
  expect tab.has_text(role(:dialog), "A comma separates qualifications")
}

test "every screen fits a phone" {
  set_time_limit(120s)
  tab = open_tab("/")
  tab.resize(360, 740)
  tab.type("Pull a guard away", "Theo")
  for item in Screen.all {
    tab.click(role(:tab, item.label))
    expect not tab.overflows_horizontally(css("html"))
  }
}

// With Kai away until closing, a rookie is alone for hours and minutes, which makes a long figure.
test "the seven figures fit their tiles, on a phone and in a wide window" {
  set_time_limit(120s)
  tab = open_tab("/")
  tab.type("Pull a guard away", "Kai")
  tab.type("Away until", "1080")
  for width in [320, 360, 390, 550, 640, 840, 1024, 1400] {
    tab.resize(width, 740)
    expect tab.bounding_boxes(css(".scores > div")).size == 7
    expect not tab.overflows_horizontally(css("html, .scores, .scores :is(div, dt, dd)"))
  }
}

test "the seven values are level, with a test or without" {
  set_time_limit(120s)
  tab = open_with(two_crews())
  tab.type("Pull a guard away", each("33", "Nobody"))
  for width in [640, 840, 1024, 1100, 1400] {
    tab.resize(width, 740)
    tops = tab.bounding_boxes(css(".scores dd b")).map(box => box.y)
    expect tops == List.filled(7, tops[0])
  }
}

// Each kind of field that shares a screen with rows that can be dragged.
table fields_on(shown: Screen) -> List<Text> {
  :loops => [
    "Name of Loop", "Minutes between reliefs in Loop", "Walk from Station to Near",
    "Walk from Near to Far", "Walk from Far to Station", "Walk from Near to Station",
    "Walk from Point to Station",
  ]
  else   => ["Beach name", "Handover", "Name of Left", "Name of Middle", "Name of Near"]
}

// A handle's label would change with the name that's typed.
fn handle_of_stretch(id: Int) -> Text { css("li:has(#name-{id}) [aria-label^='Move']") }

test "whatever field is being typed in, a finger's drag gives the plan that it would after Enter" {
  set_time_limit(120s)
  (shown, row, onto) = each(
    (Screen.loops, "Move Far", "Move Near"),
    (Screen.loops, "Move Near", "Move Point"),
    (Screen.loops, "Move Cy", "Move Ann"),
    (Screen.beach, handle_of_stretch(11), handle_of_stretch(12)),
  )
  tab = open_on_touch_screen(two_loops(), 820)
  tab.tap(shown.label)
  for field in fields_on(shown) {
    var plans = List<Plan>()
    for presses_enter in [true, false] {
      tab.store(:local, "plan", json.encode(two_loops()))
      tab.type(field, "17")
      if presses_enter { tab.press("enter") }
      drag_by_finger(tab, row, onto)
      plans.push(saved_plan(tab))
    }

    expect plans[0] == plans[1] and json.encode(plans[0]).contains("17")
    expect ids_in(plans[0]) != ids_in(two_loops())
  }
}

test "random use of any screen never breaks the page" {
  set_time_limit(120s)
  tab = open_with(small_plan())
  tab.set_frame_rate(2)
  tab.click(role(:tab, each(Screen.all).label))
  tab.run_random_steps(25)
}

// Guard 1 is pulled from the end tower, and the cover takes a minute to leave and five to walk.
test "a large beach can be tested" {
  set_time_limit(120s)
  tab = open_with(large_plan())
  tab.type("Time of day", "430")
  tab.type("Pull a guard away", "Guard 1")
  for until in [500, 510, 520] { tab.type("Away until", "{until}") }
  expect figures(tab).unwatched == "6 min"
}
