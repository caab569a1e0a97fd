import test_tabs { BrowserTab, css, open_tab }
import ./helpers { cy, small_plan }
import ./plan { Guard, OwnHours }
import ./pages {
  Figures, all_none, card, drag_by_finger, enter, figures, lane, open_on_touch_screen, open_with,
  sample_figures, saved_plan,
}
import ./sample { sample_plan }

with test_tabs

// Lifts a row by its handle, and moves it with the arrow keys.
fn move_row(tab: BrowserTab, name: Str, keys: [Str]) {
  tab.press_in("Move {name}", "space")
  for key in keys { tab.press(key) }
  tab.press("space")
}

fn guards_of(tab: BrowserTab, list: Str) -> List<Text> {
  tab.texts(css("[aria-label='Guards {list}'] .guard-name"))
}

test "the sample's flaws are mended by moving guards" {
  set_time_limit(120s)
  tab = open_tab("/")
  tab.click("Loops")
  expect tab.texts(css(".entry:has(.flag) .guard-name")) == ["Theo", "Dev"]
  move_row(tab, "Theo", ["down"])
  expect guards_of(tab, "of North loop") == ["Noor", "Marisol", "Theo", "Kai"]
  expect tab.texts(css(".start"))[..4]
    == ["starts at Dune", "starts at Cove", "starts at Jetty", "starts at Station"]

  // One rookie still reaches Cove three minutes before the other leaves Jetty, eight times a day.
  expect figures(tab) == Figures { unqualified: "4", alone: "24 min" }
  tab.drag("Move Theo", "Move Wren")
  tab.drag("Move Wren", "Move Kai")
  expect figures(tab).alone == "None"

  tab.drag("Move Dev", "Move Sam")
  tab.drag("Move Sam", "Move Imani")
  expect guards_of(tab, "in no loop") == ["Dev"]
  expect figures(tab) == all_none
}

test "a longer walk comes out of the break, and Undo takes it back" {
  tab = open_with(small_plan())
  tab.click("Loops")
  enter(tab, "Walk from Far to Station", "18")
  expect tab.is_visible("A lap is 23 min of walking, which leaves 7 min for each break.")
  tab.click("The day")
  expect lane(tab, "Bo") == "Far 7 Near Far"
  tab.click("Undo")
  expect lane(tab, "Bo") == "Far 20 Near Far" and tab.is_disabled("Undo")
  tab.click("Redo")
  tab.reload()
  expect lane(tab, "Bo") == "Far 7 Near Far"
}

test "a time that makes no sense changes nothing" {
  tab = open_with(small_plan())
  tab.click("Loops")
  for field in ["Walk from Near to Far", "Minutes between reliefs in Loop"] {
    for nonsense in ["0", "soon"] {
      enter(tab, field, nonsense)
      expect tab.is_visible("A lap is 10 min of walking, which leaves 20 min for each break.")
      expect tab.is_disabled("Undo")
    }
  }
}

test "walking times stay with their towers when the route is turned round" {
  tab = open_with(small_plan())
  tab.click("Loops")
  move_row(tab, "Far", ["up"])
  expect tab.value("Walk from Station to Far") == "5"
    and tab.value("Walk from Near to Station") == "2"
  enter(tab, "Walk from Far to Near", "")
  expect tab.texts(css(".walk .warning")) == ["not timed,"]
  enter(tab, "Minutes between reliefs in Loop", "12")
  expect tab.is_visible("A lap is 12 min of walking, which leaves no break, so reliefs run late.")
}

test "a loop says what it lacks, and removing it leaves the water unwatched" {
  var beach = small_plan()
  beach.guards[cy].loop_id = none
  tab = open_with(beach)
  tab.click("Loops")
  tab.click("Add a loop")
  expect tab.is_focused("Name of Loop 2")
  expect tab.texts(css(".outlook"))
    == ["Nobody is ever relieved. This loop needs 1 more guard.", "This loop has no towers yet."]
  tab.click("Remove Loop")
  expect guards_of(tab, "in no loop") == ["Ann", "Bo", "Cy"] and figures(tab).unwatched == "2 h"
}

test "a second spare guard adds a whole interval to each break" {
  var beach = small_plan()
  beach.guards.push(Guard { id: 34, name: "Di", loop_id: 1 })
  tab = open_with(beach)
  tab.click("Loops")
  expect tab.is_visible("A lap is 10 min of walking, which leaves 50 min for each break.")
}

test "each tower's walk to the station can be timed, and the first's is the walk out too" {
  set_time_limit(120s)
  tab = open_tab("/")
  tab.click("Loops")
  expect ["Dune", "Cove", "Jetty"].map(name => tab.value("Walk from {name} to Station"))
    == ["3", "", "8"]
  enter(tab, "Walk from Cove to Station", "6")
  enter(tab, "Walk from Dune to Station", "4")
  tab.reload()
  tab.click("Loops")
  expect tab.value("Walk from Cove to Station") == "6"
    and tab.value("Walk from Station to Dune") == "4"
  expect tab.is_visible("A lap is 18 min of walking, which leaves 12 min for each break.")
}

test "a loop says when a late guard starts, and promises breaks only if its crew works all day" {
  set_time_limit(120s)
  (hours, start, promise) = each(
    (OwnHours { start: 660 }, "starts at Station, 11:00", ""),
    (OwnHours { end: 660 }, "starts at Station", ""),
    (
      OwnHours { start: 540, end: 720 },
      "starts at Station",
      ", which leaves 50 min for each break",
    ),
    (OwnHours { start: 720 }, "off today", ", which leaves 20 min for each break"),
  )
  var beach = small_plan()
  beach.guards.push(Guard { id: 34, name: "Di", loop_id: 1, hours })
  tab = open_with(beach)
  tab.click("Loops")
  expect tab.texts(css(".start"))[3] == start
  expect tab.texts(css(".outlook")) == ["A lap is 10 min of walking{promise}."]
}

test "a time that's typed just before a finger drags a tower goes to the walk that it was typed for" {
  set_time_limit(120s)
  (walk, typed, times, leaving_cove) = each(
    ("Dune to Cove", "9", ["9", "3", "8", ""], "walk about 5 min to Station (not timed)"),
    ("Jetty to Station", "14", ["3", "3", "14", ""], "walk about 5 min to Station (not timed)"),
    ("Cove to Station", "6", ["3", "3", "8", "6"], "walk 6 min to Station"),
  )
  tab = open_on_touch_screen(sample_plan(), each(390, 820))
  tab.tap("Loops")
  tab.type("Walk from {walk}", typed)
  drag_by_finger(tab, "Move Jetty", "Move Cove")
  tab.tap("Cards")
  stops = card(tab, "Noor", "li")
  expect stops.any(it => it.starts_with("10:38–11:08 Jetty Wait for Kai, walk 3 min to Cove"))
  expect stops.any(it => it.starts_with("11:11–11:41 Cove Wait for Kai, {leaving_cove}"))
  expect figures(tab) == Figures { ..sample_figures, overlong: "1" }

  tab.reload()
  tab.tap("Loops")
  drag_by_finger(tab, "Move Cove", "Move Jetty")
  walks = ["Dune to Cove", "Cove to Jetty", "Jetty to Station", "Cove to Station"]
  for at, shown in walks { expect tab.value("Walk from {shown}") == times[at] }
}

test "a time that's being typed goes to no other walk when another tab reorders the towers" {
  (tab, other) = (open_with(small_plan()), open_tab("/"))
  tab.click("Loops")
  other.click("Loops")
  tab.type(each("Walk from Station to Near", "Walk from Far to Station"), "17")
  move_row(other, "Far", ["up"])
  tab.press("enter")
  expect saved_plan(tab).walks == small_plan().walks
}
