import test_tabs { BoundingBox, BrowserTab, css, open_tab, wait }
import ./clock { Span }
import ./edits
import ./helpers { ann, cove, cy, dune, far, pier, plaza, small_plan, two_crews, two_loops }
import ./pages { extents, lane, listed, open_with }
import ./plan { Guard, Loop, Minutes, OwnHours, Plan, Tower }
import ./sample { sample_plan }

with test_tabs

test "each guard's lane has their towers and the lengths of their rests" {
  tab = open_with(small_plan())
  expect lane(tab, "Ann") == "Near Far 20 Near"
  expect lane(tab, "Bo") == "Far 20 Near Far"
  expect lane(tab, "Cy") == "30 Near Far 20"
  expect tab.texts(css(".axis span")) == ["10:00", "11:00", "12:00"]
}

test "a lane is blank before its guard starts and after they go home, even under a pull" {
  var beach = small_plan()
  beach.guards[cy].hours = OwnHours { start: 630, end: 645 }
  tab = open_with(beach)
  expect lane(tab, "Cy") == "15"
  tab.type("Time of day", "610")
  tab.type("Pull a guard away", "Cy")
  expect tab.attribute(css("[aria-label='Lane of Cy'] .block"), "data-tip")
    == "10:30–10:45 Pulled away, 15 min"
}

test "a block is drawn at its time, and is as wide as it's long" {
  tab = open_with(small_plan())
  style = tab.attribute(css("[aria-label='11:00–11:02 Walking to Near, 2 min']"), "style") else ""
  expect style.contains("left: 50%") and style.contains("width: 1.66")
}

test "each tower's lane has its guards in turn" {
  tab = open_with(small_plan())
  tab.click("By tower")
  expect lane(tab, "Near") == "Ann Cy Bo Ann"
  expect lane(tab, "Far") == "Bo Ann Cy Bo"
}

test "each loop has the lanes of its own guards and towers" {
  tab = open_with(two_loops())
  headings = css(".crew-lanes h3, .crew-lanes .lane-name")
  expect tab.texts(headings) == ["Loop", "Ann", "Bo", "Cy", "Other loop", "Di", "Ed"]
  tab.click("By tower")
  expect tab.texts(headings) == ["Loop", "Near", "Far", "Other loop", "Point"]
}

test "the lanes of the towers and of the water follow a test" {
  tab = open_with(small_plan())
  tab.type("Time of day", "610")
  tab.type("Pull a guard away", "Bo")
  tab.type("Away until", "680")
  expect tab.attribute(css(".water-lanes .gap"), "data-tip") == "10:10–10:16 Right: unwatched"
  tab.click("By tower")
  expect lane(tab, "Far") == "Bo Empty Ann Cy Bo"
}

test "the water's lanes count the guards who see each stretch" {
  var beach = small_plan()
  beach.towers[far].sees = [12]
  tab = open_with(beach)
  expect tab.attribute(css(".lane .one_watcher"), "data-tip") == "10:00–12:00 Left: 1 watching"
  expect tab.attribute(css(".lane .more_watchers"), "data-tip") == "10:00–12:00 Middle: 2 watching"
  expect tab.attribute(css(".lane .gap"), "data-tip") == "10:00–12:00 Right: unwatched"
}

test "a turn that's too short for its tower's name keeps the whole of its number" {
  set_time_limit(120s)
  var beach = sample_plan()
  for (at, number) in [(dune, 1), (cove, 11), (plaza, 10), (pier, 12)] {
    beach.towers[at].name = "Tower {number}"
  }

  for edit rota in beach.loops { rota.interval = 28 }
  tab = open_with(beach)
  tab.resize(1100, 900)
  for (guard, number) in [("Noor", "11"), ("Dev", "12")] {
    turn = "[aria-label='Lane of {guard}'] [aria-label^='10:34–11:02 Watching at Tower {number}']"
    expect not tab.overflows_horizontally(css("{turn}, {turn} .number"))
    expect tab.texts(css("{turn} .number")) == [number]
  }
}

// Each loop has one chair, and a longer interval than the last. All towers and guards share a name.
fn turns_of_all_lengths(name: Str) -> Plan {
  intervals = [3, 5, 6, 8, 9, 11, 14, 17, 19, 23, 28, 40, 70, 140]
  var beach = Plan { name: "Ladder", hours: Span { start: 600, end: 780 } }
  for id, interval in intervals {
    beach.loops.push(Loop { id, name: "Loop", interval: Minutes(interval) })
    beach.towers.push(Tower { id: 100 + id, name, loop_id: id })
    for first in [200, 300] {
      beach.guards.push(Guard { id: first + id, name, loop_id: id })
    }

    edits.time_walk(edit beach, :station, :tower(100 + id), 1)
  }

  beach
}

fn holds(outer: BoundingBox, inner: BoundingBox) -> Bool {
  outer.x - 0.1 <= inner.x
    and inner.x + inner.width <= outer.x + outer.width + 0.1
    and outer.y <= inner.y
    and inner.y + inner.height <= outer.y + outer.height
}

// No digit is wider than 8 pixels at this size, so such a block has room for the number.
test "in both views, no label runs past its block, and a number that has room is there whole" {
  set_time_limit(120s)
  (name, number) = each(
    ("Tower 7", "7"),
    ("Tower 11", "11"),
    ("Lifeguard Tower 108", "108"),
    ("T12", "12"),
    ("Post 2 West", ""),
  )
  tab = open_with(turns_of_all_lengths(name))
  tab.resize(390, 900)
  for lanes in ["By guard", "By tower"] {
    tab.click(lanes)
    expect not tab.overflows_horizontally(css(".block, .lane-name"))
    if number == "" { continue }

    shown = tab.bounding_boxes(css(".number", text: number))
    for box in tab.bounding_boxes(css(".block.watching, .lane-name")) {
      if box.width < F64(8 * number.size) { continue }
      expect shown.any(digits => holds(box, digits) and digits.width > F64(5 * number.size))
    }
  }
}

test "a flaw is marked over its own minutes, and the playhead stands at the clock's time" {
  var beach = small_plan()
  beach.shortest_break = 21
  tab = open_with(beach)
  tab.type("Time of day", "630")
  expect extents(tab, ".lanes", ".lane .mark") == [(58.0, 75.0), (33.0, 50.0)]
  expect extents(tab, ".lanes", ".playhead") == [(25.0, 25.0)]
}

test "a spell with no break is marked over its minutes, clear of the marks inside it" {
  var beach = small_plan()
  (beach.shortest_break, beach.longest_turn, beach.longest_without_break) = (21, 34, 69)
  tab = open_with(beach)
  expect extents(tab, ".lanes", ".lane .flaw-no_break")
    == [(0.0, 100.0), (0.0, 100.0), (25.0, 83.0)]
  spell = tab.bounding_box(css("[aria-label='Lane of Bo'] .flaw-no_break"))
  others = tab.bounding_boxes(css("[aria-label='Lane of Bo'] .mark:not(.flaw-no_break)"))
  expect others.size == 2 and not others.any(other => other.overlaps(spell))
  expect tab.texts(css(".legend li:has(.flaw-no_break)")) == ["No break"]
}

test "time held over is listed, and marked over its minutes, clear of the other marks" {
  var beach = small_plan()
  beach.longest_without_break = 60
  beach.guards.truncate(2)
  beach.guards[ann].hours = OwnHours { end: 690 }
  tab = open_with(beach)
  expect listed(tab, "held_over") == ["11:30–12:00 Ann is held over for 30 min"]
  expect extents(tab, ".lanes", ".lane .flaw-held_over") == [(75.0, 100.0)]
  held = tab.bounding_box(css("[aria-label='Lane of Ann'] .flaw-held_over"))
  others = tab.bounding_boxes(css("[aria-label='Lane of Ann'] .mark:not(.flaw-held_over)"))
  expect others.size == 2 and not others.any(other => other.overlaps(held))
  expect tab.texts(css(".legend li:has(.flaw-held_over)")) == ["Held over"]
}

test "at any time and width, no part of the time marker is over an hour or under a name" {
  set_time_limit(120s)
  tab = open_tab("/")
  tab.resize(each(360, 1400), 900)
  for minute in [600, 607, 643, 659, 660, 668, 1079] {
    tab.type("Time of day", "{minute}")
    labels = tab.bounding_boxes(css(".axis span, .lanes h3, .lane-name"))
    for part in tab.bounding_boxes(css(".playhead, .playhead span")) {
      expect not labels.any(label => label.overlaps(part))
    }
  }
}

// The marker and its time are inside the timeline's box, and the marker is clear of the names.
fn shows_marker(tab: BrowserTab) -> Bool {
  (box, names) = (tab.bounding_box(css(".scroller")), tab.bounding_boxes(css(".lane-name"))[0])
  (marker, time) = (tab.bounding_box(css(".playhead")), tab.bounding_box(css(".playhead span")))
  names.x + names.width <= marker.x and time.x + time.width <= box.x + box.width
}

fn lanes_left(tab: BrowserTab) -> F64 { tab.bounding_box(css(".lanes")).x }

test "on a long day, the marker stays in view after a finding, the slider and another screen" {
  set_time_limit(120s)
  tab = open_with(two_crews())
  tab.resize(each(1400, 360), 900)
  tab.click(css(".findings small", text: "19:39–20:06"))
  expect tab.texts(css(".now")) == ["19:39"] and shows_marker(tab)
  for minute in [420, 1259, 600, 1100] {
    tab.type("Time of day", "{minute}")
    expect shows_marker(tab)
  }

  tab.click("Cards")
  tab.click("The day")
  expect shows_marker(tab)
}

test "the marker stays in view as the day plays, and the page doesn't scroll down to it" {
  set_time_limit(120s)
  tab = open_with(two_crews())
  tab.resize(1400, 600)
  tab.set_frame_rate(4)
  tab.type("Time of day", "960")
  tab.click("Play")
  (top, left) = (tab.bounding_box(css("#player")).y, lanes_left(tab))
  for _ in 0..20 {
    wait(1s)
    expect shows_marker(tab)
  }

  expect tab.texts(css(".now"))[0] > "17:30" and lanes_left(tab) < left - 50.0
  expect tab.bounding_box(css("#player")).y == top
}

test "the timeline scrolls freely while the time stands still" {
  set_time_limit(120s)
  tab = open_with(two_crews())
  tab.resize(1400, 900)
  tab.type("Time of day", "430")
  tab.scroll_by(css(".scroller"), 300.0, 0.0)
  left = lanes_left(tab)
  wait(2s)
  tab.click("By tower")
  tab.type("Pull a guard away", "Nobody")
  tab.click(css(".water-lanes .lane-name", text: "Sandbar"))
  expect lanes_left(tab) == left and not shows_marker(tab) and tab.texts(css(".now")) == ["7:10"]
  tab.type("Time of day", "431")
  expect shows_marker(tab)
}

// A minute is a pixel and a half, and the lanes show up to about 16:50.
test "a press near the timeline's edge picks that minute, and a drag past it takes the lanes along" {
  set_time_limit(120s)
  tab = open_with(two_crews())
  tab.resize(1400, 1400)
  tab.point_at(css(".lanes"), 870.5, 5.0)
  tab.pointer_down()
  wait(1s)
  tab.pointer_up()
  expect tab.texts(css(".now")) == ["16:40"] and shows_marker(tab)
  tab.pointer_down()
  tab.point_at(css(".lanes"), 1080.5, 5.0)
  expect tab.texts(css(".now"))[0] >= "19:00"
  box = tab.bounding_box(css(".scroller"))
  expect tab.bounding_box(css(".playhead")).x < box.x + box.width
  tab.pointer_up()
  expect shows_marker(tab)
}
