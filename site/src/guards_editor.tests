import json
import test_tabs { css, open_tab }
import ./helpers { ann, bo, cy, far, imani, sam_for_kai, small_plan, theo, two_crews }
import ./pages {
  Figures, TotalsRow, card, card_lines, enter, figures, lane, listed, open_with, replace_by,
  sample_figures, tick, totals_row, untimed,
}
import ./plan { OwnHours, Plan }

with test_tabs

test "a qualification counts however it's capitalized, until it's taken away" {
  tab = open_tab("/")
  tab.click("Guards")
  enter(tab, "Qualifications of Dev", "rescue BOARD")
  expect figures(tab).unqualified == "None"
  tab.click(css("tr:has([aria-label='Name of Dev']) .chip-remove[aria-label*='Rescue board']"))
  expect figures(tab).unqualified == "4"
}

test "a guard gets the qualification that's typed, and not a higher one with that in its name" {
  var beach = small_plan()
  beach.towers[far].needs = ["Advanced first aid"]
  beach.guards[bo].qualifications = ["Advanced first aid"]
  beach.guards[cy].qualifications = ["Advanced first aid"]
  tab = open_with(beach)
  tab.click("Guards")
  enter(tab, "Qualifications of Ann", "First aid")
  tab.click("The day")
  expect tab.texts(css(".findings .what")) == ["Ann reaches Far without Advanced first aid"]
}

test "a rookie who has gained experience is company for the other" {
  tab = open_tab("/")
  tab.click("Guards")
  tab.click("Noor is a rookie")
  expect figures(tab).alone == "None"
}

test "a new guard is named and put in a loop, which lengthens its breaks" {
  tab = open_with(small_plan())
  tab.click("Guards")
  tab.click("Add a guard")
  expect tab.is_focused("Name of Guard 4")
  enter(tab, "Name of Guard 4", "  ")
  expect tab.value("Name of Guard 4") == "Guard 4"
  enter(tab, "Name of Guard 4", "Di")
  tab.type("Loop of Di", "Loop")
  tab.click("The day")
  expect lane(tab, "Bo") == "Far 50 Near"
}

test "removing the pulled guard ends the test, and their successor isn't pulled" {
  tab = open_with(small_plan())
  tab.click("Guards")
  tab.click("Add a guard")
  tab.type("Loop of Guard 4", "Loop")
  tab.click("The day")
  tab.type("Pull a guard away", "Guard 4")
  tab.click("Guards")
  expect tab.is_visible("End test")
  tab.click("Remove Guard 4")
  expect not tab.is_visible("End test")
  tab.click("Add a guard")
  tab.type("Loop of Guard 4", "Loop")
  expect not tab.is_visible("End test")
}

test "a guard's hours are picked, kept, and set to follow the beach again" {
  set_time_limit(120s)
  tab = open_with(small_plan())
  unchanged = tab.stored(:local, "plan")
  tab.click("Guards")
  tab.type("Bo starts", "9:00")
  tab.type("Bo ends", "11:15")
  tab.reload()
  tab.click("Guards")
  expect ["Ann starts", "Ann ends", "Bo starts", "Bo ends"].map(field => tab.value(field))
    == ["", "", "540", "675"]

  tab.type("Bo starts", "Opening")
  tab.type("Bo ends", "Closing")
  expect tab.stored(:local, "plan") == unchanged
  tab.click("Undo")
  expect tab.value("Bo starts") == "" and tab.value("Bo ends") == "675"
}

test "two late starts leave a tower empty at opening" {
  set_time_limit(120s)
  tab = open_tab("/")
  tab.click("Guards")
  for name in ["Noor", "Theo"] { tab.type("{name} starts", "11:00") }
  tab.click("The day")
  expect tab.texts(css(".vacancy")) == ["Empty"]
  expect listed(tab, "unwatched") == ["10:00–11:10 Jetty Rip is unwatched for 1 h 10 min"]
  expect listed(tab, "overlong") == [
    "10:00–11:04 Marisol sits at Dune for 1 h 4 min",
    "10:00–11:07 Kai sits at Cove for 1 h 7 min",
  ]
  expect figures(tab).overlong == "2" and figures(tab).short_breaks == "None"
  expect totals_row(tab, "Noor")?.shift == "7 h"
  tab.click("Cards")
  expect card(tab, "Noor", "header p") == ["Sandpiper Beach · North loop · 11:00–18:00"]
  expect card_lines(tab, "Noor")
    .starts_with("11:00–11:01 | Rest | Then walk 3 min to Dune | 11:04–")
}

test "Sam takes over from Kai, who goes home on time" {
  set_time_limit(120s)
  tab = open_tab("/")
  tab.click("Guards")
  tab.type("Kai ends", "13:30")
  tab.type("Loop of Sam", "North loop")
  tab.type("Sam starts", "13:00")
  tab.click("Cards")
  expect card_lines(tab, "Marisol").contains("–13:00 | Rest | Then walk 3 min to Dune")
  expect card_lines(tab, "Sam").starts_with("13:00–13:10 | Rest | Then walk 3 min to Dune | 13:13–")
  expect card_lines(tab, "Kai").ends_with(
    "13:06–13:16 | Cove | Wait for Marisol, walk about 5 min to Station (not timed) | "
      + "13:21–13:30 | Rest | Until your shift ends | Go home at 13:30"
  )
  expect card_lines(tab, "Noor").contains("13:09–13:39 | Jetty") and figures(tab) == sample_figures

  tab.click("The day")
  expect untimed(tab) == ["The walk between Cove and Station"]
  tab.click("Loops")
  expect tab.is_visible("starts at Station, 13:00")
  enter(tab, "Walk from Cove to Station", "6")
  tab.click("The day")
  expect tab.count(css(".untimed")) == 0
  expect totals_row(tab, "Kai") is some(TotalsRow {
    watching: "2 h 10 min",
    walking: "29 min",
    resting: "51 min",
    shift: "3 h 30 min",
    ..,
  })

  expect tab.stored(:local, "plan") == json.encode(sam_for_kai())
}

test "one guard is ticked to leave on time, and that's kept until it's unticked" {
  set_time_limit(120s)
  tab = open_with(small_plan())
  unchanged = tab.stored(:local, "plan")
  tab.click("Guards")
  tab.click("Bo leaves on time")
  tab.reload()
  tab.click("Guards")
  expect ["Ann leaves on time", "Bo leaves on time", "Bo is a rookie"].map(it => tab.is_checked(it))
    == [false, true, false]

  tab.click("Bo leaves on time")
  expect tab.stored(:local, "plan") == unchanged
  tab.click("Undo")
  expect tab.is_checked("Bo leaves on time")
}

test "Kai's tick is undone, redone, kept and saved" {
  set_time_limit(120s)
  tab = open_with(Plan { ..sam_for_kai(), handover: 10 })
  tick(tab, "Kai", "Cards")
  tab.click("Undo")
  expect card(tab, "Kai", "strong") == ["Held over 13:30–13:32"]
  tab.click("Redo")
  expect card(tab, "Kai", "strong").is_empty()
  tab.reload()
  tab.click("Guards")
  expect tab.is_checked("Kai leaves on time")

  tab.click("Plans")
  tab.click("Save to a file")
  text = tab.downloads()[0].body.utf8_lossy()
  tab.click("Start an empty beach")
  replace_by(tab, :file(text))
  expect tab.is_checked("Kai leaves on time") and figures(tab) == sample_figures
}

test "the early crew's Theo and Imani leave on time" {
  set_time_limit(120s)
  tab = open_with(two_crews())
  tab.click("Guards")
  for (name, at, held_over) in [("Theo", theo, "1"), ("Imani", imani, "None")] {
    tab.click(css("tbody tr:nth-of-type({at + 1}) [aria-label='{name} leaves on time']"))
    expect figures(tab) == Figures { unqualified: "7", alone: "3 h 9 min", held_over }
  }

  tab.click("The day")
  expect totals_row(tab, "Theo")?.shift == "7 h" and totals_row(tab, "Imani")?.shift == "7 h"
}

test "a start is offered only before the end, and an end only after the start" {
  var beach = small_plan()
  beach.guards[ann].hours = OwnHours { start: 615, end: 640 }
  beach.guards[bo].hours = OwnHours { end: 30 }
  tab = open_with(beach)
  tab.click("Guards")
  expect tab.texts(css("[aria-label='Bo starts'] option")) == ["Opening", "0:00", "0:15"]
  ends = tab.texts(css("[aria-label='Ann ends'] option"))
  expect ends[..4] == ["Closing", "10:30", "10:40", "10:45"] and ends.last() == "24:00"
  expect tab.value("Ann ends") == "640"
}

test "a guard's fields fit a phone" {
  set_time_limit(120s)
  tab = open_tab("/")
  tab.resize(each(320, 360, 390), 740)
  tab.click("Guards")
  expect not tab.overflows_horizontally(css(".editor-table td:has(input, select)"))
  panel = tab.bounding_box(css(".editor-table"))
  for field in ["Noor starts", "Noor ends"] {
    box = tab.bounding_box(field)
    expect box.width > 100.0 and panel.x < box.x and box.x + box.width < panel.x + panel.width
  }

  tick = tab.bounding_box("Noor leaves on time")
  expect panel.x < tick.x and tick.x + tick.width < panel.x + panel.width
}

test "the guards' columns and their headings fit a small laptop" {
  tab = open_tab("/")
  tab.resize(1024, 740)
  tab.click("Guards")
  expect not tab.overflows_horizontally(css(".editor-table :is(.data-table, th:nth-last-child(2))"))
}
