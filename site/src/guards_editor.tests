import test_tabs { css, open_tab }
import ./helpers { ann, bo, cy, far, small_plan }
import ./pages { enter, figures, lane, open_with }
import ./plan { OwnHours }

with test_tabs

test "a qualification counts however it's capitalized, until it's taken away" {
  tab = open_tab("/")
  tab.click("Guards")
  enter(tab, "Qualifications of Dev", "rescue BOARD")
  expect figures(tab).unqualified == "None"
  tab.click(css("tr:has([aria-label='Name of Dev']) .chip-remove[aria-label*='Rescue board']"))
  expect figures(tab).unqualified == "4"
}

test "a guard gets the qualification that's typed, and not a higher one with that in its name" {
  var beach = small_plan()
  beach.towers[far].needs = ["Advanced first aid"]
  beach.guards[bo].qualifications = ["Advanced first aid"]
  beach.guards[cy].qualifications = ["Advanced first aid"]
  tab = open_with(beach)
  tab.click("Guards")
  enter(tab, "Qualifications of Ann", "First aid")
  tab.click("The day")
  expect tab.texts(css(".findings .what")) == ["Ann reaches Far without Advanced first aid"]
}

test "a rookie who has gained experience is company for the other" {
  tab = open_tab("/")
  tab.click("Guards")
  tab.click("Noor is a rookie")
  expect figures(tab).alone == "None"
}

test "a new guard is named and put in a loop, which lengthens its breaks" {
  tab = open_with(small_plan())
  tab.click("Guards")
  tab.click("Add a guard")
  expect tab.is_focused("Name of Guard 4")
  enter(tab, "Name of Guard 4", "  ")
  expect tab.value("Name of Guard 4") == "Guard 4"
  enter(tab, "Name of Guard 4", "Di")
  tab.type("Loop of Di", "Loop")
  tab.click("The day")
  expect lane(tab, "Bo") == "Far 50 Near"
}

test "removing the pulled guard ends the test, and their successor isn't pulled" {
  tab = open_with(small_plan())
  tab.click("Guards")
  tab.click("Add a guard")
  tab.type("Loop of Guard 4", "Loop")
  tab.click("The day")
  tab.type("Pull a guard away", "Guard 4")
  tab.click("Guards")
  expect tab.is_visible("End test")
  tab.click("Remove Guard 4")
  expect not tab.is_visible("End test")
  tab.click("Add a guard")
  tab.type("Loop of Guard 4", "Loop")
  expect not tab.is_visible("End test")
}

test "a guard's hours are picked, kept, and set to follow the beach again" {
  set_time_limit(120s)
  tab = open_with(small_plan())
  unchanged = tab.stored(:local, "plan")
  tab.click("Guards")
  tab.type("Bo starts", "9:00")
  tab.type("Bo ends", "11:15")
  tab.reload()
  tab.click("Guards")
  expect ["Ann starts", "Ann ends", "Bo starts", "Bo ends"].map(field => tab.value(field))
    == ["", "", "540", "675"]

  tab.type("Bo starts", "Opening")
  tab.type("Bo ends", "Closing")
  expect tab.stored(:local, "plan") == unchanged
  tab.click("Undo")
  expect tab.value("Bo starts") == "" and tab.value("Bo ends") == "675"
}

test "one guard is ticked to leave on time, and that's kept until it's unticked" {
  set_time_limit(120s)
  tab = open_with(small_plan())
  unchanged = tab.stored(:local, "plan")
  tab.click("Guards")
  tab.click("Bo leaves on time")
  tab.reload()
  tab.click("Guards")
  expect ["Ann leaves on time", "Bo leaves on time", "Bo is a rookie"].map(it => tab.is_checked(it))
    == [false, true, false]

  tab.click("Bo leaves on time")
  expect tab.stored(:local, "plan") == unchanged
  tab.click("Undo")
  expect tab.is_checked("Bo leaves on time")
}

test "a start is offered only before the end, and an end only after the start" {
  var beach = small_plan()
  beach.guards[ann].hours = OwnHours { start: 615, end: 640 }
  beach.guards[bo].hours = OwnHours { end: 30 }
  tab = open_with(beach)
  tab.click("Guards")
  expect tab.texts(css("[aria-label='Bo starts'] option")) == ["Opening", "0:00", "0:15"]
  ends = tab.texts(css("[aria-label='Ann ends'] option"))
  expect ends[..4] == ["Closing", "10:30", "10:40", "10:45"] and ends.last() == "24:00"
  expect tab.value("Ann ends") == "640"
}

test "a guard's fields fit a phone" {
  set_time_limit(120s)
  tab = open_tab("/")
  tab.resize(each(320, 360, 390), 740)
  tab.click("Guards")
  expect not tab.overflows_horizontally(css(".editor-table td:has(input, select)"))
  panel = tab.bounding_box(css(".editor-table"))
  for field in ["Noor starts", "Noor ends"] {
    box = tab.bounding_box(field)
    expect box.width > 100.0 and panel.x < box.x and box.x + box.width < panel.x + panel.width
  }

  tick = tab.bounding_box("Noor leaves on time")
  expect panel.x < tick.x and tick.x + tick.width < panel.x + panel.width
}

test "the guards' columns and their headings fit a small laptop" {
  tab = open_tab("/")
  tab.resize(1024, 740)
  tab.click("Guards")
  expect not tab.overflows_horizontally(css(".editor-table :is(.data-table, th:nth-last-child(2))"))
}
