import test_tabs { css, open_tab }
import ./helpers { small_plan }
import ./pages { enter, figures, lane, open_with }

with test_tabs

test "a qualification counts however it's capitalized, until it's taken away" {
  tab = open_tab("/")
  tab.click("Guards")
  enter(tab, "Qualifications of Dev", "rescue BOARD")
  expect figures(tab)[1] == "None"
  tab.click(css("tr:has([aria-label='Name of Dev']) .chip-remove[aria-label*='Rescue board']"))
  expect figures(tab)[1] == "4"
}

test "a guard gets the qualification that's typed, and not a higher one with that in its name" {
  var beach = small_plan()
  beach.towers[1].needs = ["Advanced first aid"]
  beach.guards[1].qualifications = ["Advanced first aid"]
  beach.guards[2].qualifications = ["Advanced first aid"]
  tab = open_with(beach)
  tab.click("Guards")
  enter(tab, "Qualifications of Ann", "First aid")
  tab.click("The day")
  expect tab.texts(css(".findings .what")) == ["Ann reaches Far without Advanced first aid"]
}

test "a rookie who has gained experience is company for the other" {
  tab = open_tab("/")
  tab.click("Guards")
  tab.click("Noor is a rookie")
  expect figures(tab)[2] == "None"
}

test "a new guard is named and put in a loop, which lengthens its breaks" {
  tab = open_with(small_plan())
  tab.click("Guards")
  tab.click("Add a guard")
  expect tab.is_focused("Name of Guard 4")
  enter(tab, "Name of Guard 4", "  ")
  expect tab.value("Name of Guard 4") == "Guard 4"
  enter(tab, "Name of Guard 4", "Di")
  tab.type("Loop of Di", "Loop")
  tab.click("The day")
  expect lane(tab, "Bo") == "Far 50 Near"
}

test "removing the pulled guard ends the test, and their successor isn't pulled" {
  tab = open_with(small_plan())
  tab.click("Guards")
  tab.click("Add a guard")
  tab.type("Loop of Guard 4", "Loop")
  tab.click("The day")
  tab.type("Pull a guard away", "Guard 4")
  tab.click("Guards")
  expect tab.is_visible("End test")
  tab.click("Remove Guard 4")
  expect not tab.is_visible("End test")
  tab.click("Add a guard")
  tab.type("Loop of Guard 4", "Loop")
  expect not tab.is_visible("End test")
}
