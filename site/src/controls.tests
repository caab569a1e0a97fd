import test_tabs { BrowserTab, css }
import ./helpers { ann, far, near, small_plan }
import ./pages { open_with, saved_plan }

with test_tabs

// Some of these are part of others.
const names: List<Text> = ["Advanced first aid", "First aid", "Aid", "Jet ski", "Jet ski pilot"]

// What Ann holds and what Near needs, of which a test fills in one.
fn entered(tab: BrowserTab) -> List<Text> {
  beach = saved_plan(tab)
  beach.guards[ann].qualifications + beach.towers[near].needs
}

test "a qualification is entered as it's typed, whatever others the plan has" {
  set_time_limit(120s)
  (screen, field) = each(("Guards", "Qualifications of Ann"), ("Beach", "Needed at Near"))
  key = each("enter", "tab")
  var beach = small_plan()
  beach.towers[far].needs = names
  tab = open_with(beach)
  tab.click(screen)
  for typed in names + ["Advanced", "ski", "Radio"] {
    tab.type(field, typed)
    tab.press(key)
    expect entered(tab) == [typed]
    tab.click("Undo")
  }
}

test "a comma separates qualifications as they're typed" {
  tab = open_with(small_plan())
  tab.click("Guards")
  tab.type("Qualifications of Ann", "CPR, level 2")
  tab.press("enter")
  expect entered(tab) == ["CPR", "level 2"]
}

test "Enter adds nothing that wasn't typed" {
  set_time_limit(120s)
  var beach = small_plan()
  beach.towers[far].needs = names
  beach.guards[ann].qualifications = ["First aid"]
  tab = open_with(beach)
  tab.click("Guards")
  for typed in ["First aid", "first AID ", "First aid,", "First aid, ", " "] {
    tab.type("Qualifications of Ann", typed)
    tab.press("enter")
    expect entered(tab) == ["First aid"]
  }

  // A click on a chip puts its words back in the field.
  tab.click("First aid")
  tab.type("Qualifications of Ann", "First aid")
  tab.press("enter")
  expect entered(tab) == ["First aid"]
  tab.click("Qualifications of Ann")
  tab.press("enter")
  expect entered(tab) == ["First aid"]
}

test "a suggested qualification can be picked, with the arrows or by a click" {
  var beach = small_plan()
  beach.towers[far].needs = names
  tab = open_with(beach)
  tab.click("Guards")
  tab.type("Qualifications of Ann", "adv")
  tab.press("down")
  tab.press("enter")
  tab.type("Qualifications of Ann", "ski")
  tab.click(css("[role='option']", text: "Jet ski pilot"))
  expect entered(tab) == ["Advanced first aid", "Jet ski pilot"]
}
