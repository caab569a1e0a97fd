import test_tabs { BrowserTab, css, open_tab }
import ./helpers { small_plan }
import ./pages { enter, notice, open_with, replace_by }
import ./plan { Guard }

with test_tabs

fn pull(tab: BrowserTab, name: Str) {
  tab.click("The day")
  tab.type("Pull a guard away", name)
}

test "however its guard leaves the plan, a pull ends, and passes to nobody who gets their id" {
  set_time_limit(120s)
  var beach = small_plan()

  // Once Di is removed, the next guard to be added gets this id.
  beach.guards.push(Guard { id: 2, name: "Di", loop_id: 1 })
  tab = open_with(beach)
  editor = if each(false, true) { open_tab("/") } else { tab }
  match each("open", "undo", "redo", "remove") {
    "open" => {
      pull(tab, "Ann")
      replace_by(editor, :sample)
    }
    "undo" => {
      replace_by(editor, :sample)
      pull(tab, "Theo")
      editor.click("Undo")
    }
    "redo" => {
      replace_by(editor, :sample)
      editor.click("Undo")
      pull(tab, "Ann")
      editor.click("Redo")
    }
    else => {
      pull(tab, "Di")
      editor.click("Guards")
      editor.click("Remove Di")
      editor.click("Add a guard")
      editor.type("Loop of Guard 4", "Loop")
    }
  }

  expect notice(tab) == ""
}

test "a pull stays through other edits, in either tab, and through its guard's renaming" {
  (tab, other) = (open_with(small_plan()), open_tab("/"))
  pull(tab, "Ann")
  other.click("Guards")
  enter(other, "Name of Bo", "Bob")
  tab.click("Guards")
  enter(tab, "Name of Ann", "Anna")
  tab.click("Remove Cy")
  tab.click("Undo")
  expect notice(tab) == "Testing: Anna away 10:43–11:43"
}
