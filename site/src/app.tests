import test_tabs { css, open_tab, role }
import ./pages { figures }

with test_tabs

// Theo is at Jetty with Noor at Cove from 10:39 until 11:06, and again every two hours.
test "the page opens on a sample beach with two flaws" {
  tab = open_tab("/")
  expect tab.texts(css("h1")) == ["Sandpiper Beach"]
  expect figures(tab) == ["None", "4", "1 h 48 min", "None", "None"]
}

test "the keys undo, redo, play and ask for help" {
  tab = open_tab("/")
  tab.click("Guards")
  tab.click("Remove Dev")
  tab.press("control+z")
  expect figures(tab)[1] == "4"
  tab.press("control+shift+z")
  expect figures(tab)[1] == "None"

  tab.press_in("Name of Kai", "p")
  expect not tab.is_visible("Pause")
  tab.press_in("Undo", "p")
  expect tab.is_visible("Pause")
  tab.press("p")
  tab.press("?")
  expect tab.is_visible(role(:dialog, "How it works"))
}
