import test_tabs { css, open_tab }
import ./pages { figures }

with test_tabs

// Theo is at Jetty with Noor at Cove from 10:39 until 11:06, and again every two hours.
test "the page opens on a sample beach with two flaws" {
  tab = open_tab("/")
  expect tab.texts(css("h1")) == ["Sandpiper Beach"]
  expect figures(tab) == ["None", "4", "1 h 48 min", "None", "None"]
}
