import test_tabs { BrowserTab, css, open_tab }
import ./helpers { small_plan, strict_plan }
import ./pages { open_with }

with test_tabs

fn card(tab: BrowserTab, name: Str, part: Str) -> List<Text> {
  tab.texts(css("[aria-label='Card of {name}'] {part}"))
}

test "a card says where to be, whom to wait for and where to walk, whatever is being tested" {
  tab = open_with(small_plan())
  tab.type("Pull a guard away", "Bo")
  tab.click("Cards")
  expect tab.is_visible("The cards show the plan itself, without your test.")
  expect card(tab, "Ann", ".when") == ["10:00–10:32", "10:35–11:05", "11:10–11:30", "11:32–12:00"]
  expect card(tab, "Ann", "b") == ["Near", "Far", "Rest", "Near"]
  expect card(tab, "Ann", ".ending") == [
    "Wait for Cy, walk 3 min to Far",
    "Wait for Cy, walk 5 min to Station",
    "Then walk 2 min to Near",
    "Until closing",
  ]
  expect tab.count(css(".rotation-card strong")) == 0
}

test "a guard's own findings are on their card, and a guard who's off has none" {
  tab = open_tab("/")
  tab.click("Cards")
  expect tab.count(css(".rotation-card")) == 8 and card(tab, "Sam", "h2").is_empty()
  expect card(tab, "Theo", "li:nth-child(2) strong") == ["Alone 10:39–11:06"]
  expect card(tab, "Dev", "strong") == List.filled(4, "Not qualified for this tower")
  expect card(tab, "Kai", "strong").is_empty()
}

test "a stop shows all of its warnings" {
  tab = open_with(strict_plan())
  tab.click("Cards")
  expect card(tab, "Bo", "strong") == [
    "Not qualified for this tower · Overlong turn",
    "Short break",
    "Not qualified for this tower",
  ]
}

test "Print cards puts only the cards on paper" {
  tab = open_tab("/")
  tab.click("Print cards")
  expect tab.is_visible("Unwatched water") and tab.is_visible("Loops")
  tab.set_printing(true)
  expect tab.is_visible("Marisol")
  expect not tab.is_visible("Unwatched water") and not tab.is_visible("Loops")
}
