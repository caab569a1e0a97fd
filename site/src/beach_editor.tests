import test_tabs { css, open_tab }
import ./helpers { sam_for_kai, small_plan, two_crews }
import ./pages {
  Figures, card, card_lines, enter, figures, listed, open_with, sample_figures, totals_row,
}

with test_tabs

test "a new stretch is unwatched until a staffed tower sees it" {
  tab = open_with(small_plan())
  tab.click("Beach")
  tab.click("Add a stretch")
  enter(tab, "Name of Stretch 4", "Reef")
  tab.click("Add a tower")
  tab.click("Tower 3 sees Reef")
  expect figures(tab).unwatched == "2 h" and tab.texts(css(".vacancy")) == ["Closed"]
  tab.click("Far sees Reef")
  expect figures(tab).unwatched == "None"
  tab.click("Far sees Reef")
  expect figures(tab).unwatched == "2 h"
  tab.click("Remove Reef")
  expect figures(tab).unwatched == "None"
}

test "stretches are drawn in the order that they're put in" {
  tab = open_with(small_plan())
  tab.click("Beach")
  tab.press_in("Move Left", "space")
  tab.press("right")
  tab.press("space")
  expect tab.texts(css(".stretch-name")) == ["Middle", "Left", "Right"]
}

test "the limits, and what a tower needs, are held against every turn" {
  tab = open_with(small_plan())
  tab.click("Beach")
  enter(tab, "Longest turn in the chair", "31")
  enter(tab, "Shortest break", "21")
  enter(tab, "Needed at Far", "Radio")
  expect figures(tab) == Figures { unqualified: "4", overlong: "2", short_breaks: "2" }
}

test "a spell of work that's just at the limit is allowed, and each that's over it is listed" {
  set_time_limit(120s)
  tab = open_tab("/")
  tab.click("Beach")
  enter(tab, "Longest without a break", "109")
  expect figures(tab).no_break == "None"
  enter(tab, "Longest without a break", "108")
  expect figures(tab).no_break == "13"

  tab.click("The day")
  spells = listed(tab, "no_break")
  expect ["Dev", "Imani", "Luca", "Wren"].sum(name => spells.count(it => it.contains(name))) == 13
  expect spells.filter(it => it.contains("Dev")) == [
    "10:00–11:49 Dev goes 1 h 49 min without a proper break",
    "12:00–13:49 Dev goes 1 h 49 min without a proper break",
    "14:00–15:49 Dev goes 1 h 49 min without a proper break",
    "16:00–17:49 Dev goes 1 h 49 min without a proper break",
  ]
}

test "a break that's too short doesn't end a spell of work" {
  set_time_limit(120s)
  tab = open_tab("/")
  tab.click("Beach")
  enter(tab, "Shortest break", "11")
  expect figures(tab) == sample_figures
  enter(tab, "Shortest break", "12")
  expect figures(tab) == Figures { ..sample_figures, short_breaks: "14", no_break: "4" }

  tab.click("The day")
  expect listed(tab, "no_break") == [
    "10:00–17:49 Dev goes 7 h 49 min without a proper break",
    "10:00–18:00 Imani goes 8 h without a proper break",
    "10:00–18:00 Luca goes 8 h without a proper break",
    "10:30–18:00 Wren goes 7 h 30 min without a proper break",
  ]
}

test "the longest time without a break is kept, and a time that makes no sense changes nothing" {
  tab = open_with(small_plan())
  tab.click("Beach")
  for typed in ["95", "0", "1441", "soon"] { enter(tab, "Longest without a break", typed) }
  tab.reload()
  tab.click("Beach")
  expect tab.value("Longest without a break") == "95"
}

test "the handover is 20 minutes at first, and is entered and kept as the limits are" {
  tab = open_with(small_plan())
  tab.click("Beach")
  expect tab.value("Handover") == "20"
  for typed in ["35", "0", "1441", "soon"] { enter(tab, "Handover", typed) }
  tab.reload()
  tab.click("Beach")
  expect tab.value("Handover") == "35"
}

test "shorter hours take the clock and the test along" {
  tab = open_with(small_plan())
  tab.type("Time of day", "650")
  tab.type("Pull a guard away", "Cy")
  tab.type("Time of day", "715")
  tab.click("Beach")
  tab.type("Closes", "11:00")
  expect tab.is_visible("Testing: Cy away 10:50–11:00")
  expect tab.count(css("option", text: "11:00")) == 1
  enter(tab, "Beach name", "Shell Bay")
  tab.click("The day")
  expect tab.texts(css(".now")) == ["10:59"] and tab.texts(css("h1")) == ["Shell Bay"]
}

test "where everyone works all day, the handover changes no figure and no card" {
  set_time_limit(120s)
  tab = open_tab("/")
  tab.click("Cards")
  cards = tab.texts(css(".rotation-card"))
  expect figures(tab) == sample_figures and not cards.any(it => it.contains("Go home"))
  tab.click("Beach")
  enter(tab, "Handover", "600")
  tab.click("Cards")
  expect figures(tab) == sample_figures and tab.texts(css(".rotation-card")) == cards
}

test "closing early cuts the guards' hours, and what was entered comes back" {
  set_time_limit(120s)
  tab = open_with(sam_for_kai())
  tab.click("Cards")
  cards = tab.texts(css(".rotation-card"))
  tab.click("Beach")
  tab.type("Closes", "13:30")
  tab.click("Cards")
  expect card_lines(tab, "Kai").ends_with("13:06–13:30 | Cove | Until closing")

  tab.click("Beach")
  tab.type("Closes", "13:00")
  tab.click("The day")
  expect tab.count(css("[aria-label='Lane of Sam']")) == 0 and totals_row(tab, "Sam") is none
  tab.click("Cards")
  expect card(tab, "Sam", "h2").is_empty()
  expect card(tab, "Kai", "header p") == ["Sandpiper Beach · North loop · 10:00–13:00"]

  tab.click("Beach")
  tab.type("Closes", "18:00")
  tab.reload()
  tab.click("Cards")
  expect tab.texts(css(".rotation-card")) == cards and figures(tab) == sample_figures
}

test "a late crew takes over from an early one, and a longer handover holds nobody over" {
  set_time_limit(120s)
  tab = open_with(two_crews())
  expect figures(tab) == Figures { unqualified: "7", alone: "3 h 9 min", held_over: "2" }
  expect listed(tab, "held_over")
    == ["14:00–14:04 Theo is held over for 4 min", "14:00–14:06 Imani is held over for 6 min"]
  tab.click("Beach")
  enter(tab, "Handover", "40")
  expect figures(tab) == Figures { unqualified: "7", alone: "3 h 9 min" }
}
