import test_tabs { css, open_tab }
import ./edits
import ./helpers {
  ann, bo, cove, dev, imani, jetty, mended, near, noor, sam, sam_for_kai, small_plan, strict_plan,
  text_without_ticks,
}
import ./pages {
  Figures, TotalsRow, card, card_lines, enter, figures, has_block, listed, open_with, replace_by,
  sample_figures, tick, totals_row,
}
import ./plan { Minutes, OwnHours, Plan }
import ./sample { sample_plan }

with test_tabs

test "a card says where to be, whom to wait for and where to walk, whatever is being tested" {
  tab = open_with(small_plan())
  tab.type("Pull a guard away", "Bo")
  tab.click("Cards")
  expect tab.is_visible("The cards show the plan itself, without your test.")
  expect card(tab, "Ann", ".when") == ["10:00–10:32", "10:35–11:05", "11:10–11:30", "11:32–12:00"]
  expect card(tab, "Ann", "b") == ["Near", "Far", "Rest", "Near"]
  expect card(tab, "Ann", ".ending") == [
    "Wait for Cy, walk 3 min to Far",
    "Wait for Cy, walk 5 min to Station",
    "Then walk 2 min to Near",
    "Until closing",
  ]
  expect tab.count(css(".rotation-card strong")) == 0
}

test "a guard's own findings are on their card, and a guard who's off has none" {
  tab = open_tab("/")
  tab.click("Cards")
  expect tab.count(css(".rotation-card")) == 8 and card(tab, "Sam", "h2").is_empty()
  expect card(tab, "Theo", "li:nth-child(2) strong") == ["Alone 10:39–11:06"]
  expect card(tab, "Dev", "strong") == List.filled(4, "Not qualified for this tower")
  expect card(tab, "Kai", "strong").is_empty()
}

test "the cards are headed by how many findings the plan still has, if it has any" {
  set_time_limit(120s)
  advice = "Any that concern a guard are printed on their card."
  (beach, warnings) = each<(Plan, List<Text>)>(
    (sample_plan(), ["The plan still has 8 findings. {advice}"]),
    (mended(sam_for_kai()), []),
    (Plan { ..mended(sam_for_kai()), handover: 10 }, ["The plan still has 1 finding. {advice}"]),
  )
  tab = open_with(beach)
  tab.click("Cards")
  expect tab.texts(css(".sheet .alert")) == warnings
}

test "a beach can be open from midnight to midnight" {
  set_time_limit(120s)
  tab = open_tab("/")
  tab.click("Beach")
  tab.type("Opens", "0:00")
  tab.type("Closes", "24:00")
  expect figures(tab) == Figures { unqualified: "12", alone: "5 h 24 min" }
  tab.click("Cards")
  lines = card_lines(tab, "Noor")
  expect lines.starts_with("0:00–0:33 | Dune | Wait for Kai, walk 3 min to Cove |")
  expect lines.ends_with("| 23:47–24:00 | Rest | Until closing")
}

test "a card has the guard's hours as they're cut, and says when to go home" {
  var beach = small_plan()
  beach.guards[ann].hours = OwnHours { start: 540, end: 630 }
  beach.guards[bo].hours = OwnHours { end: 780 }
  tab = open_with(beach)
  tab.click("Cards")
  expect card(tab, "Ann", "header p") == ["Small Beach · Loop · 10:00–10:30"]
  expect card(tab, "Ann", ":is(.ending, .home)")
    == ["Wait for Cy, walk 2 min to Station", "Until your shift ends", "Go home at 10:30"]
  expect card(tab, "Bo", "header p") == ["Small Beach · Loop · 10:00–12:00"]
  expect card(tab, "Bo", ":is(.ending, .home)") == ["Until closing"]
}

test "too short a handover holds Kai over" {
  set_time_limit(120s)
  tab = open_with(Plan { ..sam_for_kai(), handover: 10 })
  expect figures(tab) == Figures { ..sample_figures, held_over: "1" }
  expect totals_row(tab, "Kai")?.shift == "3 h 32 min"
  tab.click("Cards")
  expect card(tab, "Kai", "header p") == ["Sandpiper Beach · North loop · 10:00–13:30"]
  expect card_lines(tab, "Kai").ends_with(
    "13:06–13:26 | Cove | Wait for Marisol, walk 6 min to Station | Held over 13:30–13:32 | "
      + "Go home at 13:32"
  )
}

test "with nobody to replace her, Imani is held over until closing" {
  set_time_limit(120s)
  var beach = sample_plan()
  for at in [dev, imani] { beach.guards[at].hours = OwnHours { end: 960 } }
  tab = open_with(beach)
  expect figures(tab) == Figures {
    unqualified: "3",
    alone: "1 h 48 min",
    overlong: "3",
    no_break: "1",
    held_over: "1",
  }

  expect listed(tab, "no_break") == ["14:30–18:00 Wren goes 3 h 30 min without a proper break"]
  tab.click("Cards")
  expect card_lines(tab, "Dev")
    .ends_with("15:49–16:00 | Rest | Until your shift ends | Go home at 16:00")
  expect card_lines(tab, "Imani")
    .ends_with("15:32–18:00 | Plaza | Until closing | Overlong turn · Held over 16:00–18:00")
}

// Ann reaches Far at 10:19, or at 10:15 with the longer handover.
test "a guard who leaves on time is told to wait in the chair, and when they really go" {
  (handover, last_lines) = each<(Minutes, List<Text>)>(
    (1, ["Wait for Ann, then go home", "Held over 10:15–10:19", "Go home at 10:19"]),
    (5, ["Wait for Ann, then go home", "Go home at 10:15"]),
  )
  var beach = Plan { ..small_plan(), handover }
  beach.guards[bo].hours = OwnHours { end: 615 }
  beach.guards[bo].leaves_on_time = true
  tab = open_with(beach)
  tab.click("Cards")
  expect card(tab, "Bo", ":is(.ending, strong, .home)") == last_lines
  expect figures(tab).unwatched == "None"
}

test "nobody is ticked at first, and a tick only tags the card of a guard who works until closing" {
  set_time_limit(120s)
  tab = open_tab("/")
  if each(false, true) {
    replace_by(tab, :file(text_without_ticks(Plan { ..sample_plan(), name: "Old" })))
  }

  tab.click("Cards")
  untagged = css(".rotation-card :is(h2, .rookie-tag, p, li, footer)")
  cards = tab.texts(untagged)
  expect tab.count(css(".on-time-tag")) == 0
  tab.click("Guards")
  for guard in sample_plan().guards {
    expect not tab.is_checked("{guard.name} leaves on time")
    tab.click("{guard.name} leaves on time")
  }

  tab.click("Cards")
  expect figures(tab) == sample_figures and tab.texts(untagged) == cards
  expect tab.texts(css(".rotation-card .on-time-tag")) == List.filled(8, "Leaves on time")
}

test "Kai leaves on time, in the middle of his walk to the station" {
  set_time_limit(120s)
  tab = open_with(Plan { ..sam_for_kai(), handover: 10 })
  tab.click("Cards")
  others = css(".rotation-card:not([aria-label='Card of Kai'])")
  cards = tab.texts(others)
  expect figures(tab).held_over == "1"
  tick(tab, "Kai", "Cards")
  expect figures(tab) == sample_figures and tab.texts(others) == cards
  expect card_lines(tab, "Kai")
    .ends_with("13:06–13:26 | Cove | Wait for Marisol, walk 6 min to Station | Go home at 13:30")

  tab.click("The day")
  expect totals_row(tab, "Kai") is some(TotalsRow {
    watching: "2 h 20 min",
    walking: "27 min",
    resting: "43 min",
    shift: "3 h 30 min",
    ..,
  })

  expect has_block(tab, "Kai", "13:26–13:30 Walking to Station, 4 min")
  for (minute, is_there) in [(809, true), (810, false)] {
    tab.type("Time of day", "{minute}")
    expect tab.texts(css(".map .guard-name")).has("Kai") == is_there
  }
}

test "Noor leaves on time on her way to Jetty, so Theo keeps it" {
  set_time_limit(120s)
  var beach = Plan { ..sample_plan(), handover: 5 }
  edits.time_walk(edit beach, :tower(beach.towers[cove].id), :tower(beach.towers[jetty].id), 12)
  beach.guards[noor].hours = OwnHours { end: 795 }
  beach.guards[sam].hours = OwnHours { start: 780 }
  beach.guards[sam].loop_id = 1
  tab = open_with(beach)
  expect listed(tab, "held_over") == ["13:15–13:45 Noor is held over for 30 min"]
  tick(tab, "Noor", "Cards")
  expect card_lines(tab, "Noor")
    .ends_with("12:36–13:06 | Cove | Wait for Kai, walk 12 min to Jetty | Go home at 13:15")

  tab.click("The day")
  expect totals_row(tab, "Noor")?.shift == "3 h 15 min"
  expect listed(tab, "overlong").has("12:48–13:48 Theo sits at Jetty for 1 h")
  expect figures(tab) is Figures { unwatched: "None", overlong: "2", held_over: "None", .. }
}

test "ticked or not, Imani doesn't leave her chair when nobody can replace her" {
  set_time_limit(120s)
  var beach = sample_plan()
  for at in [dev, imani] { beach.guards[at].hours = OwnHours { end: 960 } }
  tab = open_with(beach)
  tick(tab, "Imani", "Cards")
  expect figures(tab) == Figures {
    unqualified: "3",
    alone: "1 h 48 min",
    overlong: "3",
    no_break: "1",
    held_over: "1",
  }

  expect card_lines(tab, "Imani")
    .ends_with("15:32–18:00 | Plaza | Until closing | Overlong turn · Held over 16:00–18:00")
}

test "a card has its guard's tags by their name, on screen and on paper" {
  var beach = small_plan()
  for at in [ann, bo] { beach.guards[at].leaves_on_time = true }
  beach.guards[ann].is_rookie = true
  tab = open_with(beach)
  tab.click("Cards")
  tab.set_printing(each(false, true))
  expect ["Ann", "Bo", "Cy"].map(name => card(tab, name, "header :is(h2, span)").join(" | "))
    == ["Ann | Rookie | Leaves on time", "Bo | Leaves on time", "Cy"]
}

test "if everyone's hours miss the day, the totals and the cards say why they're empty" {
  var beach = small_plan()
  for edit guard in beach.guards { guard.hours = OwnHours { end: 600 } }
  tab = open_with(beach)
  for screen in ["The day", "Cards"] {
    tab.click(screen)
    expect tab.is_visible("No guard in a loop works while the beach is open.")
  }
}

test "a stop shows all of its warnings" {
  tab = open_with(strict_plan())
  tab.click("Cards")
  expect card(tab, "Bo", "strong") == [
    "Not qualified for this tower · Overlong turn",
    "Short break",
    "Not qualified for this tower",
  ]
}

test "a spell with no break is on the turn that opens it, or on the rest before its walk" {
  tab = open_with(Plan { ..sample_plan(), shortest_break: 12 })
  tab.click("Cards")
  first_stop = "li:first-child :is(.when, b, strong)"
  expect card(tab, "Dev", first_stop) == ["10:00–10:32", "Plaza", "No break 10:00–17:49"]
  expect card(tab, "Wren", first_stop) == ["10:00–10:30", "Rest", "No break 10:30–18:00"]
  expect tab.texts(css(".rotation-card strong")).count(it => it.contains("No break")) == 4
}

test "a pull can leave guards with no break, and the cards stay as they were" {
  set_time_limit(120s)
  tab = open_tab("/")
  tab.click("Cards")
  planned = tab.texts(css(".rotation-card"))
  tab.click("The day")
  tab.type("Time of day", "720")
  tab.type("Pull a guard away", "Kai")
  (until, spells) = each<(Str, List<Text>)>(
    ("780", ["10:30–14:47 Kai goes 4 h 17 min without a proper break"]),
    (
      "1080",
      [
        "11:00–18:00 Marisol goes 7 h without a proper break",
        "11:30–18:00 Theo goes 6 h 30 min without a proper break",
        "12:00–18:00 Noor goes 6 h without a proper break",
      ],
    ),
  )
  tab.type("Away until", until)
  expect listed(tab, "no_break") == spells and figures(tab).no_break == "{spells.size}"
  tab.click("Cards")
  expect tab.texts(css(".rotation-card")) == planned
}

test "a guessed walk is given as one, and a walk that's timed at five minutes isn't" {
  set_time_limit(120s)
  tab = open_tab("/")
  tab.click("Loops")
  enter(tab, "Walk from Jetty to Station", "5")
  enter(tab, "Walk from Station to Plaza", "")
  tab.click("Beach")
  tab.type("Loop of Cove", "Closed")
  tab.click("Cards")
  expect card(tab, "Noor", ".ending")[0]
    == "Wait for Marisol, walk about 5 min to Jetty (not timed)"
  expect card(tab, "Wren", ".ending")[0] == "Then walk about 5 min to Plaza (not timed)"
  expect card(tab, "Theo", ".ending")[0] == "Wait for Noor, walk 5 min to Station"
}

test "Print cards puts only the cards on paper" {
  tab = open_tab("/")
  tab.click("Print cards")
  expect tab.is_visible("Unwatched water") and tab.is_visible("Loops")
  tab.set_printing(true)
  expect tab.is_visible("Marisol")
  expect not tab.is_visible("Unwatched water") and not tab.is_visible("Loops")
}

test "unwatched water has the first card, on screen and on paper" {
  set_time_limit(120s)
  tab = open_tab("/")
  tab.click("Cards")
  expect tab.count(css(".water-card")) == 0
  tab.click("Beach")
  tab.type("Loop of Cove", "Closed")
  tab.click("Print cards")
  for is_printing in [false, true] {
    tab.set_printing(is_printing)
    expect tab.texts(css(".rotation-card h2"))[..2] == ["Unwatched water", "Noor"]
    expect tab.bounding_boxes(css(".rotation-card")).size == 9
    expect tab.texts(css(".water-card :is(p, .when, b)"))
      == ["Sandpiper Beach · 10:00–18:00", "10:00–18:00", "Surf Break"]
  }
}

test "the card of unwatched water has every spell, even when no guard has a card" {
  tab = open_with(Plan { ..small_plan(), guards: [] })
  tab.click("Cards")
  expect tab.texts(css(".water-card b")) == ["Left", "Middle", "Right"]
  expect tab.texts(css(".water-card .when")) == List.filled(3, "10:00–12:00")
}

test "water that only a test leaves unwatched is on no card" {
  var beach = small_plan()
  is_left_watched = each(true, false)
  if not is_left_watched { beach.towers[near].sees = [12] }
  tab = open_with(beach)
  tab.type("Pull a guard away", "Ann")
  expect listed(tab, "unwatched").any(it => it.contains("Right"))
  tab.click("Cards")
  expect tab.texts(css(".water-card b")) == if is_left_watched { [] } else { ["Left"] }
}
