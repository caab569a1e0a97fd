// Staggered shifts and leaving on time on the sample beach, as the owner worked them out.
import json
import test_tabs { BrowserTab, css, open_tab }
import ./edits
import ./helpers {
  cove, dev, imani, jetty, noor, sam, sam_for_kai, text_without_ticks, theo, two_crews,
}
import ./pages {
  Figures, TotalsRow, card, card_lines, enter, figures, has_block, lane, listed, open_with,
  replace_by, sample_figures, totals_row, untimed,
}
import ./plan { OwnHours, TimedWalk }
import ./sample { sample_plan }

with test_tabs

test "the sample is as it was, whatever the handover" {
  set_time_limit(120s)
  tab = open_tab("/")
  tab.click("Cards")
  cards = tab.texts(css(".rotation-card"))
  expect figures(tab) == sample_figures and not cards.any(it => it.contains("Go home"))
  tab.click("Beach")
  enter(tab, "Handover", "600")
  tab.click("Cards")
  expect figures(tab) == sample_figures and tab.texts(css(".rotation-card")) == cards
}

test "two late starts leave a tower empty at opening" {
  set_time_limit(120s)
  tab = open_tab("/")
  tab.click("Guards")
  for name in ["Noor", "Theo"] { tab.type("{name} starts", "11:00") }
  tab.click("The day")
  expect tab.texts(css(".vacancy")) == ["Empty"]
  expect listed(tab, "unwatched") == ["10:00–11:10 Jetty Rip is unwatched for 1 h 10 min"]
  expect listed(tab, "overlong") == [
    "10:00–11:04 Marisol sits at Dune for 1 h 4 min",
    "10:00–11:07 Kai sits at Cove for 1 h 7 min",
  ]
  expect figures(tab).overlong == "2" and figures(tab).short_breaks == "None"
  expect totals_row(tab, "Noor")?.shift == "7 h"
  tab.click("Cards")
  expect card(tab, "Noor", "header p") == ["Sandpiper Beach · North loop · 11:00–18:00"]
  expect card_lines(tab, "Noor")
    .starts_with("11:00–11:01 | Rest | Then walk 3 min to Dune | 11:04–")
}

test "Sam takes over from Kai, who goes home on time" {
  set_time_limit(120s)
  tab = open_tab("/")
  tab.click("Guards")
  tab.type("Kai ends", "13:30")
  tab.type("Loop of Sam", "North loop")
  tab.type("Sam starts", "13:00")
  tab.click("Cards")
  expect card_lines(tab, "Marisol").contains("–13:00 | Rest | Then walk 3 min to Dune")
  expect card_lines(tab, "Sam").starts_with("13:00–13:10 | Rest | Then walk 3 min to Dune | 13:13–")
  expect card_lines(tab, "Kai").ends_with(
    "13:06–13:16 | Cove | Wait for Marisol, walk about 5 min to Station (not timed) | "
      + "13:21–13:30 | Rest | Until your shift ends | Go home at 13:30"
  )
  expect card_lines(tab, "Noor").contains("13:09–13:39 | Jetty") and figures(tab) == sample_figures

  tab.click("The day")
  expect untimed(tab) == ["The walk between Cove and Station"]
  tab.click("Loops")
  expect tab.is_visible("starts at Station, 13:00")
  enter(tab, "Walk from Cove to Station", "6")
  tab.click("The day")
  expect tab.count(css(".untimed")) == 0
  expect totals_row(tab, "Kai") is some(TotalsRow {
    watching: "2 h 10 min",
    walking: "29 min",
    resting: "51 min",
    shift: "3 h 30 min",
    ..,
  })

  expect tab.stored(:local, "plan") == json.encode(sam_for_kai())
}

test "Sam is in the picture from his start, and Kai until he goes home" {
  tab = open_with(sam_for_kai())
  for (minute, shown) in [(779, "Kai"), (780, "Kai Sam"), (809, "Kai Sam"), (810, "Sam")] {
    tab.type("Time of day", "{minute}")
    expect tab.texts(css(".map .guard-name")).filter(it => it is "Kai" | "Sam").join(" ") == shown
  }
}

test "too short a handover holds Kai over" {
  set_time_limit(120s)
  tab = open_with(Plan { ..sam_for_kai(), handover: 10 })
  expect figures(tab) == Figures { ..sample_figures, held_over: "1" }
  expect totals_row(tab, "Kai")?.shift == "3 h 32 min"
  tab.click("Cards")
  expect card(tab, "Kai", "header p") == ["Sandpiper Beach · North loop · 10:00–13:30"]
  expect card_lines(tab, "Kai").ends_with(
    "13:06–13:26 | Cove | Wait for Marisol, walk 6 min to Station | Held over 13:30–13:32 | "
      + "Go home at 13:32"
  )
}

test "water comes first, so Kai walks on to the chair that Noor is pulled from" {
  set_time_limit(120s)
  tab = open_with(sam_for_kai())
  tab.type("Time of day", "792")
  tab.type("Pull a guard away", "Noor")
  tab.type("Away until", "840")
  for (name, tip) in [
    ("Kai", "13:06–13:16 Watching at Cove, 10 min"),
    ("Kai", "13:19–13:29 Watching at Jetty, 10 min"),
    ("Theo", "13:20–13:23 Walking to Dune, 3 min"),
  ] {
    expect has_block(tab, name, tip)
  }

  expect figures(tab) is Figures {
    unwatched: "7 min",
    overlong: "3",
    short_breaks: "1",
    no_break: "2",
    held_over: "1",
    ..,
  }

  expect listed(tab, "held_over") == ["13:30–13:37 Kai is held over for 7 min"]
}

test "Kai doesn't come back from a pull that outlasts his hours" {
  set_time_limit(120s)
  tab = open_with(sam_for_kai())
  tab.type("Time of day", "780")
  tab.type("Pull a guard away", "Kai")
  expect tab.is_visible("Testing: Kai away 13:00–14:00") and lane(tab, "Kai").ends_with("Pulled")
  expect tab.attribute(css(".lane .pulled"), "data-tip") == "13:00–13:30 Pulled away, 30 min"
  expect totals_row(tab, "Kai")?.shift == "3 h" and figures(tab).held_over == "None"
}

test "pulling Sam before he starts changes nobody's day" {
  set_time_limit(120s)
  tab = open_with(sam_for_kai())
  planned = tab.texts(css(".lane"))
  tab.type("Time of day", "660")
  tab.type("Pull a guard away", "Sam")
  expect tab.is_visible("Testing: Sam away 11:00–12:00")
  expect tab.texts(css(".lane")) == planned and figures(tab) == sample_figures
}

test "with nobody to replace her, Imani is held over until closing" {
  set_time_limit(120s)
  var beach = sample_plan()
  for at in [dev, imani] { beach.guards[at].hours = OwnHours { end: 960 } }
  tab = open_with(beach)
  expect figures(tab) == Figures {
    unqualified: "3",
    alone: "1 h 48 min",
    overlong: "3",
    no_break: "1",
    held_over: "1",
  }

  expect listed(tab, "no_break") == ["14:30–18:00 Wren goes 3 h 30 min without a proper break"]
  tab.click("Cards")
  expect card_lines(tab, "Dev")
    .ends_with("15:49–16:00 | Rest | Until your shift ends | Go home at 16:00")
  expect card_lines(tab, "Imani")
    .ends_with("15:32–18:00 | Plaza | Until closing | Overlong turn · Held over 16:00–18:00")
}

test "closing early cuts the guards' hours, and what was entered comes back" {
  set_time_limit(120s)
  tab = open_with(sam_for_kai())
  tab.click("Cards")
  cards = tab.texts(css(".rotation-card"))
  tab.click("Beach")
  tab.type("Closes", "13:30")
  tab.click("Cards")
  expect card_lines(tab, "Kai").ends_with("13:06–13:30 | Cove | Until closing")

  tab.click("Beach")
  tab.type("Closes", "13:00")
  tab.click("The day")
  expect tab.count(css("[aria-label='Lane of Sam']")) == 0 and totals_row(tab, "Sam") is none
  tab.click("Cards")
  expect card(tab, "Sam", "h2").is_empty()
  expect card(tab, "Kai", "header p") == ["Sandpiper Beach · North loop · 10:00–13:00"]

  tab.click("Beach")
  tab.type("Closes", "18:00")
  tab.reload()
  tab.click("Cards")
  expect tab.texts(css(".rotation-card")) == cards and figures(tab) == sample_figures
}

test "shifts go out in a file and come back, unless one ends as it starts" {
  set_time_limit(120s)
  tab = open_with(sam_for_kai())
  tab.click("Plans")
  tab.click("Save to a file")
  text = tab.downloads()[0].body.utf8_lossy()
  tab.click("Start an empty beach")
  replace_by(tab, :file(text))
  expect tab.stored(:local, "plan") == json.encode(sam_for_kai())
  replace_by(tab, :file(text.replace(`"start":null,"end":810`, `"start":810,"end":810`)))
  expect tab.has_text(css("dialog .alert"), "isn't a plan")
}

test "a late crew takes over from an early one, and a longer handover holds nobody over" {
  set_time_limit(120s)
  tab = open_with(two_crews())
  expect figures(tab) == Figures { unqualified: "7", alone: "3 h 9 min", held_over: "2" }
  expect listed(tab, "held_over")
    == ["14:00–14:04 Theo is held over for 4 min", "14:00–14:06 Imani is held over for 6 min"]
  tab.click("Beach")
  enter(tab, "Handover", "40")
  expect figures(tab) == Figures { unqualified: "7", alone: "3 h 9 min" }
}

// Ticks or unticks the guard, and goes on to a screen.
fn tick(tab: BrowserTab, name: Str, screen: Str) {
  tab.click("Guards")
  tab.click("{name} leaves on time")
  tab.click(screen)
}

test "nobody is ticked at first, and ticking everyone only tags the sample's cards" {
  set_time_limit(120s)
  tab = open_tab("/")
  if each(false, true) {
    replace_by(tab, :file(text_without_ticks(Plan { ..sample_plan(), name: "Old" })))
  }

  tab.click("Cards")
  untagged = css(".rotation-card :is(h2, .rookie-tag, p, li, footer)")
  cards = tab.texts(untagged)
  expect tab.count(css(".on-time-tag")) == 0
  tab.click("Guards")
  for guard in sample_plan().guards {
    expect not tab.is_checked("{guard.name} leaves on time")
    tab.click("{guard.name} leaves on time")
  }

  tab.click("Cards")
  expect figures(tab) == sample_figures and tab.texts(untagged) == cards
  expect tab.texts(css(".rotation-card .on-time-tag")) == List.filled(8, "Leaves on time")
}

test "Kai leaves on time, in the middle of his walk to the station" {
  set_time_limit(120s)
  tab = open_with(Plan { ..sam_for_kai(), handover: 10 })
  tab.click("Cards")
  others = css(".rotation-card:not([aria-label='Card of Kai'])")
  cards = tab.texts(others)
  expect figures(tab).held_over == "1"
  tick(tab, "Kai", "Cards")
  expect figures(tab) == sample_figures and tab.texts(others) == cards
  expect card_lines(tab, "Kai")
    .ends_with("13:06–13:26 | Cove | Wait for Marisol, walk 6 min to Station | Go home at 13:30")

  tab.click("The day")
  expect totals_row(tab, "Kai") is some(TotalsRow {
    watching: "2 h 20 min",
    walking: "27 min",
    resting: "43 min",
    shift: "3 h 30 min",
    ..,
  })

  expect has_block(tab, "Kai", "13:26–13:30 Walking to Station, 4 min")
  for (minute, is_there) in [(809, true), (810, false)] {
    tab.type("Time of day", "{minute}")
    expect tab.texts(css(".map .guard-name")).has("Kai") == is_there
  }
}

test "Kai's tick is undone, redone, kept and saved" {
  set_time_limit(120s)
  tab = open_with(Plan { ..sam_for_kai(), handover: 10 })
  tick(tab, "Kai", "Cards")
  tab.click("Undo")
  expect card(tab, "Kai", "strong") == ["Held over 13:30–13:32"]
  tab.click("Redo")
  expect card(tab, "Kai", "strong").is_empty()
  tab.reload()
  tab.click("Guards")
  expect tab.is_checked("Kai leaves on time")

  tab.click("Plans")
  tab.click("Save to a file")
  text = tab.downloads()[0].body.utf8_lossy()
  tab.click("Start an empty beach")
  replace_by(tab, :file(text))
  expect tab.is_checked("Kai leaves on time") and figures(tab) == sample_figures
}

test "the tick changes nothing for Kai until crowds make him late" {
  set_time_limit(120s)
  tab = open_with(sam_for_kai())
  tick(tab, "Kai", "Cards")
  expect card_lines(tab, "Kai")
    .ends_with("13:22–13:30 | Rest | Until your shift ends | Go home at 13:30")

  tab.click("The day")
  tab.type("Time of day", "780")
  tab.type("Delay on each walk", "3")
  tab.type("Crowded until", "840")
  expect tab.is_visible("Testing: walks +3 min 13:00–14:00")
  expect has_block(tab, "Kai", "13:25–13:30 Walking to Station, 5 min")
    and figures(tab).held_over == "None"
  expect tab.count(css("[aria-label='Lane of Kai'] .delayed[data-tip*='Station']")) == 0
  tick(tab, "Kai", "The day")
  expect listed(tab, "held_over") == ["13:30–13:34 Kai is held over for 4 min"]
}

test "Noor leaves on time on her way to Jetty, so Theo keeps it" {
  set_time_limit(120s)
  var beach = Plan { ..sample_plan(), handover: 5 }
  edits.time_walk(edit beach, :tower(beach.towers[cove].id), :tower(beach.towers[jetty].id), 12)
  beach.guards[noor].hours = OwnHours { end: 795 }
  beach.guards[sam].hours = OwnHours { start: 780 }
  beach.guards[sam].loop_id = 1
  tab = open_with(beach)
  expect listed(tab, "held_over") == ["13:15–13:45 Noor is held over for 30 min"]
  tick(tab, "Noor", "Cards")
  expect card_lines(tab, "Noor")
    .ends_with("12:36–13:06 | Cove | Wait for Kai, walk 12 min to Jetty | Go home at 13:15")

  tab.click("The day")
  expect totals_row(tab, "Noor")?.shift == "3 h 15 min"
  expect listed(tab, "overlong").has("12:48–13:48 Theo sits at Jetty for 1 h")
  expect figures(tab) is Figures { unwatched: "None", overlong: "2", held_over: "None", .. }
}

test "the early crew's Theo and Imani leave on time" {
  set_time_limit(120s)
  tab = open_with(two_crews())
  tab.click("Guards")
  for (name, at, held_over) in [("Theo", theo, "1"), ("Imani", imani, "None")] {
    tab.click(css("tbody tr:nth-of-type({at + 1}) [aria-label='{name} leaves on time']"))
    expect figures(tab) == Figures { unqualified: "7", alone: "3 h 9 min", held_over }
  }

  tab.click("The day")
  expect totals_row(tab, "Theo")?.shift == "7 h" and totals_row(tab, "Imani")?.shift == "7 h"
}

test "ticked or not, Imani doesn't leave her chair when nobody can replace her" {
  set_time_limit(120s)
  var beach = sample_plan()
  for at in [dev, imani] { beach.guards[at].hours = OwnHours { end: 960 } }
  tab = open_with(beach)
  tick(tab, "Imani", "Cards")
  expect figures(tab) == Figures {
    unqualified: "3",
    alone: "1 h 48 min",
    overlong: "3",
    no_break: "1",
    held_over: "1",
  }

  expect card_lines(tab, "Imani")
    .ends_with("15:32–18:00 | Plaza | Until closing | Overlong turn · Held over 16:00–18:00")
}
