import test_tabs { BrowserTab, css }
import ./day { Day }
import ./edits
import ./findings { findings_of }
import ./helpers { crowded, di, mended, pulling, sam_for_kai, small_plan, strict_plan }
import ./pages {
  Figures, all_clear, all_none, card_lines, figures, has_block, lane, listed, notice, open_with,
  replace_by, sample_figures, tick, totals_row,
}
import ./plan { Guard, OwnHours, Plan }
import ./trial { Trial }

with test_tabs

test "pulling a guard exposes water, and ending the test brings the plan back" {
  tab = open_with(small_plan())
  tab.type("Time of day", "610")
  tab.type("Pull a guard away", "Bo")
  tab.type("Away until", "680")
  expect tab.is_visible("Testing: Bo away 10:10–11:20")
  expect figures(tab) == Figures { unwatched: "6 min", overlong: "2", short_breaks: "1" }
  expect tab.texts(css(".scores .untested")) == ["was none", "was none", "was none"]
  expect tab.texts(css(".stretch-cover")) == ["1 watching", "1 watching", "unwatched"]
  expect tab.texts(css(".vacancy")) == ["Empty"]
  expect lane(tab, "Bo").starts_with("Far Pulled")

  tab.click("End test")
  expect figures(tab) == all_none
  expect tab.value("Pull a guard away") == ""
}

test "a click on the beach pulls that guard from now, in place of the last one" {
  tab = open_with(small_plan())
  tab.type("Time of day", "605")
  tab.click("Ann is watching at Near")
  expect tab.is_visible("Testing: Ann away 10:05–11:05")
  tab.type("Time of day", "700")
  tab.press_in(css(".figure", text: "Cy"), "enter")
  expect tab.is_visible("Testing: Cy away 11:40–12:00")
  expect tab.value("Away from") == "700" and tab.value("Away until") == "720"
}

test "choosing another guard keeps the times, and choosing nobody ends the test" {
  tab = open_with(small_plan())
  tab.type("Pull a guard away", "Bo")
  tab.type("Away from", "620")
  tab.type("Pull a guard away", "Cy")
  expect tab.is_visible("Testing: Cy away 10:20–11:43")
  tab.type("Pull a guard away", "Nobody")
  expect not tab.is_visible("End test")
}

test "water comes first, so Kai walks on to the chair that Noor is pulled from" {
  set_time_limit(120s)
  tab = open_with(sam_for_kai())
  tab.type("Time of day", "792")
  tab.type("Pull a guard away", "Noor")
  tab.type("Away until", "840")
  for (name, tip) in [
    ("Kai", "13:06–13:16 Watching at Cove, 10 min"),
    ("Kai", "13:19–13:29 Watching at Jetty, 10 min"),
    ("Theo", "13:20–13:23 Walking to Dune, 3 min"),
  ] {
    expect has_block(tab, name, tip)
  }

  expect figures(tab) is Figures {
    unwatched: "7 min",
    overlong: "3",
    short_breaks: "1",
    no_break: "2",
    held_over: "1",
    ..,
  }

  expect listed(tab, "held_over") == ["13:30–13:37 Kai is held over for 7 min"]
}

test "Kai doesn't come back from a pull that outlasts his hours" {
  set_time_limit(120s)
  tab = open_with(sam_for_kai())
  tab.type("Time of day", "780")
  tab.type("Pull a guard away", "Kai")
  expect tab.is_visible("Testing: Kai away 13:00–14:00") and lane(tab, "Kai").ends_with("Pulled")
  expect tab.attribute(css(".lane .pulled"), "data-tip") == "13:00–13:30 Pulled away, 30 min"
  expect totals_row(tab, "Kai")?.shift == "3 h" and figures(tab).held_over == "None"
}

test "pulling Sam before he starts changes nobody's day" {
  set_time_limit(120s)
  tab = open_with(sam_for_kai())
  planned = tab.texts(css(".lane"))
  tab.type("Time of day", "660")
  tab.type("Pull a guard away", "Sam")
  expect tab.is_visible("Testing: Sam away 11:00–12:00")
  expect tab.texts(css(".lane")) == planned and figures(tab) == sample_figures
}

test "crowds eat into a break" {
  tab = open_with(small_plan())
  tab.type("Time of day", "630")
  tab.type("Delay on each walk", "4")
  tab.type("Crowded until", "650")
  expect tab.is_visible("Testing: walks +4 min 10:30–10:50")
  expect tab.texts(css(".findings .what"))
    == ["Bo sits at Far for 43 min", "Bo gets a break of only 8 min"]
  expect tab.count(css("[data-tip='10:48–10:52 Delayed on the way to Station, 4 min']")) == 1
  expect tab.count(css("[aria-label='Lane of Bo'] .mark")) == 2
  tab.type("Delay on each walk", "0")
  expect not tab.is_visible("End test")
}

test "the tick changes nothing for Kai until crowds make him late" {
  set_time_limit(120s)
  tab = open_with(sam_for_kai())
  tick(tab, "Kai", "Cards")
  expect card_lines(tab, "Kai")
    .ends_with("13:22–13:30 | Rest | Until your shift ends | Go home at 13:30")

  tab.click("The day")
  tab.type("Time of day", "780")
  tab.type("Delay on each walk", "3")
  tab.type("Crowded until", "840")
  expect tab.is_visible("Testing: walks +3 min 13:00–14:00")
  expect has_block(tab, "Kai", "13:25–13:30 Walking to Station, 5 min")
    and figures(tab).held_over == "None"
  expect tab.count(css("[aria-label='Lane of Kai'] .delayed[data-tip*='Station']")) == 0
  tick(tab, "Kai", "The day")
  expect listed(tab, "held_over") == ["13:30–13:34 Kai is held over for 4 min"]
}

// With Bo gone for good, Ann and Cy sit until closing and nobody has a break.
test "a figure that a test changes says what it was in the plan" {
  tab = open_with(strict_plan())
  tab.type("Time of day", "610")
  tab.type("Pull a guard away", "Bo")
  tab.type("Away until", "720")
  expect figures(tab) == Figures { unwatched: "6 min", unqualified: "2", overlong: "2" }
  expect tab.texts(css(".scores .untested")) == ["was none", "was 4", "was 2"]
}

test "crowds are held within the hours, and end when another plan is opened" {
  tab = open_with(small_plan())
  tab.type("Time of day", "630")
  tab.type("Delay on each walk", "4")
  tab.click("Beach")
  tab.type("Closes", "11:00")
  expect tab.is_visible("Testing: walks +4 min 10:30–11:00")
  replace_by(tab, :sample)
  expect not tab.is_visible("End test")
}

test "a pull that the hours no longer reach ends, so the next guard is really pulled" {
  tab = open_with(small_plan())
  tab.type("Time of day", "690")
  tab.type("Pull a guard away", "Ann")
  tab.click("Beach")
  tab.type("Closes", "11:00")
  tab.click("The day")
  tab.type("Time of day", "610")
  tab.type("Pull a guard away", "Bo")
  expect notice(tab) == "Testing: Bo away 10:10–11:00"
  expect figures(tab).unwatched == "6 min"
}

test "a guard who's left with no minutes has no lane or totals, and can't be pulled" {
  tab = open_with(small_plan())
  tab.type("Pull a guard away", "Ann")
  tab.click("Guards")
  expect tab.is_visible("End test")
  tab.type("Ann starts", "12:00")
  expect not tab.is_visible("End test")
  tab.click("The day")
  expect tab.texts(css("[aria-label='Test the plan'] option")) == ["Nobody", "Bo", "Cy"]
  expect tab.texts(css(".crew-lanes .lane-name")) == ["Bo", "Cy"]
  expect tab.texts(css(".totals tbody td:first-child")) == ["Bo", "Cy"]
}

test "crowds that the hours no longer reach end for good" {
  tab = open_with(small_plan())
  tab.type("Time of day", "690")
  tab.type("Delay on each walk", "4")
  tab.click("Beach")
  expect tab.is_visible("End test")
  for closing in ["11:00", "12:00"] {
    tab.type("Closes", closing)
    expect not tab.is_visible("End test")
  }
}

// Theo, in the sample, has the id that Ann has in the small plan.
test "undoing the opening of a plan doesn't pass the pull to a stranger" {
  tab = open_with(small_plan())
  replace_by(tab, :sample)
  tab.type("Pull a guard away", "Theo")
  tab.click("Undo")
  expect notice(tab) == ""
}

// Neither end of the slider can pass the other, so the start is got out of the way first.
fn move_pull(tab: BrowserTab, start: Int, end: Int) {
  tab.type("Away from", "600")
  tab.type("Away until", "{end}")
  tab.type("Away from", "{start}")
}

test "a pull before its guard's start says that it tests nothing, until it's moved" {
  set_time_limit(120s)
  idle = "This pull tests nothing: Sam isn't on shift then"
  tab = open_with(mended(sam_for_kai()))
  expect tab.is_visible(all_clear)
  tab.type("Pull a guard away", "Sam")
  expect notice(tab) == "Testing: Sam away 10:43–11:43 {idle}" and not tab.is_visible(all_clear)
  move_pull(tab, 720, 780)
  expect notice(tab) == "Testing: Sam away 12:00–13:00 {idle}" and not tab.is_visible(all_clear)
  move_pull(tab, 721, 781)
  expect notice(tab) == "Testing: Sam away 12:01–13:01" and tab.is_visible(all_clear)
  move_pull(tab, 840, 900)
  expect notice(tab) == "Testing: Sam away 14:00–15:00"
  expect figures(tab) == Figures { unwatched: "6 min", overlong: "3", no_break: "1" }
}

test "a pull tests something for as long as its guard is held over, as crowds may keep them" {
  set_time_limit(120s)
  tab = open_with(Plan { ..mended(sam_for_kai()), handover: 10 })
  expect listed(tab, "held_over") == ["13:30–13:32 Kai is held over for 2 min"]
  tab.type("Pull a guard away", "Kai")
  move_pull(tab, 811, 871)
  expect listed(tab, "held_over") == ["13:30–13:31 Kai is held over for 1 min"]
  expect notice(tab) == "Testing: Kai away 13:31–14:31"
  move_pull(tab, 812, 872)
  expect listed(tab, "held_over") == ["13:30–13:32 Kai is held over for 2 min"]
  expect notice(tab)
    == "Testing: Kai away 13:32–14:32 This pull tests nothing: Kai isn't on shift then"

  tab.type("Time of day", "780")
  tab.type("Delay on each walk", "3")
  expect notice(tab) == "Testing: Kai away 13:32–14:32, walks +3 min 13:00–15:00"
}

// Di starts late and ends early. The pulls begin and end on each side of the minutes when she
// comes, ends and really goes, and some are empty.
test "the page says that a pull tests nothing just when it changes nothing, and never passes it" {
  set_time_limit(120s)
  var beach = Plan { ..small_plan(), longest_turn: 120, shortest_break: 1, handover: each(1, 20) }
  hours = OwnHours { start: 620, end: 690 }
  beach.guards.push(Guard {
    id: 34,
    name: "Di",
    loop_id: 1,
    hours,
    leaves_on_time: each(false, true),
  })

  edits.time_walk(edit beach, :tower(21), :station, 2)
  delay = each(0, 4)
  crowds = if delay > 0 { crowded(600, 720, delay).crowds } else { none }
  unpulled = Day(beach, Trial { crowds })
  goes = 601
    + (unpulled.frames.find_last_where(posts => posts[di] != :off_shift) else panic("she works"))

  tab = open_with(beach)
  tab.type("Time of day", "600")
  tab.type("Delay on each walk", "{delay}")
  tab.type("Pull a guard away", "Di")
  for edge in [620, 690, goes] {
    for (from, to) in [(-9, 0), (-9, 1), (-1, 9), (0, 9), (0, 0)] {
      move_pull(tab, edge + from, edge + to)
      pulled = Day(beach, Trial { ..pulling(34, edge + from, edge + to), crowds })
      is_idle = pulled.frames == unpulled.frames
      expect notice(tab).ends_with("This pull tests nothing: Di isn't on shift then") == is_idle
      expect tab.is_visible(all_clear) == (not is_idle and findings_of(pulled).is_empty())
    }
  }
}
