import test_tabs { BrowserTab, css, open_tab }
import ./edits
import ./helpers { cove, mended, sam_for_kai, small_plan, strict_plan }
import ./pages { all_clear, all_none, enter, figures, notice, open_with, replace_by, untimed }
import ./plan { Plan }

with test_tabs

// What's said in place of a list of findings.
fn verdict_shown(tab: BrowserTab) -> List<Text> { tab.texts(css("[aria-label='Findings'] > p")) }

test "findings are listed in order of time, and each leads to its moment" {
  tab = open_tab("/")
  expect tab.texts(css(".findings .what"))[..2]
    == ["Theo is alone at Jetty for 27 min", "Dev reaches Inlet without Rescue board"]
  expect tab.texts(css(".findings small"))[..3] == ["10:39–11:06", "11:10–11:40", "12:39–13:06"]
  expect not tab.is_visible(all_clear)
  tab.click(css(".findings li:nth-child(2) button"))
  expect tab.texts(css(".now")) == ["11:10"]
  expect tab.texts(css(".findings .is-now small")) == ["11:10–11:40"]
}

test "every finding is in the list" {
  tab = open_with(strict_plan())
  expect tab.texts(css("[aria-label='Findings'] .badge")) == ["8"]
  expect tab.texts(css(".findings .what")) == [
    "Ann sits at Near for 32 min",
    "Bo reaches Far without Radio",
    "Bo sits at Far for 35 min",
    "Ann reaches Far without Radio",
    "Bo gets a break of only 20 min",
    "Cy reaches Far without Radio",
    "Ann gets a break of only 20 min",
    "Bo reaches Far without Radio",
  ]
}

test "a sound plan is said to be" { expect open_with(small_plan()).is_visible(all_clear) }

test "closing a tower makes a walk that nobody has timed, which is named above the findings" {
  set_time_limit(120s)
  tab = open_tab("/")
  expect tab.count(css(".untimed")) == 0
  tab.click("Beach")
  tab.type("Loop of Cove", "Closed")
  tab.click("The day")
  expect untimed(tab) == ["The walk between Dune and Jetty"]
  expect tab.bounding_box(css(".untimed")).y < tab.bounding_box(css(".findings")).y
}

test "an untimed walk is no finding, but the day isn't called sound until it's timed" {
  set_time_limit(120s)
  tab = open_tab("/")
  tab.click("Guards")
  for name in ["Noor", "Theo"] { tab.click("{name} is a rookie") }
  enter(tab, "Qualifications of Dev", "Rescue board")
  tab.click("The day")
  expect tab.is_visible(all_clear)

  for typed in ["", "5"] {
    tab.click("Loops")
    enter(tab, "Walk from Jetty to Station", typed)
    tab.click("The day")
    expect figures(tab) == all_none
    expect untimed(tab) == if typed == "" { ["The walk between Jetty and Station"] } else { [] }
    expect tab.is_visible(all_clear) == (typed == "5")
  }

  tab.click("Cards")
  expect tab.texts(css("[aria-label='Card of Marisol'] .ending"))[0]
    == "Wait for Theo, walk 5 min to Station"
}

// No relief is due before closing, so only the cover for Bo walks anywhere.
test "the untimed walks are those of the day that's shown" {
  var beach = Plan { ..small_plan(), walks: [] }
  beach.loops[0].interval = 120
  tab = open_with(beach)
  expect untimed(tab).is_empty()
  tab.type("Pull a guard away", "Bo")
  expect untimed(tab) == ["The walk between Station and Near", "The walk between Near and Far"]
}

test "a day with no findings is called sound only with no guess and no pull that misses" {
  set_time_limit(120s)
  guess = "There are no findings, but that rests on a guess."
  miss = "There are no findings, but the pull misses Sam's shift."
  var beach = mended(sam_for_kai())
  edits.time_walk(edit beach, :tower(beach.towers[cove].id), :station, none)
  tab = open_with(beach)
  expect untimed(tab) == ["The walk between Cove and Station"] and verdict_shown(tab) == [guess]

  tab.type("Pull a guard away", "Sam")
  expect verdict_shown(tab) == [guess]
  expect notice(tab)
    == "Testing: Sam away 10:43–11:43 This pull tests nothing: Sam isn't on shift then"

  tab.click("Loops")
  enter(tab, "Walk from Cove to Station", "6")
  tab.click("The day")
  expect verdict_shown(tab) == [miss]
  tab.click("End test")
  expect verdict_shown(tab) == [all_clear]
}

test "an empty beach has no findings, and says what to add" {
  tab = open_tab("/")
  replace_by(tab, :empty_beach)
  expect figures(tab) == all_none
  expect verdict_shown(tab) == [
    "There's no water to watch yet. Add stretches and towers under Beach, and then the crew under Guards.",
  ]
  expect tab.has_text(css(".totals"), "No guard is in a loop yet.")
}
