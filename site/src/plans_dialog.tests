import test_tabs { BrowserTab, css, open_blank_tab, open_tab, role }
import ./helpers {
  imani, inlet, jetty, sam_for_kai, small_plan, strict_plan, text_without_break_limit,
  text_without_shifts, text_without_ticks,
}
import ./pages {
  Figures, Replacement, all_clear, enter, figures, lane, open_with, replace_by, sample_figures,
  saved_plan, untimed,
}
import ./plan { TimedWalk }
import ./shelf { Shelf }

with test_tabs

const unreadable = "The plan that was saved here can't be read, so this is the sample."

test "a plan goes out in a file and comes back, and a wrong file changes nothing" {
  tab = open_with(small_plan())
  tab.click("Plans")
  tab.click("Save to a file")
  saved = tab.downloads()[0]
  expect saved.name == "Small Beach.json"
  tab.click("Open the sample")

  tab.click("Plans")
  tab.add_file("notes.json", "application/json", "[1, 2]".bytes)
  tab.type(css("input[type=file]"), "notes.json")
  expect tab.has_text(css("dialog .alert"), "isn't a plan")
    and tab.texts(css("h1")) == ["Sandpiper Beach"]
  tab.add_file("plan.json", "application/json", saved.body)
  tab.type(css("input[type=file]"), "plan.json")
  expect tab.texts(css("h1")) == ["Small Beach"] and tab.count(role(:dialog)) == 0
}

test "shifts go out in a file and come back, unless one ends as it starts" {
  set_time_limit(120s)
  tab = open_with(sam_for_kai())
  tab.click("Plans")
  tab.click("Save to a file")
  text = tab.downloads()[0].body.utf8_lossy()
  tab.click("Start an empty beach")
  replace_by(tab, :file(text))
  expect tab.stored(:local, "plan") == json.encode(sam_for_kai())
  replace_by(tab, :file(text.replace(`"start":null,"end":810`, `"start":810,"end":810`)))
  expect tab.has_text(css("dialog .alert"), "isn't a plan")
}

test "another program's file doesn't take the plan's place" {
  tab = open_with(small_plan())
  replace_by(tab, :file(`{"name": "tide-tables", "version": "1.0.0"}`))
  expect tab.texts(css("h1")) == ["Small Beach"]
    and tab.has_text(css("dialog .alert"), "isn't a plan")
}

test "a file with a misspelled field isn't opened without it" {
  tab = open_with(strict_plan())
  replace_by(
    tab,
    :file(json.encode(strict_plan()).replace(`"needs":["Radio"]`, `"need":["Radio"]`)),
  )
  expect figures(tab).unqualified == "4" and tab.has_text(css("dialog .alert"), "isn't a plan")
}

test "a file or a kept plan in which a tower, guard or loop lacks a field isn't opened without it" {
  set_time_limit(120s)
  (sound, damaged) = each(
    (`"needs":["Rescue board"],`, ""),
    (`"sees":[18,19],`, ""),
    (`"Theo","is_rookie":true,`, `"Theo",`),
    (`"qualifications":["Surf rescue","First aid","Rescue board"],`, ""),
    (`"North loop","interval":30`, `"North loop"`),
  )
  text = json.encode(sample_plan()).replace(sound, damaged)
  tab = open_with(small_plan())
  replace_by(tab, :file(text))
  expect tab.has_text(css("dialog .alert"), "isn't a plan") and saved_plan(tab) == small_plan()

  tab.store(:local, "plan", text)
  tab.reload()
  expect tab.is_visible(unreadable)
}

test "a file opens with a guard and a tower that name no loop" {
  var beach = sample_plan()
  beach.towers[inlet].loop_id = none
  tab = open_with(small_plan())
  replace_by(tab, :file(each(json.encode(beach), text_without_shifts(beach))))
  expect saved_plan(tab) == beach
}

test "a file with Imani's First aid in other capitals still has only Dev unqualified" {
  var beach = sample_plan()
  beach.guards[imani].qualifications[0] = each("first aid", " FIRST AID ")
  tab = open_with(small_plan())
  replace_by(tab, :file(json.encode(beach)))
  expect figures(tab).unqualified == "4"
  expect tab.texts(css(".findings .flaw-unqualified .what"))
    == List.filled(4, "Dev reaches Inlet without Rescue board")
}

test "a file that times a walk twice gives the first time, until another is entered" {
  set_time_limit(120s)
  var beach = sample_plan()
  beach.walks.insert(0, TimedWalk {
    from: :station,
    to: :tower(beach.towers[jetty].id),
    minutes: 20,
  })

  tab = open_tab("/")
  replace_by(tab, :file(json.encode(beach)))
  tab.click("Loops")
  expect tab.value("Walk from Jetty to Station") == "20"
  expect tab.texts(css("[aria-label='North loop'] .outlook"))
    == ["A lap is 29 min of walking, which leaves 1 min for each break."]
  expect figures(tab) == Figures { ..sample_figures, short_breaks: "14", no_break: "4" }

  enter(tab, "Walk from Jetty to Station", "8")
  tab.reload()
  expect figures(tab) == sample_figures
}

test "a look at the sample doesn't cost the plan, even after a reload" {
  tab = open_with(small_plan())
  replace_by(tab, :sample)
  tab.reload()
  replace_by(tab, :earlier("Small Beach"))
  expect tab.texts(css("h1")) == ["Small Beach"] and lane(tab, "Bo") == "Far 20 Near Far"
}

test "whatever takes a plan's place, in either tab, that plan can be brought back whole" {
  set_time_limit(120s)
  tabs = [open_with(small_plan()), open_tab("/")]
  ways: List<Replacement> = [:sample, :empty_beach, strict_file(), :earlier("Draft 0")]
  var drafts = List<Text?>()
  for at, way in ways {
    tab = tabs[at % 2]
    tab.click("Beach")
    enter(tab, "Beach name", "Draft {at}")
    drafts.push(tab.stored(:local, "plan"))
    replace_by(tab, way)
    tab.reload()
  }

  for at, draft in reverse drafts {
    replace_by(tabs[0], :earlier("Draft {at}"))
    expect tabs[0].stored(:local, "plan") == draft
  }
}

test "the oldest of ten earlier plans drops out for another, even after an Undo" {
  set_time_limit(120s)
  tab = open_tab("/")
  tab.click("Beach")
  for number in 1..=11 {
    enter(tab, "Beach name", "Draft {number}")
    replace_by(tab, :sample)
  }

  tab.click("Undo")
  tab.click("Plans")
  expect tab.texts(css("h1")) == ["Draft 11"]
  expect tab.texts(css(".earlier button"))
    == [10, 9, 8, 7, 6, 5, 4, 3, 2].map(number => "Bring back Draft {number}")
  expect tab.texts(css(".earlier small")) == List.filled(9, "6 towers, 9 guards")
}

test "the sample and the empty beach are never set aside, so they push out no earlier plan" {
  drafts = List.filled_by(10, number => Plan { name: "Draft {number}" })
  tab = open_tab("/")
  tab.store(:local, "earlier plans", json.encode(Shelf {
    texts: drafts.map(it => json.encode(it)),
  }))

  replace_by(tab, :empty_beach)
  expect tab.texts(css("h1")) == ["New beach"] and shelved(tab) == drafts
  replace_by(tab, :sample)
  expect tab.texts(css("h1")) == ["Sandpiper Beach"] and shelved(tab) == drafts
}

// Chromium keeps 5 MiB of letters for a site, keys included. This leaves room for so many more.
// It has to come before the page's first save, which takes some room that a test can't see.
fn fill_store(tab: BrowserTab, room: Int) {
  tab.store(:local, "filler", "")
  used = tab.stored_keys(:local).sum(key => key.size + (tab.stored(:local, key) else "").size)
  tab.store(:local, "filler", "x".repeat(5 * 1024 * 1024 - used - room))
}

fn strict_file() -> Replacement { :file(json.encode(strict_plan())) }

fn today() -> Plan { Plan { ..sample_plan(), name: "Today" } }

const question = "Today can't be kept"

test "a plan that there's no room to keep is replaced only once that's been asked for" {
  set_time_limit(120s)
  tab = open_with(today())
  fill_store(tab, 500)
  replace_by(tab, :empty_beach)
  expect tab.is_visible(question) and saved_plan(tab) == today()
  tab.click("Cancel")
  expect not tab.is_visible(question) and tab.texts(css("h1")) == ["Today"]
  tab.reload()
  expect tab.texts(css("h1")) == ["Today"]

  replace_by(tab, :empty_beach)
  tab.click("Save it to a file")
  expect json.decode<Plan>(tab.downloads()[0].body) == today() and saved_plan(tab) == today()
  tab.click("Replace it anyway")
  expect tab.texts(css("h1")) == ["New beach"] and tab.count(css("dialog")) == 0
  tab.click("Undo")
  expect tab.texts(css("h1")) == ["Today"] and saved_plan(tab) == today()
}

fn shelved(tab: BrowserTab) -> List<Plan> {
  json.decode<Shelf>(tab.stored(:local, "earlier plans") else "").plans()
}

// The rooms fall on each side of what another copy of the plan takes, with its quotes escaped.
test "whatever takes a plan's place, it's really kept or else nothing changes until an answer" {
  set_time_limit(120s)
  (way, next) = each<(Replacement, Plan)>(
    (:empty_beach, blank_plan()),
    (:sample, sample_plan()),
    (strict_file(), strict_plan()),
    (:earlier("Small Beach"), small_plan()),
  )
  needed = json.quote(json.encode(today())).size + ",".size
  room = each(0, needed - 1, needed, 2 * needed)
  tab = open_with(today())
  tab.store(:local, "earlier plans", json.encode(Shelf { texts: [json.encode(small_plan())] }))
  fill_store(tab, room)
  replace_by(tab, way)
  expect tab.is_visible(question) == (room < needed)
  if room < needed {
    expect saved_plan(tab) == today() and shelved(tab) == [small_plan()]
    tab.click("Replace it anyway")
  }

  expect tab.texts(css("h1")) == [next.name]
  expect shelved(tab).has(today()) == (room >= needed)
}

test "nothing is asked of a full store if the plan can be had again anyway, or is staying" {
  set_time_limit(120s)
  (beach, way, name) = each<(Plan, Replacement, Text)>(
    (sample_plan(), :empty_beach, "New beach"),
    (blank_plan(), :sample, "Sandpiper Beach"),
    (today(), :empty_beach, "New beach"),
    (strict_plan(), strict_file(), "Small Beach"),
  )
  tab = open_with(beach)
  texts = [json.encode(small_plan()), text_without_break_limit(today())]
  tab.store(:local, "earlier plans", json.encode(Shelf { texts }))
  fill_store(tab, 0)
  replace_by(tab, way)
  expect tab.count(css("dialog")) == 0 and tab.texts(css("h1")) == [name]
}

test "a replacement that's canceled leaves the test and the earlier plans, and can be tried again" {
  set_time_limit(120s)
  (tab, other) = (open_with(today()), open_tab("/"))
  tab.type("Pull a guard away", "Kai")
  fill_store(tab, 0)
  replace_by(tab, strict_file())
  tab.press("escape")
  expect tab.is_disabled("Undo") and tab.count(css(".trial-notice")) == 1

  // Room is made, and the other tab sets a plan aside meanwhile.
  tab.store(:local, "filler", none)
  other.click("Beach")
  enter(other, "Beach name", "Tomorrow")
  replace_by(other, :empty_beach)
  other.click("Undo")
  other.click("Undo")
  tab.type(css("input[type=file]"), "chosen.json")
  expect saved_plan(tab) == strict_plan()
    and shelved(tab).map(it => it.name) == ["Today", "Tomorrow"]
}

test "earlier plans that can't be read are moved aside, and not written over" {
  tab = open_with(today())
  damaged = "damaged".repeat(1000)
  tab.store(:local, "earlier plans", damaged)
  fill_store(tab, 500)
  replace_by(tab, :empty_beach)
  expect tab.is_visible(question) and tab.stored(:local, "earlier plans") == damaged

  tab.store(:local, "filler", none)
  tab.click("Replace it anyway")
  expect tab.stored(:local, "earlier plans.unread") == damaged and shelved(tab) == [today()]
}

test "a beach is built from nothing" {
  set_time_limit(120s)
  tab = open_tab("/")
  tab.type("Pull a guard away", "Kai")
  replace_by(tab, :empty_beach)
  expect not tab.is_visible("End test") and not tab.is_visible(all_clear)
  tab.click("Cards")
  expect tab.is_visible("Put a guard in a loop, and their card will be here.")

  tab.click("Beach")
  tab.click("Add a stretch")
  tab.click("Add a tower")
  tab.click("Tower 1 sees Stretch 1")
  tab.type("Loop of Tower 1", "Loop 1")
  expect figures(tab).unwatched == "8 h"
  tab.click("Guards")
  for name in ["Guard 1", "Guard 2"] {
    tab.click("Add a guard")
    tab.type("Loop of {name}", "Loop 1")
  }

  tab.click("The day")
  expect untimed(tab) == ["The walk between Station and Tower 1"]
  tab.click("Loops")
  enter(tab, "Walk from Station to Tower 1", "5")
  tab.click("The day")
  expect tab.is_visible(all_clear)
  expect lane(tab, "Guard 1").starts_with("Tower 1 20 Tower 1")
}

test "a saved plan that can't be read is owned up to" {
  tab = open_blank_tab()
  tab.store(:local, "plan", json.encode(small_plan()).replace(`"id":32`, `"id":31`))
  tab.visit("/")
  expect tab.is_visible(unreadable)
}

test "the first edit moves a kept plan that can't be read aside, and ends the warning" {
  damaged = json.encode(sample_plan()).replace(`"needs":["Rescue board"],`, "")
  tab = open_blank_tab()
  tab.store(:local, "plan", damaged)
  tab.visit("/")
  expect tab.is_visible(unreadable) and tab.texts(css("h1")) == ["Sandpiper Beach"]
  tab.click("Beach")
  enter(tab, "Beach name", "Shell Bay")
  expect not tab.is_visible(unreadable) and tab.stored(:local, "plan.unread") == damaged
}

test "a plan that a later version kept in the browser is still read" {
  tab = open_blank_tab()
  tab.store(:local, "plan", json.encode(small_plan()).replace(`"id":32`, `"id":32,"phone":"555"`))
  tab.visit("/")
  expect tab.texts(css("h1")) == ["Small Beach"]
}

test "an older file, kept plan or replaced plan opens with the first values of what it lacks" {
  set_time_limit(120s)
  beach = Plan { ..sample_plan(), name: "Old Beach" }
  text =
    each(text_without_break_limit(beach), text_without_shifts(beach), text_without_ticks(beach))
  way = each("file", "kept", "replaced")
  tab = open_blank_tab()
  if way == "kept" { tab.store(:local, "plan", text) }
  if way == "replaced" {
    tab.store(:local, "earlier plans", json.encode(Shelf { texts: [text] }))
  }

  tab.visit("/")
  if way == "file" { replace_by(tab, :file(text)) }
  if way == "replaced" { replace_by(tab, :earlier("Old Beach")) }

  tab.click("Beach")
  expect tab.texts(css("h1")) == ["Old Beach"] and tab.value("Longest without a break") == "180"
  expect tab.value("Handover") == "20"
  tab.click("Guards")
  expect tab.value("Kai starts") == "" and tab.value("Kai ends") == ""
  expect not beach.guards.any(guard => tab.is_checked("{guard.name} leaves on time"))
  expect figures(tab) == sample_figures
}

test "two tabs keep each other's changes, and neither can undo the other's" {
  first = open_with(small_plan())
  second = open_tab("/")
  first.click("Guards")
  second.click("Guards")
  enter(first, "Name of Ann", "Anna")
  enter(second, "Name of Bo", "Bob")
  expect first.value("Name of Bob") == "Bob" and second.value("Name of Anna") == "Anna"
  expect first.is_disabled("Undo")
}
