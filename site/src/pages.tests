// What the page tests share.
import json
import test_tabs { BrowserTab, css, open_blank_tab }
import ./plan { Plan }

pub fn open_with(plan: Plan) -> BrowserTab {
  tab = open_blank_tab()
  tab.store(:local, "plan", json.encode(plan))
  tab.visit("/")
  tab
}

pub fn open_on_touch_screen(plan: Plan, width: Int) -> BrowserTab {
  tab = open_blank_tab()
  tab.add_touch_screen()
  tab.resize(width, 1400)
  tab.store(:local, "plan", json.encode(plan))
  tab.visit("/")
  tab
}

// Drags a row's handle to another's place. Unlike a mouse, this leaves the focus where it is.
pub fn drag_by_finger(tab: BrowserTab, handle: Str, onto: Str) {
  tab.finger_down(handle, 8.0, 8.0)
  (from, to) = (tab.bounding_box(handle), tab.bounding_box(onto))
  frame = tab.bounding_box(css("main"))
  past = if (to.y, to.x) < (from.y, from.x) { 0.0 } else { 16.0 }
  tab.finger_move(css("main"), to.x + past - frame.x, to.y + past - frame.y)
  tab.finger_up()
}

pub fn saved_plan(tab: BrowserTab) -> Plan { json.decode<Plan>(tab.stored(:local, "plan") else "") }

// The ways in which another plan can take the place of the one that's there.
pub type Replacement = sample | empty_beach | file(text: Text) | earlier(name: Text)

pub fn replace_by(tab: BrowserTab, replacement: Replacement) {
  tab.click("Plans")
  match replacement {
    :sample => tab.click("Open the sample")
    :empty_beach => tab.click("Start an empty beach")
    :earlier(name) => tab.click("Bring back {name}")
    :file(text) => {
      tab.add_file("chosen.json", "application/json", text.bytes)
      tab.type(css("input[type=file]"), "chosen.json")
    }
  }
}

// The figures at the top of the page, in its order.
pub data Figures {
  unwatched: Text = "None",
  unqualified: Text = "None",
  alone: Text = "None",
  overlong: Text = "None",
  short_breaks: Text = "None",
  no_break: Text = "None",
  held_over: Text = "None",
}

pub const all_none = Figures {}

// The sample's two flaws.
pub const sample_figures = Figures { unqualified: "4", alone: "1 h 48 min" }

pub fn figures(tab: BrowserTab) -> Figures {
  shown = tab.texts(css(".scores dd b"))
  [unwatched, unqualified, alone, overlong, short_breaks, no_break, held_over] =
    shown else panic("there aren't seven figures")
  Figures { unwatched, unqualified, alone, overlong, short_breaks, no_break, held_over }
}

// The times and the words of each finding of one kind.
pub fn listed(tab: BrowserTab, flaw: Str) -> List<Text> {
  words = tab.texts(css(".findings .flaw-{flaw} .what"))
  times = tab.texts(css(".findings .flaw-{flaw} small"))
  List.filled_by(words.size, at => "{times[at]} {words[at]}")
}

// The words on a lane's blocks, from left to right.
pub fn lane(tab: BrowserTab, name: Str) -> Text {
  tab.texts(css("[aria-label='Lane of {name}'] .block")).filter(text => text != "").join(" ")
}

pub fn has_block(tab: BrowserTab, name: Str, tip: Str) -> Bool {
  tab.count(css("[aria-label='Lane of {name}'] [data-tip='{tip}']")) == 1
}

pub fn card(tab: BrowserTab, name: Str, part: Str) -> List<Text> {
  tab.texts(css("[aria-label='Card of {name}'] {part}"))
}

// All that a card says under its heading, in one line.
pub fn card_lines(tab: BrowserTab, name: Str) -> Text {
  card(tab, name, ":is(li > *, .home)").join(" | ")
}

// A guard's row of "Where the minutes go". Rest lost is a column only during a trial.
pub data TotalsRow {
  watching: Text,
  walking: Text,
  resting: Text,
  shift: Text,
  longest_turn: Text,
  shortest_break: Text,
  rest_lost: Text? = none,
}

pub fn totals_row(tab: BrowserTab, name: Str) -> TotalsRow? {
  row = try tab.texts(css(".totals tbody td:first-child")).find(name)
  cells = tab.texts(css(".totals tbody tr:nth-of-type({row + 1}) td"))
  match cells {
    [_, watching, walking, resting, shift, longest_turn, shortest_break] => TotalsRow {
      watching,
      walking,
      resting,
      shift,
      longest_turn,
      shortest_break,
    }
    [_, watching, walking, resting, shift, longest_turn, shortest_break, rest_lost] => TotalsRow {
      watching,
      walking,
      resting,
      shift,
      longest_turn,
      shortest_break,
      rest_lost,
    }
    else => panic("these aren't the table's columns")
  }
}

// What the notice of a trial says, which is "" if there's none.
pub fn notice(tab: BrowserTab) -> Text { tab.texts(css(".trial-notice [role='status']")).join("") }

pub fn untimed(tab: BrowserTab) -> List<Text> { tab.texts(css(".untimed li")) }

pub const all_clear = "Nothing goes wrong all day."

pub fn enter(tab: BrowserTab, field: Str, text: Str) {
  tab.type(field, text)
  tab.press("enter")
}

// Ticks or unticks "Leaves on time" for the guard, and goes on to a screen.
pub fn tick(tab: BrowserTab, name: Str, screen: Str) {
  tab.click("Guards")
  tab.click("{name} leaves on time")
  tab.click(screen)
}

// Where each match begins and ends across `frame`, in whole percents of its width.
pub fn extents(tab: BrowserTab, frame: Str, selector: Str) -> List<(F64, F64)> {
  outer = tab.bounding_box(css(frame))
  tab.bounding_boxes(css(selector)).map(box => {
    left = (box.x - outer.x) / outer.width * 100.0
    (left.round(), (left + box.width / outer.width * 100.0).round())
  })
}
