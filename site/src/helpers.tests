// The beaches and trials that the tests share.
import json
import random
import ./clock { Span }
import ./day { Day }
import ./plan { Guard, Loop, OwnHours, Plan, Site, Stretch, TimedWalk, Tower }
import ./sample { sample_plan }
import ./trial { Crowds, Pull, Trial }

// Where each guard and tower is in its list, as in `beach.guards[bo]`. These are the small plan's.
pub const ann = 0
pub const bo = 1
pub const cy = 2
pub const di = 3
pub const ed = 4
pub const near = 0
pub const far = 1

expect [ann, bo, cy, di, ed].map(at => two_loops().guards[at].name)
  == ["Ann", "Bo", "Cy", "Di", "Ed"]

expect [near, far].map(at => small_plan().towers[at].name) == ["Near", "Far"]

// And these are the sample's.
pub const noor = 0
pub const theo = 1
pub const kai = 3
pub const dev = 4
pub const imani = 5
pub const sam = 8
pub const dune = 0
pub const cove = 1
pub const jetty = 2
pub const plaza = 3
pub const pier = 4
pub const inlet = 5

expect [noor, theo, kai, dev, imani, sam].map(at => sample_plan().guards[at].name)
  == ["Noor", "Theo", "Kai", "Dev", "Imani", "Sam"]

expect [dune, cove, jetty, plaza, pier, inlet].map(at => sample_plan().towers[at].name)
  == ["Dune", "Cove", "Jetty", "Plaza", "Pier", "Inlet"]

// One loop, open from 10:00 to 12:00. The walks take 2, 3 and 5 minutes, so a break is 20.
pub fn small_plan() -> Plan {
  Plan {
    name: "Small Beach",
    hours: Span { start: 600, end: 720 },
    loops: [Loop { id: 1, name: "Loop" }],
    stretches: [
      Stretch { id: 11, name: "Left" },
      Stretch { id: 12, name: "Middle" },
      Stretch { id: 13, name: "Right" },
    ],
    towers: [
      Tower { id: 21, name: "Near", sees: [11, 12], loop_id: 1 },
      Tower { id: 22, name: "Far", sees: [12, 13], loop_id: 1 },
    ],
    guards: [
      Guard { id: 31, name: "Ann", loop_id: 1 },
      Guard { id: 32, name: "Bo", loop_id: 1 },
      Guard { id: 33, name: "Cy", loop_id: 1 },
    ],
    walks: [
      TimedWalk { from: :station, to: :tower(21), minutes: 2 },
      TimedWalk { from: :tower(21), to: :tower(22), minutes: 3 },
      TimedWalk { from: :tower(22), to: :station, minutes: 5 },
    ],
  }
}

// A second loop, with one chair and a relief every 45 minutes. It's listed after the first.
pub fn two_loops() -> Plan {
  var beach = small_plan()
  beach.loops.push(Loop { id: 2, name: "Other loop", interval: 45 })
  beach.towers.push(Tower { id: 23, name: "Point", loop_id: 2 })
  beach.guards.push(Guard { id: 34, name: "Di", loop_id: 2 })
  beach.guards.push(Guard { id: 35, name: "Ed", loop_id: 2 })
  beach
}

// The small plan, under limits that it breaks. Nobody has the radio that Far needs.
pub fn strict_plan() -> Plan {
  var beach = Plan { ..small_plan(), longest_turn: 31, shortest_break: 21 }
  beach.towers[far].needs = ["Radio"]
  beach
}

// Three older forms of a saved plan still open, and each lacks more than the last. In this one, no
// guard can leave on time.
pub fn text_without_ticks(plan: Plan) -> Text {
  text = json.encode(plan).replace(`,"leaves_on_time":false`, "")
  if text.contains("leaves_on_time") { panic("a guard's tick is still there") }
  text
}

// This one also lacks the guards' hours and the handover.
pub fn text_without_shifts(plan: Plan) -> Text {
  text = text_without_ticks(plan).replace(`,"hours":{"start":null,"end":null}`, "")
  if text.contains("null") { panic("a guard's hours are still there") }
  var tree = json.parse(text).tree()
  _ = tree.remove("handover") else panic("every plan has a handover")
  tree.json()
}

// This one also lacks the limit on the time without a break.
pub fn text_without_break_limit(plan: Plan) -> Text {
  var tree = json.parse(text_without_shifts(plan)).tree()
  _ = tree.remove("longest_without_break") else panic("every plan has the limit")
  tree.json()
}

pub fn pulling(guard_id: Int, start: Int, end: Int) -> Trial {
  Trial { pull: Pull { guard_id, span: Span { start, end } } }
}

pub fn crowded(start: Int, end: Int, delay: Int) -> Trial {
  Trial { crowds: Crowds { span: Span { start, end }, delay } }
}

// The sample, in which Kai ends at 13:30 and Sam joins his loop at 13:00.
pub fn sam_for_kai() -> Plan {
  var beach = sample_plan()
  beach.guards[kai].hours = OwnHours { end: 810 }
  beach.guards[sam].hours = OwnHours { start: 780 }
  beach.guards[sam].loop_id = 1
  beach.walks.push(TimedWalk { from: :tower(21), to: :station, minutes: 6 })
  beach
}

// A plan that's made from the sample, without the sample's two flaws.
pub fn mended(take beach: Plan) -> Plan {
  for edit guard in beach.guards { guard.is_rookie = false }
  beach.guards[dev].qualifications.push("Rescue board")
  beach
}

// The sample from 7:00 to 21:00. Its crew ends at 14:00, and a copy of it starts at 13:15.
pub fn two_crews() -> Plan {
  var beach = Plan { ..sample_plan(), hours: Span { start: 420, end: 1260 } }
  for at, guard in sample_plan().guards[..8] {
    beach.guards[at].hours = OwnHours { end: 840 }
    beach.guards.push(Guard { ..guard, id: 50 + at, hours: OwnHours { start: 795 } })
  }

  beach
}

// A city's worth: 8 loops, 24 towers and 40 guards, from 7:00 to 21:00. Each loop has one rookie.
pub fn large_plan() -> Plan {
  Plan {
    name: "Long Beach",
    hours: Span { start: 7 * 60, end: 21 * 60 },
    longest_turn: 45,
    loops: List.filled_by(8, id => Loop { id, name: "Loop {id + 1}" }),
    stretches: List.filled_by(25, at => Stretch { id: 100 + at, name: "Stretch {at + 1}" }),
    towers: List.filled_by(24, at => Tower {
      id: 200 + at,
      name: "T{at + 1}",
      sees: [100 + at, 101 + at],
      loop_id: at / 3,
    }),
    guards: List.filled_by(40, at => Guard {
      id: 300 + at,
      name: "Guard {at + 1}",
      is_rookie: at % 5 == 0,
      loop_id: at / 5,
    }),
  }
}

// Every generated beach opens at 10:07. No interval divides that, so reliefs that were counted from
// midnight or from the hour would show. Two hours hold several laps, and are quick to play.
pub const random_opening = 10 * 60 + 7
pub const random_minutes = 2 * 60
pub const random_closing = random_opening + random_minutes
pub const random_hours = Span { start: random_opening, end: random_closing }

// Each minute in which such a beach is open.
pub fn random_clock() -> List<Int> { List.filled_by(random_minutes, at => random_opening + at) }

// Shifts, pulls and crowds are drawn from a little before opening, and shifts up to a little after
// closing, so that some have to be cut.
const earliest_drawn = random_opening - 7
const latest_drawn = random_closing + 8

// Up to three loops over two hours, with tight limits, so that most days have several findings of
// each kind. Some towers are closed, some guards are off, and some loops are short of guards.
pub fn random_plan(seed: u32) -> Plan {
  var rng = random.new(seed)
  (loops, skills) = (1 + rng.below(3), List.filled_by(3, at => "Skill {at}"))
  var beach = Plan {
    name: "Random Beach",
    hours: random_hours,
    longest_turn: 8 + rng.below(20),
    shortest_break: 1 + rng.below(15),
    loops: List.filled_by(loops, id => Loop { id, name: "Loop {id}", interval: 8 + rng.below(20) }),
    stretches: List.filled_by(4, at => Stretch { id: 10 + at, name: "Stretch {at}" }),
  }

  for at in 0..rng.below(3 * loops + 2) {
    beach.towers.push(Tower {
      id: 20 + at,
      name: "Tower {at}",
      sees: rng.sample([10, 11, 12, 13], rng.below(4)),
      needs: rng.sample(skills, rng.below(3)),
      loop_id: if rng.chance(0.9) { some(rng.below(loops)) } else { none },
    })
  }

  for at in 0..beach.towers.size + rng.below(3 * loops) {
    beach.guards.push(Guard {
      id: 40 + at,
      name: "Guard {at}",
      is_rookie: rng.chance(0.4),
      qualifications: rng.sample(skills, rng.below(4)),
      loop_id: if rng.chance(0.9) { some(rng.below(loops)) } else { none },
    })
  }

  sites = [Site.station] + beach.towers.map(tower => Site.tower(tower.id))
  for at, from in sites {
    for to in sites[..at] {
      beach.walks.push(TimedWalk { from, to, minutes: 1 + rng.below(6) })
    }
  }

  beach.longest_without_break = 10 + rng.below(50)
  beach
}

// Such a beach, on which some guards start late and some end early, and a few miss the day.
pub fn staggered_plan(seed: u32) -> Plan {
  var beach = random_plan(seed), rng = random.stream(seed, 3)
  beach.handover = 1 + rng.below(30)
  reach = latest_drawn - earliest_drawn
  for edit guard in beach.guards {
    start = if rng.chance(0.3) { some(earliest_drawn + rng.below(reach)) } else { none }
    end = if rng.chance(0.5) {
      some((start else earliest_drawn) + 1 + rng.below(reach))
    } else {
      none
    }

    guard.hours = OwnHours { start, end }
  }

  beach
}

// A staggered beach on which most guards leave on time. Few ends fall on a walk by chance, so some
// are moved to a minute when their guard was walking, and the handover is short.
pub fn punctual_plan(seed: u32) -> Plan {
  var beach = staggered_plan(seed), rng = random.stream(seed, 4)
  beach.handover = 1 + rng.below(8)
  day = Day(beach)
  for at in 0..beach.guards.size {
    beach.guards[at].leaves_on_time = rng.chance(0.7)
    walking = random_clock().filter(it => day.posts_at(it)[at] is :walking(_))
    if not walking.is_empty() and rng.chance(0.4) {
      beach.guards[at].hours = OwnHours {
        ..beach.guards[at].hours,
        end: walking[rng.below(walking.size)] + 1,
      }
    }
  }

  beach
}

// A pull and some crowds for such a beach. Either may come to nothing.
pub fn random_trial(seed: u32) -> Trial {
  var rng = random.stream(seed, 1)
  leaves = earliest_drawn + rng.below(random_minutes)
  gather = earliest_drawn + rng.below(random_minutes)
  Trial {
    pull: pulling(40 + rng.below(6), leaves, leaves + rng.below(60)).pull,
    crowds: crowded(gather, gather + rng.below(60), 1 + rng.below(8)).crowds,
  }
}
