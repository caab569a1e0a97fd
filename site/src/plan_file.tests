import random
import unicode
import ./cards { cards_of }
import ./day { Day }
import ./edits
import ./findings { findings_of }
import ./helpers { cy, far, random_plan, small_plan }
import ./sample { sample_plan }
import ./shelf { Shelf }

test "a damaged plan is refused" {
  text = json.encode(small_plan())
  expect read_plan(text) == small_plan()
  (sound, damaged) = each(
    (`"id":32`, `"id":31`),
    (`"loop_id":1`, `"loop_id":9`),
    (`[11,12]`, `[11,14]`),
    (`"id":22`, `"id":23`),
    (`"minutes":2`, `"minutes":0`),
    (`"end":720`, `"end":600`),
  )
  expect read_plan(text.replace(sound, damaged)) is none
}

test "a plan is refused for any one thing that it mentions and hasn't got" {
  var beach = small_plan()
  match each(0..4) {
    0 => beach.guards[cy].loop_id = 9
    1 => beach.towers[far].loop_id = 9
    2 => beach.walks[2].from = :tower(29)
    else => beach.walks[2].to = :tower(29)
  }

  expect read_plan(json.encode(beach)) is none
}

test "a file reads back however it's laid out, and is refused if any name in it is wrong" (
  seed: u32,
  which: u16,
) {
  text = json.encode(random_plan(seed))
  expect read_plan(json.pretty(text)) == random_plan(seed)

  name_ends = List.filled_by(text.size, at => at).filter(at => text[at..].starts_with(`":`))
  end = name_ends[Int(which) % name_ends.size]
  expect read_plan("{text[..end]}x{text[end..]}") is none
}

test "a file is refused if any part of the plan is missing, but for those that older files lack" {
  text = json.encode(sample_plan())
  var tree = json.parse(text).tree()
  for member in json.parse(text).root().entries() {
    part = tree.remove(member.name) else panic("the part was just listed")
    is_optional = member.name is "longest_without_break" | "handover"
    expect read_plan(tree.json()) == if is_optional { some(sample_plan()) } else { none }
    _ = tree.put(member.name, part)
    expect read_plan(tree.json()) == sample_plan()
  }
}

// A copy of a plan's tree, in which the member at `path` is gone or null.
data Damage { path: Text, tree: json.Tree }

// Every such copy, for the members at any depth.
fn damages(tree: json.Tree, path: Str, is_nulled: Bool) -> List<Damage> {
  var found = List<Damage>()
  if tree is :list(items) {
    for at, item in items {
      for inner in damages(item, path, is_nulled) {
        var changed = copy items
        changed[at] = inner.tree
        found.push(Damage { path: inner.path, tree: :list(changed) })
      }
    }
  }

  for member in tree.root().as_object() else return found {
    var changed = copy tree
    value = changed.remove(member.name) else panic("the member was just listed")
    if is_nulled { _ = changed.put(member.name, :null) }
    found.push(Damage { path: "{path}/{member.name}", tree: changed })
    for inner in damages(value, "{path}/{member.name}", is_nulled) {
      _ = changed.put(member.name, inner.tree)
      found.push(Damage { path: inner.path, tree: changed })
    }
  }

  found
}

// What older plans lack, and what names no loop or no time by being left out.
const may_be_missing: List<Text> = [
  "/longest_without_break", "/handover", "/guards/hours", "/guards/leaves_on_time",
  "/towers/loop_id", "/guards/loop_id", "/guards/hours/start", "/guards/hours/end",
]

test "however a plan comes in, it's refused for any field that it lacks, but for those that may be missing" {
  is_nulled = each(false, true)
  for damage in damages(json.parse(json.encode(sample_plan())).tree(), "", is_nulled) {
    is_allowed = may_be_missing.has(damage.path)
    if is_nulled and is_allowed { continue }
    text = damage.tree.json()
    for opened in [read_plan(text), read_kept_plan(text), Shelf { texts: [text] }.plans().first()] {
      expect (damage.path, opened is not none) == (damage.path, is_allowed)
    }
  }
}

test "a guard's picked times must be on the clock, with the end after the start" {
  (hours, is_sound) = each(
    (`{"start":809,"end":810}`, true),
    (`{"start":0,"end":1440}`, true),
    (`{"start":1439,"end":null}`, true),
    (`{"start":null,"end":1}`, true),
    (`{"start":810,"end":810}`, false),
    (`{"start":811,"end":810}`, false),
    (`{"start":-1,"end":null}`, false),
    (`{"start":1440,"end":null}`, false),
    (`{"start":null,"end":0}`, false),
    (`{"start":null,"end":1441}`, false),
  )
  text = json.encode(small_plan()).replace(`{"start":null,"end":null}`, hours)
  expect (read_plan(text) is not none) == is_sound
  expect (read_kept_plan(text) is not none) == is_sound
}

// The same qualifications as a hand might write them, with some repeats and blanks at the end.
fn carelessly(names: [Text], seed: u32, owner: Id) -> List<Text> {
  var rng = random.stream(seed, owner)
  extras = (names + [""]).filter(_ => rng.chance(0.2))
  (names + extras).map(name => {
    spellings = [name, unicode.lower(name), unicode.upper(name)]
    spaces = ["", " ", "\t", "\u{a0}"]
    "{spaces[rng.below(4)]}{spellings[rng.below(3)]}{spaces[rng.below(4)]}"
  })
}

fn flaws_of(plan: Plan) -> List<Text> {
  findings_of(Day(plan)).map(it => unicode.lower("{it.span.label()} {it.text}"))
}

test "however a plan comes in, its qualifications' capitals and outer spaces don't matter" (
  seed: u32,
) {
  tidy = json.decode<Plan>(json.encode(random_plan(seed)).replace("Skill 1", "Équipe"))
  var beach = copy tidy
  for edit tower in beach.towers { tower.needs = carelessly(tower.needs, seed, tower.id) }
  for edit guard in beach.guards {
    guard.qualifications = carelessly(guard.qualifications, seed, guard.id)
  }

  text = json.encode(beach)
  for opened in [read_plan(text), read_kept_plan(text), Shelf { texts: [text] }.plans().first()] {
    plan = opened else panic("the plan was refused")
    expect flaws_of(plan) == flaws_of(tidy)
    expect unicode.lower(json.encode(plan)) == unicode.lower(json.encode(tidy))
  }
}

type Pick = u8

type Step =
  | add_loop
  | add_guard
  | add_tower
  | add_stretch
  | remove(Pick)
  | assign(Pick, Pick)
  | see(Pick, Pick)

fn take_step(edit plan: Plan, step: Step) {
  match step {
    :add_loop => _ = edits.add_loop(edit plan)
    :add_guard => _ = edits.add_guard(edit plan)
    :add_tower => _ = edits.add_tower(edit plan)
    :add_stretch => _ = edits.add_stretch(edit plan)
    :remove(what) => edits.remove(edit plan, pick(ids_in(plan), what) else return)
    :assign(what, to) => edits.assign_last(
      edit plan,
      pick(ids_in(plan), what) else return,
      pick(plan.loops.map(it => it.id), to),
    )
    :see(tower, stretch) => edits.toggle_sight(
      edit plan,
      pick(plan.towers.map(it => it.id), tower) else return,
      pick(plan.stretches.map(it => it.id), stretch) else return,
    )
  }
}

fn pick(ids: [Id], number: Pick) -> Id? { ids.get(Int(number) % (ids.size + 1)) }

test "however a plan is edited, it reads back, and its day can be played and printed" (
  steps: List<Step>,
) {
  var beach = Plan { ..sample_plan(), hours: small_plan().hours }
  for step in steps { take_step(edit beach, step) }
  expect read_plan(json.encode(beach)) == beach

  played = Day(beach)
  expect cards_of(played, findings_of(played)).size
    == beach.guards.count(it => it.loop_id is not none)
}
