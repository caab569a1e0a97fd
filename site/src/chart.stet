// The lanes of the timeline, ready to draw.
import unicode
import ./clock { Span, length_label }
import ./day { Day }
import ./findings { Finding }
import ./plan { Id, Stretch, Tower }
import ./runs { runs }
import ./shifts { Stint, stints, time_pulled }
import ./water { towers_over, watchers }

pub type Paint = watching | walking | delayed | resting | pulled | gap | one_watcher | more_watchers

// `shade` tells neighboring turns apart.
pub data Block { span: Span, paint: Paint, tip: Text, label: Text = "", shade: Int = 0 }

pub data Lane {
  key id: Id,
  label: Text,
  blocks: List<Block>,
  marks: List<Finding> = [],
  is_rookie: Bool = false,
}

pub fn water_lanes(day: Day) -> List<Lane> {
  day.plan.stretches.map(stretch => {
    Lane { id: stretch.id, label: stretch.name, blocks: water_blocks(day, stretch) }
  })
}

fn water_blocks(day: Day, stretch: Stretch) -> List<Block> {
  towers = towers_over(day.plan, stretch.id)
  counts = day.frames.map(posts => watchers(posts, towers))
  runs(counts, day.plan.hours.start).map(run => {
    tip = "{run.span.label()} {stretch.name}: {watchers_label(run.value)}"
    Block { span: run.span, paint: water_paint(run.value), tip }
  })
}

pub table water_paint(count: Int) -> Paint {
  0    => :gap
  1    => :one_watcher
  else => :more_watchers
}

pub fn watchers_label(count: Int) -> Text {
  if count == 0 { "unwatched" } else { "{count} watching" }
}

pub fn guard_lanes(day: Day, loop_id: Id, found: [Finding]) -> List<Lane> {
  var lanes = List<Lane>()
  for at, guard in day.plan.guards {
    if guard.loop_id != loop_id or not day.plan.works_today(guard) { continue }
    pulled = time_pulled(day, at)
    blocks = stints(day, at).flat_map(stint => stint_blocks(day, loop_id, stint, pulled))
    marks = found.filter(finding => finding.subject == guard.id)
    lanes.push(Lane { id: guard.id, label: guard.name, blocks, marks, is_rookie: guard.is_rookie })
  }

  lanes
}

fn stint_blocks(day: Day, loop_id: Id, stint: Stint, pulled: Span?) -> List<Block> {
  span = stint.span
  match stint.value {
    :watching(tower) => {
      label = day.plan.site_name(:tower(tower))
      shade = day.plan.towers_in(loop_id).find_where(it => it.id == tower)
        else panic("the tower is in another loop")
      [Block { span, paint: :watching, tip: tip(span, "Watching at {label}"), label, shade }]
    }
    :walking(walk) => {
      // The delay is drawn last, where it cuts into whatever the walk leads to.
      on_time = Span { ..span, end: min(span.end, walk.arrives - walk.delay) }
      late = Span { ..span, start: on_time.end }
      to = day.plan.site_name(walk.to)
      var blocks: List<Block> = [
        Block { span: on_time, paint: :walking, tip: tip(on_time, "Walking to {to}") },
      ]
      if late.minutes() > 0 {
        blocks.push(Block {
          span: late,
          paint: :delayed,
          tip: tip(late, "Delayed on the way to {to}"),
        })
      }

      blocks
    }
    :resting(_) => [
      Block { span, paint: :resting, tip: tip(span, "Resting"), label: "{span.minutes()}" },
    ]
    :off_shift if pulled is some(away) and span.has(away.start) => [
      Block { span: away, paint: :pulled, tip: tip(away, "Pulled away"), label: "Pulled" },
    ]
    :off_shift => []
  }
}

pub fn tower_lanes(day: Day, loop_id: Id) -> List<Lane> {
  day.plan.towers_in(loop_id).map(tower => {
    Lane { id: tower.id, label: tower.name, blocks: chair_blocks(day, tower) }
  })
}

fn chair_blocks(day: Day, tower: Tower) -> List<Block> {
  sitters = day.frames.map(posts => posts.find(:watching(tower.id)))
  runs(sitters, day.plan.hours.start).map(run => {
    span = run.span
    at = run.value else return Block { span, paint: :gap, tip: tip(span, "Empty"), label: "Empty" }
    label = day.plan.guards[at].name
    Block { span, paint: :watching, tip: tip(span, label), label, shade: at }
  })
}

fn tip(span: Span, what: Str) -> Text { "{span.label()} {what}, {length_label(span.minutes())}" }

// What comes before the number that a label ends in, and that number, which may be "".
pub fn split_at_number(label: Str) -> (Text, Text) {
  var stem = "", number = ""
  for letter in label.chars {
    number.push_char(letter)
    if not unicode.is_digit(letter) {
      stem.add(number)
      number.clear()
    }
  }

  (stem, number)
}

expect split_at_number("Pier 3, tower 11") == ("Pier 3, tower ", "11")
expect split_at_number("Post 2 West") == ("Post 2 West", "") and split_at_number("20") == ("", "20")

// The whole hours to mark along the top.
pub fn hour_marks(hours: Span) -> List<Int> {
  var marks = List<Int>()
  for minute in hours.start..=hours.end {
    if minute % 60 == 0 { marks.push(minute) }
  }

  marks
}
