import ./clock { Span }
import ./helpers { pulling, small_plan, two_loops }

fn names(day: Day) -> List<Text> {
  untimed_walks(day).map(leg => "{day.plan.site_name(leg.from)}–{day.plan.site_name(leg.to)}")
}

test "a walk that's taken both ways, and again and again, is named once" {
  expect names(Day(two_loops())) == ["Station–Point"]
}

// Cy sets off at 10:30, Ann at 10:35 and Bo at 10:40.
test "a walk counts once it's started, even in the last minute" {
  untimed = Plan { ..small_plan(), walks: [] }
  expect names(Day(Plan { ..untimed, hours: Span { start: 600, end: 640 } }))
    == ["Station–Near", "Near–Far"]

  expect names(Day(Plan { ..untimed, hours: Span { start: 600, end: 641 } }))
    == ["Station–Near", "Near–Far", "Far–Station"]
}

test "a walk that nobody starts isn't named" {
  expect names(Day(Plan { ..small_plan(), walks: [] }, pulling(33, 600, 720))).is_empty()
}
