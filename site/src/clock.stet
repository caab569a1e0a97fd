// Times of day, which are counted in whole minutes from midnight.
import json { Json }

pub const minutes_in_a_day = 24 * 60

// The minutes from `start` up to `end`, which isn't one of them.
pub data Span { start: Int, end: Int }
pub Span is Json

pub fn Span.minutes(self) -> Int { @end - @start }

// Many claims call this, so it has one of its own.
pub fn Span.has(self, minute: Int) -> Bool {
  claim result == any own in @start..@end { own == minute }

  @start <= minute < @end
}

// The part that's inside `limits`, which is empty if there's none.
pub fn Span.within(self, limits: Span) -> Span {
  Span { start: @start.clamp(limits.start, limits.end), end: @end.clamp(limits.start, limits.end) }
}

pub fn Span.label(self) -> Text { "{time_label(@start)}–{time_label(@end)}" }

pub fn time_label(minute: Int) -> Text { "{minute / 60}:{(minute % 60).zero_pad(2)}" }

pub fn length_label(minutes: Int) -> Text {
  if minutes < 60 { return "{minutes} min" }
  if minutes % 60 == 0 { return "{minutes / 60} h" }
  "{minutes / 60} h {minutes % 60} min"
}

expect time_label(545) == "9:05"
expect Span { start: 0, end: minutes_in_a_day }.label() == "0:00–24:00"
expect [0, 59, 60, 125].map(length_label) == ["0 min", "59 min", "1 h", "2 h 5 min"]
