// The moment of the day that's being shown.
import ./clock { Span }
import ./desk

const minutes_a_second = 5.0

// The page opens in the middle of the sample's first round of reliefs.
var wanted = 10.0 * 60.0 + 43.0
pub var is_playing = false

live last_minute = desk.plan.hours.end - 1

// The hours can change under the clock, so it's held inside them as it's read.
pub live time = @wanted.clamp(F64(desk.plan.hours.start), F64(@last_minute))
pub live minute = @time.floor().to_int_clamped(desk.plan.hours.start, @last_minute)

// From now, for this long or until closing.
pub fn next_minutes(count: Int) -> Span {
  Span { start: @minute, end: @minute + count }.within(desk.plan.hours)
}

pub fn go_to(target: Int) {
  @is_playing = false
  @wanted = F64(target)
}

pub fn play_or_pause() {
  if not @is_playing and @minute == @last_minute { @wanted = F64(desk.plan.hours.start) }
  @is_playing = not @is_playing
}

task play {
  run while @is_playing

  var last_frame = await Window.next_frame()
  while @minute < @last_minute {
    now = await Window.next_frame()

    // A hidden tab gets no frames, and shouldn't jump ahead when it's shown again.
    @wanted = @time + min(now - last_frame, 250.0) / 1000.0 * minutes_a_second
    last_frame = now
  }

  @is_playing = false
}
