// The picture of the beach, with the controls that move it through the day.
import icons { Icon }
import ./beach_map { BeachMap }
import ./clock { time_label }
import ./desk
import ./playback

pub view Player() {
  <section id="player" class="panel" aria-label="The beach">
    <BeachMap/>
    <div class="transport">
      <button class="primary" on.click={playback.play_or_pause()}>
        if playback.is_playing {
          <Icon name={icons.pause}/>"Pause"
        } else {
          <Icon name={icons.play}/>"Play"
        }
      </button>
      <strong class="now">{time_label(playback.minute)}</strong>
      <input
        type="range"
        aria-label="Time of day"
        aria-valuetext={time_label(playback.minute)}
        min={desk.plan.hours.start}
        max={desk.plan.hours.end - 1}
        value={playback.minute}
        on.input={playback.go_to(value)}
      />
    </div>
  </section>
}
