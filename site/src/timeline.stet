// The whole day at a glance, with a lane for each stretch and for each guard or tower.
import page
import ./chart { Lane, guard_lanes, hour_marks, split_at_number, tower_lanes, water_lanes }
import ./clock { Span, time_label }
import ./desk
import ./findings { Flaw }
import ./playback
import ./trial_state

// The pixels that are kept in view on each side of the playhead, for its time and what comes next.
const playhead_room = 60.0

pub view Timeline() {
  var by_tower = false
  var is_scrubbing = false
  live hours = desk.plan.hours

  fn scrub(pointer: PointerEvent) {
    offset = (pointer.x / pointer.width * F64(@hours.minutes())).floor()
    playback.go_to(@hours.start + offset.to_int_clamped(0, @hours.minutes() - 1))
  }

  task follow_playhead {
    restart on playback.minute, @is_scrubbing

    await next_draw()

    // Making room would slide the lanes under a pointer that's held still, and so move the clock.
    show_playhead(if @is_scrubbing { 0.0 } else { playhead_room })
  }

  <section class="panel" aria-label="Timeline">
    <header class="row">
      <h2>"Timeline"</h2>
      <div class="segmented end" role="group" aria-label="Lanes">
        <button aria-pressed={not @by_tower} on.click={@by_tower = false}>"By guard"</button>
        <button aria-pressed={@by_tower} on.click={@by_tower = true}>"By tower"</button>
      </div>
    </header>
    <div id="timeline-scroller" class="scroller">
      <div
        class="lanes"
        style.min-width="{@hours.minutes() * 3 / 2}px"
        on.pointerdown={
          // A finger may be scrolling, so it only moves the clock by a tap.
          @is_scrubbing = event.button == 0 and not event.touch and is_past_names(event)
          if @is_scrubbing { scrub(event) }
        }
        on.pointermove={if @is_scrubbing { scrub(event) }}
        on.pointerup={
          if event.touch and is_past_names(event) { scrub(event) }
          @is_scrubbing = false
        }
        on.pointercancel={@is_scrubbing = false}
      >
        <Playhead hours={@hours}/>
        <div class="axis" aria-hidden="true">
          for minute in hour_marks(@hours) {
            <span style.left="{share(@hours, minute - @hours.start)}%">{time_label(minute)}</span>
          }
        </div>
        for rota in desk.plan.loops {
          <div class="crew-lanes">
            <h3>{rota.name}</h3>
            lanes = if @by_tower {
              tower_lanes(trial_state.played, rota.id)
            } else {
              guard_lanes(trial_state.played, rota.id, trial_state.found_in_trial)
            }
            for lane in lanes { <LaneView lane={lane} hours={@hours}/> }
          </div>
        }
        <div class="water-lanes">
          <h3>"Water"</h3>
          for lane in water_lanes(trial_state.played) { <LaneView lane={lane} hours={@hours}/> }
        </div>
      </div>
    </div>
    <Legend/>
  </section>
}

// The part of the lanes that shows beside their names, in pixels from opening.
fn part_in_view() -> (F64, F64)? {
  (scroller, lanes) = (try page.rect("#timeline-scroller"), try page.rect(".lanes"))
  names = try page.rect(".water-lanes h3")
  (names.x + names.width - lanes.x, scroller.x + scroller.width - lanes.x)
}

fn is_past_names(pointer: PointerEvent) -> Bool {
  part_in_view() is some((left, _)) and pointer.x >= left
}

// This scrolls only sideways, so that the page stays on whatever is being watched.
fn show_playhead(room: F64) {
  (left, right) = part_in_view() else return
  (some(lanes), some(playhead)) = (page.rect(".lanes"), page.rect(".playhead")) else return
  (at, margin) = (playhead.x - lanes.x, min(room, (right - left) / 2.0))
  shift = min(at - margin - left, max(at + playhead.width + margin - right, 0.0))
  if shift == 0.0 { return }
  Window.scroll("timeline-scroller", (left + shift).round().to_int() else return, 0)
}

view Playhead(hours: Span) {
  <div class="playhead" style.left="{share(hours, playback.minute - hours.start)}%">
    <span>{time_label(playback.minute)}</span>
  </div>
}

view LaneView(lane: Lane, hours: Span) {
  <div class="lane" role="group" aria-label="Lane of {lane.label}">
    <div class="lane-name">
      <Label text={lane.label}/>
      if lane.is_rookie { <abbr class="rookie-tag" title="Rookie">"R"</abbr> }
    </div>
    for block in lane.blocks key block.span.start {
      <div
        class="block {block.paint.name} shade-{block.shade % 3}"
        role="img"
        aria-label={block.tip}
        data-tip={block.tip}
        style.left="{share(hours, block.span.start - hours.start)}%"
        style.width="{share(hours, block.span.minutes())}%"
      >
        if block.label != "" { <Label text={block.label}/> }
      </div>
    }
    for at, mark in lane.marks key at {
      <div
        class="mark flaw-{mark.flaw.name}"
        data-tip={mark.text}
        style.left="{share(hours, mark.span.start - hours.start)}%"
        style.width="{share(hours, mark.span.minutes())}%"
      ></div>
    }
  </div>
}

// A number is what tells such names as Tower 1 and Tower 11 apart, so the rest is cut first.
view Label(text: Str) {
  (stem, number) = split_at_number(text)

  <span class="label" class.one-digit={number.char_count() == 1} dir="auto">
    if stem != "" { <span class="stem">{stem}</span> }
    if number != "" { <span class="number">{number}</span> }
  </span>
}

view Legend() {
  <ul class="legend">
    <li><i class="watching"></i>"Watching"</li>
    <li><i class="walking"></i>"Walking"</li>
    <li><i class="delayed"></i>"Delayed"</li>
    <li><i class="resting"></i>"Resting, in minutes"</li>
    <li><i class="one_watcher"></i>"One guard sees it"</li>
    <li><i class="more_watchers"></i>"Two or more"</li>
    <li><i class="gap"></i>"Nobody"</li>
    for flaw in Flaw.all {
      if flaw != :unwatched {
        <li><i class="mark flaw-{flaw.name}"></i>{flaw.heading}</li>
      }
    }
  </ul>
}

// What percentage of the day this many minutes are.
fn share(hours: Span, minutes: Int) -> F64 { F64(minutes) * 100.0 / F64(hours.minutes()) }
