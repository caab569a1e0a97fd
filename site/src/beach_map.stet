// The beach from above, at the moment that's being shown.
import ./chart { water_paint, watchers_label }
import ./clock { time_label }
import ./desk
import ./plan { Guard, Site, Stretch, Tower }
import ./playback
import ./post { Post }
import ./scene { Point, Scene, height, tower_ground }
import ./trial { Pull, new_pull_minutes }
import ./trial_state
import ./water { is_alone, towers_over, watchers }

const shoreline = 128.0

pub view BeachMap() {
  live layout = Scene(desk.plan)
  live posts = copy trial_state.played.posts_at(playback.minute)

  <div class="map" tabindex="-1">
    <svg
      viewBox="0 0 {@layout.width} {height}"
      role="group"
      aria-label="The beach at {time_label(playback.minute)}"
      style.min-width="{@layout.width * 0.72}px"
    >
      <linearGradient id="beam" x1="0" y1="1" x2="0" y2="0">
        <stop offset="0" stop-color="#fff6c4" stop-opacity="0.75"/>
        <stop offset="1" stop-color="#d8fbff" stop-opacity="0.04"/>
      </linearGradient>
      <rect class="sand" width={@layout.width} height={height}/>
      <rect class="sea" width={@layout.width} height={shoreline}/>
      for at, stretch in desk.plan.stretches {
        <Water
          stretch={stretch}
          left={F64(at) * @layout.stretch_width}
          width={@layout.stretch_width}
          count={watchers(@posts, towers_over(desk.plan, stretch.id))}
        />
      }
      <path class="foam" d={surf_line(@layout.width)}/>
      <Paths layout={@layout}/>
      for tower in desk.plan.towers {
        if @posts.has(:watching(tower.id)) { <Sight tower={tower} layout={@layout}/> }
      }
      for tower in desk.plan.towers {
        <Chair
          tower={tower}
          x={@layout.chair(tower.id).x}
          is_taken={@posts.has(:watching(tower.id))}
        />
      }
      <Station at={@layout.door(:station)}/>
      for at, guard in desk.plan.guards {
        spot = @layout.spot(desk.plan, @posts, at, playback.time) else continue
        <Figure
          guard={guard}
          post={@posts[at]}
          at={spot}
          is_alone={is_alone(desk.plan, @posts, at)}
        />
      }
    </svg>
  </div>
}

view Water(stretch: Stretch, left: F64, width: F64, count: Int) {
  <g
    class="stretch {water_paint(count).name}"
    role="img"
    aria-label="{stretch.name}: {watchers_label(count)}"
  >
    <rect x={left} width={width} height={shoreline}/>
    <line x1={left} x2={left} y2={shoreline}/>
    <text class="stretch-name" x={left + width / 2.0} y="21">{shortened(stretch.name, 14)}</text>
    <text class="stretch-cover" x={left + width / 2.0} y="37">{watchers_label(count)}</text>
  </g>
}

view Sight(tower: Tower, layout: Scene) {
  eye = layout.chair(tower.id)

  <g class="sight">
    for at, stretch in desk.plan.stretches {
      if not tower.sees.has(stretch.id) { continue }
      left = F64(at) * layout.stretch_width
      <polygon points="{eye.x},{eye.y - 12.0} {left},48 {left + layout.stretch_width},48"/>
    }
  </g>
}

view Paths(layout: Scene) {
  for rota in desk.plan.loops {
    for at, from in desk.plan.stops(rota.id) key at {
      <path class="trail" d={layout.path(from, desk.plan.stop_after(rota.id, from))}/>
    }
  }
}

view Chair(tower: Tower, x: F64, is_taken: Bool) {
  <g
    class="tower"
    class.is-empty={not is_taken}
    class.is-closed={tower.loop_id is none}
    transform="translate({x} {tower_ground})"
  >
    <ellipse class="shadow" cy="1" rx="26" ry="4"/>
    <path class="legs" d="M-12 -30 L-18 0 M12 -30 L18 0 M-13 -26 L17 -5 M13 -26 L-17 -5"/>
    <path class="deck" d="M-20 -30 h40 v-15 h-4 v9 h-32 v-9 h-4 z"/>
    <text class="tower-name" y="17">{shortened(tower.name, 12)}</text>
    if not is_taken {
      <text class="vacancy" y="-50">
        if tower.loop_id is none { "Closed" } else { "Empty" }
      </text>
    }
  </g>
}

view Station(at: Point) {
  <g class="station" transform="translate({at.x} {at.y})">
    <rect x="-32" y="-18" width="64" height="34" rx="2"/>
    <path d="M-40 -17 L-26 -34 H26 L40 -17 z"/>
    <text y="4">"Station"</text>
  </g>
}

view Figure(guard: Guard, post: Post, at: Point, is_alone: Bool) {
  name = shortened(guard.name, 10)
  half_width = 8.0 + 3.6 * F64(name.char_count())

  <g
    class="figure"
    class.is-rookie={guard.is_rookie}
    class.is-on-duty={post is :watching(_)}
    transform="translate({at.x} {at.y})"
    role="button"
    tabindex="0"
    aria-label={doing(guard, post, is_alone)}
    aria-description="Pulls this guard away"
    data-tip="Pull {guard.name} away"
    on.click={pull_now(guard)}
    on.keydown.enter={pull_now(guard)}
    on.keydown.space.prevent={pull_now(guard)}
  >
    if is_alone {
      <circle class="halo" cy="-8" r="27"/>
      <text class="alone" y="-41">"Alone"</text>
    }
    <circle class="head" cy="-15" r="7"/>
    <path class="cap" d="M-7.5 -16 a7.5 7.5 0 0 1 15 0 h4 v1.5 h-19 z"/>
    <rect x={-half_width} y="-8" width={2.0 * half_width} height="18" rx="9"/>
    <text class="guard-name" y="5">{name}</text>
  </g>
}

fn pull_now(guard: Guard) {
  trial_state.set_pull(Pull { guard_id: guard.id, span: playback.next_minutes(new_pull_minutes) })
}

fn doing(guard: Guard, post: Post, is_alone: Bool) -> Text {
  match post {
    :watching(tower) if is_alone => "{guard.name} is alone at {desk.plan.site_name(:tower(tower))}"
    :watching(tower) => "{guard.name} is watching at {desk.plan.site_name(:tower(tower))}"
    :walking(walk) => "{guard.name} is walking to {desk.plan.site_name(walk.to)}"
    :resting(_) => "{guard.name} is resting"
    :off_shift => "{guard.name} is away"
  }
}

// A band of scallops along the edge of the sea.
fn surf_line(width: F64) -> Text {
  waves = (width / 50.0).ceil().to_int_clamped(0, 100_000)
  "M0 {shoreline - 2.0} {"q25 -7 50 0 ".repeat(waves)} v8 {"q-25 9 -50 0 ".repeat(waves)}z"
}

fn shortened(name: Str, most: Int) -> Text {
  if name.char_count() <= most { return name }

  var kept = ""
  for letter in name.chars {
    if kept.char_count() < most - 1 { kept.push_char(letter) }
  }

  "{kept}…"
}
