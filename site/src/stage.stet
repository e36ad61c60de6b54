// The dark panel where the playing happens.
import icons { Icon }
import ./controls
import ./dances { Dance }
import ./drum { Drum }
import ./meter { write_groups }
import ./practice { Notice }
import ./score { Score }
import ./transport
import ./warm_up

// What's on the drum at this moment.
data Face { title: Text, caption: Text, position: Int? = none, is_dimmed: Bool = false }

pub view Stage(dance: Dance) {
  live face = face_of(dance)

  <section id="stage" class="dark" aria-label="Drill">
    <header>
      <h2>{dance.pattern.name}</h2>
      <p>"{dance.pattern.meter.eighths}/8 at {dance.tempo()} eighths a minute"</p>
    </header>
    <button
      id="drum"
      class="plain"
      class.dimmed={@face.is_dimmed}
      class.busy={practice.is_busy}
      aria-label="Drum"
      on.pointerdown={if event.button == 0 { controls.strike(event.time_stamp) }}
      on.keydown={controls.press_on_drum(event)}
    >
      <Drum
        meter={dance.pattern.meter}
        subdivided={dance.plan.subdivided}
        position={@face.position}
        title={@face.title}
        caption={@face.caption}
      />
      if controls.strokes > 0 { <span class="ripple" key={controls.strokes}></span> }
    </button>
    <Buttons/>
    <p id="prompt" role="status">{prompt()}</p>
    <footer>
      <p>
        "Tap the drum, "
        <kbd>"Space"</kbd> ", "
        <kbd>"F"</kbd>
        " or "
        <kbd>"J"</kbd> ". "
        <kbd>"S"</kbd>
        " starts, "
        <kbd>"Esc"</kbd>
        " stops."
      </p>
      if practice.delay is some(delay) { <p id="delay">"Steady delay: {delay} ms"</p> }
    </footer>
  </section>
}

view Buttons() {
  <div class="buttons">
    <button class="primary" disabled={practice.is_busy} on.click={controls.run(:start)}>
      <Icon name={icons.play}/>"Warm up"
    </button>
    <button disabled={practice.is_busy} on.click={controls.run(:listen)}>
      <Icon name={icons.ear}/>"Listen"
    </button>
    <button disabled={not practice.is_busy} on.click={controls.run(:stop)}>
      <Icon name={icons.square}/>"Stop"
    </button>
  </div>
}

fn face_of(dance: Dance) -> Face {
  groups = write_groups(dance.pattern.meter.groups)
  now = transport.now else return Face { title: groups, caption: "one tap to each beat" }
  match practice.activity {
    :resting => Face { title: groups, caption: "" }
    :listening(score) => Face {
      title: groups,
      caption: "listen",
      position: position_at(score, now),
    }
    :warming_up => {
      heard = (now.floor_div(warm_up.spacing) + 1).clamp(0, warm_up.click_count)
      Face {
        title: "{heard} of {warm_up.click_count}",
        caption: "tap with each click",
        is_dimmed: true,
      }
    }
  }
}

fn position_at(score: Score, now: Int) -> Int? {
  if now < score.start() { none } else { now.floor_mod(score.bar_length()) / score.eighth }
}

fn prompt() -> Str {
  if practice.notice is some(notice) { return notice_text(notice) }
  match practice.activity {
    :listening(_) => "First with every eighth ticked out, then just the beats."
    :warming_up => "Go by your ears, and tap with each click."
    :resting => "Begin with twelve even clicks, so that the lag of your speakers and hands isn't held against you."
  }
}

fn notice_text(notice: Notice) -> Str {
  match notice {
    :no_sound => "This browser wouldn't play sound, and the drill needs it."
    :interrupted => "Stopped, since you left the page. Nothing was counted."
    :warm_up_failed(:too_few_taps) =>
      "That was too few taps to measure. Warm up again, and tap with every click."
    :warm_up_failed(:unsteady) =>
      "Those taps were too scattered to measure. Warm up again, and relax into the click."
    :warmed_up => "You're warmed up. Your steady delay will be taken off every tap."
  }
}
