// The dark panel where the playing happens.
import icons { Icon }
import ./controls
import ./cues { face_of, prompt }
import ./dances { Dance }
import ./drum { Drum }
import ./plan_strip { PlanStrip }
import ./practice
import ./strokes { Stroke }
import ./warm_up

pub view Stage(dance: Dance) {
  live face = face_of(dance)

  <section id="stage" class="dark" aria-label="Drill">
    <header>
      <h2>{dance.pattern.name}</h2>
      <p>"{dance.pattern.meter.eighths}/8 at {dance.tempo()} eighths a minute"</p>
    </header>
    <button
      id="drum"
      class="plain"
      class.dimmed={@face.is_dimmed}
      class.busy={practice.is_busy}
      aria-label="Drum"
      on.pointerdown={controls.touch_drum(event)}
      on.keydown={controls.press_on_drum(event)}
    >
      <Drum
        meter={dance.pattern.meter}
        subdivided={dance.standing.plan.subdivided}
        position={@face.position}
        title={@face.title}
        caption={@face.caption}
        part={if dance.is_two_handed { dance.pattern.part() } else { [] }}
      />
      if controls.strike_count > 0 { <span class="ripple" key={controls.strike_count}></span> }
    </button>
    <Buttons/>
    <p id="prompt" role="status">{prompt()}</p>
    if practice.delay is some(delay) and warm_up.may_be_very_late(delay) {
      <p class="alert warning" role="alert">
        "Your taps came well ahead of the clicks. Sound that's over half a second late looks "
        "the same, so if your headphones are wireless, warm up again with wired ones."
      </p>
    }
    <PlanStrip dance={dance}/>
    <footer>
      if dance.is_two_handed { <HandsHint part={dance.pattern.part()}/> }
      <p>
        if not dance.is_two_handed {
          "Tap the drum, "
          <kbd>"Space"</kbd> ", "
          <kbd>"F"</kbd>
          " or "
          <kbd>"J"</kbd> ". "
        }
        <kbd>"S"</kbd>
        " starts, "
        <kbd>"Esc"</kbd>
        " stops."
      </p>
      if practice.delay is some(delay) {
        <p>
          <span id="delay">"Steady delay: {delay} ms"</span>
          " · "
          <button class="link" disabled={practice.is_busy} on.click={controls.run(:warm_up)}>
            "Warm up again"
          </button>
        </p>
      }
    </footer>
  </section>
}

view HandsHint(part: [Stroke]) {
  <p id="part-words">"The part is {part.map(stroke => stroke.name).join("-")}."</p>
  <p>"Low is the drum's left half, " <kbd>"F"</kbd> " or " <kbd>"Space"</kbd> "."</p>
  <p>"High is its right half, or " <kbd>"J"</kbd> "."</p>
}

view Buttons() {
  <div class="buttons">
    <button class="primary" disabled={practice.is_busy} on.click={controls.run(:start)}>
      <Icon name={icons.play}/>
      if practice.delay is none { "Warm up" } else { "Start round" }
    </button>
    <button disabled={practice.is_busy} on.click={controls.run(:listen)}>
      <Icon name={icons.ear}/>"Listen"
    </button>
    <button disabled={not practice.is_busy} on.click={controls.run(:stop)}>
      <Icon name={icons.square}/>"Stop"
    </button>
  </div>
}
