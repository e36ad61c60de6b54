// The dark panel where the playing happens.
import ./dances { Dance }
import ./drum { Drum }

pub view Stage(dance: Dance) {
  <section id="stage" class="dark" aria-label="Drill">
    <header>
      <h2>{dance.pattern.name}</h2>
      <p>"{dance.pattern.meter.eighths}/8 at {dance.tempo()} eighths a minute"</p>
    </header>
    <Drum meter={dance.pattern.meter} subdivided={dance.plan.subdivided}/>
  </section>
}
