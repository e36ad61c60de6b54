// The column beside the drum: what the last round showed, or else what the next one holds.
import icons { Icon }
import ./coach { Plan }
import ./controls
import ./dances { Dance }
import ./figures { dots_of, dots_so_far }
import ./history { History }
import ./outcome { Outcome }
import ./practice
import ./round_chart { RoundChart }
import ./score { Score, silence_count }
import ./shape_chart { ShapeChart }
import ./transport
import ./wording

live current_bar = sounding_bar()

pub view Report(dance: Dance) {
  <section id="report" aria-label="Results">
    if practice.outcome is some(outcome) {
      played = outcome.played
      <VerdictCard outcome={outcome} next={dance.standing.plan}/>
      <ShapeChart played={played}/>
      <RoundChart
        score={played.score}
        dots={dots_of(outcome)}
        landings={List.filled_by(silence_count, silence => played.landing_error(silence))}
        current_bar={@current_bar}
        summary="{played.on_time_count()} of {played.score.step_count()} beats on time"
        is_two_handed={outcome.dance.is_two_handed}
        tally={outcome.tally}
      />
    } else {
      <Introduction dance={dance}/>
      <LiveChart score={dance.score()} is_two_handed={dance.is_two_handed}/>
    }
    if not dance.rounds.is_empty() { <History key={dance.id} dance={dance}/> }
  </section>
}

view Introduction(dance: Dance) {
  <div class="panel">
    <h2>"Keep going when the clicks stop"</h2>
    <p>
      "After two bars of count-in, tap once on each beat. Three times, the clicks drop out for "
      "{wording.bars(dance.standing.plan.silence)}. Then you'll see whether you squeezed the long beat, "
      "misplaced it, regrouped the bar or rushed, and the next round will help with just that."
    </p>
    if dance.is_two_handed {
      <p>
        "Give each beat its low or high stroke, as the drum's rim shows them. "
        "Two wrong strokes are forgiven."
      </p>
    }
  </div>
}

view LiveChart(score: Score, is_two_handed: Bool) {
  live dots = if practice.activity is :playing(_, delay) {
    dots_so_far(score, transport.taps, delay, is_two_handed)
  } else {
    []
  }

  seconds = (score.end() - score.start()).ceil_div(1000)

  <RoundChart
    score={score}
    dots={@dots}
    landings={[]}
    current_bar={@current_bar}
    summary="{score.bar_count()} bars, about {seconds} seconds"
    is_two_handed={is_two_handed}
    tally={none}
  />
}

fn sounding_bar() -> Int? {
  now = try transport.now
  match practice.activity {
    :replaying(judged) => judged.played.score.bar_at(now)
    :playing(dance, _) => {
      bar = dance.score().bar_at(now)
      if dance.score().is_silent(bar) { none } else { bar }
    }
    :resting | :listening(_) | :warming_up => none
  }
}

view VerdictCard(outcome: Outcome, next: Plan) {
  meter = outcome.dance.pattern.meter
  is_clean = outcome.is_clean()

  <div id="verdict" class="panel" class.clean={is_clean}>
    match outcome.verdict {
      :too_few_taps => {
        <h2>{wording.headline(meter, outcome.verdict)}</h2>
        <p>"Tap on every beat, and keep going when the clicks stop. This round wasn't counted."</p>
      }
      :judged(_) if is_clean => {
        <h2>{wording.headline(meter, outcome.verdict)}</h2>
        off_the_band = outcome.silences_off_the_band()
        if not outcome.dance.standing.plan.is_hardest() {
          <p>"Your bars kept their shape and their tempo through the silences."</p>
        } else if off_the_band.is_empty() {
          <p>"That was the band's tempo, with the longest silences and no help. Živeli!"</p>
        } else {
          <p>{wording.why_not_ready(outcome.played.score, off_the_band)}</p>
        }
      }
      :judged(findings) => for index, finding in findings key index {
        <div class="finding">
          <h2>{wording.fault_name(meter, finding.fault)}</h2>
          <span class="badge">{wording.when_text(finding.when)}</span>
          <p>{wording.explanation(meter, finding.fault)}</p>
        </div>
      }
    }
    <footer>
      <p id="next">
        <strong>"Next round: "</strong>
        {wording.plan_change(meter, outcome.dance.standing.plan, next)}
      </p>
      if outcome.verdict != :too_few_taps { <ReplayButton/> }
    </footer>
  </div>
}

view ReplayButton() {
  live is_replaying = practice.activity is :replaying(_)

  <button
    disabled={practice.is_busy and not @is_replaying}
    on.click={controls.run(if @is_replaying { :stop } else { :replay })}
  >
    <Icon name={if @is_replaying { icons.square } else { icons.headphones }}/>
    if @is_replaying { "Stop the replay" } else { "Hear it back" }
  </button>
}
