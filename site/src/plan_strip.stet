// The help that the next round will have.
import ./coach { full_speed }
import ./dances { Dance }
import ./wording

pub view PlanStrip(dance: Dance) {
  plan = dance.plan

  <dl id="plan">
    <div class.helping={plan.speed < full_speed}><dt>"Tempo"</dt><dd>"{plan.speed}%"</dd></div>
    <div><dt>"Silences"</dt><dd>{wording.bars(plan.silence)}</dd></div>
    <div class.helping={not plan.subdivided.is_empty()}>
      <dt>"Subdivided"</dt><dd>{wording.beat_list(dance.pattern.meter, plan.subdivided)}</dd>
    </div>
  </dl>
}
