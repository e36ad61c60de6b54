// What the next round will be like. The coach sets this, but the player can overrule it.
import ./coach { Plan, full_speed, longest_silence, lowest_speed, speed_step }
import ./dances { Dance }
import ./library
import ./practice
import ./wording

pub view PlanStrip(dance: Dance) {
  plan = dance.standing.plan

  <dl id="plan">
    <div class.helping={plan.speed < full_speed}>
      <dt>"Tempo"</dt>
      <dd>
        <select
          aria-label="Next tempo"
          disabled={practice.is_busy}
          value={plan.speed}
          on.change={library.set_plan(dance.id, Plan { ..plan, speed: value })}
        >
          for speed in lowest_speed..=full_speed by speed_step {
            <option value="{speed}">"{speed}%"</option>
          }
        </select>
      </dd>
    </div>
    <div>
      <dt>"Silences"</dt>
      <dd>
        <select
          aria-label="Next silences"
          disabled={practice.is_busy}
          value={plan.silence}
          on.change={library.set_plan(dance.id, Plan { ..plan, silence: value })}
        >
          for bars in 1..=longest_silence { <option value="{bars}">{wording.bars(bars)}</option> }
        </select>
      </dd>
    </div>
    <div class.helping={not plan.subdivided.is_empty()}>
      <dt>"Subdivided"</dt>
      <dd id="subdivided">{wording.beat_list(dance.pattern.meter, plan.subdivided)}</dd>
    </div>
    if plan.sounds_part {
      <div id="sounds-part" class="helping"><dt>"Clicks"</dt><dd>"sound the part"</dd></div>
    }
  </dl>
  <label id="two-hands">
    <input
      type="checkbox"
      role="switch"
      disabled={practice.is_busy}
      checked={dance.is_two_handed}
      on.change={library.set_two_handed(dance.id, checked)}
    />
    "Two hands"
  </label>
}
