// The sentences with which the page tells a player what it heard, and what comes next.
import ./coach { Plan, full_speed }
import ./faults { Fault }
import ./meter { Meter, long, write_groups }
import ./score { Score }
import ./verdict { Verdict, When }

pub fn headline(meter: Meter, verdict: Verdict) -> Text {
  :judged(findings) = verdict else return "Too few taps to judge"
  if findings.is_empty() { return "You held it" }
  findings.map(finding => fault_name(meter, finding.fault)).join(" · ")
}

pub fn fault_name(meter: Meter, fault: Fault) -> Text {
  match fault {
    :squeezed(beat, tenths) if meter.groups[beat] == long and tenths <= 22 =>
      "{beat_name(meter, beat)} evened out"
    :squeezed(beat, _) => "{beat_name(meter, beat)} squeezed"
    :stretched(beat, _) => "{beat_name(meter, beat)} stretched"
    :misplaced(beat, _) => "{beat_name(meter, beat)} misplaced"
    :left_out(beat, _, _) => "{beat_name(meter, beat)} left out"
    :regrouped(groups) => "Regrouped as {write_groups(groups)}"
    :rushed(_) => "Rushing"
    :dragged(_) => "Dragging"
    :off_the_click(late_by) => if late_by > 0 { "Behind the click" } else { "Ahead of the click" }
    :unsteady => "Unsteady"
    :turned_round(_) => "Bar turned round"
    :wrong_stroke(beats, _) => "Wrong stroke on {numbered("beat", beats)}"
  }
}

pub fn explanation(meter: Meter, fault: Fault) -> Text {
  match fault {
    :squeezed(beat, tenths) =>
      "{how_long(meter, beat, tenths)} Wait out {last_eighth(meter, beat)}."
    :stretched(beat, tenths) =>
      "{how_long(meter, beat, tenths)} Move on right after {last_eighth(meter, beat)}."
    :misplaced(beat, late_by) => {
      side = if late_by > 0 { "late" } else { "early" }
      "It came {late_by.abs()} ms {side}, while the beats around it stayed put. "
        + how_to_place(meter, beat)
    }
    :left_out(beat, count, silent_bars) =>
      "It had no tap in {count} of {silent_bars} silent bars. {how_to_place(meter, beat)}"
    :regrouped(_) =>
      "Your bars were the right length, but the band splits them {write_groups(meter.groups)}."
    :rushed(percent) => "Short and long beats alike ran {percent}% fast."
    :dragged(percent) => "Short and long beats alike ran {percent}% slow."
    :off_the_click(late_by) => {
      "Your bars had the right shape, but sat {late_by.abs()} ms off the click. "
        + "If you've changed speakers or headphones, warm up again."
    }
    :unsteady => "Too many beats were missed, doubled or scattered for one habit to stand out."
    :turned_round(downbeat) =>
      "You took beat {downbeat + 1} for the downbeat, and began the part there."
    :wrong_stroke(beats, times) => {
      how_often = if times == 1 { "once" } else { "{times} times" }
      "You played the other stroke there {how_often}{if beats.size > 1 { " each" } else { "" }}."
    }
  }
}

pub table when_text(when: When) -> Str {
  :in_silence  => "in the silence"
  :with_clicks => "with the clicks"
  :throughout  => "throughout"
}

// Why a clean round with the hardest plan didn't make its dance ready.
pub fn why_not_ready(score: Score, silences: [Int]) -> Text {
  "{numbered("Silence", silences)} kept this dance from Ready. Play each silence to its end, "
    + "and come out within {score.landing_slack()} ms of the band."
}

// What's different about the next round.
pub fn plan_change(meter: Meter, before: Plan, after: Plan) -> Text {
  var changes = List<Text>()
  if after.subdivided != before.subdivided {
    changes.push(
      if after.subdivided.is_empty() {
        "The subdivisions go."
      } else {
        "You'll hear the eighths of {beat_list(meter, after.subdivided)}."
      }
    )
  }

  if after.sounds_part != before.sounds_part {
    changes.push(
      "The clicks {if after.sounds_part { "will sound" } else { "stop sounding" }} the part."
    )
  }

  if after.speed != before.speed {
    way = if after.speed < before.speed { "drops" } else { "rises" }
    share = if after.speed == full_speed { "" } else { "{after.speed}% of " }
    changes.push("The tempo {way} to {share}the band's.")
  }

  if after.silence != before.silence {
    way = if after.silence < before.silence { "shrink" } else { "grow" }
    changes.push("The silences {way} to {bars(after.silence)}.")
  }

  if changes.is_empty() { "The same again." } else { changes.join(" ") }
}

pub fn bars(count: Int) -> Text { count.with_noun("bar", "bars") }

pub fn beat_list(meter: Meter, beats: [Int]) -> Text {
  if beats.size == meter.groups.size { return "every beat" }
  numbered("beat", beats)
}

// Such as "beats 1, 2 and 4", from indexes that start at 0.
fn numbered(noun: Str, indexes: [Int]) -> Text {
  numbers = indexes.map(index => "{index + 1}")
  last = numbers.last() else return "none"
  if numbers.size == 1 { return "{noun} {last}" }
  "{noun}s {numbers[..numbers.size - 1].join(", ")} and {last}"
}

fn beat_name(meter: Meter, beat: Int) -> Text {
  if meter.groups[beat] != long { return "Beat {beat + 1}" }
  if meter.groups.count(group => group == long) == 1 { "Long beat" } else { "Long beat {beat + 1}" }
}

fn how_to_place(meter: Meter, beat: Int) -> Text {
  "Count out beat {meter.beat_before(beat) + 1} to place it."
}

fn how_long(meter: Meter, beat: Int, tenths: Int) -> Text {
  group = meter.groups[beat]
  "Against your {if group == long { "own short" } else { "other" }} beats, "
    + "it lasted {tenths / 10}.{tenths % 10} eighths, and it needs {group}."
}

fn last_eighth(meter: Meter, beat: Int) -> Str {
  if meter.groups[beat] == long { "its third eighth" } else { "its second eighth" }
}
