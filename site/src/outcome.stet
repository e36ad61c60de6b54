// All that comes of playing one round.
import ./coach { Plan, next_plan }
import ./dances { Dance, Mark, Round, SetList, Standing }
import ./diagnosis { diagnose }
import ./evidence { is_fair_to_short_beats }
import ./hands { Tally, is_wrong, stroke_at, tally_strokes }
import ./lapses { lost_a_silence }
import ./left_out { leaves_a_beat_out }
import ./performance { Performance }
import ./score { Click, silence_count }
import ./strokes { Stroke, Tap }
import ./verdict { Verdict }
import ./wording

const rounds_kept = 10

// `dance` is as it was when the round began. `taps` have had the delay taken off, and `tally` is
// none if no strokes were judged.
pub data Outcome {
  dance: Dance,
  taps: List<Tap>,
  played: Performance,
  tally: Tally?,
  verdict: Verdict,
  next: Plan,
}

pub fn judge_round(dance: Dance, taps: [Tap], delay: Int) -> Outcome {
  // What's proved of a diagnosis holds of the round that's shown and saved.
  claim if result.verdict is :judged(findings) {
    every finding in findings { is_fair_to_short_beats(result.played, finding.fault) }
  }

  claim if result.verdict == :judged([]) { not lost_a_silence(result.played) }
  claim if result.verdict == :judged([]) { not leaves_a_beat_out(result.played) }

  // Hearing him in his own time never passes a player who isn't with the band.
  claim if result.verdict == :judged([]) { result.played.hearing == :in_the_bands_time }

  // The matches and the timing faults come of the taps' times alone. All that his hands can do is
  // add one stroke fault after those, and only with the switch on.
  claim result.dance == dance and result.taps == taps.map(tap => Tap { ..tap, at: tap.at - delay })
  claim result.played == Performance(dance.score(), result.taps.map(tap => tap.at))
  claim result.verdict == diagnose(result.played)
    or (dance.is_two_handed and adds_a_stroke_fault(diagnose(result.played), result.verdict))

  // A two-handed round whose timing is clean stays clean just if it has under three wrong strokes.
  claim if dance.is_two_handed {
    (result.verdict == :judged([]))
      == (diagnose(result.played) == :judged([]) and wrong_stroke_count(result) < 3)
  }

  // He's never faulted or slowed for strokes whose beats can't be trusted.
  claim if diagnose(result.played) is :judged(timing)
      and (any finding in timing { finding.fault is :unsteady | :regrouped(_) }) {
    result.verdict == :judged(timing) and result.tally is none
  }

  // A round that he sat out changes nothing.
  claim if result.verdict == :too_few_taps { result.next == dance.standing.plan }

  // Only a clean round makes the drill harder, and it never makes it easier.
  claim if result.verdict == :judged([]) {
    result.next.subdivided.is_empty()
      and result.next.speed >= dance.standing.plan.speed
      and result.next.silence >= dance.standing.plan.silence
  } else {
    result.next.speed <= dance.standing.plan.speed
      and result.next.silence <= dance.standing.plan.silence
  }

  // An unsteady round doesn't show that he can do without any of his subdivisions.
  claim if result.verdict is :judged(findings)
      and (any finding in findings { finding.fault == :unsteady }) {
    every beat in 0..dance.pattern.meter.groups.size {
      if dance.standing.plan.subdivided.has(beat) { result.next.subdivided.has(beat) }
    }
  }

  outcome_of(dance, without_delay(taps, delay))
}

fn without_delay(taps: [Tap], delay: Int) -> List<Tap> {
  taps.map(tap => Tap { ..tap, at: tap.at - delay })
}

spec fn adds_a_stroke_fault(timing: Verdict, verdict: Verdict) -> Bool {
  (timing, verdict) is (:judged(before), :judged(after))
    and after.last() is some(last)
    and after == before + [last]
    and last.fault is :turned_round(_) | :wrong_stroke(_, _)
}

spec fn wrong_stroke_count(outcome: Outcome) -> Int {
  part = outcome.dance.pattern.part()
  outcome.played.score.steps().count(step => is_wrong(outcome.played, outcome.taps, part, step))
}

fn outcome_of(dance: Dance, taps: [Tap]) -> Outcome {
  played = Performance(dance.score(), taps.map(tap => tap.at))
  :judged(timing) = diagnose(played) else return Outcome {
    dance,
    taps,
    played,
    tally: none,
    verdict: :too_few_taps,
    next: dance.standing.plan,
  }

  part = dance.pattern.part()
  judges_strokes = dance.is_two_handed and not timing.any(found => found.fault.hides_strokes())
  tally = if judges_strokes { some(tally_strokes(played, taps, part)) } else { none }
  findings = if tally?.finding(played.score, part) is some(found) {
    timing + [found]
  } else {
    timing
  }

  next = next_plan(dance.pattern.meter, dance.standing.plan, findings.map(found => found.fault))
  Outcome { dance, taps, played, tally, verdict: :judged(findings), next }
}

pub fn Outcome.is_clean(self) -> Bool { @verdict == :judged([]) }

// The stroke of his tap at this time. With one hand, taps have none.
pub fn Outcome.stroke_at(self, time: Int) -> Stroke? {
  if @dance.is_two_handed { stroke_at(@taps, time) } else { none }
}

pub fn Outcome.replay(self) -> List<Click> {
  @played.replay().map(click => {
    if click.voice == :tap { Click { ..click, stroke: @stroke_at(click.at) } } else { click }
  })
}

// The silences that he came out of too far from the band, or didn't play to their end.
pub fn Outcome.silences_off_the_band(self) -> List<Int> {
  claim every silence in 0..3 {
    result.has(silence) != came_out_with_the_band(@played, silence)
  }

  List.filled_by(silence_count, silence => silence).filter(silence => {
    late_by = @played.landing_error(silence) else return true
    late_by.abs() > @played.score.landing_slack()
  })
}

// Whether the chart has a figure for this silence, and it's within seven tenths of an eighth.
spec fn came_out_with_the_band(played: Performance, silence: Int) -> Bool {
  played.landing_error(silence) is some(late_by)
    and -7 * played.score.eighth <= 10 * late_by <= 7 * played.score.eighth
}

fn Outcome.mark(self) -> Mark {
  is_ready =
    @is_clean() and @dance.standing.plan.is_hardest() and @silences_off_the_band().is_empty()
  if not is_ready {
    :unmarked
  } else if @dance.is_two_handed {
    :ready_with_both_hands
  } else {
    :ready
  }
}

// Returns the round as it's listed, if it counts. Another tab may have changed or removed the dance
// during the round, and then it's left alone.
pub fn Outcome.record_in(self, edit set_list: SetList) -> ignorable Round? {
  spec was_hardest = @dance.standing.plan
    == Plan { speed: 100, silence: 4, subdivided: [], sounds_part: false }
  spec kept_the_band = every silence in 0..3 { came_out_with_the_band(@played, silence) }
  spec earns_it = @verdict == :judged([]) and was_hardest and kept_the_band

  // Only the hardest round makes a dance ready, and only if it was clean and he came out of every
  // silence with the band.
  claim every index, dance in set_list.dances {
    dance.standing.mark == :unmarked
      or ((old set_list.dances).get(index) is some(was) and was.standing.mark != :unmarked)
      or earns_it
  }

  // Only such a round earns "both hands", and only if it was two-handed, with the dance's own part.
  claim every index, dance in set_list.dances {
    (old set_list.dances).get(index) == dance
      or ((dance.standing.mark == :ready_with_both_hands) == (earns_it and @dance.is_two_handed)
        and (not @dance.is_two_handed or dance.pattern.part() == @dance.pattern.part()))
  }

  // No dance changes but the one that was played, and that gets the round's plan.
  claim set_list.dances.size == (old set_list.dances).size
  claim every index, dance in set_list.dances {
    (old set_list.dances).get(index) == dance
      or (dance.id == @dance.id
        and dance.standing.plan == @next
        and (dance.standing.mark != :unmarked) == earns_it)
  }

  // A round that doesn't count changes nothing, and one that does gets an id that's then used up.
  claim if result is some(round) {
    round.id == old set_list.next_id and set_list.next_id > round.id
  } else {
    identical(set_list, old set_list)
  }

  // It's then the round to take back, and the dance remembers how it stood.
  claim if result is some(round) {
    any dance in set_list.dances {
      dance.id == @dance.id and dance.round_to_take_back() == round
    }
  }

  claim every index, dance in set_list.dances {
    (old set_list.dances).get(index) is some(was)
      and dance.id == was.id
      and (dance == was
        or (dance.round_to_take_back() == result and dance.before_latest_round == was.standing))
  }

  if @verdict == :too_few_taps { return none }
  place = try set_list.dances.find_where(dance => dance.is_set_up_for(@dance))
  edit saved = set_list.dances[place]
  saved.before_latest_round = replace(edit saved.standing, Standing { plan: @next, mark: @mark() })
  round = Round {
    id: set_list.next_id,
    number: (saved.rounds.last()?.number else 0) + 1,
    speed: @dance.standing.plan.speed,
    silence: @dance.standing.plan.silence,
    percent_on_time: @played.on_time_count() * 100 / @played.score.step_count(),
    heard: wording.headline(@dance.pattern.meter, @verdict),
    is_clean: @is_clean(),
    is_two_handed: @dance.is_two_handed,
  }

  saved.rounds.push(round)
  if saved.rounds.size > rounds_kept { _ = saved.rounds.remove(0) }
  set_list.next_id += 1
  round
}

// The page never calls this. It's here for its claims, which are about a round and a press
// together.
pub fn Outcome.record_and_take_back(self, edit set_list: SetList) -> Bool {
  require every index, dance in set_list.dances {
    every other in 0..index { set_list.dances[other].id != dance.id }
  }

  // The press is never refused, and every dance ends with the plan and the mark that it had.
  claim result and set_list.dances.size == (old set_list.dances).size
  claim every index, was in old set_list.dances { set_list.dances[index].standing == was.standing }

  round = @record_in(edit set_list) else return true
  set_list.take_back(@dance.id, round)
}

// Taps that all come late by the measured delay get the same matches, the same verdict and the same
// next round as they would have with no delay.
pub proof fn a_steady_delay_is_no_fault(
  dance: Dance,
  meant: [Tap],
  heard: [Tap],
  delay: Int,
  delayed: Outcome,
  undelayed: Outcome,
) {
  require heard.size == meant.size
  require every index, tap in meant {
    heard[index].at == tap.at + delay and heard[index].stroke == tap.stroke
  }

  require identical(delayed, judge_round(dance, heard, delay))
  require identical(undelayed, judge_round(dance, meant, 0))
  claim delayed == undelayed

  prove identical(without_delay(heard, delay), without_delay(meant, 0))
}
