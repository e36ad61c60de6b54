// The lemmas behind the claims in lapses.stet.
part of lapses

// The longest round has three 4-bar silences, each after two bars of clicks, and one last bar. The
// lemmas are only used on a round's bars, and without a bound the prover's search runs out.
const most_bars = 3 * (2 + 4) + 1

spec fn needs(score: Score, symptom: Symptom, bar: Int, step: Int) -> Bool {
  beats = score.meter.groups.size
  from = bar * beats + (symptom.beat else 0)
  step == from or step == from + (if symptom.beat is none { beats } else { 1 })
}

proof fn stays_plain(
  whole: Performance,
  played: Performance,
  missed: Int,
  silence: Int,
  symptom: Symptom,
) {
  require 0 <= silence < 3 and whole.score.silence >= 2 and (symptom.way == 1 or symptom.way == -1)
  require if symptom.beat is some(number) { 0 <= number < whole.score.meter.groups.size }
  require every bar in whole.score.bars_of(silence) {
    is_plainly_off(whole, bar, symptom.beat, symptom.way)
  }

  require lacks_only(played, whole, missed)
  claim if is_plain_throughout(played, symptom, silence) returns is_plain { is_plain }

  prove every bar in played.score.bars_of(silence) {
    (if is_hidden_in(played, symptom, bar) returns is_hidden {
      is_hidden == needs(played.score, symptom, bar, missed)
    })
      and (if is_plain_in(played, symptom, bar) returns is_plain {
        is_plain or needs(played.score, symptom, bar, missed)
      })
  } by {
    is_plain_or_hidden(whole, played, missed, symptom, bar)
  }

  prove every bar in played.score.bars_of(silence) {
    every later in played.score.bars_of(silence) {
      if bar < later
          and needs(played.score, symptom, bar, missed)
          and needs(played.score, symptom, later, missed) {
        later == bar + 1
          and (if is_plain_in_pair(played, symptom, bar) returns is_plain { is_plain })
      }
    }
  } by {
    hides_at_most_a_pair(whole, played, missed, symptom, bar, later)
  }
}

proof fn hides_at_most_a_pair(
  whole: Performance,
  played: Performance,
  missed: Int,
  symptom: Symptom,
  bar: Int,
  later: Int,
) {
  require (symptom.way == 1 or symptom.way == -1) and 0 <= bar < later < most_bars
  require is_plainly_off(whole, bar, symptom.beat, symptom.way)
  require is_plainly_off(whole, later, symptom.beat, symptom.way)
  require lacks_only(played, whole, missed)
  require needs(played.score, symptom, bar, missed) and needs(played.score, symptom, later, missed)
  claim later == bar + 1
  claim if is_plain_in_pair(played, symptom, bar) returns is_plain { is_plain }

  spec beats = played.score.meter.groups.size
  prove beats >= 2
  prove later * beats >= bar * beats + beats
  prove symptom.beat is none and missed == later * beats and missed == bar * beats + beats
  prove later == bar + 1
}

proof fn is_plain_or_hidden(
  whole: Performance,
  played: Performance,
  missed: Int,
  symptom: Symptom,
  bar: Int,
) {
  require (symptom.way == 1 or symptom.way == -1) and 0 <= bar < most_bars
  require if symptom.beat is some(number) { 0 <= number < whole.score.meter.groups.size }
  require is_plainly_off(whole, bar, symptom.beat, symptom.way)
  require lacks_only(played, whole, missed)
  claim if is_hidden_in(played, symptom, bar) returns is_hidden {
    is_hidden == needs(played.score, symptom, bar, missed)
  }

  claim if is_plain_in(played, symptom, bar) returns is_plain {
    is_plain or needs(played.score, symptom, bar, missed)
  }

  if not needs(played.score, symptom, bar, missed) { measures_what_is_plain(played, symptom, bar) }
}

proof fn has_every_symptom(score: Score, symptom: Symptom) {
  require symptom.way == 1 or symptom.way == -1
  require if symptom.beat is some(number) { 0 <= number < score.meter.groups.size }
  claim symptoms(score).has(symptom)

  prove symptoms_going(score, symptom.way)[symptom.beat else score.meter.groups.size] == symptom
}

proof fn measures_what_is_plain(played: Performance, symptom: Symptom, bar: Int) {
  require symptom.way == 1 or symptom.way == -1
  require if symptom.beat is some(number) { 0 <= number < played.score.meter.groups.size }
  require is_plainly_off(played, bar, symptom.beat, symptom.way)
  claim if is_plain_in(played, symptom, bar) returns is_plain { is_plain }
}
