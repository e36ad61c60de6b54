import random
import ./coach { Plan }
import ./dances { Dance, Pattern, Standing }
import ./outcome { Outcome, judge_round }
import ./players { any_habit, exact_taps, hits_wrong_in, swap_hands, taps_of, turned_taps }
import ./rounds { any_dance, dance_named, headline_of, standing_after, with_plan }
import ./score { Silence }
import ./verdict { Verdict, When }
import ./wording

fn right_taps(dance: Dance) -> List<Tap> { exact_taps(dance.score(), dance.pattern.part()) }

// Such as "Bar turned round, in the silence: You took…", for each fault, and then the count.
fn told(outcome: Outcome) -> List<Text> {
  meter = outcome.dance.pattern.meter
  :judged(findings) = outcome.verdict else return ["too few taps"]
  lines = findings.map(found => {
    "{wording.fault_name(meter, found.fault)}, {wording.when_text(found.when)}: "
      + wording.explanation(meter, found.fault)
  })

  tally = outcome.tally else return lines
  lines + ["{tally.judged.size - tally.wrong.size} of {tally.judged.size}"]
}

// An exact round of Račenica, but for the other hand at these times.
fn told_of_swaps(silence: Silence, times: [Int]) -> List<Text> {
  dance = dance_named("Račenica", silence, is_two_handed: true)
  told(judge_round(dance, swap_hands(right_taps(dance), times), 0))
}

test "the right strokes are clean, with a delay or a missed tap too" {
  dance = dance_named("Račenica", 4, is_two_handed: true)
  taps = right_taps(dance)
  expect told(judge_round(dance, taps, 0)) == ["48 of 48"]
  expect told(judge_round(dance, taps.map(tap => Tap { ..tap, at: tap.at + 120 }), 120))
    == ["48 of 48"]
  expect told(judge_round(dance, taps.filter(tap => tap.at != 4200), 0)) == ["47 of 47"]
}

test "two wrong strokes are forgiven, and three aren't, unless the clicks are coming back" {
  expect told_of_swaps(1, [3200, 7400]) == ["19 of 21"]
  expect told_of_swaps(1, [3200, 7400, 11_600]) == [
    "Wrong stroke on beat 2, in the silence: You played the other stroke there 3 times.",
    "18 of 21",
  ]
  expect told_of_swaps(1, [4200, 4600, 5000, 8400, 8800, 9200]) == ["21 of 21"]
  expect told_of_swaps(1, [12_600, 13_000, 13_400]) == ["21 of 21"]
}

test "beats that tie are all named, and the badge goes by all the wrong strokes" {
  expect told_of_swaps(1, [0, 1800, 6400])[0]
    == "Wrong stroke on beats 1, 2 and 3, with the clicks: You played the other stroke there once each."
  expect told_of_swaps(1, [0, 3200, 7400])[0]
    == "Wrong stroke on beat 2, throughout: You played the other stroke there 2 times."
}

test "a silence that's begun on the long beat is turned round" {
  dance = dance_named("Račenica", 4, is_two_handed: true)
  expect told(judge_round(dance, turned_taps(dance.score()), 0)) == [
    "Bar turned round, in the silence: You took beat 3 for the downbeat, and began the part there.",
    "40 of 48",
  ]
}

test "it takes two whole bars, turned the same way, with over half of the wrong strokes" {
  dance = dance_named("Račenica", 1, is_two_handed: true)
  (swaps, headline) = each(
    ([2800, 3600, 7000, 7800], "Bar turned round"),
    ([2800, 3600, 7000, 7800, 400, 1800, 6000], "Bar turned round"),
    ([2800, 3600, 7000, 7800, 400, 1800, 6000, 10_200], "Wrong stroke on beat 2"),
    ([2800, 3600, 7000], "Wrong stroke on beat 1"),
    ([2800, 3600, 7000, 7400], "Wrong stroke on beat 1"),
  )
  expect headline_of(judge_round(dance, swap_hands(right_taps(dance), swaps), 0)) == headline

  turned = swap_hands(right_taps(dance), [2800, 3600, 7000, 7800])
  expect headline_of(judge_round(dance, turned.filter(tap => tap.at != 7400), 0))
    == "Wrong stroke on beats 1 and 3"
}

test "an extra tap isn't judged, and doesn't lend its stroke to a beat" {
  dance = dance_named("Račenica", 1, is_two_handed: true)
  extras = [300, 1900, 3300].map(at => Tap { at, stroke: :low })
  taps = (right_taps(dance) + extras).sorted_by(tap => tap.at)
  expect told(judge_round(dance, taps, 0)) == ["21 of 21"]
}

test "a stroke fault follows a timing fault, but an unsteady or regrouped round has none" {
  dance = dance_named("Račenica", 2, is_two_handed: true)
  (score, silent) = (dance.score(), dance.score().silent_bars())
  squeezed = hits_wrong_in(score, silent, [200, 200, 250])
  on_beat_2 = squeezed.filter(hit => hit.step % 3 == 1 and silent.has(hit.step / 3))
  taps = swap_hands(taps_of(squeezed, [:low, :high, :high]), on_beat_2.map(hit => hit.at))
  expect headline_of(judge_round(dance, taps, 0)) == "Long beat squeezed · Wrong stroke on beat 2"
  expect judge_round(dance, taps, 0).next == Plan { silence: 2, subdivided: [2], sounds_part: true }

  regrouped = taps_of(hits_wrong_in(score, silent, [300, 200, 200]), [:low])
  expect headline_of(judge_round(dance, regrouped, 0)) == "Regrouped as 3+2+2"
  gappy = exact_taps(score, [:low]).filter(tap => not 2800 < tap.at < 5600)
  expect headline_of(judge_round(dance, gappy, 0)) == "Unsteady"
  for unjudged in [regrouped, gappy, []] {
    outcome = judge_round(dance, unjudged, 0)
    expect outcome.tally is none and not outcome.next.sounds_part
    helped = with_plan(dance, Plan { silence: 2, sounds_part: true })
    expect judge_round(helped, unjudged, 0).next.sounds_part
  }
}

test "both hands takes a clean round with no help, and a missed tap doesn't cost it" {
  dance = dance_named("Račenica", 4, is_two_handed: true)
  taps = right_taps(dance)
  expect standing_after(judge_round(dance, taps.filter(tap => tap.at != 4200), 0)).mark
    == :ready_with_both_hands
  expect standing_after(judge_round(dance, swap_hands(taps, [0, 4200]), 0)).mark
    == :ready_with_both_hands

  ready = Dance { ..dance, standing: Standing { ..dance.standing, mark: :ready_with_both_hands } }
  expect standing_after(judge_round(ready, swap_hands(taps, [0, 4200, 4600]), 0)).mark == :unmarked
  expect standing_after(judge_round(ready, [], 0)).mark == :ready_with_both_hands
  helped = with_plan(dance, Plan { silence: 4, sounds_part: true })
  expect standing_after(judge_round(helped, taps, 0)).mark == :unmarked
}

test "a round isn't recorded if another tab has just changed its part or turned its switch" {
  dance = dance_named("Račenica", 4, is_two_handed: true)
  changed = each(
    Dance { ..dance, pattern: Pattern { ..dance.pattern, strokes: [:low, :high, :low] } },
    Dance { ..dance, is_two_handed: false },
  )
  expect standing_after(judge_round(dance, right_taps(dance), 0), saved: changed).mark == :unmarked
}

// README.md's rule for the two stroke faults, worked out from what he played in each bar. A missed
// beat is none.
fn plain_finding(part: [Stroke], silence: Int, bars: [List<Stroke?>]) -> Finding? {
  var wrong = List<(Int, Int)>(), judged = List<Int>()
  for bar, strokes in bars {
    if bar > 0 and bar % (2 + silence) == 0 { continue }
    judged.push(bar)
    for beat, stroke in strokes {
      if stroke is some(known) and known != part[beat] { wrong.push((bar, beat)) }
    }
  }

  if wrong.size < 3 { return none }
  silent = wrong.count(((bar, _)) => bar % (2 + silence) >= 2)
  when: When = if silent == 0 {
    :with_clicks
  } else if silent < wrong.size {
    :throughout
  } else {
    :in_silence
  }

  for first in 1..part.size {
    turned = judged.filter(bar => bars[bar][first..] + bars[bar][..first] == part.map(s => some(s)))
    inside = wrong.count(((bar, _)) => turned.has(bar))
    if turned.size > 1 and inside > wrong.size - inside {
      return Finding { fault: :turned_round(first), when }
    }
  }

  for times in reverse 1..=wrong.size {
    beats = List
      .filled_by(part.size, beat => beat)
      .filter(beat => wrong.count(place => place.1 == beat) == times)
    if not beats.is_empty() { return Finding { fault: :wrong_stroke(beats, times), when } }
  }

  panic("some beat was wrong")
}

test "in any meter, with any part, the stroke fault is the one that the plain rule gives" (
  seed: u32,
) {
  set_time_limit(120s)
  var dice = random.new(seed)
  dance = any_dance(edit dice, is_two_handed: true)
  (score, part) = (dance.score(), dance.pattern.part())
  (turn, turning, slipping) = (dice.below(part.size), dice.below(5), dice.below(3))
  missed = dice.below(score.step_count())
  var bars = List<List<Stroke?>>(), taps = List<Tap>()
  for bar in score.bars() {
    var strokes = if dice.below(10) < turning { part[turn..] + part[..turn] } else { copy part }
    if dice.below(4) < slipping { strokes[dice.below(part.size)] = Stroke.all[dice.below(2)] }
    bars.push([])
    for beat, stroke in strokes {
      step = score.step(bar, beat)
      bars[bar].push(if step == missed { none } else { some(stroke) })
      if step != missed { taps.push(Tap { at: score.time_of(step), stroke }) }
    }
  }

  expected = [plain_finding(part, score.silence, bars)].filter_map(found => found)
  expect judge_round(dance, taps, 0).verdict == :judged(expected)
}

test "whatever his habit, his hands change no match and no timing fault" (seed: u32) {
  set_time_limit(120s)
  var dice = random.new(seed), jumbled = List<Tap>()
  dance = any_dance(edit dice, is_two_handed: true)
  score = dance.score()
  meant = hits_wrong_in(score, score.silent_bars(), any_habit(edit dice, score.meter))
  for hit in meant {
    jumbled.push(Tap { at: hit.at, stroke: Stroke.all[dice.below(2)] })
  }

  taps = taps_of(meant, dance.pattern.part())
  one_handed = judge_round(Dance { ..dance, is_two_handed: false }, taps, 0)
  (right, wrong) = (judge_round(dance, taps, 0), judge_round(dance, jumbled, 0))
  for outcome in [right, wrong] {
    expect outcome.played == one_handed.played and timing_of(outcome) == one_handed.verdict
  }

  // If he keeps to the part, a stroke is wrong only where his tap was heard as another beat.
  faulted = right.tally?.wrong else []
  expect faulted.all(step => right.played.hit_on(step) is some(hit) and not meant.has(hit))
}

fn timing_of(outcome: Outcome) -> Verdict {
  :judged(findings) = outcome.verdict else return outcome.verdict
  :judged(findings.filter(found => not found.fault.is_of_strokes()))
}
