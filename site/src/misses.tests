import random
import ./coach { Plan }
import ./players {
  any_score, exact_lengths, exact_times, patterns, racenica, racenica_times_without, score_of,
  steps_in, times_skipping, without, wobble_up_to,
}
import ./rounds { dance_named, headline_of, heard_through_a_wobble, judge_times, verdict_on }

// ---- Misses that are forgiven

test "a good round is clean, whichever tap is missed" {
  score = score_of(patterns[each(0..6)], silence: each(1, 3))
  taps = wobble_up_to(exact_times(score), 15, 3)
  expect verdict_on(score, taps) == :judged([])
  for missed in 0..taps.size {
    expect verdict_on(score, without(taps, missed)) == :judged([])
  }
}

test "a wobbly hand that misses a silent downbeat is seldom faulted for it" {
  set_time_limit(120s)

  // In Pajduška's short bar, a wobble passes for a change of pace more often.
  (name, fewest) = each(("Račenica", 285), ("Pajduška", 275))
  dance = dance_named(name, 2)
  taps = without(exact_times(dance.score()), dance.score().step(each(2, 3, 4), 0))
  expect heard_through_a_wobble(dance, taps).count(text => text == "You held it") >= fewest
}

test "missing one beat twice is forgiven, in any two bars and however short the silences" {
  set_time_limit(120s)
  score = score_of(patterns[each(0..4)], silence: each(1, 2))
  for beat in score.meter.beats() {
    for second in score.bars() {
      for first in 0..second {
        taps = times_skipping(
          score,
          exact_lengths(score.meter.groups),
          steps_in(score, [first, second], beat),
        )
        expect verdict_on(score, taps) == :judged([])
      }
    }
  }
}

test "no two missed taps cost an exact round with 1-bar silences its clean verdict" {
  set_time_limit(120s)
  score = score_of(patterns[each(0..5)], silence: 1)
  taps = exact_times(score)
  for second in 0..taps.size {
    for first in 0..second {
      expect verdict_on(score, without(without(taps, second), first)) == :judged([])
    }
  }
}

test "in any meter at any tempo, two taps that are missed in the silences are no fault" (
  seed: u32,
) {
  set_time_limit(120s)
  var dice = random.new(seed)
  for _ in 0..3 {
    score = any_score(edit dice)
    steps = score.steps().filter(step => {
      score.is_silent(score.bar_of(step)) or score.is_silent(score.bar_of(step - 1))
    })

    taps = times_skipping(score, exact_lengths(score.meter.groups), dice.sample(steps, 2))
    expect verdict_on(score, taps) == :judged([])
  }
}

test "two missed taps of different beats don't lower the tempo" {
  outcome = judge_times(dance_named("Račenica", 1), racenica_times_without(1, [3600, 7400]), 0)
  expect headline_of(outcome) == "You held it" and outcome.next == Plan { silence: 2 }
}

// ---- What they mustn't hide

// Missing one beat twice can leave just one bar that's seen to be wrong, and that's forgiven.
test "missing two different beats doesn't clear a plain fault that's in every silent bar" {
  set_time_limit(120s)
  score = racenica(1)
  lengths = each([200, 200, 250], [250, 150, 300], [200, 250, 250], [180, 180, 270])
  steps = [0, 1, 2].flat_map(silence => List.filled_by(4, back => score.step_after(silence) - back))
  for index, second in steps {
    for first in steps[..index].filter(step => score.beat_of(step) != score.beat_of(second)) {
      expect verdict_on(score, times_skipping(score, lengths, [first, second])) != :judged([])
    }
  }
}

test "missing one beat twice doesn't clear a slight rush that it hides" {
  score = racenica(1)
  steps = steps_in(score, [2, 5], each(0..3))
  expect verdict_on(score, times_skipping(score, [186, 186, 279], steps)) != :judged([])
}

test "a beat that's left out three times isn't forgiven because an early tap is taken for it" {
  score = score_of([3, 2, 2], silence: 1)
  var taps = times_skipping(score, [300, 200, 200], steps_in(score, score.silent_bars(), 1))
  taps = taps.map(tap => if tap is 12_200 | 12_600 { tap - 115 } else { tap })
  expect verdict_on(score, taps) != :judged([])
}
