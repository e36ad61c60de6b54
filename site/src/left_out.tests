import random
import ./coach { Plan }
import ./players {
  any_score, exact_lengths, racenica, racenica_times_without, scaled, steps_in, times_skipping,
  without, wobble_up_to,
}
import ./rounds {
  after_the_hardest_round, dance_named, headline_of, judge_times, only, verdict_on, with_plan,
}
import ./score { Score }

// The claim starts from matched taps, so this checks that no matching fills the gaps.
test "a beat that's left out of three silent bars is never clean, however he plays" (seed: u32) {
  set_time_limit(120s)
  var dice = random.new(seed)
  for _ in 0..5 {
    score = any_score(edit dice)
    bars = dice.sample(score.silent_bars(), 3)
    steps = steps_in(score, bars, dice.below(score.meter.groups.size))
    taps = times_skipping(score, scaled(score.meter, dice.between(97, 103)), steps)
    expect verdict_on(score, wobble_up_to(taps, dice.between(0, 50), seed)) != :judged([])
  }
}

test "any beat is named if it's left out of three silent bars or more" (seed: u32) {
  set_time_limit(120s)
  var dice = random.new(seed)
  for _ in 0..5 {
    score = any_score(edit dice)
    (beat, silent_bars) = (dice.below(score.meter.groups.size), 3 * score.silence)
    bars = dice.sample(score.silent_bars(), dice.between(3, silent_bars))
    taps = times_skipping(score, exact_lengths(score.meter.groups), steps_in(score, bars, beat))
    expect verdict_on(score, wobble_up_to(taps, dice.between(0, 10), seed))
      == only(:left_out(beat, bars.size, silent_bars), :in_silence)
  }
}

test "a player who dodges the long beat is told so, and isn't ready" {
  taps = racenica_times_without(4, [3600, 5000, 6400, 7800, 12_000, 13_400, 14_800, 16_200])
  expect after_the_hardest_round(taps) == ("Long beat left out", [1], :unmarked)
  expect judge_times(dance_named("Račenica", 4), taps, 0).next
    == Plan { silence: 4, subdivided: [1] }
}

test "a beat that's left out of every silent bar is counted into, and then slowed" {
  (dance, taps) = (dance_named("Račenica", 1), racenica_times_without(1, [3600, 7800, 12_000]))
  first = judge_times(dance, taps, 0)
  expect headline_of(first) == "Long beat left out" and first.next == Plan { subdivided: [1] }
  second = judge_times(with_plan(dance, first.next), taps, 0)
  expect second.verdict == first.verdict and second.next == Plan { speed: 90, subdivided: [1] }
}

test "a beat that's left out with the clicks too is left out throughout" {
  score = racenica(2)
  beat = each(0..3)
  expect verdict_on(
    score,
    times_skipping(score, [200, 200, 300], steps_in(score, score.bars(), beat)),
  ) == only(:left_out(beat, 6, 6), :throughout)
}

test "a beat that's left out is named, whichever other tap is missed or strays" {
  score = racenica(1)
  taps = times_skipping(score, [200, 200, 300], steps_in(score, score.silent_bars(), 2))
  expected = only(:left_out(2, 3, 3), :in_silence)
  late_by = each(-130, 130)
  for index in 0..taps.size {
    var strayed = copy taps
    strayed[index] += late_by
    expect verdict_on(score, strayed) == expected
    expect verdict_on(score, without(taps, index)) == expected
  }
}

test "a beat may be missed twice but not three times, and two such beats are unsteady" {
  expect after_the_hardest_round(racenica_times_without(4, [3200, 13_000]))
    == ("You held it", [], :ready)
  expect after_the_hardest_round(racenica_times_without(4, [3200, 13_000, 22_800]))
    == ("Beat 2 left out", [0], :unmarked)
  expect after_the_hardest_round(racenica_times_without(4, [
    3200, 13_000, 22_800, 6400, 16_200, 20_400,
  ])) == ("Unsteady", [], :unmarked)
}

test "any two beats that are each left out of three silent bars are unsteady" (seed: u32) {
  set_time_limit(120s)
  var dice = random.new(seed)
  score = Score { ..any_score(edit dice), silence: dice.between(2, 4) }
  var steps = List<Int>()
  for beat in dice.sample(score.meter.beats(), 2) {
    steps.extend(steps_in(score, dice.sample(score.silent_bars(), 3), beat))
  }

  expect verdict_on(score, times_skipping(score, exact_lengths(score.meter.groups), steps))
    == only(:unsteady, :throughout)
}

test "a beat that's left out isn't named if something else is wrong" {
  score = racenica(4)
  steps = steps_in(score, [2, 8, 14], 1)
  expect verdict_on(score, times_skipping(score, [200, 200, 250], steps))
    == only(:squeezed(2, 25), :in_silence)

  doubled = score.silent_bars().map(bar => score.time_of(score.step(bar, 2)) + 200)
  expect verdict_on(score, (times_skipping(score, [200, 200, 300], steps) + doubled).sorted())
    == only(:unsteady, :throughout)

  every_time = steps_in(score, score.silent_bars(), 2)
  expect verdict_on(score, times_skipping(score, [184, 184, 276], every_time))
    == only(:unsteady, :throughout)
}
