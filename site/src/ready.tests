// Which rounds mark a dance Ready. hands.tests has those for "Ready, both hands".
import random
import ./coach { Plan }
import ./dances { Mark, starter_set }
import ./players {
  exact_times, hits_wrong_in, racenica_times_without, times_alone, times_of, without,
}
import ./rounds {
  after_the_hardest_round, any_dance, dance_named, headline_of, judge_times, standing_after,
  with_plan,
}

test "a dance stops being ready after a faulty round, but not after one that he sat out" {
  var set_list = starter_set()
  dance = dance_named("Račenica", 4)
  judge_times(dance, exact_times(dance.score()), 0).record_in(edit set_list)
  judge_times(dance, [], 0).record_in(edit set_list)
  expect set_list.dances.map(saved => saved.standing.mark)
    == [:ready, :unmarked, :unmarked, :unmarked, :unmarked]
  judge_times(dance, times_alone(dance.score(), [200, 200, 250]), 0).record_in(edit set_list)
  expect set_list.dances[0].standing.mark == :unmarked
}

test "one missed tap leaves a dance ready, and so does one bad bar that keeps him with the band" {
  score = dance_named("Račenica", 4).score()
  for step in score.steps() {
    expect after_the_hardest_round(without(exact_times(score), step)) == ("You held it", [], :ready)
  }

  for bar in score.silent_bars() {
    expect after_the_hardest_round(times_of(hits_wrong_in(score, [bar], [200, 200, 200])))
      == ("You held it", [], :unmarked)
    expect after_the_hardest_round(times_of(hits_wrong_in(score, [bar], [233, 233, 234])))
      == ("You held it", [], :ready)
  }
}

test "in any meter at any tempo, one missed tap leaves an exact round ready" (seed: u32) {
  set_time_limit(120s)
  var dice = random.new(seed)
  dance = with_plan(any_dance(edit dice), Plan { silence: 4 })
  (score, landing) = (dance.score(), dance.score().step_after(dice.below(3)))
  for missed in [landing - 1, landing, dice.below(score.step_count())] {
    expect standing_after(judge_times(dance, without(exact_times(score), missed), 0)).mark == :ready
  }
}

test "a player who comes out of two silences an eighth ahead held it, but is no longer ready" {
  var set_list = starter_set()
  dance = dance_named("Račenica", 4)
  exact = exact_times(dance.score())
  judge_times(dance, exact, 0).record_in(edit set_list)
  expect set_list.dances[0].standing.mark == :ready

  taps = exact.map(tap => if tap is 4200..=8400 | 12_600..=16_800 { tap - 200 } else { tap })
  outcome = judge_times(dance, taps, 0)
  outcome.record_in(edit set_list)
  expect headline_of(outcome) == "You held it"
    and set_list.dances[0].standing.plan == dance.standing.plan
  expect set_list.dances[0].standing.mark == :unmarked
}

test "a player who comes out a little ahead, or misses the downbeat there, is ready" {
  score = dance_named("Račenica", 4).score()
  expect after_the_hardest_round(times_alone(score, [196, 196, 294])) == ("You held it", [], :ready)
  expect after_the_hardest_round(racenica_times_without(4, [16_800])) == ("You held it", [], :ready)
}

test "seven tenths of an eighth from the band is ready, and any more isn't" {
  late_by = each(-141, -140, 140, 141, 250)
  mark: Mark = if late_by is -140 | 140 { :ready } else { :unmarked }
  landing = each(8400, 16_800, 25_200)
  taps = (racenica_times_without(4, [landing]) + [landing + late_by]).sorted()
  expect after_the_hardest_round(taps) == ("You held it", [], mark)
}

test "a silence that he doesn't play to its end keeps a dance from being ready" {
  taps = racenica_times_without(4, [24_600, 25_200])
  expect after_the_hardest_round(taps) == ("You held it", [], :unmarked)
  expect judge_times(dance_named("Račenica", 4), taps, 0).silences_off_the_band() == [2]
}

// The claim starts from the chart's figure, and this from where he really was.
test "a player who slips in one bar is ready just if he comes out near the band" (seed: u32) {
  set_time_limit(120s)
  var dice = random.new(seed)
  for _ in 0..3 {
    dance = with_plan(any_dance(edit dice), Plan { silence: 4 })
    (score, silence) = (dance.score(), dice.below(3))
    landing = score.step_after(silence)
    from = score.time_of(landing - dice.below(score.step(4, 0)))
    slip = score.eighth * dice.between(-100, 100) / 100
    taps = exact_times(score).map(tap => {
      if from <= tap <= score.time_of(landing) { tap + slip } else { tap }
    })

    mark: Mark = if slip.abs() * 10 <= score.eighth * 7 { :ready } else { :unmarked }
    expect standing_after(judge_times(dance, taps, 0)).mark == mark
  }
}
