import random
import ./players {
  any_habit, any_score, with_long_beats, exact, go_wrong_in, patterns, play_alone, play_well,
  score_of, times_of, without, wobble,
}

fn steps_of(score: Score, taps: [Int]) -> List<Int> { match_taps(score, taps).map(hit => hit.step) }

fn count_to(size: Int) -> List<Int> { List.filled_by(size, step => step) }

test "the nearest beat may be in the next bar, or in the count-in" {
  score = score_of([2, 2, 3])
  expect [-400, -290, 190, 210, 1090, 1110, 1650].map(time => nearest_step(score, time))
    == [-1, 0, 0, 1, 2, 3, 4]
}

test "whichever tap a good player misses, the others keep their beats" {
  score = score_of(patterns[each(0..7)])
  taps = wobble(play_well(score), 50, 1)
  for missed in 0..taps.size {
    expect steps_of(score, without(taps, missed)) == without(count_to(taps.size), missed)
  }
}

// The proof leaves out a silence in which the player has drifted, so those are tried here.
test "whichever tap a drifting player misses, the others keep their beats" {
  score = score_of([2, 2, 3], silence: each(1, 2, 3, 4))
  rushed = [186, 186, 279]
  dragged = [208, 208, 312]
  evened = [233, 233, 234]
  clipped = [200, 200, 240]
  taps = wobble(play_alone(score, each(rushed, dragged, evened, clipped)), 20, 2)
  expect steps_of(score, taps) == count_to(taps.size)
  for missed in 0..taps.size {
    expect steps_of(score, without(taps, missed)) == without(count_to(taps.size), missed)
  }
}

fn expect_beats_as_meant(score: Score, lengths: [Int], missed: Int) {
  meant = go_wrong_in(score, score.silent_bars(), lengths)
  (taps, steps) = (times_of(meant), meant.map(hit => hit.step))
  expect steps_of(score, taps) == steps
  expect steps_of(score, without(taps, missed % taps.size)) == without(steps, missed % taps.size)
}

test "with any habit, each tap gets the beat that was meant, though one is missed" (seed: u32) {
  set_time_limit(120s)
  var dice = random.new(seed)
  for _ in 0..10 {
    score = any_score(edit dice)
    expect_beats_as_meant(score, any_habit(edit dice, score.meter), dice.below(score.step_count()))
  }
}

// A gap of four eighths is a held beat for one of these players, and a missed tap for the other.
test "long beats of two eighths and of four are told apart, whichever tap is missed" {
  score = score_of(patterns[each(0..6)], silence: each(1, 2, 3, 4))
  for missed in 0..score.step_count() {
    expect_beats_as_meant(score, with_long_beats(score.meter, 200), missed)
    expect_beats_as_meant(score, with_long_beats(score.meter, 400), missed)
  }
}

test "whichever tap a player who regroups misses, the others keep their beats" {
  cases: List<(List<Int>, List<Int>)> = [
    ([2, 2, 3], [3, 2, 2]),
    ([3, 2, 2], [2, 2, 3]),
    ([2, 2, 2, 3], [3, 3, 3]),
    ([3, 3, 2], [2, 2, 2, 2]),
  ]
  (written, played) = cases[each(0..4)]
  score = score_of(written, silence: each(1, 2, 3, 4))
  taps = wobble(play_alone(score, exact(played)), 20, 5)
  steps = steps_of(score, taps)
  for missed in 0..taps.size {
    expect steps_of(score, without(taps, missed)) == without(steps, missed)
  }
}

test "an extra tap shifts no others" {
  score = score_of([2, 2, 3])
  taps = play_well(score)
  extra = each(450, 2950, 3900, 5100)
  hits = match_taps(score, (taps + [extra]).sorted())
  expect hits.filter(hit => hit.at != extra).map(hit => hit.step) == count_to(taps.size)
}

test "a player who enters a silence ahead of the click, and then rushes, is followed" {
  score = score_of([2, 2, 3], silence: 1)
  taps = play_alone(score, [180, 180, 225]).map(tap => tap - 80)
  expect steps_of(score, taps) == count_to(taps.size)
}

test "an extra tap shifts no others, even when he has left the band" {
  score = score_of([2, 2, 3], silence: 4)
  taps = play_alone(score, [200, 200, 200])

  // With the last of these, he plays on after his four bars, until the clicks come back.
  choices: List<List<Int>> = [[3300], [4150], [5500], [8000, 8400]]
  extras = choices[each(0..4)]
  hits = match_taps(score, (taps + extras).sorted())
  expect hits.filter(hit => hit.is_extra).map(hit => hit.at) == extras
  expect hits.filter(hit => not hit.is_extra).map(hit => hit.step) == count_to(taps.size)
}

test "with no habit to go by, a long gap at the long beat is a held beat" {
  score = score_of([2, 2, 3])
  held = go_wrong_in(score, [2, 3], [200, 200, 400])
  evened = go_wrong_in(score, [2, 3], [200, 200, 200])
  expect without(times_of(evened), score.step(3, 0)) == times_of(held)
  expect match_taps(score, times_of(held)) == held
}
