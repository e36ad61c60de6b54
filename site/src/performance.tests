import ./players { exact_times, racenica, times_alone, without }
import ./rounds { dance_named, extra_count, judge_times, missed_count }

test "taps in the count-in and after the end are left out" {
  score = racenica(2)
  played = Performance(score, [-2800, -1400, -600] + exact_times(score) + [18_200])
  expect (played.on_time_count(), missed_count(played), extra_count(played)) == (39, 0, 0)
}

test "a missed tap hides the lengths on either side of it, and no others" {
  score = racenica(1)
  played = Performance(score, without(exact_times(score), 7))
  expect (played.on_time_count(), missed_count(played)) == (29, 1)
  expect played.lengths_of(0, [2, 5, 8]) == [400, 400]
  expect played.lengths_of(1, [2, 5, 8]) == [400, 400]
  expect played.lengths_of(2, [2, 5, 8]) == [600, 600, 600]
  expect played.gaps_in(2) == [800, 600]
}

test "a long beat that a missed tap hides is guessed from the bar's short ones" {
  score = racenica(1)
  (lengths, excess) = each(([230, 230, 240], -120), ([200, 200, 250], -100), ([180, 180, 270], -60))
  played = Performance(score, without(times_alone(score, lengths), 8))
  expect played.likely_excess(8) == excess and played.likely_excess(7) is none
}

test "of two taps on one beat, the closer counts" {
  score = racenica(2)
  played = Performance(score, (exact_times(score) + [290]).sorted())
  expect (played.on_time_count(), extra_count(played)) == (39, 1)
}

test "the usual bar is measured apart for clicks and for silence" {
  dance = dance_named("Račenica", 2)
  score = dance.score()
  played = judge_times(dance, times_alone(score, [200, 200, 250]).map(tap => tap + 310), 310).played
  expect played.usual_bar(score.settled_bars()) == [400, 400, 600]
  expect played.usual_bar(score.silent_bars()) == [400, 400, 500]
  expect played.usual_bar([2]) is none
  expect played.usual_error(score.settled_bars()) == 0
}
