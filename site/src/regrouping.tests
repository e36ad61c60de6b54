import ./players {
  exact_lengths, hits_by_bar, hits_wrong_in, racenica, score_of, times_alone, times_of,
  times_playing, with_long_beats, wobble_up_to,
}
import ./rounds { dance_named, faults_of, headline_of, is_named, judge_times, only, verdict_on }

test "another grouping is named, even if it has fewer beats" {
  score = score_of([2, 2, 2, 3], silence: each(1, 2, 3, 4))
  others: List<List<Int>> = [[3, 2, 2, 2], [2, 3, 2, 2], [2, 2, 3, 2], [3, 3, 3]]
  groups = others[each(0..4)]
  taps = wobble_up_to(times_alone(score, exact_lengths(groups)), 20, 4)
  expect verdict_on(score, taps) == only(:regrouped(groups), :in_silence)
}

test "a beat that's six tenths of an eighth late is misplaced, and not regrouped" {
  score = racenica(2)
  expect verdict_on(score, times_alone(score, [200, 260, 240]))
    == only(:misplaced(2, 120), :in_silence)
}

test "a bar of evened long beats isn't taken for a regrouping, though it's a whole beat short" {
  score = score_of([3, 3, 2, 3], silence: 4)
  taps = times_of(hits_wrong_in(score, [4, 8, 14], with_long_beats(score.meter, 200)))
  expect is_named(:clips, verdict_on(score, taps))
}

test "a player who slips into another grouping, and stays in it, has regrouped" {
  score = racenica(each(1, 2))
  (from, groups) = (each(2, 3, 5), each([3, 2, 2], [2, 3, 2]))
  meant =
    hits_by_bar(score, bar => if bar < from { [200, 200, 300] } else { exact_lengths(groups) })
  expect faults_of(Performance(score, wobble_up_to(times_of(meant), 20, from)))
    == [:regrouped(groups)]
}

test "a whole round of 3+2+2 on the band's downbeats is regrouped, and not off the click" {
  dance = dance_named("Račenica", 1)
  taps = times_playing(dance.score(), [300, 200, 200], [300, 200, 200])
  expect headline_of(judge_times(dance, taps, 0)) == "Regrouped as 3+2+2"
}
