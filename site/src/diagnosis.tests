// The verdict as a whole. Each subject's own tests are beside its file.
import ./players {
  Habit, exact_times, lengths_for, patterns, racenica, score_of, times_alone, wobble_up_to,
}
import ./rounds { is_named, only, verdict_on }
import ./score { Score }

test "sitting out the silences, or hitting every eighth, doesn't pass" {
  score = racenica(each(1, 2, 3, 4))
  expect verdict_on(score, []) == :too_few_taps
  expect verdict_on(score, exact_times(score).filter(tap => not score.is_silent(score.bar_at(tap))))
    == :too_few_taps
  expect verdict_on(score, List.filled_by(score.bar_count() * 7, eighth => eighth * 200))
    == only(:unsteady, :throughout)
}

test "any taps at all get a verdict" (score: Score, gaps: List<u8>) {
  var taps = List<Int>(), time = 0
  for gap in gaps.repeat(8).first_items(120) {
    time += Int(gap) * score.eighth / 50
    taps.push(time)
  }

  _ = verdict_on(score, taps)
}

test "each habit is named for what it is, through a wobbly hand" {
  groups = patterns[each(1..6)]
  score = score_of(groups, silence: each(2, 3))
  for habit in Habit.all {
    taps = wobble_up_to(times_alone(score, lengths_for(habit, groups)), 20, Int(habit))
    expect is_named(habit, verdict_on(score, taps))
  }
}
