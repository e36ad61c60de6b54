import ./players { racenica }

fn clicks_in_bar(bar: Int, clicks: [Click]) -> List<(Int, Voice)> {
  start = bar * 1400
  clicks
    .filter(click => start <= click.at < start + 1400)
    .map(click => (click.at - start, click.voice))
}

test "the count-in ticks every eighth" {
  expect clicks_in_bar(each(-2, -1), racenica(1).clicks([])) == [
    (0, :downbeat), (200, :subdivision), (400, :beat), (600, :subdivision),
    (800, :beat), (1000, :subdivision), (1200, :subdivision),
  ]
}

test "after the count-in, only the chosen beats are subdivided" {
  expect clicks_in_bar(0, racenica(1).clicks([])) == [(0, :downbeat), (400, :beat), (800, :beat)]
  expect clicks_in_bar(1, racenica(1).clicks([2]))
    == [(0, :downbeat), (400, :beat), (800, :beat), (1000, :subdivision), (1200, :subdivision)]
}

test "the clicks drop out for whole bars, subdivisions and all" {
  clicks = racenica(2).clicks([0, 1, 2])
  expect List.filled_by(14, bar => clicks_in_bar(bar, clicks).size)
    == [7, 7, 0, 0, 7, 7, 0, 0, 7, 7, 0, 0, 7, 0]
}

test "every round has three silences, and ends with clicks" (silence: Silence) {
  score = racenica(silence)
  silent = List.filled_by(score.bar_count(), bar => score.is_silent(bar))
  expect silent.count(is_silent => is_silent) == 3 * silence
  expect silent.last() == false
  first = score.first_bar_of(each(0..3))
  expect silent[first] and not silent[first - 1]
}
