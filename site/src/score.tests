fn seven(silence: Silence) -> Score { Score { meter: Meter(7, [2, 2, 3]), eighth: 200, silence } }

fn heard_in(bar: Int, clicks: [Click]) -> List<(Int, Voice)> {
  start = bar * 1400
  clicks
    .filter(click => start <= click.at < start + 1400)
    .map(click => (click.at - start, click.voice))
}

test "the count-in ticks every eighth" {
  expect heard_in(each(-2, -1), seven(1).clicks([])) == [
    (0, :downbeat), (200, :subdivision), (400, :beat), (600, :subdivision),
    (800, :beat), (1000, :subdivision), (1200, :subdivision),
  ]
}

test "after the count-in, only the chosen beats are subdivided" {
  expect heard_in(0, seven(1).clicks([])) == [(0, :downbeat), (400, :beat), (800, :beat)]
  expect heard_in(1, seven(1).clicks([2]))
    == [(0, :downbeat), (400, :beat), (800, :beat), (1000, :subdivision), (1200, :subdivision)]
}

test "the clicks drop out for whole bars, subdivisions and all" {
  clicks = seven(2).clicks([0, 1, 2])
  expect List.filled_by(14, bar => heard_in(bar, clicks).size)
    == [7, 7, 0, 0, 7, 7, 0, 0, 7, 7, 0, 0, 7, 0]
}

test "every round has three silences, and ends with clicks" (silence: Silence) {
  score = seven(silence)
  silent = List.filled_by(score.bar_count(), bar => score.is_silent(bar))
  expect silent.count(is_silent => is_silent) == 3 * silence
  expect silent.last() == false
  first = score.first_bar_of(each(0..3))
  expect silent[first] and not silent[first - 1]
}
