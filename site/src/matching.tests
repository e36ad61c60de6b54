import ./players { patterns, play_alone, play_well, score_of, without, wobble }

fn steps_of(score: Score, taps: [Int]) -> List<Int> { match_taps(score, taps).map(hit => hit.step) }

fn count_to(size: Int) -> List<Int> { List.filled_by(size, step => step) }

test "the nearest beat may be in the next bar, or in the count-in" {
  score = score_of([2, 2, 3])
  expect [-400, -290, 190, 210, 1090, 1110, 1650].map(time => nearest_step(score, time))
    == [-1, 0, 0, 1, 2, 3, 4]
}

test "whichever tap a good player misses, the others keep their beats" {
  score = score_of(patterns[each(0..7)])
  taps = wobble(play_well(score), 50, 1)
  for missed in 0..taps.size {
    expect steps_of(score, without(taps, missed)) == without(count_to(taps.size), missed)
  }
}

// The proof leaves out a silence in which the player has drifted, so those are tried here.
test "whichever tap a drifting player misses, the others keep their beats" {
  score = score_of([2, 2, 3], silence: each(1, 2, 3, 4))
  rushed = [186, 186, 279]
  dragged = [208, 208, 312]
  evened = [233, 233, 234]
  clipped = [200, 200, 240]
  taps = wobble(play_alone(score, each(rushed, dragged, evened, clipped)), 20, 2)
  expect steps_of(score, taps) == count_to(taps.size)
  for missed in 0..taps.size {
    expect steps_of(score, without(taps, missed)) == without(count_to(taps.size), missed)
  }
}

test "an extra tap shifts no others" {
  score = score_of([2, 2, 3])
  taps = play_well(score)
  extra = each(450, 2950, 3900, 5100)
  hits = match_taps(score, (taps + [extra]).sorted())
  expect hits.filter(hit => hit.at != extra).map(hit => hit.step) == count_to(taps.size)
}

test "a player who enters a silence ahead of the click, and then rushes, is followed" {
  score = score_of([2, 2, 3], silence: 1)
  taps = play_alone(score, [180, 180, 225]).map(tap => tap - 80)
  expect steps_of(score, taps) == count_to(taps.size)
}
