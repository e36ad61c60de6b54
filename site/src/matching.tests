import random
import ./coach { Plan }
import ./outcome { Outcome }
import ./players {
  any_habit, any_score, exact_lengths, exact_times, hits_by_silence, hits_playing_on, hits_wrong_in,
  patterns, racenica, racenica_times_without, score_of, times_alone, times_of, with_long_beats,
  without, wobble_up_to,
}
import ./rounds { dance_named, headline_of, judge_times, missed_count, only }
import ./score { Silence }

// ---- Which beat each tap goes to

fn steps_of(score: Score, taps: [Int]) -> List<Int> { match_taps(score, taps).map(hit => hit.step) }

fn count_to(size: Int) -> List<Int> { List.filled_by(size, step => step) }

test "the nearest beat may be in the next bar, or in the count-in" {
  score = racenica(2)
  expect [-400, -290, 190, 210, 1090, 1110, 1650].map(time => nearest_step(score, time))
    == [-1, 0, 0, 1, 2, 3, 4]
}

test "whichever tap a good player misses, the others keep their beats" {
  score = score_of(patterns[each(0..7)])
  taps = wobble_up_to(exact_times(score), 50, 1)
  for missed in 0..taps.size {
    expect steps_of(score, without(taps, missed)) == without(count_to(taps.size), missed)
  }
}

test "in a silence that he holds, no missed tap moves the others, whatever his habit" (seed: u32) {
  set_time_limit(120s)
  var dice = random.new(seed)
  score = any_score(edit dice)
  held = dice.below(3)
  var ways = List.filled(3, any_habit(edit dice, score.meter))
  ways[held] = exact_lengths(score.meter.groups)
  meant = hits_by_silence(score, ways)
  own = meant.filter(hit => silence_at(score, hit.at) == held)
  for missed in dice.sample(own, min(own.size, 5)) {
    hits = match_taps(score, times_of(meant).filter(tap => tap != missed.at))
    expect own.filter(hit => not hits.has(hit)) == [missed]
  }
}

test "with one tap however far off, and any one missed, the exact ones keep their beats" (
  seed: u32,
) {
  set_time_limit(120s)
  var dice = random.new(seed)
  for _ in 0..5 {
    score = any_score(edit dice)
    held = dice.below(3)
    var ways = List.filled(3, any_habit(edit dice, score.meter))
    ways[held] = exact_lengths(score.meter.groups)
    meant = hits_by_silence(score, ways)
    own = meant.filter(hit => silence_at(score, hit.at) == held)
    picked = dice.sample(own, 2)
    stray = picked[0].at + score.eighth * dice.between(-250, 250) / 100
    taps = times_of(meant.filter(hit => not picked.has(hit))) + [stray]
    hits = match_taps(score, taps.sorted())
    expect own.all(hit => picked.has(hit) or hits.has(hit))
  }
}

// The proof leaves out a silence in which the player has left the band, so those are tried here.
test "whichever tap is missed by a player who leaves the band, the others keep their beats" {
  score = racenica(each(1, 2, 3, 4))
  rushed = [186, 186, 279]
  dragged = [208, 208, 312]
  evened = [233, 233, 234]
  clipped = [200, 200, 240]
  taps = wobble_up_to(times_alone(score, each(rushed, dragged, evened, clipped)), 20, 2)
  expect steps_of(score, taps) == count_to(taps.size)
  for missed in 0..taps.size {
    expect steps_of(score, without(taps, missed)) == without(count_to(taps.size), missed)
  }
}

fn expect_beats_as_meant(score: Score, lengths: [Int], missed: Int) {
  meant = hits_wrong_in(score, score.silent_bars(), lengths)
  expect steps_of(score, times_of(meant)) == expected_steps(score, meant)

  fewer = meant.filter(hit => hit != meant[missed % meant.size])
  expect steps_of(score, times_of(fewer)) == expected_steps(score, fewer)
}

fn expected_steps(score: Score, meant: [Hit]) -> List<Int> {
  mistaken = [0, 1, 2].filter(silence => looks_held(score, silence, meant))
  meant.map(hit => match silence_at(score, hit.at) {
    some(silence) if mistaken.has(silence) => nearest_step(score, hit.at)
    else => hit.step
  })
}

// Whether he got a whole beat from the band in a silence, and yet all but one of his taps are
// on its beats. What's left is the band's own rhythm, with taps missed and at most one stray.
fn looks_held(score: Score, silence: Int, meant: [Hit]) -> Bool {
  own = meant.filter(hit => silence_at(score, hit.at) == silence)
  on_a_beat = own.filter(hit => nearest_hit(score, hit.at).is_on_time(score))
  own.size - on_a_beat.size <= 1 and on_a_beat.any(hit => not hit.is_on_time(score))
}

test "taps that are all on the band's beats go to those, even if his habit could have made them" {
  score = score_of([3, 3, 2], silence: 1)
  stretched = times_alone(score, [400, 400, 200]).filter(tap => tap != 4000)
  held = hits_by_silence(score, [[300, 300, 200], [400, 400, 200], [400, 400, 200]])
    .filter(hit => hit.at != 3800 and hit.at != 4400)
  expect stretched == times_of(held)
  expect steps_of(score, stretched) == expected_steps(score, held)
  expect match_taps(score, stretched).has(Hit { at: 4800, step: score.step_after(0) })
}

test "taps that are on the band's beats but for one go to those, even if he meant others" {
  score = racenica(2)
  held = hits_wrong_in(score, [2, 3], [200, 200, 500])
  slipped = hits_wrong_in(score, [3], [200, 200, 200]).filter(hit => hit.at != 4200)
  expect times_of(held) == times_of(slipped)
  expect match_taps(score, times_of(held)) == slipped
}

test "a lone stray tap keeps the beat that it was meant for, if that moves no other" {
  score = racenica(each(1, 4))
  meant = hits_wrong_in(score, [score.first_bar_of(1) + score.silence - 1], [200, 200, 425])
  expect match_taps(score, times_of(meant)) == meant
}

test "with any habit, each tap gets the beat that was meant, though one is missed" (seed: u32) {
  set_time_limit(120s)
  var dice = random.new(seed)
  for _ in 0..10 {
    score = any_score(edit dice)
    expect_beats_as_meant(score, any_habit(edit dice, score.meter), dice.below(score.step_count()))
  }
}

// The one that may move is a tap that he played on, which can pass for a downbeat that he missed.
test "with any habit, a player who plays on has at most one tap moved by a miss" (seed: u32) {
  set_time_limit(120s)
  var dice = random.new(seed)
  for _ in 0..3 {
    score = any_score(edit dice)
    meant = hits_playing_on(score, any_habit(edit dice, score.meter), :rejoins)
    silence = dice.below(3)
    step = score.step_after(silence) - max(dice.between(-3, score.step(1, 0) - 1), 0)
    missed = meant.first_where(hit => hit.step == step) else continue  // He gave it up.
    (taps, fewer) = (times_of(meant), times_of(meant.filter(hit => hit != missed)))

    // These have the taps of a regrouping, or of the band's own bar. README.md lists both.
    if manner_in(score, silence, taps).regroups
        or looks_held(score, silence, meant.filter(hit => hit != missed)) {
      continue
    }

    (with_it, without_it) = (match_taps(score, taps), match_taps(score, fewer))
    expect without_it.count(hit => not with_it.has(hit)) <= 1
  }
}

test "whichever tap is missed by a player who evens out and plays on, the others keep their beats" {
  set_time_limit(120s)
  score = score_of(patterns[each(0, 1, 2, 4, 5)], silence: each(1, 2, 3, 4))
  meant = hits_playing_on(score, with_long_beats(score.meter, 200), :rejoins)
  for missed in taps_in(score, 1, times_of(meant)) {
    fewer = meant.filter(hit => hit.at != missed)
    expect match_taps(score, times_of(fewer)) == fewer
  }
}

test "in three silences that all differ, no missed tap moves a tap of a later one" {
  set_time_limit(120s)
  score = racenica(each(1, 2, 3))
  (rushed, evened, stretched, early) =
    ([180, 180, 270], [200, 200, 200], [200, 200, 400], [200, 150, 350])
  var unused: List<List<Int>> = [rushed, evened, stretched, early]
  first = unused.remove(each(0..4))
  second = unused.remove(each(0..3))
  meant = hits_by_silence(score, [first, second, unused[each(0..2)]])
  for missed, hit in meant {
    silence = silence_at(score, hit.at) else continue
    if silence == 2 { break }
    hits = match_taps(score, without(times_of(meant), missed))
    landing = score.step_after(silence)
    expect hits.filter(later => later.step > landing) == meant.filter(later => later.step > landing)
  }
}

test "however he plays each silence, a missed tap puts no later silence in the wrong" (seed: u32) {
  set_time_limit(120s)
  var dice = random.new(seed)
  for _ in 0..5 {
    score = any_score(edit dice)
    var ways = List<List<Int>>()
    for _ in 0..3 { ways.push(any_habit(edit dice, score.meter)) }
    meant = hits_by_silence(score, ways)
    silence = dice.below(2)
    missed = dice.choice(taps_in(score, silence, times_of(meant))) else panic("he plays in it")
    with_it = match_taps(score, times_of(meant))
    without_it = match_taps(score, times_of(meant).filter(tap => tap != missed))
    right = meant.filter(hit => hit.step > score.step_after(silence) and with_it.has(hit))
    expect right.filter(hit => not without_it.has(hit)) == []
  }
}

// This is why the claim can't cover every later silence: the last has to be read by the first two.
test "the same last silence is evened for one player, and stretched for another" {
  score = racenica(2)
  stretched = hits_wrong_in(score, score.silent_bars(), [200, 200, 400])
  evened =
    hits_wrong_in(score, score.silent_bars(), [200, 200, 200]).filter(hit => hit.at != 15_200)
  expect taps_in(score, 2, times_of(evened)) == taps_in(score, 2, times_of(stretched))
  expect match_taps(score, times_of(evened)) == evened
  expect match_taps(score, times_of(stretched)) == stretched
}

// A gap of four eighths is a held beat for one of these players, and a missed tap for the other.
test "long beats of two eighths and of four are told apart, whichever tap is missed" {
  score = score_of(patterns[each(0..6)], silence: each(1, 2, 3, 4))
  for missed in 0..score.step_count() {
    expect_beats_as_meant(score, with_long_beats(score.meter, 200), missed)
    expect_beats_as_meant(score, with_long_beats(score.meter, 400), missed)
  }
}

test "whichever tap a player who regroups misses, the others keep their beats" {
  cases: List<(List<Int>, List<Int>)> = [
    ([2, 2, 3], [3, 2, 2]),
    ([3, 2, 2], [2, 2, 3]),
    ([2, 2, 2, 3], [3, 3, 3]),
    ([3, 3, 2], [2, 2, 2, 2]),
  ]
  (written, played) = cases[each(0..4)]
  score = score_of(written, silence: each(1, 2, 3, 4))
  taps = wobble_up_to(times_alone(score, exact_lengths(played)), 20, 5)
  steps = steps_of(score, taps)
  for missed in 0..taps.size {
    expect steps_of(score, without(taps, missed)) == without(steps, missed)
  }
}

test "an extra tap shifts no others" {
  score = racenica(2)
  taps = exact_times(score)
  extra = each(450, 2950, 3900, 5100)
  hits = match_taps(score, (taps + [extra]).sorted())
  expect hits.filter(hit => hit.at != extra).map(hit => hit.step) == count_to(taps.size)
}

test "a player who enters a silence ahead of the click, and then rushes, is followed" {
  score = racenica(1)
  taps = times_alone(score, [180, 180, 225]).map(tap => tap - 80)
  expect steps_of(score, taps) == count_to(taps.size)
}

test "an extra tap shifts no others, even when he has left the band" {
  score = racenica(4)
  taps = times_alone(score, [200, 200, 200])

  // With the last of these, he plays on after his four bars, until the clicks come back.
  choices: List<List<Int>> = [[3300], [4150], [5500], [8000, 8400]]
  extras = choices[each(0..4)]
  hits = match_taps(score, (taps + extras).sorted())
  expect hits.filter(hit => hit.is_extra).map(hit => hit.at) == extras
  expect hits.filter(hit => not hit.is_extra).map(hit => hit.step) == count_to(taps.size)
}

test "a long gap is a missed tap if he clipped or evened the long beat in both other silences" {
  score = racenica(2)
  habit = each([200, 200, 250], [200, 200, 225], [233, 233, 234])
  meant = hits_by_silence(score, [habit, habit, [200, 200, 200]]).filter(hit => hit.at != 15_200)
  expect match_taps(score, times_of(meant)) == meant
}

test "with no habit to go by, a long gap at the long beat is a held beat" {
  score = racenica(2)
  held = hits_wrong_in(score, [2, 3], [200, 200, 400])
  evened = hits_wrong_in(score, [2, 3], [200, 200, 200])
  expect without(times_of(evened), score.step(3, 0)) == times_of(held)
  expect match_taps(score, times_of(held)) == held
}

// ---- What a missed tap does to a whole round's verdict

// The bar and the beat that the tap at this time was matched to, both counted from 1.
fn place_of(outcome: Outcome, tap: Int) -> (Int, Int) {
  hit = outcome.played.hits.first_where(hit => hit.at == tap) else panic("he tapped then")
  (outcome.played.score.bar_of(hit.step) + 1, outcome.played.score.beat_of(hit.step) + 1)
}

test "a player who misplaces the long beat and misses a tap has missed only that beat" {
  dance = dance_named("Račenica", 3)
  taps = times_alone(dance.score(), [200, 150, 350]).filter(tap => tap != 4600)
  outcome = judge_times(dance, taps, 0)
  expect [4900, 5600, 6000, 6300, 7000].map(tap => place_of(outcome, tap))
    == [(4, 3), (5, 1), (5, 2), (5, 3), (6, 1)]
  expect missed_count(outcome.played) == 1 and outcome.played.hit_on(10) is none
  expect outcome.verdict == only(:misplaced(2, -100), :in_silence)
  expect headline_of(outcome) == "Long beat misplaced"
  expect outcome.next == Plan { silence: 3, subdivided: [1] }
}

test "a player who stretches the long beat and misses a tap keeps his other beats" {
  dance = dance_named("Račenica", 4)
  taps = times_alone(dance.score(), [200, 200, 400])
  outcome = judge_times(dance, taps.filter(tap => tap != 3200), 0)
  expect outcome.played.hits
    == judge_times(dance, taps, 0).played.hits.filter(hit => hit.at != 3200)
  expect [4400, 6000, 7600].map(tap => place_of(outcome, tap)) == [(4, 1), (5, 1), (6, 1)]
  expect headline_of(outcome) == "Long beat stretched"
}

test "a missed tap costs only itself in an exact silence, though he stretched the other two" {
  dance = dance_named("Račenica", 2)
  meant = hits_by_silence(dance.score(), [[200, 200, 400], [200, 200, 300], [200, 200, 400]])
    .filter(hit => hit.at != 9800)
  outcome = judge_times(dance, times_of(meant), 0)
  expect outcome.played.hits == meant
  expect outcome.verdict == only(:stretched(2, 40), :in_silence)
  expect outcome.next == Plan { silence: 2, subdivided: [2] }
}

test "a player who evens the long beat out, plays on and misses a tap keeps his other beats" {
  // He misses the downbeat after his first silence, or in Lesno the tap that ends its long beat.
  (name, silence, missed) = each(("Kopanica", 3, 8320), ("Pajduška", 4, 5200), ("Lesno", 1, 4800))
  dance = dance_named(name, Silence(silence))
  meant = hits_playing_on(dance.score(), with_long_beats(dance.pattern.meter, 200), :rejoins)
  fewer = meant.filter(hit => hit.at != missed)
  outcome = judge_times(dance, times_of(fewer), 0)
  expect fewer.size == meant.size - 1 and outcome.played.hits == fewer
  expect not headline_of(outcome).contains("stretched")
}

test "a rusher who plays on until he hears the clicks isn't slowed for one missed tap" {
  dance = dance_named("Kopanica", 4)
  taps = times_of(hits_playing_on(dance.score(), [170, 170, 255, 170, 170], :rejoins))
  outcome = judge_times(dance, without(taps, 1), 0)
  expect headline_of(outcome) == "Rushing" and outcome.next.speed == 100
}

test "one missed tap and one that's far off leave the exact ones on time" {
  taps = (racenica_times_without(3, [4200, 5600]) + [5350]).sorted()
  played = judge_times(dance_named("Račenica", 3), taps, 0).played
  expect (played.on_time_count(), played.score.step_count()) == (46, 48)
  expect played.landing_error(0) == 0
  expect played.counted_hits().filter(hit => not hit.is_on_time(played.score))
    == [Hit { at: 5350, step: 12 }]
}
