import random
import ./coach { Plan }
import ./players {
  Habit, any_plain_fault, any_regrouping, any_score, exact_lengths, exact_times, hits_by_bar,
  hits_wrong_in, patterns, racenica, scaled, score_of, times_of, with_late_beat, with_long_beats,
  without, wobble_normally, wobble_up_to,
}
import ./rounds {
  after_the_hardest_round, dance_named, headline_of, is_named, judge_times, only, verdict_on,
}
import ./verdict { Finding }

// ---- A whole silence that's plainly wrong

test "a plain fault in every bar of one silence is named, and no missed tap hides it" (seed: u32) {
  set_time_limit(120s)
  var dice = random.new(seed)
  for _ in 0..5 {
    score = Score { ..any_score(edit dice), silence: dice.between(2, 4) }
    (habit, lengths) = any_plain_fault(edit dice, score.meter)
    silence = dice.below(3)
    bars = score.bars_of(silence)
    taps = times_of(hits_wrong_in(score, bars, lengths))
    expect is_named(habit, verdict_on(score, taps))

    missed = score.step(bars[0], 0) + dice.below(score.step(bars.size, 0))
    expect verdict_on(score, without(taps, missed % taps.size)) != :judged([])
  }
}

test "one silence that's plainly wrong is named, and the dance isn't ready" {
  score = dance_named("Račenica", 4).score()
  second = [8, 9, 10, 11]
  expect after_the_hardest_round(times_of(hits_wrong_in(score, second, [200, 200, 200])))
    == ("Long beat evened out", [2], :unmarked)
  expect after_the_hardest_round(times_of(hits_wrong_in(score, second, [180, 180, 270])))
    == ("Rushing", [0, 1, 2], :unmarked)
}

test "silences with different faults have each named, and nothing that he never played" {
  score = racenica(3)

  // The usual bar is then 400, 400 and 540 ms, which looks squeezed.
  meant = hits_by_bar(score, bar => match score.silence_of(bar) {
    some(0) => scaled(score.meter, 90)
    some(1) => with_late_beat(score.meter, 2, 50)
    else => exact_lengths(score.meter.groups)
  })

  faults: List<Fault> = [:misplaced(2, 100), :rushed(11)]
  expect verdict_on(score, times_of(meant))
    == :judged(faults.map(fault => Finding { fault, when: :in_silence }))
}

test "a silence that's sat out, or wrong in a different way in each bar, is unsteady" {
  score = score_of([2, 2, 3, 2, 2])
  sat_one_out = exact_times(score).filter(tap => score.silence_of(score.bar_at(tap)) != 1)
  expect verdict_on(score, sat_one_out) == only(:unsteady, :throughout)

  mixed = hits_by_bar(score, bar => match bar {
    6 => with_long_beats(score.meter, 250)
    7 => scaled(score.meter, 110)
    else => exact_lengths(score.meter.groups)
  })

  expect verdict_on(score, times_of(mixed)) == only(:unsteady, :throughout)
}

test "a wobbly hand doesn't hide a silence whose long beats were a whole eighth off" {
  score = racenica(each(2, 4))
  taps =
    times_of(hits_wrong_in(score, score.bars_of(1), with_long_beats(score.meter, each(200, 400))))
  for seed in 0..100 {
    expect verdict_on(score, wobble_normally(taps, 20.0, seed)) != :judged([])
  }
}

// ---- No missed tap hides such a silence

// The taps that a round would be clean without, from a silence's first downbeat to the one after.
fn taps_that_hide(score: Score, silence: Int, taps: [Int]) -> List<Int> {
  from = score.first_bar_of(silence) * score.bar_length() - score.eighth
  to = score.time_of(score.step_after(silence)) + score.eighth * 3 / 2
  taps.filter(missed => {
    from < missed < to and verdict_on(score, taps.filter(tap => tap != missed)) == :judged([])
  })
}

test "a regrouped silence is never clean, whichever of its taps is missed" (seed: u32) {
  set_time_limit(120s)
  var dice = random.new(seed)
  score = score_of(patterns[dice.below(6)], silence: dice.between(2, 4))
  silence = dice.below(3)
  lengths = exact_lengths(any_regrouping(edit dice, score.meter))
  taps = times_of(hits_wrong_in(score, score.bars_of(silence), lengths))
  expect taps_that_hide(score, silence, wobble_up_to(taps, dice.between(0, 20), seed)) == []
}

test "in any meter at any tempo, no missed tap hides a regrouped silence" (seed: u32) {
  set_time_limit(120s)
  var dice = random.new(seed)
  for _ in 0..5 {
    score = Score { ..any_score(edit dice), silence: dice.between(2, 4) }
    bars = score.bars_of(dice.below(3))
    groups = any_regrouping(edit dice, score.meter)
    taps = times_of(hits_wrong_in(score, bars, exact_lengths(groups)))
    missed = score.step(bars[0], 0) + dice.between(0, bars.size * groups.size)
    expect verdict_on(score, without(taps, missed)) != :judged([])
  }
}

test "a regrouped silence is named, though a missed tap leaves the rest looking like the dance" {
  dance = dance_named("Lesno", 4)
  taps = times_of(hits_wrong_in(dance.score(), [2, 3, 4, 5], [200, 300, 200]))
  outcome = judge_times(dance, taps.filter(tap => tap != 4800), 0)
  expect headline_of(outcome) == "Regrouped as 2+3+2"
  expect outcome.next == Plan { silence: 4, subdivided: [0, 1] }
}

test "a silence of three equal beats is never clean, with a slight wobble and a missed tap" {
  set_time_limit(120s)
  score = racenica(each(2, 3, 4))
  silence = each(0..3)
  taps = times_of(hits_wrong_in(score, score.bars_of(silence), [233, 233, 234]))
  for reach in 0..=20 {
    expect taps_that_hide(score, silence, wobble_up_to(taps, reach, reach * 3 + silence)) == []
  }
}

test "a guess at the bar that a missed tap hides doesn't clear those that were measured" {
  score = racenica(3)
  meant = hits_by_bar(score, bar => match bar {
    2 => [240, 240, 220]
    3 => [220, 220, 260]
    4 => [200, 265, 235]
    else => [200, 200, 300]
  })

  expect taps_that_hide(score, 0, times_of(meant)) == []
}

test "a missed downbeat doesn't hide two bars that were each a tenth too short" {
  score = racenica(2)
  meant = hits_by_bar(score, bar => match bar {
    2 => [185, 185, 260]
    3 => [160, 185, 285]
    else => [200, 200, 300]
  })

  expect taps_that_hide(score, 0, times_of(meant)) == []
}

// ---- Three plainly wrong bars

fn expect_named_if_finished(score: Score, bars: [Int], habit: Habit, lengths: [Int]) {
  meant = hits_wrong_in(score, bars, lengths)
  verdict = verdict_on(score, times_of(meant))

  // A stretch and a drag are alike, unless he finished both kinds of beat before he gave up.
  finished = meant.map(hit => hit.step - 1).filter(step => bars.has(score.bar_of(step)))
  if Set.of(finished.map(step => score.meter.groups[score.beat_of(step)])).size == 2 {
    expect is_named(habit, verdict)
  } else {
    expect verdict == only(:unsteady, :throughout)
  }
}

test "a plain fault in some bar of each silence is named" (seed: u32) {
  set_time_limit(120s)
  var dice = random.new(seed)
  for _ in 0..5 {
    score = any_score(edit dice)
    (habit, lengths) = any_plain_fault(edit dice, score.meter)
    var bars = List<Int>()
    for silence in 0..3 {
      bars.push(score.first_bar_of(silence) + dice.below(score.silence))
    }

    expect_named_if_finished(score, bars, habit, lengths)
  }
}

test "a fault in the last bar of each silence is named" {
  score = dance_named("Račenica", 4).score()
  expect after_the_hardest_round(times_of(hits_wrong_in(score, [5, 11, 17], [200, 200, 200])))
    == ("Long beat evened out", [2], :unmarked)
}

test "no stray tap with the clicks changes what's said of three wrong bars" (seed: u32) {
  set_time_limit(120s)
  var dice = random.new(seed)
  for _ in 0..2 {
    score = Score { ..any_score(edit dice), silence: dice.between(2, 4) }
    (habit, lengths) = any_plain_fault(edit dice, score.meter)
    var taps =
      times_of(hits_wrong_in(score, [0, 1, 2].map(silence => score.first_bar_of(silence)), lengths))
    stray = dice.below(score.step(2, 0))
    taps[stray] += score.eighth * dice.between(-95, 95) / 100
    expect is_named(habit, verdict_on(score, taps))
  }
}

test "one stray tap with the clicks doesn't excuse five squeezed bars" {
  dance = dance_named("Čoček", 4)
  var taps = times_of(hits_wrong_in(dance.score(), [3, 4, 9, 10, 15], [200, 200, 200, 250]))
  taps[1] += 170
  expect headline_of(judge_times(dance, taps, 0)) == "Long beat squeezed"
}

test "three dragged bars are named, though one leaves him too late to finish the next" {
  score = Score { ..score_of([3, 2, 2, 3, 3, 3]), eighth: 101 }
  expect_named_if_finished(score, [2, 7, 10], :drags, scaled(score.meter, 112))
}

test "a fault in last bars that he's too late to finish is unsteady, and not clean" {
  expect_named_if_finished(score_of([3, 3, 2], silence: 4), [5, 11, 17], :pads, [400, 400, 200])
}

test "last bars that he never finishes aren't named by mixing them with his good ones" {
  score = score_of([3, 3, 3, 2])
  expect_named_if_finished(score, [3, 7, 11], :pads, with_long_beats(score.meter, 390))
  expect_named_if_finished(score, [3, 7, 11], :drags, scaled(score.meter, 114))
}
