import random { Rng }
import ./faults { Fault }
import ./meter { Meter }
import ./players {
  Comeback, Habit, any_plain_fault, any_score, any_score_of_three_beats_or_more, exact_lengths,
  exact_times, hits_by_bar, hits_by_silence, hits_playing_on, hits_wrong_in, lengths_for, patterns,
  racenica, score_of, times_alone, times_misplacing, times_of, times_playing, with_long_beats,
  without, wobble_up_to,
}
import ./rounds { dance_named, is_named, judge_times, only, verdict_on }
import ./score { Score }
import ./verdict { When }

test "in any meter at any tempo, one stray tap is no fault" (seed: u32) {
  set_time_limit(120s)
  var dice = random.new(seed)
  for _ in 0..3 {
    score = any_score(edit dice)
    var taps = exact_times(score)
    stray = dice.below(taps.size)
    taps[stray] += score.eighth * dice.between(-150, 150) / 100
    expect verdict_on(score, taps) == :judged([])
  }
}

test "two stray taps among a few beats are still unsteady" {
  score = racenica(1)
  var taps = exact_times(score)
  (taps[1], taps[4]) = (taps[1] - 100, taps[4] + 100)
  expect verdict_on(score, taps) == only(:unsteady, :throughout)
}

test "a bar that's wrong a different way each time is unsteady" {
  score = racenica(2)
  var taps = exact_times(score)
  for bar in score.silent_bars() {
    taps[score.step(bar, 1)] += if bar % 2 == 0 { 110 } else { -110 }
  }

  expect verdict_on(score, taps) == only(:unsteady, :throughout)
}

test "a hand that wobbles by up to 70 ms is seldom taken for a habit" {
  score = racenica(1)
  verdicts =
    List.filled_by(200, seed => verdict_on(score, wobble_up_to(exact_times(score), 70, seed)))
  expect verdicts.count(verdict => verdict != :judged([])) <= 15
}

test "a finding says whether the clicks made a difference" {
  score = racenica(2)
  (right, evened) = ([200, 200, 300], [220, 220, 260])
  expect verdict_on(score, times_playing(score, right, evened))
    == only(:squeezed(2, 24), :in_silence)
  expect verdict_on(score, times_playing(score, evened, right))
    == only(:squeezed(2, 24), :with_clicks)
  expect verdict_on(score, times_playing(score, evened, evened))
    == only(:squeezed(2, 24), :throughout)
}

test "another grouping is named, even if it has fewer beats" {
  score = score_of([2, 2, 2, 3], silence: each(1, 2, 3, 4))
  others: List<List<Int>> = [[3, 2, 2, 2], [2, 3, 2, 2], [2, 2, 3, 2], [3, 3, 3]]
  groups = others[each(0..4)]
  taps = wobble_up_to(times_alone(score, exact_lengths(groups)), 20, 4)
  expect verdict_on(score, taps) == only(:regrouped(groups), :in_silence)
}

test "a beat that's six tenths of an eighth late is misplaced, and not regrouped" {
  score = racenica(2)
  expect verdict_on(score, times_alone(score, [200, 260, 240]))
    == only(:misplaced(2, 120), :in_silence)
}

test "a delay is a finding only if it wasn't measured" {
  dance = dance_named("Račenica", 2)
  late = exact_times(dance.score()).map(tap => tap + 90)
  expect judge_times(dance, late, 90).verdict == :judged([])
  expect judge_times(dance, late, 0).verdict == only(:off_the_click(90), :with_clicks)
}

test "sitting out the silences, or hitting every eighth, doesn't pass" {
  score = racenica(each(1, 2, 3, 4))
  expect verdict_on(score, []) == :too_few_taps
  expect verdict_on(score, exact_times(score).filter(tap => not score.is_silent(score.bar_at(tap))))
    == :too_few_taps
  expect verdict_on(score, List.filled_by(score.bar_count() * 7, eighth => eighth * 200))
    == only(:unsteady, :throughout)
}

test "a player who's on every beat has no habit, whichever eighth he fills in" (seed: u32) {
  set_time_limit(120s)
  var dice = random.new(seed)
  for _ in 0..3 {
    score = any_score(edit dice)
    beat = dice.below(score.meter.groups.size)
    into_it = dice.between(1, score.meter.groups[beat] - 1) * score.eighth
    extras = score.silent_bars().map(bar => score.time_of(score.step(bar, beat)) + into_it)
    played = Performance(score, (exact_times(score) + extras).sorted())
    expect played.on_time_count() == score.step_count()
    is_too_many = extras.size * 6 > score.step_count()
    expect diagnose(played) == if is_too_many { only(:unsteady, :throughout) } else { :judged([]) }
  }
}

test "any taps at all get a verdict" (score: Score, gaps: List<u8>) {
  var taps = List<Int>(), time = 0
  for gap in gaps.repeat(8).first_items(120) {
    time += Int(gap) * score.eighth / 50
    taps.push(time)
  }

  _ = verdict_on(score, taps)
}

test "each habit is named for what it is, through a wobbly hand" {
  groups = patterns[each(1..6)]
  score = score_of(groups, silence: each(2, 3))
  for habit in Habit.all {
    taps = wobble_up_to(times_alone(score, lengths_for(habit, groups)), 20, Int(habit))
    expect is_named(habit, verdict_on(score, taps))
  }
}

test "in a bar of two beats, a late long beat is the same thing as a squeezed one" {
  score = score_of([2, 3])
  expect verdict_on(score, times_alone(score, [250, 250])) == only(:squeezed(1, 20), :in_silence)
}

test "a player who never finishes the silent bar before the clicks return is unsteady" {
  score = score_of([3, 3, 2], silence: 1)
  expect verdict_on(score, times_alone(score, [375, 375, 200])) == only(:unsteady, :throughout)
}

test "the beats that a late player gives up don't make him unsteady" {
  score = score_of([3, 3, 2], silence: 4)
  expect verdict_on(score, without(times_alone(score, [400, 400, 200]), 7))
    == :judged([0, 1].map(beat => Finding { fault: :stretched(beat, 40), when: :in_silence }))
}

test "whatever he does to the long beats, exact short ones are no rush or drag" (seed: u32) {
  set_time_limit(120s)
  var dice = random.new(seed)
  for _ in 0..5 {
    score = any_score(edit dice)
    (usual, spread) = (dice.between(230, 370), dice.between(0, 30))
    var bars = score.bars().map(_ => exact_lengths(score.meter.groups))
    for bar in score.silent_bars() {
      for edit length in bars[bar] {
        if length == 300 { length = usual + dice.between(-spread, spread) }
      }
    }

    if verdict_on(score, times_of(hits_by_bar(score, bar => bars[bar]))) is :judged(findings) {
      expect findings.filter(finding => finding.fault is :rushed(_) | :dragged(_)) == []
    }
  }
}

fn tempo_findings(score: Score, taps: [Int]) -> List<Finding> {
  :judged(findings) = verdict_on(score, taps) else panic("he played the round")
  findings.filter(finding => finding.fault is :rushed(_) | :dragged(_))
}

// The claim starts from matched taps, and a missed downbeat in two bars is where they're misread.
test "exact short beats are no rush or drag, even if a missed tap is taken for a held beat" {
  score = score_of(patterns[each(0..5)])
  for length in 200..=400 by 10 {
    meant = hits_wrong_in(score, score.bars_of(1), with_long_beats(score.meter, length))
    for missed in score.step(6, 0)..=score.step(8, 0) {
      expect tempo_findings(score, times_of(meant.filter(hit => hit.step != missed))) == []
    }
  }
}

test "exact short beats are no rush or drag, with three unlike silences and a miss" (seed: u32) {
  set_time_limit(120s)
  var dice = random.new(seed)
  for _ in 0..5 {
    score = any_score(edit dice)
    var ways = List<List<Int>>()
    for _ in 0..3 {
      ways.push(with_long_beats(score.meter, 25 * dice.between(8, 16)))
    }

    taps = times_of(hits_by_silence(score, ways))
    missed = dice.choice(taps.filter(tap => score.is_silent(score.bar_at(tap))))
    expect tempo_findings(score, taps.filter(tap => tap != missed)) == []
  }
}

test "a habit doesn't make an extra of a real beat, and so a drag of exact short ones" {
  score = score_of([3, 2])
  held = each(375, 400)
  meant = hits_by_silence(score, [[held, 200], [held, 200], [each(225, 250), 200]])
  missed = each(21, 24)
  expect tempo_findings(score, times_of(meant.filter(hit => hit.step != missed))) == []
}

test "however he finds the band again, a plain fault keeps its name" (seed: u32) {
  set_time_limit(120s)
  var dice = random.new(seed)
  score = any_score(edit dice)
  (habit, lengths) = any_plain_fault(edit dice, score.meter)
  is_measurable = is_named(habit, verdict_on(score, times_alone(score, lengths)))
  for comeback in Comeback.all {
    verdict = verdict_on(score, times_of(hits_playing_on(score, lengths, comeback)))

    // Playing on with two long beats evened out is the same thing as regrouping the bar into twos.
    is_in_twos = habit == :clips and score.meter.groups.count(group => group == 3) >= 2
    expect is_named(habit, verdict)
      or not is_measurable
      or (is_in_twos and is_named(:rotates, verdict))
  }
}

test "a player who squeezes two long beats, and plays on far ahead of the band, isn't dragging" {
  meters: List<List<Int>> = [[3, 3, 2], [3, 3, 2, 2]]
  score = score_of(meters[each(0, 1)], silence: 4)
  taps = times_of(hits_playing_on(score, with_long_beats(score.meter, 230), :rejoins))
  expect verdict_on(score, taps)
    == :judged([0, 1].map(beat => Finding { fault: :squeezed(beat, 23), when: :in_silence }))
}

test "with no fault to explain it, sitting out the bars after the silences is unsteady" {
  score = racenica(1)
  taps = times_of(hits_playing_on(score, [200, 200, 300], :waits_it_out))
  expect verdict_on(score, taps) == only(:unsteady, :throughout)
}

test "a bar of evened long beats isn't taken for a regrouping, though it's a whole beat short" {
  score = score_of([3, 3, 2, 3], silence: 4)
  taps = times_of(hits_wrong_in(score, [4, 8, 14], with_long_beats(score.meter, 200)))
  expect is_named(:clips, verdict_on(score, taps))
}

test "one stray tap in a silence is forgiven, even a downbeat that spoils both its bars" {
  score = racenica(2)
  for step in score.step(score.first_bar_of(1), 1)..=score.step_after(1) {
    var taps = exact_times(score)
    taps[step] += 150
    expect verdict_on(score, taps) == :judged([])
  }
}

// What's named, and when, with the sizes left out.
fn expect_named_alone(verdict: Verdict, fault: Fault, when: When) {
  :judged(findings) = verdict else panic("he played the round")
  expect findings.map(finding => (fault.is_like(finding.fault), finding.when)) == [(true, when)]
}

// This is every silent bar, or as few as README.md says are enough.
fn any_bars_that_count(edit dice: Rng, score: Score) -> List<Int> {
  match dice.below(4) {
    0 if score.silence >= 2 => score.bars_of(dice.below(3))
    1 => dice.sample(score.silent_bars(), 3)
    else => score.silent_bars()
  }
}

test "any beat that's half an eighth out of place is named, and no other" (seed: u32) {
  set_time_limit(120s)
  var dice = random.new(seed)
  score = any_score_of_three_beats_or_more(edit dice)
  for beat in [0, dice.below(score.meter.groups.size)] {
    late_by = score.eighth.ceil_div(2) * (dice.below(2) * 2 - 1)
    taps = times_misplacing(score, any_bars_that_count(edit dice, score), beat, late_by)
    expect_named_alone(verdict_on(score, taps), :misplaced(beat, late_by), :in_silence)
  }
}

test "a downbeat that's out of place with the clicks too is misplaced throughout" {
  score = score_of(patterns[each(1..6)], silence: each(1, 2))
  late_by = each(-100, 100)
  expect verdict_on(score, times_misplacing(score, score.bars(), 0, late_by))
    == only(:misplaced(0, late_by), :throughout)
}

test "misplaced downbeats are named, whichever tap is missed" {
  score = racenica(2)
  taps = times_misplacing(score, score.silent_bars(), 0, 100)
  for missed in 0..taps.size {
    expect verdict_on(score, without(taps, missed)) == only(:misplaced(0, 100), :in_silence)
  }
}

fn with_beat_changed(meter: Meter, beat: Int, change: Int) -> List<Int> {
  var lengths = exact_lengths(meter.groups)
  lengths[beat] += change
  lengths
}

fn wrong_length(meter: Meter, beat: Int, change: Int) -> Fault {
  tenths = meter.groups[beat] * 10 + change / 10
  if change > 0 { :stretched(beat, tenths) } else { :squeezed(beat, tenths) }
}

test "any beat that's half an eighth too long or too short is named, and no other" (seed: u32) {
  set_time_limit(120s)
  var dice = random.new(seed)
  score = any_score_of_three_beats_or_more(edit dice)
  (beat, change) = (dice.below(score.meter.groups.size), dice.below(2) * 100 - 50)
  lengths = with_beat_changed(score.meter, beat, change)
  for comeback in Comeback.all {
    verdict = verdict_on(score, times_of(hits_playing_on(score, lengths, comeback)))
    expect_named_alone(verdict, wrong_length(score.meter, beat, change), :in_silence)
  }
}

test "each beat's wrong length is given in eighths, even if it's the bar's only short beat" {
  score = score_of(patterns[each(1..6)], silence: each(1, 2, 4))
  for beat in score.meter.beats() {
    for change in [-50, 50, 100] {
      taps = times_alone(score, with_beat_changed(score.meter, beat, change))
      expect verdict_on(score, taps) == only(wrong_length(score.meter, beat, change), :in_silence)
    }
  }
}

test "a short beat of the wrong length is named, even in just one silence" {
  score = racenica(2)
  (beat, change) = (each(0, 1), each(-50, 50))
  lengths = with_beat_changed(score.meter, beat, change)
  fault = wrong_length(score.meter, beat, change)
  expect verdict_on(score, times_of(hits_wrong_in(score, score.bars_of(1), lengths)))
    == only(fault, :in_silence)
}
