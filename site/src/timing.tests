import random { Rng }
import ./coach { Plan }
import ./meter { Meter }
import ./players {
  Comeback, any_plain_fault, any_score, any_score_of_three_beats_or_more, exact_lengths,
  hits_playing_on, hits_wrong_in, patterns, racenica, score_of, times_alone, times_misplacing,
  times_of, times_playing, with_long_beats, without,
}
import ./rounds { dance_named, headline_of, is_named, judge_times, only, verdict_on, with_plan }
import ./score { Score, Silence }
import ./verdict { Verdict, When }

// What's named, and when, with the sizes left out.
fn expect_named_alone(verdict: Verdict, fault: Fault, when: When) {
  :judged(findings) = verdict else panic("he played the round")
  expect findings.map(finding => (fault.is_like(finding.fault), finding.when)) == [(true, when)]
}

test "a finding says whether the clicks made a difference" {
  score = racenica(2)
  (right, evened) = ([200, 200, 300], [220, 220, 260])
  expect verdict_on(score, times_playing(score, right, evened))
    == only(:squeezed(2, 24), :in_silence)
  expect verdict_on(score, times_playing(score, evened, right))
    == only(:squeezed(2, 24), :with_clicks)
  expect verdict_on(score, times_playing(score, evened, evened))
    == only(:squeezed(2, 24), :throughout)
}

// ---- A beat of the wrong length

fn with_beat_changed(meter: Meter, beat: Int, change: Int) -> List<Int> {
  var lengths = exact_lengths(meter.groups)
  lengths[beat] += change
  lengths
}

fn wrong_length(meter: Meter, beat: Int, change: Int) -> Fault {
  tenths = meter.groups[beat] * 10 + change / 10
  if change > 0 { :stretched(beat, tenths) } else { :squeezed(beat, tenths) }
}

test "any beat that's half an eighth too long or too short is named, and no other" (seed: u32) {
  set_time_limit(120s)
  var dice = random.new(seed)
  score = any_score_of_three_beats_or_more(edit dice)
  (beat, change) = (dice.below(score.meter.groups.size), dice.below(2) * 100 - 50)
  lengths = with_beat_changed(score.meter, beat, change)
  for comeback in Comeback.all {
    verdict = verdict_on(score, times_of(hits_playing_on(score, lengths, comeback)))
    expect_named_alone(verdict, wrong_length(score.meter, beat, change), :in_silence)
  }
}

test "each beat's wrong length is given in eighths, even if it's the bar's only short beat" {
  score = score_of(patterns[each(1..6)], silence: each(1, 2, 4))
  for beat in score.meter.beats() {
    for change in [-50, 50, 100] {
      taps = times_alone(score, with_beat_changed(score.meter, beat, change))
      expect verdict_on(score, taps) == only(wrong_length(score.meter, beat, change), :in_silence)
    }
  }
}

test "a long beat that alone changes the bar's length is squeezed or stretched" {
  dance = dance_named("Račenica", 2)
  (length, fault) = each((270, Fault.squeezed(2, 27)), (330, Fault.stretched(2, 33)))
  outcome = judge_times(dance, times_alone(dance.score(), [200, 200, length]), 0)
  expect outcome.verdict == only(fault, :in_silence)
  expect outcome.next == Plan { silence: 2, subdivided: [2] }
  expect headline_of(judge_times(dance, times_alone(dance.score(), [184, 184, 276]), 0))
    == "Rushing"
}

test "Čoček that's played as 2+2+2+4 has a stretched long beat" {
  dance = dance_named("Čoček", each(2, 3, 4))
  outcome = judge_times(dance, times_alone(dance.score(), [200, 200, 200, 400]), 0)
  expect outcome.verdict == only(:stretched(3, 40), :in_silence)
  expect outcome.next == Plan { ..dance.standing.plan, subdivided: [3] }
}

test "Kopanica that's played as 2+2+4+2+2 has a stretched long beat" {
  dance = dance_named("Kopanica", each(2, 3, 4))
  outcome = judge_times(dance, times_alone(dance.score(), [200, 200, 400, 200, 200]), 0)
  expect outcome.verdict == only(:stretched(2, 40), :in_silence)
  expect outcome.next == Plan { ..dance.standing.plan, subdivided: [2] }
}

test "a long beat that's held for over four eighths, bar after bar, is stretched" {
  dance = dance_named(each("Račenica", "Čoček"), each(2, 3, 4))
  taps = times_alone(dance.score(), with_long_beats(dance.pattern.meter, each(425, 450)))
  expect headline_of(judge_times(dance, taps, 0)) == "Long beat stretched"
}

test "in a bar of two beats, a late long beat is the same thing as a squeezed one" {
  score = score_of([2, 3])
  expect verdict_on(score, times_alone(score, [250, 250])) == only(:squeezed(1, 20), :in_silence)
}

test "a short beat of the wrong length is named, even in just one silence" {
  score = racenica(2)
  (beat, change) = (each(0, 1), each(-50, 50))
  lengths = with_beat_changed(score.meter, beat, change)
  fault = wrong_length(score.meter, beat, change)
  expect verdict_on(score, times_of(hits_wrong_in(score, score.bars_of(1), lengths)))
    == only(fault, :in_silence)
}

test "Čoček that's played as 2+3+2+3 has beat 2 stretched, which is ticked out and then slowed" {
  dance = dance_named("Čoček", 1)
  taps = times_alone(dance.score(), [200, 300, 200, 300])
  expect taps.filter(tap => 3384 <= tap <= 5452) == [3384, 3760, 4324, 4700, 5264, 5452]
  first = judge_times(dance, taps, 0)
  expect headline_of(first) == "Beat 2 stretched"
    and first.verdict == only(:stretched(1, 30), :in_silence)
  expect first.next == Plan { subdivided: [1] }
  second = judge_times(with_plan(dance, first.next), taps, 0)
  expect second.next == Plan { speed: 90, subdivided: [1] }
}

test "a first beat that's half an eighth too long or too short is named, and isn't unsteady" {
  dance = dance_named("Račenica", each(1, 2))
  (length, name, fault) = each(
    (250, "Beat 1 stretched", Fault.stretched(0, 25)),
    (150, "Beat 1 squeezed", Fault.squeezed(0, 15)),
  )
  outcome = judge_times(dance, times_alone(dance.score(), [length, 200, 300]), 0)
  expect headline_of(outcome) == name and outcome.verdict == only(fault, :in_silence)
  expect outcome.next == Plan { ..dance.standing.plan, subdivided: [0] }
}

// ---- A beat that's out of place

// This is every silent bar, or as few as README.md says are enough.
fn any_bars_that_count(edit dice: Rng, score: Score) -> List<Int> {
  match dice.below(4) {
    0 if score.silence >= 2 => score.bars_of(dice.below(3))
    1 => dice.sample(score.silent_bars(), 3)
    else => score.silent_bars()
  }
}

test "any beat that's half an eighth out of place is named, and no other" (seed: u32) {
  set_time_limit(120s)
  var dice = random.new(seed)
  score = any_score_of_three_beats_or_more(edit dice)
  for beat in [0, dice.below(score.meter.groups.size)] {
    late_by = score.eighth.ceil_div(2) * (dice.below(2) * 2 - 1)
    taps = times_misplacing(score, any_bars_that_count(edit dice, score), beat, late_by)
    expect_named_alone(verdict_on(score, taps), :misplaced(beat, late_by), :in_silence)
  }
}

test "a downbeat that's late or early in each silent bar is misplaced, and the long beat isn't blamed" {
  (name, silence, size, leading_beat) =
    each(("Račenica", 1, 100, 2), ("Račenica", 2, 100, 2), ("Kopanica", 1, 80, 4))
  (dance, late_by) = (dance_named(name, Silence(silence)), each(size, -size))
  taps = times_misplacing(dance.score(), dance.score().silent_bars(), 0, late_by)
  outcome = judge_times(dance, taps, 0)
  expect outcome.verdict == only(:misplaced(0, late_by), :in_silence)
  expect headline_of(outcome) == "Beat 1 misplaced"
  expect outcome.next == Plan { ..dance.standing.plan, subdivided: [leading_beat] }
}

test "a downbeat that's out of place with the clicks too is misplaced throughout" {
  score = score_of(patterns[each(1..6)], silence: each(1, 2))
  late_by = each(-100, 100)
  expect verdict_on(score, times_misplacing(score, score.bars(), 0, late_by))
    == only(:misplaced(0, late_by), :throughout)
}

test "misplaced downbeats are named, whichever tap is missed" {
  score = racenica(2)
  taps = times_misplacing(score, score.silent_bars(), 0, 100)
  for missed in 0..taps.size {
    expect verdict_on(score, without(taps, missed)) == only(:misplaced(0, 100), :in_silence)
  }
}

// ---- Finding the band again after a fault

test "however he finds the band again, a plain fault keeps its name" (seed: u32) {
  set_time_limit(120s)
  var dice = random.new(seed)
  score = any_score(edit dice)
  (habit, lengths) = any_plain_fault(edit dice, score.meter)
  is_measurable = is_named(habit, verdict_on(score, times_alone(score, lengths)))
  for comeback in Comeback.all {
    verdict = verdict_on(score, times_of(hits_playing_on(score, lengths, comeback)))

    // Playing on with two long beats evened out is the same thing as regrouping the bar into twos.
    is_in_twos = habit == :clips and score.meter.groups.count(group => group == 3) >= 2
    expect is_named(habit, verdict)
      or not is_measurable
      or (is_in_twos and is_named(:rotates, verdict))
  }
}

test "a player who waits for the next downbeat to rejoin is still told of his squeeze" {
  dance = dance_named("Račenica", each(1, 2))
  outcome =
    judge_times(dance, times_of(hits_playing_on(dance.score(), [200, 200, 250], :waits_it_out)), 0)
  expect headline_of(outcome) == "Long beat squeezed"
  expect outcome.next == Plan { ..dance.standing.plan, subdivided: [2] }
}

test "a player who squeezes two long beats, and plays on far ahead of the band, isn't dragging" {
  meters: List<List<Int>> = [[3, 3, 2], [3, 3, 2, 2]]
  score = score_of(meters[each(0, 1)], silence: 4)
  taps = times_of(hits_playing_on(score, with_long_beats(score.meter, 230), :rejoins))
  expect verdict_on(score, taps)
    == :judged([0, 1].map(beat => Finding { fault: :squeezed(beat, 23), when: :in_silence }))
}
