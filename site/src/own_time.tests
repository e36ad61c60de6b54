import random
import ./coach { Plan }
import ./diagnosis { diagnose }
import ./faults { Fault }
import ./matching { nearest_step }
import ./performance { Performance }
import ./players {
  any_score, exact_hits, exact_times, hits_never_rejoining, hits_wrong_in, patterns, racenica,
  scaled, score_of, times_of, with_long_beats, wobble_normally,
}
import ./rounds { dance_named, faults_of, headline_of, judge_times, only }
import ./verdict { When }

// ---- A steady offset

// The page stops listening when the round ends.
fn delayed(score: Score, meant: [Hit], late_by: Int) -> List<Hit> {
  meant.map(hit => Hit { ..hit, at: hit.at + late_by }).filter(hit => hit.at < score.end())
}

fn puts_a_tap_on_each_downbeat(score: Score, late_by: Int) -> Bool {
  (score.time_of(nearest_step(score, -late_by)) + late_by).abs() <= score.slack()
}

// Taps that keep their beats also keep their strokes, and their places in the charts.
fn expect_off_the_click(score: Score, meant: [Hit], late_by: Int) {
  played = Performance(score, times_of(meant))
  if faults_of(played) is [] | [:regrouped(_)] and puts_a_tap_on_each_downbeat(score, late_by) {
    return
  }

  expect faults_of(played) == [:off_the_click(late_by)] and played.hits == meant
}

test "the right rhythm, over an eighth off the click, gets no help" {
  dance = dance_named("Račenica", 1)
  (late_by, name) = each((320, "Behind the click"), (-250, "Ahead of the click"))
  outcome = judge_times(dance, exact_times(dance.score()).map(tap => tap + late_by), 0)
  expect headline_of(outcome) == name and outcome.next == dance.standing.plan
  expect outcome.verdict == only(:off_the_click(late_by), :with_clicks)
  expect [0, 1, 2].all(silence => outcome.played.landing_error(silence) == late_by)
}

test "every steady offset within half a bar is off the click, unless it looks like a regrouping" {
  set_time_limit(120s)
  score = score_of(patterns[each(0..6)], silence: each(1, 2))
  for late_by in -score.bar_length() / 2 + 20..score.bar_length() / 2 by 40 {
    expect_off_the_click(score, delayed(score, exact_hits(score), late_by), late_by)
  }
}

test "in any meter at any tempo, a steady offset is off the click, with two taps missed" (
  seed: u32,
) {
  set_time_limit(120s)
  var dice = random.new(seed)
  score = any_score(edit dice)
  late_by = dice.between(score.eighth, score.bar_length() / 2 - 1) * (dice.below(2) * 2 - 1)
  whole = delayed(score, exact_hits(score), late_by)
  missed = dice.sample(whole[1..], dice.below(3))
  expect_off_the_click(score, whole.filter(hit => not missed.has(hit)), late_by)
}

test "no two missed taps make a steady offset unsteady" {
  set_time_limit(120s)
  score = racenica(1)
  late_by = each(320, -250)
  whole = delayed(score, exact_hits(score), late_by)
  for second in score.steps().filter(step => score.measures_a_silence(step)) {
    for first in 0..second {
      fewer = whole.filter(hit => hit.step != first and hit.step != second)
      expect_off_the_click(score, fewer, late_by)
    }
  }
}

test "an offset is measured from the band's nearest bar, and count-in taps don't change it" {
  score = racenica(1)
  (late_by, from_nearest) = each((900, -500), (1720, 320), (-1150, 250))
  count_in = [-2800, -2400, -2000, -1400, -1000, -600]
  taps = (count_in + exact_times(score)).map(tap => tap + late_by).filter(tap => tap < score.end())
  expect faults_of(Performance(score, taps)) == [:off_the_click(from_nearest)]
}

test "through a wobbly hand, a steady offset is seldom called anything else" {
  set_time_limit(120s)
  score = racenica(each(1, 2))
  late_by = each(200, 320, -250)
  taps = exact_times(score).map(tap => tap + late_by)
  verdicts =
    List.filled_by(100, seed => faults_of(Performance(score, wobble_normally(taps, 20.0, seed))))
  expect verdicts.count(faults => faults is [:off_the_click(_)]) >= 95
}

test "a real fault is still named beside a steady offset" {
  score = racenica(each(1, 4))
  (length, late_by) = (each(200, 250), each(320, -250))
  meant = hits_wrong_in(score, score.silent_bars(), with_long_beats(score.meter, length))
  played = Performance(score, times_of(delayed(score, meant, late_by)))
  expect faults_of(played) == [:squeezed(2, length / 10), :off_the_click(late_by)]
}

// ---- Adrift

// `percent` is the length of his bar, against the band's.
fn expect_change_of_pace(score: Score, meant: [Hit], percent: Int, when: When) {
  played = Performance(score, times_of(meant))
  :judged(findings) = diagnose(played) else panic("he played the round")
  fault: Fault = if percent < 100 { :rushed(0) } else { :dragged(0) }
  expect findings.map(finding => (fault.is_like(finding.fault), finding.when)) == [(true, when)]
  expect played.hits == meant
}

test "a rush or a drag that carries on through the clicks is named, and is no regrouping" {
  dance = dance_named("Račenica", 1)
  (lengths, name, next) = each(
    ([190, 190, 285], "Rushing", Plan { subdivided: [0, 1, 2] }),
    ([210, 210, 315], "Dragging", Plan { speed: 90 }),
  )
  outcome = judge_times(dance, times_of(hits_never_rejoining(dance.score(), lengths, lengths)), 0)
  expect headline_of(outcome) == name and outcome.next == next
}

test "a player who rushes the silences, and never closes the gap, is rushing" {
  dance = dance_named("Račenica", 1)
  taps = times_of(hits_never_rejoining(dance.score(), [200, 200, 300], [180, 180, 270]))
  outcome = judge_times(dance, taps, 0)
  expect outcome.verdict == only(:rushed(11), :in_silence) and outcome.next.subdivided == [0, 1, 2]
  expect [0, 1, 2].map(silence => outcome.played.landing_error(silence) else 0)
    == [-140, -280, -420]
}

test "every pace from 3% to 15% off is a rush or a drag, if he never rejoins the clicks" {
  set_time_limit(120s)
  score = score_of(patterns[each(0..6)], silence: each(1, 4))
  for change in 3..=15 by 2 {
    for percent in [100 - change, 100 + change] {
      lengths = scaled(score.meter, percent)
      expect_change_of_pace(
        score,
        hits_never_rejoining(score, lengths, lengths),
        percent,
        :throughout,
      )
    }
  }
}

test "in any meter at any tempo, a pace that's never mended is named, with a tap missed" (
  seed: u32,
) {
  set_time_limit(120s)
  var dice = random.new(seed)
  score = any_score(edit dice)
  percent = 100 + dice.between(8, 12) * (dice.below(2) * 2 - 1)
  lengths = scaled(score.meter, percent)
  for (with_clicks, when) in [
    (lengths, When.throughout),
    (scaled(score.meter, 100), When.in_silence),
  ] {
    meant = hits_never_rejoining(score, with_clicks, lengths)
    missed = meant[dice.below(meant.size)]
    expect_change_of_pace(score, meant.filter(hit => hit != missed), percent, when)
  }
}

test "whichever tap is missed by a rusher who never rejoins, the others keep their beats" {
  score = racenica(each(1, 2))
  meant = hits_never_rejoining(score, [190, 190, 285], [190, 190, 285])
  for missed in meant {
    expect_change_of_pace(score, meant.filter(hit => hit != missed), 95, :throughout)
  }
}

test "through a wobbly hand, a rush that carries on is seldom called anything else" {
  set_time_limit(120s)
  score = racenica(each(1, 2))
  taps = times_of(hits_never_rejoining(score, [190, 190, 285], [190, 190, 285]))
  verdicts =
    List.filled_by(100, seed => faults_of(Performance(score, wobble_normally(taps, 20.0, seed))))
  expect verdicts.count(faults => faults is [:rushed(_)]) >= 90
}

test "a squeezed long beat whose gap is never closed is no rush, and no regrouping" {
  score = racenica(each(1, 2, 3, 4))
  meant = hits_never_rejoining(score, [200, 200, 300], [200, 200, 250])
  played = Performance(score, times_of(meant))
  expect faults_of(played) == [:squeezed(2, 25)] and played.hits == meant
}

test "one rushed silence whose gap is never closed is a rush, though it leaves him on other beats" {
  score = racenica(3)
  (from, to) = (score.time_of(score.step(7, 0)), score.time_of(score.step_after(1)))
  meant = exact_hits(score).map(hit => {
    Hit { ..hit, at: hit.at - (hit.at.clamp(from, to) - from) / 10 }
  })

  expect_change_of_pace(score, meant, 90, :in_silence)
}
