import random
import ./players {
  Habit, any_score, exact_lengths, exact_times, hits_by_bar, hits_by_silence, hits_playing_on,
  hits_wrong_in, lengths_for, patterns, racenica, score_of, times_alone, times_of, with_long_beats,
  without, wobble_up_to,
}
import ./rounds { dance_named, is_named, judge_times, only, verdict_on }
import ./score { Score }

test "in any meter at any tempo, one stray tap is no fault" (seed: u32) {
  set_time_limit(120s)
  var dice = random.new(seed)
  for _ in 0..3 {
    score = any_score(edit dice)
    var taps = exact_times(score)
    stray = dice.below(taps.size)
    taps[stray] += score.eighth * dice.between(-150, 150) / 100
    expect verdict_on(score, taps) == :judged([])
  }
}

test "two stray taps among a few beats are still unsteady" {
  score = racenica(1)
  var taps = exact_times(score)
  (taps[1], taps[4]) = (taps[1] - 100, taps[4] + 100)
  expect verdict_on(score, taps) == only(:unsteady, :throughout)
}

test "a bar that's wrong a different way each time is unsteady" {
  score = racenica(2)
  var taps = exact_times(score)
  for bar in score.silent_bars() {
    taps[score.step(bar, 1)] += if bar % 2 == 0 { 110 } else { -110 }
  }

  expect verdict_on(score, taps) == only(:unsteady, :throughout)
}

test "a hand that wobbles by up to 70 ms is seldom taken for a habit" {
  score = racenica(1)
  verdicts =
    List.filled_by(200, seed => verdict_on(score, wobble_up_to(exact_times(score), 70, seed)))
  expect verdicts.count(verdict => verdict != :judged([])) <= 15
}

test "a delay is a finding only if it wasn't measured" {
  dance = dance_named("Račenica", 2)
  late = exact_times(dance.score()).map(tap => tap + 90)
  expect judge_times(dance, late, 90).verdict == :judged([])
  expect judge_times(dance, late, 0).verdict == only(:off_the_click(90), :with_clicks)
}

test "sitting out the silences, or hitting every eighth, doesn't pass" {
  score = racenica(each(1, 2, 3, 4))
  expect verdict_on(score, []) == :too_few_taps
  expect verdict_on(score, exact_times(score).filter(tap => not score.is_silent(score.bar_at(tap))))
    == :too_few_taps
  expect verdict_on(score, List.filled_by(score.bar_count() * 7, eighth => eighth * 200))
    == only(:unsteady, :throughout)
}

test "a player who's on every beat has no habit, whichever eighth he fills in" (seed: u32) {
  set_time_limit(120s)
  var dice = random.new(seed)
  for _ in 0..3 {
    score = any_score(edit dice)
    beat = dice.below(score.meter.groups.size)
    into_it = dice.between(1, score.meter.groups[beat] - 1) * score.eighth
    extras = score.silent_bars().map(bar => score.time_of(score.step(bar, beat)) + into_it)
    played = Performance(score, (exact_times(score) + extras).sorted())
    expect played.on_time_count() == score.step_count()
    is_too_many = extras.size * 6 > score.step_count()
    expect diagnose(played) == if is_too_many { only(:unsteady, :throughout) } else { :judged([]) }
  }
}

test "any taps at all get a verdict" (score: Score, gaps: List<u8>) {
  var taps = List<Int>(), time = 0
  for gap in gaps.repeat(8).first_items(120) {
    time += Int(gap) * score.eighth / 50
    taps.push(time)
  }

  _ = verdict_on(score, taps)
}

test "each habit is named for what it is, through a wobbly hand" {
  groups = patterns[each(1..6)]
  score = score_of(groups, silence: each(2, 3))
  for habit in Habit.all {
    taps = wobble_up_to(times_alone(score, lengths_for(habit, groups)), 20, Int(habit))
    expect is_named(habit, verdict_on(score, taps))
  }
}

test "a player who never finishes the silent bar before the clicks return is unsteady" {
  score = score_of([3, 3, 2], silence: 1)
  expect verdict_on(score, times_alone(score, [375, 375, 200])) == only(:unsteady, :throughout)
}

test "the beats that a late player gives up don't make him unsteady" {
  score = score_of([3, 3, 2], silence: 4)
  expect verdict_on(score, without(times_alone(score, [400, 400, 200]), 7))
    == :judged([0, 1].map(beat => Finding { fault: :stretched(beat, 40), when: :in_silence }))
}

test "whatever he does to the long beats, exact short ones are no rush or drag" (seed: u32) {
  set_time_limit(120s)
  var dice = random.new(seed)
  for _ in 0..5 {
    score = any_score(edit dice)
    (usual, spread) = (dice.between(230, 370), dice.between(0, 30))
    var bars = score.bars().map(_ => exact_lengths(score.meter.groups))
    for bar in score.silent_bars() {
      for edit length in bars[bar] {
        if length == 300 { length = usual + dice.between(-spread, spread) }
      }
    }

    if verdict_on(score, times_of(hits_by_bar(score, bar => bars[bar]))) is :judged(findings) {
      expect findings.filter(finding => finding.fault is :rushed(_) | :dragged(_)) == []
    }
  }
}

fn tempo_findings(score: Score, taps: [Int]) -> List<Finding> {
  :judged(findings) = verdict_on(score, taps) else panic("he played the round")
  findings.filter(finding => finding.fault is :rushed(_) | :dragged(_))
}

// The claim starts from matched taps, and a missed downbeat in two bars is where they're misread.
test "exact short beats are no rush or drag, even if a missed tap is taken for a held beat" {
  score = score_of(patterns[each(0..5)])
  for length in 200..=400 by 10 {
    meant = hits_wrong_in(score, score.bars_of(1), with_long_beats(score.meter, length))
    for missed in score.step(6, 0)..=score.step(8, 0) {
      expect tempo_findings(score, times_of(meant.filter(hit => hit.step != missed))) == []
    }
  }
}

test "exact short beats are no rush or drag, with three unlike silences and a miss" (seed: u32) {
  set_time_limit(120s)
  var dice = random.new(seed)
  for _ in 0..5 {
    score = any_score(edit dice)
    var ways = List<List<Int>>()
    for _ in 0..3 {
      ways.push(with_long_beats(score.meter, 25 * dice.between(8, 16)))
    }

    taps = times_of(hits_by_silence(score, ways))
    missed = dice.choice(taps.filter(tap => score.is_silent(score.bar_at(tap))))
    expect tempo_findings(score, taps.filter(tap => tap != missed)) == []
  }
}

test "a habit doesn't make an extra of a real beat, and so a drag of exact short ones" {
  score = score_of([3, 2])
  held = each(375, 400)
  meant = hits_by_silence(score, [[held, 200], [held, 200], [each(225, 250), 200]])
  missed = each(21, 24)
  expect tempo_findings(score, times_of(meant.filter(hit => hit.step != missed))) == []
}

test "with no fault to explain it, sitting out the bars after the silences is unsteady" {
  score = racenica(1)
  taps = times_of(hits_playing_on(score, [200, 200, 300], :waits_it_out))
  expect verdict_on(score, taps) == only(:unsteady, :throughout)
}

test "one stray tap in a silence is forgiven, even a downbeat that spoils both its bars" {
  score = racenica(2)
  for step in score.step(score.first_bar_of(1), 1)..=score.step_after(1) {
    var taps = exact_times(score)
    taps[step] += 150
    expect verdict_on(score, taps) == :judged([])
  }
}
