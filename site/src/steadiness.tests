import random
import ./coach { Plan }
import ./diagnosis { diagnose }
import ./players {
  any_score, exact_times, hits_playing_on, racenica, score_of, times_alone, times_of, without,
}
import ./rounds { dance_named, extra_count, headline_of, judge_times, only, verdict_on }
import ./verdict { Finding }

// ---- Stray taps

test "in any meter at any tempo, one stray tap is no fault" (seed: u32) {
  set_time_limit(120s)
  var dice = random.new(seed)
  for _ in 0..3 {
    score = any_score(edit dice)
    var taps = exact_times(score)
    stray = dice.below(taps.size)
    taps[stray] += score.eighth * dice.between(-150, 150) / 100
    expect verdict_on(score, taps) == :judged([])
  }
}

test "one tap that's 100 ms late doesn't make a good round unsteady, or lower its tempo" {
  dance = dance_named("Račenica", 1)
  var taps = exact_times(dance.score())
  taps[each(4, 7)] += 100
  outcome = judge_times(dance, taps, 0)
  expect headline_of(outcome) == "You held it" and outcome.next == Plan { silence: 2 }
}

test "one stray tap in a silence is forgiven, even a downbeat that spoils both its bars" {
  score = racenica(2)
  for step in score.step(score.first_bar_of(1), 1)..=score.step_after(1) {
    var taps = exact_times(score)
    taps[step] += 150
    expect verdict_on(score, taps) == :judged([])
  }
}

test "two stray taps among a few beats are still unsteady" {
  score = racenica(1)
  var taps = exact_times(score)
  (taps[1], taps[4]) = (taps[1] - 100, taps[4] + 100)
  expect verdict_on(score, taps) == only(:unsteady, :throughout)
}

test "a bar that's wrong a different way each time is unsteady" {
  score = racenica(2)
  var taps = exact_times(score)
  for bar in score.silent_bars() {
    taps[score.step(bar, 1)] += if bar % 2 == 0 { 110 } else { -110 }
  }

  expect verdict_on(score, taps) == only(:unsteady, :throughout)
}

// ---- Extra taps, and beats that he doesn't play

test "a player who's on every beat has no habit, whichever eighth he fills in" (seed: u32) {
  set_time_limit(120s)
  var dice = random.new(seed)
  for _ in 0..3 {
    score = any_score(edit dice)
    beat = dice.below(score.meter.groups.size)
    into_it = dice.between(1, score.meter.groups[beat] - 1) * score.eighth
    extras = score.silent_bars().map(bar => score.time_of(score.step(bar, beat)) + into_it)
    played = Performance(score, (exact_times(score) + extras).sorted())
    expect played.on_time_count() == score.step_count()
    is_too_many = extras.size * 6 > score.step_count()
    expect diagnose(played) == if is_too_many { only(:unsteady, :throughout) } else { :judged([]) }
  }
}

test "a player who's on every beat, and taps the long one's last eighth too, has misplaced none" {
  dance = dance_named("Čoček", 4)
  score = dance.score()
  extras = score.silent_bars().map(bar => score.time_of(score.step(bar, 3)) + 2 * score.eighth)
  outcome = judge_times(dance, (exact_times(score) + extras).sorted(), 0)
  expect headline_of(outcome) == "You held it"
  expect (outcome.played.on_time_count(), extra_count(outcome.played)) == (76, 12)
}

test "with no fault to explain it, sitting out the bars after the silences is unsteady" {
  score = racenica(1)
  taps = times_of(hits_playing_on(score, [200, 200, 300], :waits_it_out))
  expect verdict_on(score, taps) == only(:unsteady, :throughout)
}

test "a player who never finishes the silent bar before the clicks return is unsteady" {
  score = score_of([3, 3, 2], silence: 1)
  expect verdict_on(score, times_alone(score, [375, 375, 200])) == only(:unsteady, :throughout)
}

test "the beats that a late player gives up don't make him unsteady" {
  score = score_of([3, 3, 2], silence: 4)
  expect verdict_on(score, without(times_alone(score, [400, 400, 200]), 7))
    == :judged([0, 1].map(beat => Finding { fault: :stretched(beat, 40), when: :in_silence }))
}
