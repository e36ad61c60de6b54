import random
import ./players {
  any_score, exact_lengths, exact_times, hits_by_bar, hits_by_silence, hits_wrong_in, patterns,
  racenica, score_of, times_alone, times_of, with_long_beats, wobble_up_to,
}
import ./rounds { dance_named, heard_through_a_wobble, verdict_on }
import ./score { Score }
import ./verdict { Finding }

// ---- Exact short beats are no rush or drag

test "whatever he does to the long beats, exact short ones are no rush or drag" (seed: u32) {
  set_time_limit(120s)
  var dice = random.new(seed)
  for _ in 0..5 {
    score = any_score(edit dice)
    (usual, spread) = (dice.between(230, 370), dice.between(0, 30))
    var bars = score.bars().map(_ => exact_lengths(score.meter.groups))
    for bar in score.silent_bars() {
      for edit length in bars[bar] {
        if length == 300 { length = usual + dice.between(-spread, spread) }
      }
    }

    if verdict_on(score, times_of(hits_by_bar(score, bar => bars[bar]))) is :judged(findings) {
      expect findings.filter(finding => finding.fault is :rushed(_) | :dragged(_)) == []
    }
  }
}

fn tempo_findings(score: Score, taps: [Int]) -> List<Finding> {
  :judged(findings) = verdict_on(score, taps) else panic("he played the round")
  findings.filter(finding => finding.fault is :rushed(_) | :dragged(_))
}

// The claim starts from matched taps, and a missed downbeat in two bars is where they're misread.
test "exact short beats are no rush or drag, even if a missed tap is taken for a held beat" {
  score = score_of(patterns[each(0..5)])
  for length in 200..=400 by 10 {
    meant = hits_wrong_in(score, score.bars_of(1), with_long_beats(score.meter, length))
    for missed in score.step(6, 0)..=score.step(8, 0) {
      expect tempo_findings(score, times_of(meant.filter(hit => hit.step != missed))) == []
    }
  }
}

test "exact short beats are no rush or drag, with three unlike silences and a miss" (seed: u32) {
  set_time_limit(120s)
  var dice = random.new(seed)
  for _ in 0..5 {
    score = any_score(edit dice)
    var ways = List<List<Int>>()
    for _ in 0..3 {
      ways.push(with_long_beats(score.meter, 25 * dice.between(8, 16)))
    }

    taps = times_of(hits_by_silence(score, ways))
    missed = dice.choice(taps.filter(tap => score.is_silent(score.bar_at(tap))))
    expect tempo_findings(score, taps.filter(tap => tap != missed)) == []
  }
}

test "a habit doesn't make an extra of a real beat, and so a drag of exact short ones" {
  score = score_of([3, 2])
  held = each(375, 400)
  meant = hits_by_silence(score, [[held, 200], [held, 200], [each(225, 250), 200]])
  missed = each(21, 24)
  expect tempo_findings(score, times_of(meant.filter(hit => hit.step != missed))) == []
}

test "through a wobbly hand, a squeezed long beat is seldom called a rush" {
  set_time_limit(120s)
  dance = dance_named("Račenica", 1)
  heard = heard_through_a_wobble(dance, times_alone(dance.score(), [200, 200, 250]))
  expect heard.count(text => text.contains("Rushing")) <= 30
  expect heard.count(text => text.contains("squeezed") or text.contains("evened out")) > 150
}

// ---- A wobble is no habit

test "a hand that wobbles by up to 70 ms is seldom taken for a habit" {
  score = racenica(1)
  verdicts =
    List.filled_by(200, seed => verdict_on(score, wobble_up_to(exact_times(score), 70, seed)))
  expect verdicts.count(verdict => verdict != :judged([])) <= 15
}

test "a wobbly hand with no habit is clean in 19 rounds of 20" {
  set_time_limit(120s)
  dance = dance_named("Račenica", each(1, 2, 3, 4))
  heard = heard_through_a_wobble(dance, exact_times(dance.score()))
  expect heard.count(text => text == "You held it") >= 285
}
