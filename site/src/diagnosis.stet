// Turns a performance into a verdict.
import ./evidence { is_fair_to_short_beats }
import ./lapses { lost_a_silence }
import ./left_out { beats_left_out, leaves_a_beat_out, left_out_finding }
import ./performance { Performance }
import ./regrouping { find_regrouping }
import ./steadiness { is_steady }
import ./timing { timing_findings }
import ./verdict { Finding, Verdict, when_of }

pub fn diagnose(played: Performance) -> Verdict {
  claim if result == :judged([]) {
    (lost_a_silence(played) returns _) and not lost_a_silence(played)
  }

  claim if result == :judged([]) { played.hearing == :in_the_bands_time }
  claim if result == :judged([]) { not leaves_a_beat_out(played) }
  claim if result is :judged(findings) {
    every finding in findings { is_fair_to_short_beats(played, finding.fault) }
  }

  // A beat that's left out is named only if it's all that's wrong.
  verdict = judge_timing(played)
  if verdict != :judged([]) and verdict != unsteady() { return verdict }
  left_out = beats_left_out(played)
  if left_out.is_empty() { return verdict }
  [beat] = left_out else return unsteady()
  if verdict != :judged([]) and judge_timing(played.filled_in([beat])) != :judged([]) {
    return unsteady()
  }

  :judged([left_out_finding(played, beat)])
}

// This counts missed taps, but doesn't ask which beats they were.
fn judge_timing(played: Performance) -> Verdict {
  claim if result == :judged([]) {
    (lost_a_silence(played) returns _) and not lost_a_silence(played)
  }

  claim if result == :judged([]) { played.hearing == :in_the_bands_time }
  claim if result is :judged(findings) {
    every finding in findings { is_fair_to_short_beats(played, finding.fault) }
  }

  score = played.score
  if sat_out(played, score.silent_bars()) or sat_out(played, score.bars()) { return :too_few_taps }

  // Until he's playing the right groups, their lengths are beside the point.
  if find_regrouping(played) is some(found) {
    return :judged([Finding { fault: :regrouped(found.groups), when: when_of(score, found.bars) }])
  }

  findings = timing_findings(played) else return unsteady()
  if not findings.is_empty() { return :judged(findings) }
  if is_steady(played) { :judged([]) } else { unsteady() }
}

fn sat_out(played: Performance, bars: [Int]) -> Bool {
  tapped = played.hits.count(hit => bars.has(played.score.bar_of(hit.step)))
  tapped * 2 < bars.size * played.score.meter.groups.size
}

fn unsteady() -> Verdict { :judged([Finding { fault: :unsteady, when: :throughout }]) }
