// Turns a performance into a verdict. This file has the order in which that's decided, and leaves
// each subject to a file of its own.
import ./evidence { is_fair_to_short_beats }
import ./lapses { lost_a_silence }
import ./left_out { beats_left_out, leaves_a_beat_out, left_out_finding }
import ./performance { Performance }
import ./regrouping { find_regrouping }
import ./steadiness { is_steady }
import ./timing { timing_findings }
import ./verdict { Finding, Verdict, when_of }

pub fn diagnose(played: Performance) -> Verdict {
  claim if result == :judged([]) {
    (lost_a_silence(played) returns _) and not lost_a_silence(played)
  }

  claim if result == :judged([]) { played.hearing == :in_the_bands_time }
  claim if result == :judged([]) { not leaves_a_beat_out(played) }
  claim if result is :judged(findings) {
    every finding in findings { is_fair_to_short_beats(played, finding.fault) }
  }

  // 1. A round that he mostly sat out isn't judged.
  score = played.score
  if sat_out(played, score.silent_bars()) or sat_out(played, score.bars()) { return :too_few_taps }

  // 2. Until he's playing the right groups, their lengths are beside the point.
  if find_regrouping(played) is some(found) {
    return :judged([Finding { fault: :regrouped(found.groups), when: when_of(score, found.bars) }])
  }

  // 3. Any faults that can be named in his timing are the verdict.
  timing = timing_findings(played)
  if timing is some(findings) and not findings.is_empty() { return :judged(findings) }

  // 4. A beat that's left out is named if nothing else is wrong, or would be had he played it.
  is_otherwise_right = timing is not none and is_steady(played)
  left_out = beats_left_out(played)
  if left_out is [beat] and (is_otherwise_right or is_played_right(played.filled_in([beat]))) {
    return :judged([left_out_finding(played, beat)])
  }

  // 5. With no fault to name, the round is either clean or unsteady.
  if is_otherwise_right and left_out.is_empty() { return :judged([]) }
  :judged([Finding { fault: :unsteady, when: :throughout }])
}

// Whether there's nothing wrong with a round, except perhaps for beats that are left out.
fn is_played_right(played: Performance) -> Bool {
  find_regrouping(played) is none and timing_findings(played) is some([]) and is_steady(played)
}

fn sat_out(played: Performance, bars: [Int]) -> Bool {
  tapped = played.hits.count(hit => bars.has(played.score.bar_of(hit.step)))
  tapped * 2 < bars.size * played.score.meter.groups.size
}
