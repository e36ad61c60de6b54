// All that comes of playing one round.
import ./coach { Plan, next_plan }
import ./dances { Dance }
import ./diagnosis { Verdict, diagnose }
import ./performance { Performance }

// `dance` is as it was when the round began.
pub data Outcome { dance: Dance, played: Performance, verdict: Verdict, next: Plan }

pub fn judge_round(dance: Dance, taps: [Int], delay: Int) -> Outcome {
  outcome_of(dance, Performance(dance.score(), taps, delay))
}

fn outcome_of(dance: Dance, played: Performance) -> Outcome {
  verdict = diagnose(played)
  next = match verdict {
    :too_few_taps => dance.plan
    :judged(findings) =>
      next_plan(dance.pattern.meter, dance.plan, findings.map(found => found.fault))
  }

  Outcome { dance, played, verdict, next }
}

// Taps that all come late by the measured delay get the same matches, the same verdict and the same
// next round as they would have with no delay.
pub proof fn a_steady_delay_is_no_fault(dance: Dance, meant: [Int], heard: [Int], delay: Int) {
  require heard == meant.map(tap => tap + delay)
  claim judge_round(dance, heard, delay) == judge_round(dance, meant, 0)
}
