// Helpers with which the tests of the rules set up a round, judge it and read what came of it.
import ./coach { Plan }
import ./dances { Dance, Standing, starter_set }
import ./outcome { Outcome, judge_round }
import ./performance { Performance }
import ./score { Silence }
import ./strokes { Tap }

pub fn dance_named(name: Str, silence: Silence) -> Dance {
  dances = starter_set().dances
  dance = dances.first_where(dance => dance.pattern.name == name) else panic("it's a starter")
  with_plan(dance, Plan { silence })
}

pub fn with_plan(dance: Dance, plan: Plan) -> Dance {
  Dance { ..dance, standing: Standing { ..dance.standing, plan } }
}

// These rounds have the switch off, so the strokes don't matter.
pub fn judge_times(dance: Dance, times: [Int], delay: Int) -> Outcome {
  judge_round(dance, times.map(at => Tap { at, stroke: :low }), delay)
}

pub fn missed_count(played: Performance) -> Int {
  played.score.step_count() - played.counted_hits().size
}

pub fn extra_count(played: Performance) -> Int { played.hits.size - played.counted_hits().size }
