// Helpers with which the tests of the rules set up a round, judge it and read what came of it.
import random { Rng }
import ./coach { Plan }
import ./dances { Dance, Mark, Pattern, SetList, Standing, starter_set }
import ./diagnosis { diagnose }
import ./faults { Fault }
import ./outcome { Outcome, judge_round }
import ./performance { Performance }
import ./players { Habit, any_score, wobble_normally }
import ./score { Score, Silence }
import ./strokes { Stroke, Tap }
import ./verdict { Finding, Verdict, When }
import ./wording

// ---- Dances

pub fn dance_named(name: Str, silence: Silence, is_two_handed: Bool = false) -> Dance {
  dances = starter_set().dances
  dance = dances.first_where(dance => dance.pattern.name == name) else panic("it's a starter")
  Dance { ..with_plan(dance, Plan { silence }), is_two_handed }
}

// Any meter at any tempo, with any part and any length of silence.
pub fn any_dance(edit dice: Rng, is_two_handed: Bool = false) -> Dance {
  score = any_score(edit dice)
  var strokes = List<Stroke>()
  for _ in score.meter.groups { strokes.push(Stroke.all[dice.below(2)]) }
  pattern = Pattern { name: "Kolo", meter: score.meter, tempo: dice.between(100, 600), strokes }
  with_plan(Dance { id: 1, pattern, is_two_handed }, Plan { silence: score.silence })
}

pub fn with_plan(dance: Dance, plan: Plan) -> Dance {
  Dance { ..dance, standing: Standing { ..dance.standing, plan } }
}

// ---- Verdicts

pub fn verdict_on(score: Score, times: [Int]) -> Verdict { diagnose(Performance(score, times)) }

pub fn faults_of(played: Performance) -> List<Fault> {
  :judged(findings) = diagnose(played) else panic("he played the round")
  findings.map(finding => finding.fault)
}

pub fn only(fault: Fault, when: When) -> Verdict { :judged([Finding { fault, when }]) }

pub fn is_named(habit: Habit, verdict: Verdict) -> Bool {
  :judged(findings) = verdict else return false
  if findings.is_empty() { return habit == :steady }
  findings.all(finding => match finding.fault {
    :squeezed(_, _) => habit is :evens | :clips
    :stretched(_, _) => habit == :pads
    :misplaced(beat, _) => habit == :comes_in_late and beat == 1
    :rushed(_) => habit == :rushes
    :dragged(_) => habit == :drags
    :regrouped(_) => habit == :rotates
    :left_out(_, _, _) | :off_the_click(_) | :unsteady => false
    :turned_round(_) | :wrong_stroke(_, _) => false
  })
}

// ---- Outcomes

// These rounds have the switch off, so the strokes don't matter.
pub fn judge_times(dance: Dance, times: [Int], delay: Int) -> Outcome {
  judge_round(dance, times.map(at => Tap { at, stroke: :low }), delay)
}

pub fn headline_of(outcome: Outcome) -> Text {
  wording.headline(outcome.dance.pattern.meter, outcome.verdict)
}

// What he's told in each of 300 rounds, with a hand whose standard deviation is 20 ms.
pub fn heard_through_a_wobble(dance: Dance, taps: [Int]) -> List<Text> {
  List.filled_by(300, seed => headline_of(judge_times(dance, wobble_normally(taps, 20.0, seed), 0)))
}

// How the dance stands once this round has been recorded. Give `saved` if another tab has changed
// the dance since the round began.
pub fn standing_after(outcome: Outcome, saved: Dance? = none) -> Standing {
  var set_list = SetList { dances: [saved else outcome.dance] }
  outcome.record_in(edit set_list)
  set_list.dances[0].standing
}

// The headline, the subdivided beats and the mark that come of Račenica's hardest round.
pub fn after_the_hardest_round(times: [Int]) -> (Text, List<Int>, Mark) {
  outcome = judge_times(dance_named("Račenica", 4), times, 0)
  standing = standing_after(outcome)
  (headline_of(outcome), standing.plan.subdivided, standing.mark)
}

pub fn missed_count(played: Performance) -> Int {
  played.score.step_count() - played.counted_hits().size
}

pub fn extra_count(played: Performance) -> Int { played.hits.size - played.counted_hits().size }
