// Turns a performance into a verdict. The silent bars and the clicked ones are judged apart, since
// most players are only wrong once the clicks have gone.
import ./bar_shape { bar_faults, shape_faults }
import ./faults { Fault }
import ./performance { Performance }
import ./regrouping { find_regrouping }
import ./score { Score }

pub type When = in_silence | with_clicks | throughout
pub data Finding { fault: Fault, when: When }

// A round that's judged and has no findings was clean.
pub type Verdict = too_few_taps | judged(List<Finding>)

pub fn diagnose(played: Performance) -> Verdict {
  score = played.score
  if sat_out(played, score.silent_bars()) or sat_out(played, score.bars()) { return :too_few_taps }

  // Until he's playing the right groups, their lengths are beside the point.
  if find_regrouping(played) is some(found) {
    return :judged([Finding { fault: :regrouped(found.groups), when: when_of(score, found.bars) }])
  }

  if stumbles_often(played) or played.usual_bar(score.silent_bars()) is none { return unsteady() }
  findings = merge(faults_alone(played), faults_with_clicks(played))
  if findings.is_empty() and is_scattered(played) { unsteady() } else { :judged(findings) }
}

fn sat_out(played: Performance, bars: [Int]) -> Bool {
  tapped = played.hits.count(hit => bars.has(played.score.bar_of(hit.step)))
  tapped * 2 < bars.size * played.score.meter.groups.size
}

fn when_of(score: Score, bars: [Int]) -> When {
  silent = bars.count(bar => score.is_silent(bar))
  if silent == bars.size { :in_silence } else if silent == 0 { :with_clicks } else { :throughout }
}

fn unsteady() -> Verdict { :judged([Finding { fault: :unsteady, when: :throughout }]) }

fn faults_alone(played: Performance) -> List<Fault> {
  bars = played.score.silent_bars()
  usual = played.usual_bar(bars) else return []
  bar_faults(played.score, usual, tolerance_for(played, bars, usual))
}

fn faults_with_clicks(played: Performance) -> List<Fault> {
  bars = played.score.settled_bars()
  usual = played.usual_bar(bars) else return []
  faults = shape_faults(played.score, usual, tolerance_for(played, bars, usual))
  if not faults.is_empty() { return faults }
  late_by = played.usual_error(bars) else return []
  if late_by.abs() > played.score.slack() { [:off_the_click(late_by)] } else { [] }
}

// A few wobbly bars can seem to have a habit by chance. So the more they differ from the usual bar,
// and the fewer there are, the larger a fault must be before it's named.
fn tolerance_for(played: Performance, bars: [Int], usual: [Int]) -> Int {
  wobbles = played.score.meter.beats().flat_map(beat => {
    played.lengths_of(beat, bars).map(length => (length - usual[beat]).abs())
  })

  mean_wobble = F64(wobbles.sum()) / F64(wobbles.size)
  by_chance = 10.0 * mean_wobble / F64(bars.size).sqrt()
  by_chance.to_int_clamped(played.score.slack(), played.score.eighth * 7 / 10)
}

// Beats that he gave up come of being late, which is a fault with a name of its own.
fn stumbles_often(played: Performance) -> Bool {
  given_up = played.score.steps().count(step => played.gave_up(step))
  (played.missed_count() - given_up + played.extra_count()) * 6 > played.score.step_count()
}

// Whether more than one beat in eight had a length that was well off.
fn is_scattered(played: Performance) -> Bool {
  score = played.score
  [score.silent_bars(), score.settled_bars()].any(bars => {
    errors = score.meter.beats().flat_map(beat => {
      played.lengths_of(beat, bars).map(length => length - score.meter.groups[beat] * score.eighth)
    })

    errors.count(error => error.abs() > score.slack() * 3 / 2) * 8 > errors.size
  })
}

fn merge(alone: [Fault], clicked: [Fault]) -> List<Finding> {
  var findings = alone.map(fault => Finding {
    fault,
    when: if clicked.any(other => other.is_like(fault)) { :throughout } else { :in_silence },
  })

  for fault in clicked {
    if not alone.any(other => other.is_like(fault)) {
      findings.push(Finding { fault, when: :with_clicks })
    }
  }

  findings
}

// A round is never clean if, in every bar of a silence of two bars or more, the same beat was half
// an eighth too long or too short, or the bar was a tenth. `way` is 1 for long, and -1 for short.
pub proof fn a_lost_silence_is_never_clean(
  played: Performance,
  silence: Int,
  beat: Int?,
  way: Int,
) {
  require 0 <= silence < 3 and played.score.silence >= 2 and (way == 1 or way == -1)
  require if beat is some(number) { 0 <= number < played.score.meter.groups.size }
  require every bar in played.score.bars_of(silence) { is_plainly_off(played, bar, beat, way) }
  claim if diagnose(played) returns verdict { verdict != :judged([]) }
}

spec fn is_plainly_off(played: Performance, bar: Int, beat: Int?, way: Int) -> Bool {
  score = played.score
  from = score.step(bar, beat else 0)
  to = score.step(bar, if beat is some(number) { number + 1 } else { score.meter.groups.size })
  (some(first), some(last)) = (played.hit_on(from), played.hit_on(to)) else return false
  written = score.time_of(to) - score.time_of(from)
  excess = if way == 1 { last.at - first.at - written } else { written - (last.at - first.at) }
  if beat is none { excess * 10 >= written } else { excess * 2 >= score.eighth }
}
