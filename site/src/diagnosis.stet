// Turns a performance into a verdict. The silent bars and the clicked ones are judged apart, since
// most players are only wrong once the clicks have gone.
import ./bar_shape { bar_faults, shape_faults }
import ./faults { Fault }
import ./lapses { lapsed_bars, lost_a_silence }
import ./performance { Performance }
import ./regrouping { find_regrouping }
import ./score { Score }

pub type When = in_silence | with_clicks | throughout
pub data Finding { fault: Fault, when: When }

// A round that's judged and has no findings was clean.
pub type Verdict = too_few_taps | judged(List<Finding>)

// Some of the silent bars, and what was plainly wrong with them but not with his usual one.
pub data Lapse { bars: List<Int>, lengths: List<Int>, faults: List<Fault> }

pub fn diagnose(played: Performance) -> Verdict {
  claim if result == :judged([]) { not lost_a_silence(played) }

  score = played.score
  if sat_out(played, score.silent_bars()) or sat_out(played, score.bars()) { return :too_few_taps }

  // Until he's playing the right groups, their lengths are beside the point.
  if find_regrouping(played) is some(found) {
    return :judged([Finding { fault: :regrouped(found.groups), when: when_of(score, found.bars) }])
  }

  if stumbles_often(played) { return unsteady() }
  alone = faults_alone(played)
  if alone.is_empty() and played.usual_bar(score.silent_bars()) is none { return unsteady() }
  findings = merge(alone, faults_with_clicks(played))
  if not findings.is_empty() { return :judged(findings) }
  has_lapsed = lost_a_silence(played) or not lapsed_bars(played).is_empty()
  if has_lapsed or is_scattered(played) { unsteady() } else { :judged([]) }
}

// Each has a fault that those before it don't.
pub fn lapses_of(played: Performance) -> List<Lapse> {
  has_a_habit = not usual_faults(played, played.score.silent_bars()).is_empty()
  found = lapsed_bars(played).filter_map(bars => {
    lengths = try played.likely_bar(bars)
    if has_a_habit and is_as_usual(played, lengths) { return none }
    Lapse { bars, lengths, faults: plainest_faults(played, lengths) }
  })

  // A beat that he puts early in some bars and late in others is unsteady, and not misplaced.
  all_faults = found.flat_map(lapse => lapse.faults)
  var lapses = List<Lapse>(), named = List<Fault>()
  for lapse in found {
    faults = lapse.faults.filter(fault => {
      not fault.is_among(named) and not all_faults.any(other => other.contradicts(fault))
    })

    named.extend(faults)
    if not faults.is_empty() { lapses.push(Lapse { ..lapse, faults }) }
  }

  lapses
}

// A few wobbly bars can seem to have a second fault, so a slight one is named only if it's all
// there is.
fn plainest_faults(played: Performance, lengths: [Int]) -> List<Fault> {
  score = played.score
  clear = bar_faults(score, lengths, max(score.slack(), played.wobble()))
  if clear.is_empty() { bar_faults(score, lengths, score.slack()) } else { clear }
}

fn is_as_usual(played: Performance, lengths: [Int]) -> Bool {
  usual = played.usual_bar(played.score.silent_bars()) else return false
  margin = max(played.wobble(), played.score.eighth / 20)
  played.score.meter.beats().all(beat => (lengths[beat] - usual[beat]).abs() <= margin)
}

fn sat_out(played: Performance, bars: [Int]) -> Bool {
  tapped = played.hits.count(hit => bars.has(played.score.bar_of(hit.step)))
  tapped * 2 < bars.size * played.score.meter.groups.size
}

fn when_of(score: Score, bars: [Int]) -> When {
  silent = bars.count(bar => score.is_silent(bar))
  if silent == bars.size { :in_silence } else if silent == 0 { :with_clicks } else { :throughout }
}

fn unsteady() -> Verdict { :judged([Finding { fault: :unsteady, when: :throughout }]) }

// Lapses can pull the usual bar to a shape that he never played, so the other bars have to agree.
fn faults_alone(played: Performance) -> List<Fault> {
  (bars, lapses) = (played.score.silent_bars(), lapses_of(played))
  lapsed = lapses.flat_map(lapse => lapse.faults)
  elsewhere = usual_faults(played, bars.filter(bar => not lapses.any(lapse => lapse.bars.has(bar))))
  usual = usual_faults(played, bars)
  usual.filter(fault => fault.is_among(elsewhere) and not fault.is_among(lapsed)) + lapsed
}

fn usual_faults(played: Performance, bars: [Int]) -> List<Fault> {
  usual = played.usual_bar(bars) else return []
  bar_faults(played.score, usual, tolerance_for(played, bars, usual))
}

fn faults_with_clicks(played: Performance) -> List<Fault> {
  bars = played.score.settled_bars()
  usual = played.usual_bar(bars) else return []
  faults = shape_faults(played.score, usual, tolerance_for(played, bars, usual))
  if not faults.is_empty() { return faults }
  late_by = played.usual_error(bars) else return []
  if late_by.abs() > played.score.slack() { [:off_the_click(late_by)] } else { [] }
}

// A few wobbly bars can seem to have a habit by chance. So the more they differ from the usual bar,
// and the fewer there are, the larger a fault must be before it's named.
fn tolerance_for(played: Performance, bars: [Int], usual: [Int]) -> Int {
  wobbles = played.score.meter.beats().flat_map(beat => {
    played.lengths_of(beat, bars).map(length => (length - usual[beat]).abs())
  })

  mean_wobble = F64(wobbles.sum()) / F64(wobbles.size)
  by_chance = 10.0 * mean_wobble / F64(bars.size).sqrt()
  by_chance.to_int_clamped(played.score.slack(), played.score.eighth * 7 / 10)
}

// Beats that he gave up come of being late, which is a fault with a name of its own.
fn stumbles_often(played: Performance) -> Bool {
  given_up = played.score.steps().count(step => played.gave_up(step))
  (played.missed_count() - given_up + played.extra_count()) * 6 > played.score.step_count()
}

// Whether more than one beat in eight had a length that was well off.
fn is_scattered(played: Performance) -> Bool {
  score = played.score
  [score.silent_bars(), score.settled_bars()].any(bars => {
    errors = score.meter.beats().flat_map(beat => {
      played.lengths_of(beat, bars).map(length => length - score.meter.groups[beat] * score.eighth)
    })

    errors.count(error => error.abs() > score.slack() * 3 / 2) * 8 > errors.size
  })
}

fn merge(alone: [Fault], clicked: [Fault]) -> List<Finding> {
  var findings = alone.map(fault => Finding {
    fault,
    when: if fault.is_among(clicked) { :throughout } else { :in_silence },
  })

  for fault in clicked {
    if not fault.is_among(alone) { findings.push(Finding { fault, when: :with_clicks }) }
  }

  findings
}
