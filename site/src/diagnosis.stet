// Turns a performance into a verdict. The silent bars and the clicked ones are judged apart, since
// most players are only wrong once the clicks have gone.
import ./bar_shape { bar_faults, shape_faults, tempo_fault }
import ./faults { Fault }
import ./lapses { lapsed_bars, lost_a_silence }
import ./meter { short }
import ./performance { Performance }
import ./regrouping { find_regrouping }
import ./score { Score }

const forgiven_misses = 2
const too_many_misses = 3  // This is of one beat.

pub type When = in_silence | with_clicks | throughout
pub data Finding { fault: Fault, when: When }

// A round that's judged and has no findings was clean.
pub type Verdict = too_few_taps | judged(List<Finding>)

// Some of the silent bars, and what was plainly wrong with them but not with his usual one.
pub data Lapse { bars: List<Int>, lengths: List<Int>, faults: List<Fault> }

// He's told that he rushed only if a short beat was too short, and that he dragged only if one was
// too long. So a player whose short beats are all exact is told neither.
pub spec fn is_fair_to_short_beats(played: Performance, fault: Fault) -> Bool {
  match fault {
    :rushed(_) => has_a_short_beat_off(played, -1)
    :dragged(_) => has_a_short_beat_off(played, 1)
    else => true
  }
}

pub spec fn has_a_short_beat_off(played: Performance, way: Int) -> Bool {
  opaque
  groups = played.score.meter.groups
  any hit in played.hits {
    any next in played.hits {
      next.step == hit.step + 1
        and groups[hit.step.floor_mod(groups.size)] == 2
        and (next.at - hit.at - 2 * played.score.eighth) * way > 0
    }
  }
}

// Whether some beat has no tap in three silent bars. This is kept apart from the code's own count.
pub spec fn leaves_a_beat_out(played: Performance) -> Bool {
  opaque
  any beat in 0..played.score.meter.groups.size {
    played.score.silent_bars().count(bar => has_no_tap(played, bar, beat)) >= 3
  }
}

spec fn has_no_tap(played: Performance, bar: Int, beat: Int) -> Bool {
  step = bar * played.score.meter.groups.size + beat
  every hit in played.hits { hit.step != step or hit.is_extra }
}

pub fn diagnose(played: Performance) -> Verdict {
  claim if result == :judged([]) {
    (lost_a_silence(played) returns _) and not lost_a_silence(played)
  }

  claim if result == :judged([]) { played.offset == 0 and not played.is_adrift }
  claim if result == :judged([]) { not leaves_a_beat_out(played) }
  claim if result is :judged(findings) {
    every finding in findings { is_fair_to_short_beats(played, finding.fault) }
  }

  // A beat that's left out is named only if it's all that's wrong.
  verdict = judge_timing(played)
  if verdict != :judged([]) and verdict != unsteady() { return verdict }
  left_out = beats_left_out(played)
  if left_out.is_empty() { return verdict }
  [beat] = left_out else return unsteady()
  if verdict != :judged([]) and judge_timing(played.filled_in([beat])) != :judged([]) {
    return unsteady()
  }

  :judged([left_out_finding(played, beat)])
}

fn beats_left_out(played: Performance) -> List<Int> {
  claim if result.is_empty() { not leaves_a_beat_out(played) }

  bars = played.score.silent_bars()
  played.score.meter.beats().filter(beat => played.misses_of(beat, bars) >= too_many_misses)
}

fn left_out_finding(played: Performance, beat: Int) -> Finding {
  bars = played.score.silent_bars()
  is_with_clicks_too = played.misses_of(beat, played.score.settled_bars()) >= too_many_misses
  Finding {
    fault: :left_out(beat, played.misses_of(beat, bars), bars.size),
    when: if is_with_clicks_too { :throughout } else { :in_silence },
  }
}

// This counts missed taps, but doesn't ask which beats they were.
fn judge_timing(played: Performance) -> Verdict {
  claim if result == :judged([]) {
    (lost_a_silence(played) returns _) and not lost_a_silence(played)
  }

  claim if result == :judged([]) { played.offset == 0 and not played.is_adrift }
  claim if result is :judged(findings) {
    every finding in findings { is_fair_to_short_beats(played, finding.fault) }
  }

  score = played.score
  if sat_out(played, score.silent_bars()) or sat_out(played, score.bars()) { return :too_few_taps }

  // Until he's playing the right groups, their lengths are beside the point.
  if find_regrouping(played) is some(found) {
    return :judged([Finding { fault: :regrouped(found.groups), when: when_of(score, found.bars) }])
  }

  // A fault leaves him off the band, so fumbling his way back mustn't keep it from being named.
  if stumbles_often(played, score.judged_bars()) { return unsteady() }
  alone = faults_alone(played)
  if played.is_adrift { return :judged(findings_adrift(played, alone)) }
  if alone.is_empty() and not has_enough_to_pass(played) { return unsteady() }
  findings = merge(alone, faults_with_clicks(played))
  if not findings.is_empty() { return :judged(findings) }
  has_lapsed = lost_a_silence(played) or not lapsed_bars(played).is_empty()
  is_shaky = is_scattered(played) or stumbles_often(played, score.bars())
  if has_lapsed or is_shaky { unsteady() } else { :judged([]) }
}

// A player who's adrift is off the click because of his fault, so that's named only for want of
// one.
fn findings_adrift(played: Performance, alone: [Fault]) -> List<Finding> {
  claim not result.is_empty()

  clicked = faults_with_clicks(played).filter(fault => fault is not :off_the_click(_))
  findings = merge(alone, clicked)
  if carried_tempo(played) is some(carried) {
    others = findings.filter(found => {
      not found.fault.is_like(carried.fault) and not is_slight(played.score, found.fault)
    })

    return others + [carried]
  }

  if not findings.is_empty() { return findings }
  last = played.counted_hits().last() else panic("he didn't sit the round out")
  [Finding { fault: :off_the_click(last.error(played.score)), when: :with_clicks }]
}

// The rush or drag that took him adrift. It's measured in the silent bars, the clicked ones or
// both, leaving out a kind that had under a third of the other's change.
fn carried_tempo(played: Performance) -> Finding? {
  claim if result is some(found) { is_fair_to_short_beats(played, found.fault) }

  score = played.score
  (silent, settled) = (score.silent_bars(), score.settled_bars())
  (alone, clicked) = (mean_excess(played, silent), mean_excess(played, settled))
  is_shared = alone * clicked * 3 >= max(alone.pow(2), clicked.pow(2))
  bars = if is_shared {
    score.bars()
  } else if alone.abs() > clicked.abs() {
    silent
  } else {
    settled
  }

  fault = try tempo_fault(score, try played.mean_bar(bars), score.slack())
  if is_borne_out(played, bars, fault) {
    Finding { fault, when: when_of(score, bars) }
  } else {
    none
  }
}

fn mean_excess(played: Performance, bars: [Int]) -> Int {
  (played.mean_bar(bars) else return 0).sum() - played.score.bar_length()
}

// A beat that's this near its length is only blamed where no change of tempo explains the bar.
fn is_slight(score: Score, fault: Fault) -> Bool {
  match fault {
    :squeezed(beat, tenths) | :stretched(beat, tenths) =>
      (tenths - score.meter.groups[beat] * 10).abs() <= 3
    else => false
  }
}

// It takes a usual bar to pass. With 1-bar silences, two missed taps can leave too few lengths for
// that, so the round is then measured with their beats filled in.
fn has_enough_to_pass(played: Performance) -> Bool {
  (score, bars) = (played.score, played.score.silent_bars())
  played.usual_bar(bars) is not none or forgivable_misses(played).any(beats => {
    // If a beat's other taps are off, those may be a neighbor's, and he never played this one.
    steps = bars.flat_map(bar => beats.map(beat => score.step(bar, beat)))
    tapped = steps.filter_map(step => played.hit_on(step))
    if not tapped.all(hit => played.own_error(hit).abs() <= score.slack()) { return false }
    filled = played.filled_in(beats)
    filled.usual_bar(bars) is not none and faults_alone(filled).is_empty()
  })
}

// Each beat that he missed just twice, and the beats of the silences' misses if there were just
// two.
fn forgivable_misses(played: Performance) -> List<List<Int>> {
  score = played.score
  twice =
    score.meter.beats().filter(beat => played.misses_of(beat, score.bars()) == forgiven_misses)
  var found = twice.map(beat => List.filled(1, beat))
  missed =
    score.steps().filter(step => score.measures_a_silence(step) and played.hit_on(step) is none)
  if missed.size == forgiven_misses { found.push(missed.map(step => score.beat_of(step))) }
  found
}

// Each has a fault that those before it don't.
pub fn lapses_of(played: Performance) -> List<Lapse> {
  claim every lapse in result {
    every fault in lapse.faults { is_fair_to_short_beats(played, fault) }
  }

  has_a_habit = not usual_faults(played, played.score.silent_bars()).is_empty()
  found = lapsed_bars(played).filter_map(bars => {
    lengths = try played.likely_bar(bars)
    if has_a_habit and is_as_usual(played, lengths) { return none }
    Lapse { bars, lengths, faults: plainest_faults(played, bars, lengths) }
  })

  // A beat that he puts early in some bars and late in others is unsteady, and not misplaced.
  all_faults = found.flat_map(lapse => lapse.faults)
  var lapses = List<Lapse>(), named = List<Fault>()
  for lapse in found {
    faults = lapse.faults.filter(fault => {
      not fault.is_among(named) and not all_faults.any(other => other.contradicts(fault))
    })

    named.extend(faults)
    if not faults.is_empty() { lapses.push(Lapse { ..lapse, faults }) }
  }

  lapses
}

// A few wobbly bars can seem to have a second fault, so a slight one is named only if it's all
// there is.
fn plainest_faults(played: Performance, bars: [Int], lengths: [Int]) -> List<Fault> {
  slack = played.score.slack()
  clear = faults_in(played, bars, lengths, max(slack, played.wobble()))
  if clear.is_empty() { faults_in(played, bars, lengths, slack) } else { clear }
}

// `lengths` are the middle ones of these bars, and the middle of two is moved by one misread beat.
// So a change of tempo has to show in the beats themselves.
fn faults_in(played: Performance, bars: [Int], lengths: [Int], tolerance: Int) -> List<Fault> {
  claim every fault in result { is_fair_to_short_beats(played, fault) }

  bar_faults(played.score, lengths, tolerance).filter(fault => is_borne_out(played, bars, fault))
}

fn is_borne_out(played: Performance, bars: [Int], fault: Fault) -> Bool {
  claim if result { is_fair_to_short_beats(played, fault) }

  match fault {
    :rushed(_) => short_beats_went(played, bars, -1)
    :dragged(_) => short_beats_went(played, bars, 1)
    else => true
  }
}

// Whether more short beats were too long (`way` is 1) or too short (-1) than were exact.
fn short_beats_went(played: Performance, bars: [Int], way: Int) -> Bool {
  claim if result { has_a_short_beat_off(played, way) }

  score = played.score
  steps = score.steps().filter(step => bars.has(score.bar_of(step)) and not score.is_long(step))
  changed = steps.count(step => is_short_beat_off(played, step, way))
  changed > steps.count(step => played.length_of(step) == short * score.eighth)
}

fn is_short_beat_off(played: Performance, step: Int, way: Int) -> Bool {
  claim if result and not played.score.is_long(step) { has_a_short_beat_off(played, way) }

  played.length_of(step) is some(length) and (length - short * played.score.eighth) * way > 0
}

fn is_as_usual(played: Performance, lengths: [Int]) -> Bool {
  usual = played.usual_bar(played.score.silent_bars()) else return false
  margin = max(played.wobble(), played.score.eighth / 20)
  played.score.meter.beats().all(beat => (lengths[beat] - usual[beat]).abs() <= margin)
}

fn sat_out(played: Performance, bars: [Int]) -> Bool {
  tapped = played.hits.count(hit => bars.has(played.score.bar_of(hit.step)))
  tapped * 2 < bars.size * played.score.meter.groups.size
}

pub fn when_of(score: Score, bars: [Int]) -> When {
  silent = bars.count(bar => score.is_silent(bar))
  if silent == bars.size { :in_silence } else if silent == 0 { :with_clicks } else { :throughout }
}

fn unsteady() -> Verdict { :judged([Finding { fault: :unsteady, when: :throughout }]) }

// Lapses can pull the usual bar to a shape that he never played, so the other bars have to agree.
fn faults_alone(played: Performance) -> List<Fault> {
  claim every fault in result { is_fair_to_short_beats(played, fault) }

  (bars, lapses) = (played.score.silent_bars(), lapses_of(played))
  lapsed = lapses.flat_map(lapse => lapse.faults)
  prove every fault in lapsed { is_fair_to_short_beats(played, fault) }
  unfinished = lapsed_bars(played).filter(found => played.likely_bar(found) is none)
  apart = lapses.flat_map(lapse => lapse.bars) + unfinished.flatten()
  elsewhere = usual_faults(played, bars.filter(bar => not apart.has(bar)))
  usual = usual_faults(played, bars)
  usual.filter(fault => fault.is_among(elsewhere) and not fault.is_among(lapsed)) + lapsed
}

fn usual_faults(played: Performance, bars: [Int]) -> List<Fault> {
  claim every fault in result { is_fair_to_short_beats(played, fault) }

  usual = played.usual_bar(bars) else return []
  faults_in(played, bars, usual, tolerance_for(played, bars, usual))
}

fn faults_with_clicks(played: Performance) -> List<Fault> {
  claim every fault in result { not (fault is :rushed(_) | :dragged(_)) }
  claim if result.is_empty() { played.offset == 0 }

  bars = played.score.settled_bars()
  usual = played.usual_bar(bars)
  faults =
    usual.map(bar => shape_faults(played.score, bar, tolerance_for(played, bars, bar))) else []
  if not faults.is_empty() { return faults }
  if played.offset != 0 { return [:off_the_click(played.offset)] }
  if usual is none { return [] }
  late_by = played.usual_error(bars) else return []
  if late_by.abs() > played.score.slack() { [:off_the_click(late_by)] } else { [] }
}

// A few wobbly bars can seem to have a habit by chance. So the more they differ from the usual bar,
// and the fewer there are, the larger a fault must be before it's named.
fn tolerance_for(played: Performance, bars: [Int], usual: [Int]) -> Int {
  wobbles = played.score.meter.beats().flat_map(beat => {
    played.lengths_of(beat, bars).map(length => (length - usual[beat]).abs())
  })

  mean_wobble = F64(wobbles.sum()) / F64(wobbles.size)
  by_chance = 10.0 * mean_wobble / F64(bars.size).sqrt()
  by_chance.to_int_clamped(played.score.slack(), played.score.eighth * 7 / 10)
}

// Beats that he gave up come of being late, which is a fault with a name of its own.
fn stumbles_often(played: Performance, bars: [Int]) -> Bool {
  score = played.score
  steps = score.steps().filter(step => bars.has(score.bar_of(step)))
  missed = steps.count(step => played.hit_on(step) is none and not played.gave_up(step))
  extra = played.hits.count(hit => steps.has(hit.step) and played.hit_on(hit.step) != hit)
  (missed + extra) * 6 > score.step_count()
}

// Whether more than one beat in eight had a length that was well off, and no one tap is to blame.
fn is_scattered(played: Performance) -> Bool {
  score = played.score
  [score.silent_bars(), score.settled_bars()].any(bars => {
    steps = score.steps().filter(step => bars.has(score.bar_of(step)))
    measured = steps.filter(step => played.length_of(step) is not none)
    off = measured.filter(step => is_well_off(played, step, step + 1))

    // A stray tap gives to one beat what it takes from the next.
    is_one_stray =
      off is [first, second] and second == first + 1 and not is_well_off(played, first, second + 1)
    off.size * 8 > measured.size and off.size > 1 and not is_one_stray
  })
}

fn is_well_off(played: Performance, from: Int, to: Int) -> Bool {
  played.excess_between(from, to) is some(excess) and excess.abs() > played.score.slack() * 3 / 2
}

fn merge(alone: [Fault], clicked: [Fault]) -> List<Finding> {
  claim every finding in result { alone.has(finding.fault) or clicked.has(finding.fault) }
  claim if result.is_empty() { alone.is_empty() and clicked.is_empty() }

  var findings = alone.map(fault => Finding {
    fault,
    when: if fault.is_among(clicked) { :throughout } else { :in_silence },
  })

  for fault in clicked {
    if not fault.is_among(alone) { findings.push(Finding { fault, when: :with_clicks }) }
  }

  findings
}
