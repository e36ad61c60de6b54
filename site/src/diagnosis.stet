// Turns a performance into a verdict. The silent bars and the clicked ones are judged apart, since
// most players are only wrong once the clicks have gone.
import ./bar_shape { shape_faults, tempo_fault }
import ./evidence { is_borne_out, is_fair_to_short_beats, tolerance_for, usual_faults }
import ./faults { Fault }
import ./lapses { lapsed_bars, lapses_of, lost_a_silence }
import ./performance { Performance }
import ./regrouping { find_regrouping }
import ./score { Score }
import ./verdict { Finding, Verdict, when_of }

const forgiven_misses = 2
const too_many_misses = 3  // This is of one beat.

// Whether some beat has no tap in three silent bars. This is kept apart from the code's own count.
pub spec fn leaves_a_beat_out(played: Performance) -> Bool {
  opaque
  any beat in 0..played.score.meter.groups.size {
    played.score.silent_bars().count(bar => has_no_tap(played, bar, beat)) >= 3
  }
}

spec fn has_no_tap(played: Performance, bar: Int, beat: Int) -> Bool {
  step = bar * played.score.meter.groups.size + beat
  every hit in played.hits { hit.step != step or hit.is_extra }
}

pub fn diagnose(played: Performance) -> Verdict {
  claim if result == :judged([]) {
    (lost_a_silence(played) returns _) and not lost_a_silence(played)
  }

  claim if result == :judged([]) { played.offset == 0 and not played.is_adrift }
  claim if result == :judged([]) { not leaves_a_beat_out(played) }
  claim if result is :judged(findings) {
    every finding in findings { is_fair_to_short_beats(played, finding.fault) }
  }

  // A beat that's left out is named only if it's all that's wrong.
  verdict = judge_timing(played)
  if verdict != :judged([]) and verdict != unsteady() { return verdict }
  left_out = beats_left_out(played)
  if left_out.is_empty() { return verdict }
  [beat] = left_out else return unsteady()
  if verdict != :judged([]) and judge_timing(played.filled_in([beat])) != :judged([]) {
    return unsteady()
  }

  :judged([left_out_finding(played, beat)])
}

fn beats_left_out(played: Performance) -> List<Int> {
  claim if result.is_empty() { not leaves_a_beat_out(played) }

  bars = played.score.silent_bars()
  played.score.meter.beats().filter(beat => played.misses_of(beat, bars) >= too_many_misses)
}

fn left_out_finding(played: Performance, beat: Int) -> Finding {
  bars = played.score.silent_bars()
  is_with_clicks_too = played.misses_of(beat, played.score.settled_bars()) >= too_many_misses
  Finding {
    fault: :left_out(beat, played.misses_of(beat, bars), bars.size),
    when: if is_with_clicks_too { :throughout } else { :in_silence },
  }
}

// This counts missed taps, but doesn't ask which beats they were.
fn judge_timing(played: Performance) -> Verdict {
  claim if result == :judged([]) {
    (lost_a_silence(played) returns _) and not lost_a_silence(played)
  }

  claim if result == :judged([]) { played.offset == 0 and not played.is_adrift }
  claim if result is :judged(findings) {
    every finding in findings { is_fair_to_short_beats(played, finding.fault) }
  }

  score = played.score
  if sat_out(played, score.silent_bars()) or sat_out(played, score.bars()) { return :too_few_taps }

  // Until he's playing the right groups, their lengths are beside the point.
  if find_regrouping(played) is some(found) {
    return :judged([Finding { fault: :regrouped(found.groups), when: when_of(score, found.bars) }])
  }

  // A fault leaves him off the band, so fumbling his way back mustn't keep it from being named.
  if stumbles_often(played, score.judged_bars()) { return unsteady() }
  alone = faults_alone(played)
  if played.is_adrift { return :judged(findings_adrift(played, alone)) }
  if alone.is_empty() and not has_enough_to_pass(played) { return unsteady() }
  findings = merge(alone, faults_with_clicks(played))
  if not findings.is_empty() { return :judged(findings) }
  has_lapsed = lost_a_silence(played) or not lapsed_bars(played).is_empty()
  is_shaky = is_scattered(played) or stumbles_often(played, score.bars())
  if has_lapsed or is_shaky { unsteady() } else { :judged([]) }
}

// A player who's adrift is off the click because of his fault, so that's named only for want of
// one.
fn findings_adrift(played: Performance, alone: [Fault]) -> List<Finding> {
  claim not result.is_empty()

  clicked = faults_with_clicks(played).filter(fault => fault is not :off_the_click(_))
  findings = merge(alone, clicked)
  if carried_tempo(played) is some(carried) {
    others = findings.filter(found => {
      not found.fault.is_like(carried.fault) and not is_slight(played.score, found.fault)
    })

    return others + [carried]
  }

  if not findings.is_empty() { return findings }
  last = played.counted_hits().last() else panic("he didn't sit the round out")
  [Finding { fault: :off_the_click(last.error(played.score)), when: :with_clicks }]
}

// The rush or drag that took him adrift. It's measured in the silent bars, the clicked ones or
// both, leaving out a kind that had under a third of the other's change.
fn carried_tempo(played: Performance) -> Finding? {
  claim if result is some(found) { is_fair_to_short_beats(played, found.fault) }

  score = played.score
  (silent, settled) = (score.silent_bars(), score.settled_bars())
  (alone, clicked) = (mean_excess(played, silent), mean_excess(played, settled))
  is_shared = alone * clicked * 3 >= max(alone.pow(2), clicked.pow(2))
  bars = if is_shared {
    score.bars()
  } else if alone.abs() > clicked.abs() {
    silent
  } else {
    settled
  }

  fault = try tempo_fault(score, try played.mean_bar(bars), score.slack())
  if is_borne_out(played, bars, fault) {
    Finding { fault, when: when_of(score, bars) }
  } else {
    none
  }
}

fn mean_excess(played: Performance, bars: [Int]) -> Int {
  (played.mean_bar(bars) else return 0).sum() - played.score.bar_length()
}

// A beat that's this near its length is only blamed where no change of tempo explains the bar.
fn is_slight(score: Score, fault: Fault) -> Bool {
  match fault {
    :squeezed(beat, tenths) | :stretched(beat, tenths) =>
      (tenths - score.meter.groups[beat] * 10).abs() <= 3
    else => false
  }
}

// It takes a usual bar to pass. With 1-bar silences, two missed taps can leave too few lengths for
// that, so the round is then measured with their beats filled in.
fn has_enough_to_pass(played: Performance) -> Bool {
  (score, bars) = (played.score, played.score.silent_bars())
  played.usual_bar(bars) is not none or forgivable_misses(played).any(beats => {
    // If a beat's other taps are off, those may be a neighbor's, and he never played this one.
    steps = bars.flat_map(bar => beats.map(beat => score.step(bar, beat)))
    tapped = steps.filter_map(step => played.hit_on(step))
    if not tapped.all(hit => played.own_error(hit).abs() <= score.slack()) { return false }
    filled = played.filled_in(beats)
    filled.usual_bar(bars) is not none and faults_alone(filled).is_empty()
  })
}

// Each beat that he missed just twice, and the beats of the silences' misses if there were just
// two.
fn forgivable_misses(played: Performance) -> List<List<Int>> {
  score = played.score
  twice =
    score.meter.beats().filter(beat => played.misses_of(beat, score.bars()) == forgiven_misses)
  var found = twice.map(beat => List.filled(1, beat))
  missed =
    score.steps().filter(step => score.measures_a_silence(step) and played.hit_on(step) is none)
  if missed.size == forgiven_misses { found.push(missed.map(step => score.beat_of(step))) }
  found
}

fn sat_out(played: Performance, bars: [Int]) -> Bool {
  tapped = played.hits.count(hit => bars.has(played.score.bar_of(hit.step)))
  tapped * 2 < bars.size * played.score.meter.groups.size
}

fn unsteady() -> Verdict { :judged([Finding { fault: :unsteady, when: :throughout }]) }

// Lapses can pull the usual bar to a shape that he never played, so the other bars have to agree.
fn faults_alone(played: Performance) -> List<Fault> {
  claim every fault in result { is_fair_to_short_beats(played, fault) }

  (bars, lapses) = (played.score.silent_bars(), lapses_of(played))
  lapsed = lapses.flat_map(lapse => lapse.faults)
  prove every fault in lapsed { is_fair_to_short_beats(played, fault) }
  unfinished = lapsed_bars(played).filter(found => played.likely_bar(found) is none)
  apart = lapses.flat_map(lapse => lapse.bars) + unfinished.flatten()
  elsewhere = usual_faults(played, bars.filter(bar => not apart.has(bar)))
  usual = usual_faults(played, bars)
  usual.filter(fault => fault.is_among(elsewhere) and not fault.is_among(lapsed)) + lapsed
}

fn faults_with_clicks(played: Performance) -> List<Fault> {
  claim every fault in result { not (fault is :rushed(_) | :dragged(_)) }
  claim if result.is_empty() { played.offset == 0 }

  bars = played.score.settled_bars()
  usual = played.usual_bar(bars)
  faults =
    usual.map(bar => shape_faults(played.score, bar, tolerance_for(played, bars, bar))) else []
  if not faults.is_empty() { return faults }
  if played.offset != 0 { return [:off_the_click(played.offset)] }
  if usual is none { return [] }
  late_by = played.usual_error(bars) else return []
  if late_by.abs() > played.score.slack() { [:off_the_click(late_by)] } else { [] }
}

// Beats that he gave up come of being late, which is a fault with a name of its own.
fn stumbles_often(played: Performance, bars: [Int]) -> Bool {
  score = played.score
  steps = score.steps().filter(step => bars.has(score.bar_of(step)))
  missed = steps.count(step => played.hit_on(step) is none and not played.gave_up(step))
  extra = played.hits.count(hit => steps.has(hit.step) and played.hit_on(hit.step) != hit)
  (missed + extra) * 6 > score.step_count()
}

// Whether more than one beat in eight had a length that was well off, and no one tap is to blame.
fn is_scattered(played: Performance) -> Bool {
  score = played.score
  [score.silent_bars(), score.settled_bars()].any(bars => {
    steps = score.steps().filter(step => bars.has(score.bar_of(step)))
    measured = steps.filter(step => played.length_of(step) is not none)
    off = measured.filter(step => is_well_off(played, step, step + 1))

    // A stray tap gives to one beat what it takes from the next.
    is_one_stray =
      off is [first, second] and second == first + 1 and not is_well_off(played, first, second + 1)
    off.size * 8 > measured.size and off.size > 1 and not is_one_stray
  })
}

fn is_well_off(played: Performance, from: Int, to: Int) -> Bool {
  played.excess_between(from, to) is some(excess) and excess.abs() > played.score.slack() * 3 / 2
}

fn merge(alone: [Fault], clicked: [Fault]) -> List<Finding> {
  claim every finding in result { alone.has(finding.fault) or clicked.has(finding.fault) }
  claim if result.is_empty() { alone.is_empty() and clicked.is_empty() }

  var findings = alone.map(fault => Finding {
    fault,
    when: if fault.is_among(clicked) { :throughout } else { :in_silence },
  })

  for fault in clicked {
    if not fault.is_among(alone) { findings.push(Finding { fault, when: :with_clicks }) }
  }

  findings
}
