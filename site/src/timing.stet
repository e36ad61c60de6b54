// Names the faults in a player's timing. The silent bars and the clicked ones are judged apart,
// since most players are only wrong once the clicks have gone.
import ./adrift { findings_adrift }
import ./bar_shape { shape_faults }
import ./evidence { is_fair_to_short_beats, tolerance_for, usual_faults }
import ./faults { Fault }
import ./lapses { lapsed_bars, lapses_of }
import ./misses { has_enough_to_pass }
import ./performance { Performance }
import ./steadiness { stumbles_often }
import ./verdict { Finding }

// It's none if he stumbled so often, or missed so much, that his timing can't be measured.
pub fn timing_findings(played: Performance) -> List<Finding>? {
  claim if result is some(findings) {
    every finding in findings { is_fair_to_short_beats(played, finding.fault) }
  }

  // A player who's heard in his own time always has something to be told.
  claim if result is some(findings) and findings.is_empty() { played.hearing == :in_the_bands_time }

  // A fault leaves him off the band, so fumbling his way back mustn't keep it from being named.
  if stumbles_often(played, played.score.judged_bars()) { return none }
  alone = faults_alone(played)
  match played.hearing {
    :adrift => findings_adrift(played, merge(alone, shape_with_clicks(played) else []))
    _ if alone.is_empty() and not has_enough_to_pass(played) => none
    :at_an_offset(late_by) => merge(alone, faults_at_an_offset(played, late_by))
    :in_the_bands_time => merge(alone, faults_with_clicks(played))
  }
}

// Lapses can pull the usual bar to a shape that he never played, so the other bars have to agree.
pub fn faults_alone(played: Performance) -> List<Fault> {
  claim every fault in result { is_fair_to_short_beats(played, fault) }

  (bars, lapses) = (played.score.silent_bars(), lapses_of(played))
  lapsed = lapses.flat_map(lapse => lapse.faults)
  prove every fault in lapsed { is_fair_to_short_beats(played, fault) }
  unfinished = lapsed_bars(played).filter(found => played.likely_bar(found) is none)
  apart = lapses.flat_map(lapse => lapse.bars) + unfinished.flatten()
  elsewhere = usual_faults(played, bars.filter(bar => not apart.has(bar)))
  usual = usual_faults(played, bars)
  usual.filter(fault => fault.is_among(elsewhere) and not fault.is_among(lapsed)) + lapsed
}

// He's told that he's off the click only if his clicked bars have the right shape.
fn faults_with_clicks(played: Performance) -> List<Fault> {
  claim every fault in result { not (fault is :rushed(_) | :dragged(_)) }

  faults = shape_with_clicks(played) else return []
  if not faults.is_empty() { return faults }
  late_by = played.usual_error(played.score.settled_bars()) else return []
  if late_by.abs() > played.score.slack() { [:off_the_click(late_by)] } else { [] }
}

// This is like `faults_with_clicks`, but how far off he is has already been measured.
fn faults_at_an_offset(played: Performance, late_by: Int) -> List<Fault> {
  claim every fault in result { not (fault is :rushed(_) | :dragged(_)) }
  claim not result.is_empty()

  faults = shape_with_clicks(played) else []
  if faults.is_empty() { [:off_the_click(late_by)] } else { faults }
}

// What's wrong with the shape of his usual bar with the clicks. It's none if he has no usual one.
fn shape_with_clicks(played: Performance) -> List<Fault>? {
  claim if result is some(faults) {
    every fault in faults { not (fault is :rushed(_) | :dragged(_)) }
  }

  bars = played.score.settled_bars()
  usual = try played.usual_bar(bars)
  shape_faults(played.score, usual, tolerance_for(played, bars, usual))
}

fn merge(alone: [Fault], clicked: [Fault]) -> List<Finding> {
  claim every finding in result { alone.has(finding.fault) or clicked.has(finding.fault) }
  claim if result.is_empty() { alone.is_empty() and clicked.is_empty() }

  var findings = alone.map(fault => Finding {
    fault,
    when: if fault.is_among(clicked) { :throughout } else { :in_silence },
  })

  for fault in clicked {
    if not fault.is_among(alone) { findings.push(Finding { fault, when: :with_clicks }) }
  }

  findings
}
