// Names the faults in a player's timing. The silent bars and the clicked ones are judged apart, since
// most players are only wrong once the clicks have gone.
import ./bar_shape { shape_faults }
import ./evidence { is_fair_to_short_beats, tolerance_for, usual_faults }
import ./faults { Fault }
import ./lapses { lapsed_bars, lapses_of }
import ./performance { Performance }
import ./verdict { Finding }

// Lapses can pull the usual bar to a shape that he never played, so the other bars have to agree.
pub fn faults_alone(played: Performance) -> List<Fault> {
  claim every fault in result { is_fair_to_short_beats(played, fault) }

  (bars, lapses) = (played.score.silent_bars(), lapses_of(played))
  lapsed = lapses.flat_map(lapse => lapse.faults)
  prove every fault in lapsed { is_fair_to_short_beats(played, fault) }
  unfinished = lapsed_bars(played).filter(found => played.likely_bar(found) is none)
  apart = lapses.flat_map(lapse => lapse.bars) + unfinished.flatten()
  elsewhere = usual_faults(played, bars.filter(bar => not apart.has(bar)))
  usual = usual_faults(played, bars)
  usual.filter(fault => fault.is_among(elsewhere) and not fault.is_among(lapsed)) + lapsed
}

pub fn faults_with_clicks(played: Performance) -> List<Fault> {
  claim every fault in result { not (fault is :rushed(_) | :dragged(_)) }
  claim if result.is_empty() { played.offset == 0 }

  bars = played.score.settled_bars()
  usual = played.usual_bar(bars)
  faults =
    usual.map(bar => shape_faults(played.score, bar, tolerance_for(played, bars, bar))) else []
  if not faults.is_empty() { return faults }
  if played.offset != 0 { return [:off_the_click(played.offset)] }
  if usual is none { return [] }
  late_by = played.usual_error(bars) else return []
  if late_by.abs() > played.score.slack() { [:off_the_click(late_by)] } else { [] }
}

pub fn merge(alone: [Fault], clicked: [Fault]) -> List<Finding> {
  claim every finding in result { alone.has(finding.fault) or clicked.has(finding.fault) }
  claim if result.is_empty() { alone.is_empty() and clicked.is_empty() }

  var findings = alone.map(fault => Finding {
    fault,
    when: if fault.is_among(clicked) { :throughout } else { :in_silence },
  })

  for fault in clicked {
    if not fault.is_among(alone) { findings.push(Finding { fault, when: :with_clicks }) }
  }

  findings
}
