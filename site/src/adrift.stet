// Names the rush or the drag of a player who's adrift: one who slid away from the band, and whom
// the clicks didn't bring back.
import ./bar_shape { tempo_fault }
import ./evidence { is_borne_out, is_fair_to_short_beats }
import ./faults { Fault }
import ./performance { Performance }
import ./score { Score }
import ./verdict { Finding, when_of }

// Adds his change of pace to the `findings` that any player would get. He's off the click because
// of his fault, so that's named only for want of one.
pub fn findings_adrift(played: Performance, findings: [Finding]) -> List<Finding> {
  claim not result.is_empty()

  if carried_tempo(played) is some(carried) {
    others = findings.filter(found => {
      not found.fault.is_like(carried.fault) and not is_slight(played.score, found.fault)
    })

    return others + [carried]
  }

  if not findings.is_empty() { return findings }
  last = played.counted_hits().last() else panic("he didn't sit the round out")
  [Finding { fault: :off_the_click(last.error(played.score)), when: :with_clicks }]
}

// The rush or drag that took him adrift. It's measured in the silent bars, the clicked ones or
// both, leaving out a kind that had under a third of the other's change.
fn carried_tempo(played: Performance) -> Finding? {
  claim if result is some(found) { is_fair_to_short_beats(played, found.fault) }

  score = played.score
  (silent, settled) = (score.silent_bars(), score.settled_bars())
  (alone, clicked) = (mean_excess(played, silent), mean_excess(played, settled))
  is_shared = alone * clicked * 3 >= max(alone.pow(2), clicked.pow(2))
  bars = if is_shared {
    score.bars()
  } else if alone.abs() > clicked.abs() {
    silent
  } else {
    settled
  }

  fault = try tempo_fault(score, try played.mean_bar(bars), score.slack())
  if is_borne_out(played, bars, fault) {
    Finding { fault, when: when_of(score, bars) }
  } else {
    none
  }
}

fn mean_excess(played: Performance, bars: [Int]) -> Int {
  (played.mean_bar(bars) else return 0).sum() - played.score.bar_length()
}

// A beat that's this near its length is only blamed where no change of tempo explains the bar.
fn is_slight(score: Score, fault: Fault) -> Bool {
  match fault {
    :squeezed(beat, tenths) | :stretched(beat, tenths) =>
      (tenths - score.meter.groups[beat] * 10).abs() <= 3
    else => false
  }
}
