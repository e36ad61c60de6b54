// What the page can make of a round. diagnosis.stet decides which it is.
import ./faults { Fault }
import ./score { Score }

pub type When = in_silence | with_clicks | throughout
pub data Finding { fault: Fault, when: When }

// A round that's judged and has no findings was clean.
pub type Verdict = too_few_taps | judged(List<Finding>)

pub fn when_of(score: Score, bars: [Int]) -> When {
  silent = bars.count(bar => score.is_silent(bar))
  if silent == bars.size { :in_silence } else if silent == 0 { :with_clicks } else { :throughout }
}
