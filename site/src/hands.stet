// Judges a two-handed round's strokes against the part. The taps have been matched to their beats
// by then, going by their times alone.
import ./faults { Fault }
import ./matching { Hit }
import ./performance { Performance }
import ./score { Score }
import ./strokes { Stroke, Tap }
import ./verdict { Finding, when_of }

const forgiven_strokes = 2

// The steps whose strokes were judged, and those of them that were wrong.
pub data Tally { judged: List<Int>, wrong: List<Int> }

pub fn stroke_at(taps: [Tap], time: Int) -> Stroke {
  taps.first_where(tap => tap.at == time)?.stroke else panic("every hit is one of the taps")
}

// Whether a tap counts for this beat, outside the bars in which the clicks come back. This and the
// next are kept apart from the code that they judge.
spec fn is_judged(played: Performance, step: Int) -> Bool {
  bar = step / played.score.meter.groups.size
  (bar == 0 or bar % (2 + played.score.silence) != 0) and played.hit_on(step) is not none
}

pub spec fn is_wrong(played: Performance, taps: [Tap], part: [Stroke], step: Int) -> Bool {
  opaque
  is_judged(played, step)
    and played.hit_on(step) is some(hit)
    and taps.first_where(tap => tap.at == hit.at)?.stroke
      != part.get(step % played.score.meter.groups.size)
}

// `taps` have had the delay taken off, as the performance's have.
pub fn tally_strokes(played: Performance, taps: [Tap], part: [Stroke]) -> Tally {
  claim result.judged == played.score.steps().filter(step => is_judged(played, step))
  claim result.wrong == played.score.steps().filter(step => is_wrong(played, taps, part, step))
  claim result.wrong.size == played.score.steps().count(step => is_wrong(played, taps, part, step))

  steps = played.score.steps()
  Tally {
    judged: steps.filter(step => judged_hit(played, step) is not none),
    wrong: steps.filter(step => has_wrong_stroke(played, taps, part, step)),
  }
}

fn judged_hit(played: Performance, step: Int) -> Hit? {
  if played.score.is_comeback(played.score.bar_of(step)) { none } else { played.hit_on(step) }
}

fn has_wrong_stroke(played: Performance, taps: [Tap], part: [Stroke], step: Int) -> Bool {
  claim if 0 <= step < played.score.step_count() { result == is_wrong(played, taps, part, step) }

  hit = judged_hit(played, step) else return false
  stroke_at(taps, hit.at) != part[played.score.beat_of(step)]
}

pub fn Tally.finding(self, score: Score, part: [Stroke]) -> Finding? {
  claim (result is none) == (@wrong.size < 3)
  claim if result is some(finding) { finding.fault.is_of_strokes() }

  if @wrong.size <= forgiven_strokes { return none }
  downbeat = score.meter.beats().first_where(beat => beat > 0 and @is_turned_to(beat, score, part))
  Finding {
    fault: if downbeat is some(beat) { :turned_round(beat) } else { @most_often_wrong(score) },
    when: when_of(score, @wrong.map(step => score.bar_of(step))),
  }
}

// Whether most of the wrong strokes come of beginning the part on this beat, in two bars or more.
fn Tally.is_turned_to(self, downbeat: Int, score: Score, part: [Stroke]) -> Bool {
  turned = score.bars().filter(bar => score.meter.beats().all(beat => {
    step = score.step(bar, beat)
    would_be_wrong = part[(beat - downbeat).floor_mod(part.size)] != part[beat]
    @judged.has(step) and @wrong.has(step) == would_be_wrong
  }))

  turned.size >= 2 and @wrong.count(step => turned.has(score.bar_of(step))) * 2 > @wrong.size
}

fn Tally.most_often_wrong(self, score: Score) -> Fault {
  counts = score.meter.beats().map(beat => @wrong.count(step => score.beat_of(step) == beat))
  most = counts.max() else panic("a bar has beats")
  :wrong_stroke(score.meter.beats().filter(beat => counts[beat] == most), most)
}
