// Forgives the missed taps that leave too little of the silences to measure. A usual bar needs two
// lengths of each beat, and 1-bar silences give only three, so two misses can be enough for that.
import ./performance { Performance }
import ./timing { faults_alone }

const forgiven_misses = 2

// It takes a usual bar to pass, or else misses that are forgiven in one of the two ways below.
pub fn has_enough_to_pass(played: Performance) -> Bool {
  played.usual_bar(played.score.silent_bars()) is not none
    or forgives_a_beat_missed_twice(played)
    or forgives_two_missed_taps(played)
}

// He missed some beat just twice in the whole round. He may have missed other beats too.
fn forgives_a_beat_missed_twice(played: Performance) -> Bool {
  played.score.meter.beats().any(beat => {
    played.misses_of(beat, played.score.bars()) == forgiven_misses
      and is_right_when_filled_in(played, [beat])
  })
}

// He missed just two of the taps that measure the silences, whichever beats they were. He may have
// missed those beats with the clicks too.
fn forgives_two_missed_taps(played: Performance) -> Bool {
  score = played.score
  missed =
    score.steps().filter(step => score.measures_a_silence(step) and played.hit_on(step) is none)
  missed.size == forgiven_misses
    and is_right_when_filled_in(played, missed.map(step => score.beat_of(step)))
}

// Whether the silences could be measured, and would have no fault, had he played these beats.
fn is_right_when_filled_in(played: Performance, beats: [Int]) -> Bool {
  (score, bars) = (played.score, played.score.silent_bars())

  // If a beat's other taps are off, those may be a neighbor's, and he never played this one.
  steps = bars.flat_map(bar => beats.map(beat => score.step(bar, beat)))
  tapped = steps.filter_map(step => played.hit_on(step))
  if not tapped.all(hit => played.error_less_offset(hit).abs() <= score.slack()) { return false }
  filled = played.filled_in(beats)
  filled.usual_bar(bars) is not none and faults_alone(filled).is_empty()
}
