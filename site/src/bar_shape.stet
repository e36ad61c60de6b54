// Tells four faults apart by what they do to the lengths of a player's usual bar.
//
//   A misplaced beat takes from one length just what it gives to its neighbor.
//   A squeezed long beat is too short for the player's own short beats, at any tempo.
//   A squeezed short beat is too short, while the others keep the band's lengths.
//   A rush shortens the short beats and the long ones alike.
import ./faults { Fault }
import ./meter { Meter, long, short }
import ./score { Score }

const least_tempo_change = 3  // This is in percent.

// All that's wrong with a bar that he played on his own.
pub fn bar_faults(score: Score, lengths: [Int], tolerance: Int) -> List<Fault> {
  var faults = shape_faults(score, lengths, tolerance)
  if not leaves_the_band(score, lengths, tolerance) { return faults }
  if tempo_fault(score, lengths, tolerance) is some(fault) { faults.push(fault) }
  if not faults.is_empty() { return faults }

  // He left the band and his pace didn't do it, so some beat's length did, however slightly.
  match odd_short_beat(score, lengths) {
    some(beat) => short_beat_faults(score.meter, lengths, beat, score.slack() / 2)
    none => proportion_faults(score.meter, lengths, score.slack() / 2)
  }
}

pub fn shape_faults(score: Score, lengths: [Int], tolerance: Int) -> List<Fault> {
  meter = score.meter

  // Even a slight one would throw the others out of proportion.
  if odd_short_beat(score, lengths) is some(beat) {
    return short_beat_faults(meter, lengths, beat, tolerance)
  }

  var faults = List<Fault>(), mended = lengths.list()

  // Even a slight shift is undone first, since a long beat that starts late would look squeezed.
  if misplaced_beat(score, lengths) is some(beat) {
    late_by = shift_of(meter, lengths, beat)
    mended[meter.beat_before(beat)] -= late_by
    mended[beat] += late_by
    if late_by.abs() > tolerance { faults.push(:misplaced(beat, late_by)) }
  }

  faults + proportion_faults(meter, mended, tolerance)
}

// A short beat that's over twice as far from the band's length as any other beat is. With only two
// beats, that's just another proportion of long to short.
fn odd_short_beat(score: Score, lengths: [Int]) -> Int? {
  meter = score.meter
  if meter.groups.size == 2 { return none }
  errors = meter.beats().map(beat => lengths[beat] - meter.groups[beat] * score.eighth)
  odd = try meter.beats().first_where(beat => {
    meter.groups[beat] == short
      and errors[beat].abs() > score.slack() / 2
      and meter.beats().all(other => other == beat or errors[other].abs() * 2 < errors[beat].abs())
  })

  // If it's the only short beat, and the long ones make up for it, he has evened the bar out.
  is_made_up_for = errors.sum() * errors[odd] * 2 < errors[odd].pow(2)
  if is_made_up_for and meter.groups.count(group => group == short) == 1 { none } else { odd }
}

// It's measured by the eighths of his other beats.
fn short_beat_faults(meter: Meter, lengths: [Int], beat: Int, tolerance: Int) -> List<Fault> {
  (others, eighths) = (lengths.sum() - lengths[beat], meter.eighths - short)
  excess = lengths[beat] - others * short / eighths
  wrong_length(beat, excess, rounded(lengths[beat] * eighths * 10, others), tolerance)
}

fn wrong_length(beat: Int, excess: Int, tenths: Int, tolerance: Int) -> List<Fault> {
  if excess < -tolerance { return [:squeezed(beat, tenths)] }
  if excess > tolerance { [:stretched(beat, tenths)] } else { [] }
}

fn proportion_faults(meter: Meter, lengths: [Int], tolerance: Int) -> List<Fault> {
  var faults = List<Fault>()
  short_length = max(mean_length(meter, lengths, short), 1)
  for beat, length in lengths {
    if meter.groups[beat] != long { continue }
    excess = length - short_length * long / short
    tenths = rounded(length * short * 10, short_length)
    faults.append(wrong_length(beat, excess, tenths, tolerance))
  }

  faults
}

spec fn changes_a_short_beat(score: Score, lengths: [Int]) -> Bool {
  any beat, group in score.meter.groups {
    group == 2 and beat < lengths.size and lengths[beat] != 2 * score.eighth
  }
}

// This names a change of any size, so it's for a player who's known to have left the band.
pub fn tempo_fault(score: Score, lengths: [Int], tolerance: Int) -> Fault? {
  // Short beats that are exactly the band's are never called a rush or a drag.
  claim if result is not none { changes_a_short_beat(score, lengths) }

  faults = shape_faults(score, lengths, tolerance)
  is_in_proportion =
    faults.all(fault => fault is :misplaced(_, _)) and odd_short_beat(score, lengths) is none
  change = if is_in_proportion {
    tempo_change(score, lengths)
  } else {
    shared_change(score, lengths)
  }

  if not short_beats_share(score, lengths, change, faults) { return none }
  if change > 0 { :rushed(change) } else { :dragged(-change) }
}

// A bar's length counts as wrong if that's enough to carry the player off the band in one silence.
fn leaves_the_band(score: Score, lengths: [Int], tolerance: Int) -> Bool {
  carried = (lengths.sum() - score.bar_length()).abs() * score.silence
  tempo_change(score, lengths).abs() >= least_tempo_change and carried > tolerance
}

// Whether the short beats are nearer to this change of tempo than they are to the band's. Those on
// either side of a misplaced beat are left out, unless there are no others.
fn short_beats_share(score: Score, lengths: [Int], change: Int, faults: [Fault]) -> Bool {
  claim if result { changes_a_short_beat(score, lengths) }

  meter = score.meter
  short_beats = meter.beats().filter(beat => meter.groups[beat] == short)
  undisturbed = short_beats.filter(beat => {
    not faults.any(fault => {
      fault is :misplaced(moved, _) and (beat == moved or beat == meter.beat_before(moved))
    })
  })

  beats = if undisturbed.is_empty() { short_beats } else { undisturbed }
  gained = beats.sum(beat => short * score.eighth - lengths[beat])

  // Nearer means that they changed by at least half as much, and `change` is in percent.
  written = beats.size * short * score.eighth
  gained * change > 0 and gained.abs() * 2 * 100 >= change.abs() * written
}

// By how many percent the whole bar was faster than the band's.
fn tempo_change(score: Score, lengths: [Int]) -> Int {
  percent_faster(lengths.sum(), score.bar_length())
}

fn mean_length(meter: Meter, lengths: [Int], group: Int) -> Int {
  beats = meter.beats().filter(beat => meter.groups[beat] == group)
  beats.sum(beat => lengths[beat]) / beats.size
}

// A clipped long beat shortens the bar too, so only what both kinds of beat share is a rush.
fn shared_change(score: Score, lengths: [Int]) -> Int {
  of_short = percent_faster(mean_length(score.meter, lengths, short), short * score.eighth)
  of_long = percent_faster(mean_length(score.meter, lengths, long), long * score.eighth)
  shared = if of_short.abs() < of_long.abs() { of_short } else { of_long }

  // Single beats are measured less well than whole bars, so this takes twice the evidence.
  if of_short * of_long > 0 and shared.abs() >= 2 * least_tempo_change { shared } else { 0 }
}

// The beat that's furthest out of place, if that explains the bar better than a wrong proportion of
// long to short does. Each explanation is scored by the squares of what it leaves unexplained.
fn misplaced_beat(score: Score, lengths: [Int]) -> Int? {
  meter = score.meter
  beats = meter.beats()
  suspect = try beats.max_by(beat => shift_of(meter, lengths, beat).abs())
  left_by_shift = beats.sum(beat => excess_of(meter, lengths, beat).pow(2))
    - 2 * shift_of(meter, lengths, suspect).pow(2)
  left_otherwise = left_by_proportion(meter, lengths) + left_by_lone_short_beat(score, lengths)
  if left_by_shift < left_otherwise { suspect } else { none }
}

// A wrong proportion explains long beats that are all too short or all too long, by any amounts. It
// doesn't explain some of each, or short beats that differ.
fn left_by_proportion(meter: Meter, lengths: [Int]) -> Int {
  short_length = mean_length(meter, lengths, short)
  var of_short = 0, too_short = 0, too_long = 0
  for beat, group in meter.groups {
    excess = lengths[beat] - short_length * group / short
    if group == short {
      of_short += excess.pow(2)
    } else if excess < 0 {
      too_short += excess.pow(2)
    } else {
      too_long += excess.pow(2)
    }
  }

  of_short + min(too_short, too_long)
}

// If a bar has just one short beat, moving that throws all the long ones out of proportion. What
// gives it away is that the short beat isn't the band's, and that the long ones differ by as much.
fn left_by_lone_short_beat(score: Score, lengths: [Int]) -> Int {
  meter = score.meter
  of_long =
    meter.beats().filter(beat => meter.groups[beat] == long).map(beat => lengths[beat]).sorted()
  if of_long.size != lengths.size - 1 { return 0 }
  short_error = (mean_length(meter, lengths, short) - short * score.eighth).abs()
  min(short_error, of_long[of_long.size - 1] - of_long[0]).pow(2) / 2
}

// How late a beat seems to start, going by its own length and that of the beat before.
fn shift_of(meter: Meter, lengths: [Int], beat: Int) -> Int {
  (excess_of(meter, lengths, meter.beat_before(beat)) - excess_of(meter, lengths, beat)) / 2
}

// How much longer a beat was than its share of the bar that was played.
fn excess_of(meter: Meter, lengths: [Int], beat: Int) -> Int {
  lengths[beat] - lengths.sum() * meter.groups[beat] / meter.eighths
}

fn percent_faster(played: Int, written: Int) -> Int { rounded(written * 100, played) - 100 }

fn rounded(dividend: Int, divisor: Int) -> Int { (2 * dividend + divisor).floor_div(2 * divisor) }
