// Finds the silent bars that were plainly wrong, even if they're too few to change the usual bar,
// and says what was wrong with them.
import ./diagnosis { diagnose }
import ./evidence { faults_in, is_fair_to_short_beats, usual_faults }
import ./faults { Fault }
import ./performance { Performance }
import ./score { Score, silence_count }

part lemmas/lapses

const plain_percent = 9  // A pace that's 10% faster makes a bar this much shorter.

// Some of the silent bars, and what was plainly wrong with them but not with his usual one.
pub data Lapse { bars: List<Int>, lengths: List<Int>, faults: List<Fault> }

// One beat, or with none the whole bar, was too long (`way` is 1) or too short (-1).
data Symptom { beat: Int?, way: Int }

// How far a bar went a symptom's way, and how far is plain. Both are in milliseconds.
data Slip { size: Int, plain: Int }

// Each has a fault that those before it don't.
pub fn lapses_of(played: Performance) -> List<Lapse> {
  claim every lapse in result {
    every fault in lapse.faults { is_fair_to_short_beats(played, fault) }
  }

  has_a_habit = not usual_faults(played, played.score.silent_bars()).is_empty()
  found = lapsed_bars(played).filter_map(bars => {
    lengths = try played.likely_bar(bars)
    if has_a_habit and is_as_usual(played, lengths) { return none }
    Lapse { bars, lengths, faults: plainest_faults(played, bars, lengths) }
  })

  // A beat that he puts early in some bars and late in others is unsteady, and not misplaced.
  all_faults = found.flat_map(lapse => lapse.faults)
  var lapses = List<Lapse>(), named = List<Fault>()
  for lapse in found {
    faults = lapse.faults.filter(fault => {
      not fault.is_among(named) and not all_faults.any(other => other.contradicts(fault))
    })

    named.extend(faults)
    if not faults.is_empty() { lapses.push(Lapse { ..lapse, faults }) }
  }

  lapses
}

// A few wobbly bars can seem to have a second fault, so a slight one is named only if it's all
// there is.
fn plainest_faults(played: Performance, bars: [Int], lengths: [Int]) -> List<Fault> {
  slack = played.score.slack()
  clear = faults_in(played, bars, lengths, max(slack, played.wobble()))
  if clear.is_empty() { faults_in(played, bars, lengths, slack) } else { clear }
}

fn is_as_usual(played: Performance, lengths: [Int]) -> Bool {
  usual = played.usual_bar(played.score.silent_bars()) else return false
  margin = max(played.wobble(), played.score.eighth / 20)
  played.score.meter.beats().all(beat => (lengths[beat] - usual[beat]).abs() <= margin)
}

// Each set of bars that share a symptom. It's a lost silence, or else three or more other bars.
pub fn lapsed_bars(played: Performance) -> List<List<Int>> {
  wobble = played.wobble()
  symptoms(played.score).flat_map(symptom => bars_with(played, symptom, wobble))
}

// Whether every bar of a silence was wrong, be it all in one way or not.
pub fn lost_a_silence(played: Performance) -> Bool {
  wobble = played.wobble()
  long_silences(played.score).any(silence => {
    symptoms(played.score).any(symptom => is_plain_throughout(played, symptom, silence))
      or fell_apart(played, silence, wobble)
  })
}

fn symptoms(score: Score) -> List<Symptom> { symptoms_going(score, -1) + symptoms_going(score, 1) }

fn symptoms_going(score: Score, way: Int) -> List<Symptom> {
  score.meter.beats().map(beat => Symptom { beat, way }) + [Symptom { beat: none, way }]
}

// One bad bar is forgiven, even if it's a whole silence.
fn long_silences(score: Score) -> List<Int> {
  List.filled_by(if score.silence >= 2 { silence_count } else { 0 }, silence => silence)
}

fn bars_with(played: Performance, symptom: Symptom, wobble: Int) -> List<List<Int>> {
  score = played.score
  lost = long_silences(score).filter(silence => {
    score.bars_of(silence).all(bar => is_plain_in(played, symptom, bar))
      or is_plain_on_average(played, symptom, silence, wobble)
  })

  var found = lost.map(silence => score.bars_of(silence))
  scattered = score.silent_bars().filter(bar => {
    shows(played, symptom, bar, wobble) and not found.any(bars => bars.has(bar))
  })

  if scattered.size >= silence_count { return found + [scattered] }

  // A hidden bar may have been fine, so the fault is named from the others.
  for silence in long_silences(score) {
    if not lost.has(silence) and is_plain_throughout(played, symptom, silence) {
      found.push(score.bars_of(silence).filter(bar => is_plain_in(played, symptom, bar)))
    }
  }

  found
}

// No wobble excuses this, and nor does a missed tap. That hides one bar, or if it's a downbeat the
// lengths of two, which are then measured together.
fn is_plain_throughout(played: Performance, symptom: Symptom, silence: Int) -> Bool {
  bars = played.score.bars_of(silence)
  if bars.all(bar => is_plain_in(played, symptom, bar)) { return true }
  unseen = bars.first_where(bar => is_hidden_in(played, symptom, bar)) else return false
  bars.all(bar => {
    bar == unseen
      or (is_plain_in(played, symptom, bar) and not is_hidden_in(played, symptom, bar))
      or (bar == unseen + 1 and is_plain_in_pair(played, symptom, unseen))
  })
}

// Whether a tap that it takes to measure the symptom is missing.
fn is_hidden_in(played: Performance, symptom: Symptom, bar: Int) -> Bool {
  from = played.score.step(bar, symptom.beat else 0)
  to = from + (if symptom.beat is none { played.score.meter.groups.size } else { 1 })
  played.hit_on(from) is none or played.hit_on(to) is none
}

// Whether this bar and the next have no downbeat between them, and a pace that's plainly off.
fn is_plain_in_pair(played: Performance, symptom: Symptom, bar: Int) -> Bool {
  score = played.score
  if symptom.beat is not none or played.hit_on(score.step(bar + 1, 0)) is not none { return false }
  first = played.hit_on(score.step(bar, 0)) else return false
  last = played.hit_on(score.step(bar + 1, score.meter.groups.size)) else return false
  written = score.time_of(last.step) - score.time_of(first.step)
  (last.at - first.at - written) * symptom.way >= written * plain_percent / 100
}

fn is_plain_in(played: Performance, symptom: Symptom, bar: Int) -> Bool {
  slip_in(played, symptom, bar) is some(slip) and slip.size >= slip.plain
}

// A wobble may leave one bar of a wrong silence just short of plain. What's guessed of a bar that a
// missed tap hides may bear the others out, but it can't clear them.
fn is_plain_on_average(played: Performance, symptom: Symptom, silence: Int, wobble: Int) -> Bool {
  bars = played.score.bars_of(silence)
  measured = bars.filter(bar => not is_hidden_in(played, symptom, bar))
  averages_out_plain(played, symptom, silence, bars, wobble)
    or (2 <= measured.size < bars.size
      and averages_out_plain(played, symptom, silence, measured, wobble))
}

fn averages_out_plain(
  played: Performance,
  symptom: Symptom,
  silence: Int,
  bars: [Int],
  wobble: Int,
) -> Bool {
  slips = bars.filter_map(bar => slip_in(played, symptom, bar))
  if slips.is_empty() or slips.any(slip => slip.size <= slip.plain / 2) { return false }

  // The bar that he was too late to finish can't be measured, but it bears the others out.
  if symptom.way == 1 and played.gave_up(played.score.step_after(silence)) { return true }
  total = slips.sum(slip => slip.size)
  by_chance = wobble * (slips.size + 1) * 2 / 3
  total > by_chance and total >= slips.sum(slip => slip.plain)
}

fn shows(played: Performance, symptom: Symptom, bar: Int, wobble: Int) -> Bool {
  slip_in(played, symptom, bar) is some(slip) and slip.size >= slip.plain and slip.size > wobble
}

// Whether each bar was wrong in some way, or wasn't played. One stray downbeat spoils the bars on
// both sides of it, so it takes more than that. Any symptom will do, so chance gets a wider margin.
fn fell_apart(played: Performance, silence: Int, wobble: Int) -> Bool {
  score = played.score
  steps = score.steps()[score.step(score.first_bar_of(silence), 1)..=score.step_after(silence)]
  lost_beats = steps.count(step => not (played.hit_on(step) is some(hit) and hit.is_on_time(score)))
  lost_beats >= 2 and score.bars_of(silence).all(bar => {
    slip_in(played, Symptom { beat: none, way: 1 }, bar) is none
      or symptoms(score).any(symptom => shows(played, symptom, bar, wobble * 3 / 2))
  })
}

// Half an eighth is plain in a beat, and so is a pace that's 10% off.
fn slip_in(played: Performance, symptom: Symptom, bar: Int) -> Slip? {
  score = played.score
  (excess, plain) = if symptom.beat is some(beat) {
    (try played.likely_excess(score.step(bar, beat)), score.eighth / 2)
  } else {
    (first, last) = try played.ends_of(bar)
    written = score.time_of(last.step) - score.time_of(first.step)
    (last.at - first.at - written, written * plain_percent / 100)
  }

  Slip { size: excess * symptom.way, plain }
}

spec fn is_plainly_off(played: Performance, bar: Int, beat: Int?, way: Int) -> Bool {
  score = played.score
  from = score.step(bar, beat else 0)
  to = score.step(bar, if beat is some(number) { number + 1 } else { score.meter.groups.size })
  (some(first), some(last)) = (played.hit_on(from), played.hit_on(to)) else return false
  written = score.time_of(to) - score.time_of(from)
  excess = if way == 1 { last.at - first.at - written } else { written - (last.at - first.at) }
  if beat is none { excess * 10 >= written } else { excess * 2 >= score.eighth }
}

// A round is never clean if, in every bar of a silence of two bars or more, the same beat was half
// an eighth too long or too short, or the bar was a tenth. `way` is 1 for long, and -1 for short.
pub proof fn a_lost_silence_is_never_clean(
  played: Performance,
  silence: Int,
  beat: Int?,
  way: Int,
) {
  require 0 <= silence < 3 and played.score.silence >= 2 and (way == 1 or way == -1)
  require if beat is some(number) { 0 <= number < played.score.meter.groups.size }
  require every bar in played.score.bars_of(silence) { is_plainly_off(played, bar, beat, way) }
  claim if diagnose(played) returns verdict { verdict != :judged([]) }

  spec symptom = Symptom { beat, way }
  has_every_symptom(played.score, symptom)
  prove every bar in played.score.bars_of(silence) {
    if is_plain_in(played, symptom, bar) returns is_plain { is_plain }
  } by {
    measures_what_is_plain(played, symptom, bar)
  }

  prove if is_plain_throughout(played, symptom, silence) returns is_plain { is_plain }
  prove long_silences(played.score)[silence] == silence
  prove if lost_a_silence(played) returns is_lost { is_lost }
}

// Nor is that round clean without any one of its taps, so long as the others keep their beats.
pub proof fn no_missed_tap_hides_a_lost_silence(
  whole: Performance,
  played: Performance,
  missed: Int,
  silence: Int,
  beat: Int?,
  way: Int,
) {
  require 0 <= silence < 3 and whole.score.silence >= 2 and (way == 1 or way == -1)
  require if beat is some(number) { 0 <= number < whole.score.meter.groups.size }
  require every bar in whole.score.bars_of(silence) { is_plainly_off(whole, bar, beat, way) }
  require lacks_only(played, whole, missed)
  claim if diagnose(played) returns verdict { verdict != :judged([]) }

  spec symptom = Symptom { beat, way }
  has_every_symptom(played.score, symptom)
  stays_plain(whole, played, missed, silence, symptom)
  prove long_silences(played.score)[silence] == silence
  prove if lost_a_silence(played) returns is_lost { is_lost }
}

spec fn lacks_only(played: Performance, whole: Performance, missed: Int) -> Bool {
  identical(played.score, whole.score)
    and played.hit_on(missed) is none
    and every step: Int { step == missed or played.hit_on(step) == whole.hit_on(step) }
}
