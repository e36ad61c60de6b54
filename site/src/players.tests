// Imaginary drummers, for the tests of the rules and of the page. A player's name says what he
// gives:
//
//   hits   when he tapped, and which beat he meant
//   times  only when he tapped, in ms
//   taps   when he tapped, and with which stroke
//
// He's told how to play a bar by its beats' lengths, in hundredths of an eighth.
import random { Rng }
import ./matching { Hit }
import ./meter { Meter }
import ./score { Score, Silence }
import ./strokes { Stroke, Tap }

// ---- Scores

pub const patterns: List<List<Int>> = [
  [2, 3],
  [2, 2, 3],
  [3, 2, 2],
  [3, 3, 2],
  [2, 2, 2, 3],
  [2, 2, 3, 2, 2],
  [3, 2, 2, 3, 2, 2, 2, 2, 3, 2, 2],
]

// At 300 eighths a minute, an eighth lasts 200 ms.
pub fn score_of(groups: [Int], silence: Silence = 2) -> Score {
  Score { meter: Meter(groups.sum(), groups), eighth: 200, silence }
}

// The first starter dance, at the band's tempo.
pub fn racenica(silence: Silence) -> Score { score_of([2, 2, 3], silence: silence) }

// Any meter at any tempo. Generated values lean toward the small and even, so this uses dice.
pub fn any_score(edit dice: Rng) -> Score {
  var groups: List<Int> = [2, 3]
  for _ in 0..dice.below(dice.between(3, 11)) {
    if groups.sum() <= 22 { groups.push(dice.between(2, 3)) }
  }

  dice.shuffle(edit groups)
  Score {
    meter: Meter(groups.sum(), groups),
    eighth: 60_000 / dice.between(60, 600),
    silence: dice.between(1, 4),
  }
}

// A bar of two beats can't show which of them is at fault.
pub fn any_score_of_three_beats_or_more(edit dice: Rng) -> Score {
  loop {
    score = any_score(edit dice)
    if score.meter.groups.size >= 3 { return score }
  }
}

pub fn steps_in(score: Score, bars: [Int], beat: Int) -> List<Int> {
  bars.map(bar => score.step(bar, beat))
}

// ---- The lengths of a bar's beats

pub fn exact_lengths(groups: [Int]) -> List<Int> { groups.map(group => group * 100) }

pub fn with_long_beats(meter: Meter, length: Int) -> List<Int> {
  meter.groups.map(group => if group == 3 { length } else { 200 })
}

pub fn scaled(meter: Meter, percent: Int) -> List<Int> {
  meter.groups.map(group => group * percent)
}

pub fn with_late_beat(meter: Meter, beat: Int, late_by: Int) -> List<Int> {
  var lengths = exact_lengths(meter.groups)
  lengths[beat - 1] += late_by
  lengths[beat] -= late_by
  lengths
}

// Some other way to split the bar into twos and threes. Every meter has one.
pub fn any_regrouping(edit dice: Rng, meter: Meter) -> List<Int> {
  loop {
    var groups = List<Int>()
    while groups.sum() < meter.eighths { groups.push(dice.between(2, 3)) }
    if groups.sum() == meter.eighths and groups != meter.groups { return groups }
  }
}

pub fn any_habit(edit dice: Rng, meter: Meter) -> List<Int> {
  beats = meter.groups.size
  match dice.below(4) {
    0 => with_long_beats(meter, 25 * dice.between(8, 16))
    1 => List.filled(beats, meter.eighths * 100 / beats)
    2 => scaled(meter, dice.between(85, 115))
    else => with_late_beat(meter, dice.between(1, beats - 1), 10 * dice.between(-5, 5))
  }
}

// A way of playing that the verdict has a name for.
pub type Habit = steady | evens | clips | pads | comes_in_late | rushes | drags | rotates

pub fn lengths_for(habit: Habit, groups: [Int]) -> List<Int> {
  var lengths = exact_lengths(groups)
  even = lengths.sum() / lengths.size
  match habit {
    :steady => {}
    :evens => lengths = lengths.map(length => (length + 2 * even) / 3)
    :clips => lengths = lengths.map(length => min(length, 220))
    :pads => lengths = lengths.map(length => if length == 300 { 375 } else { length })
    :comes_in_late => (lengths[0], lengths[1]) = (lengths[0] + 50, lengths[1] - 50)
    :rushes => lengths = lengths.map(length => length * 92 / 100)
    :drags => lengths = lengths.map(length => length * 108 / 100)
    :rotates => lengths.rotate_right(1)
  }

  lengths
}

// Half of these are only just plain.
pub fn any_plain_fault(edit dice: Rng, meter: Meter) -> (Habit, List<Int>) {
  more = max(dice.between(-4, 5), 0)
  match dice.below(if meter.groups.size > 2 { 5 } else { 4 }) {
    0 => (:clips, with_long_beats(meter, 250 - more * 10))
    1 => (:pads, with_long_beats(meter, 350 + more * 10))
    2 => (:rushes, scaled(meter, 90 - more))
    3 => (:drags, scaled(meter, 110 + more))
    else => (:comes_in_late, with_late_beat(meter, 1, 50))
  }
}

// ---- Hits

// A player who gives each bar's beats these lengths. He keeps his own time through a silence and
// the downbeat after it, and then rejoins the clicks. If he's so far behind that he hears them come
// back, he gives up the beats that he hasn't played.
pub fn hits_by_bar(score: Score, lengths_in: fn(Int) -> List<Int>) -> List<Hit> {
  var hits = List<Hit>(), time = 0
  for bar in score.bars() {
    start = bar * score.meter.eighths * 100
    hits.push(Hit { at: time, step: score.step(bar, 0) })
    if not score.is_silent(bar) {
      hits.retain(hit => hit.at <= start + 130)
      time = start
    }

    for beat, length in lengths_in(bar) {
      if beat > 0 { hits.push(Hit { at: time, step: score.step(bar, beat) }) }
      time += length
    }
  }

  hits.map(hit => Hit { ..hit, at: hit.at * score.eighth / 100 })
}

pub fn exact_hits(score: Score) -> List<Hit> {
  hits_by_bar(score, _ => exact_lengths(score.meter.groups))
}

// A player who's right in all but these bars.
pub fn hits_wrong_in(score: Score, bars: [Int], lengths: [Int]) -> List<Hit> {
  hits_by_bar(score, bar => if bars.has(bar) { lengths } else { exact_lengths(score.meter.groups) })
}

// A player who has a way of his own for each of the three silences.
pub fn hits_by_silence(score: Score, ways: [List<Int>]) -> List<Hit> {
  hits_by_bar(score, bar => match score.silence_of(bar) {
    some(silence) => ways[silence]
    none => exact_lengths(score.meter.groups)
  })
}

// What he does with the bar in which the clicks come back.
pub type Comeback = rejoins | waits_it_out | carries_on

// A player who has one way through every silence. He can't know that he has finished early, so he
// plays on until he hears the clicks, and the taps after his last downbeat are extras.
pub fn hits_playing_on(score: Score, lengths: [Int], comeback: Comeback) -> List<Hit> {
  var hits = exact_hits(score)
  for silence in 0..3 {
    (first, landing) = (score.step(score.first_bar_of(silence), 0), score.step_after(silence))
    heard = score.time_of(landing) + score.eighth * 13 / 10
    next_bar = score.time_of(landing) + score.bar_length()
    stop = if comeback == :carries_on { next_bar - score.eighth * 3 / 2 } else { heard }
    var own = List<Hit>(), elapsed = 0
    loop {
      (at, step) = (score.time_of(first) + elapsed * score.eighth / 100, first + own.size)
      if at > stop { break }
      own.push(Hit { at, step: min(step, landing), is_extra: step > landing })
      elapsed += lengths[score.beat_of(step)]
    }

    back = if comeback == :rejoins {
      max(heard, own[own.size - 1].at + score.eighth)
    } else {
      next_bar
    }

    hits.retain(hit => hit.step < first or hit.at >= back)
    hits.extend(own)
  }

  hits.sorted_by(hit => hit.at)
}

// A player who starts with the band, and then keeps his own time until the round ends.
pub fn hits_never_rejoining(score: Score, with_clicks: [Int], alone: [Int]) -> List<Hit> {
  var hits = List<Hit>(), time = 0
  for step in score.steps() {
    hits.push(Hit { at: time * score.eighth / 100, step })
    lengths = if score.is_silent(score.bar_of(step)) { alone } else { with_clicks }
    time += lengths[score.beat_of(step)]
  }

  hits.filter(hit => hit.at < score.end())
}

// ---- Times

pub fn times_of(hits: [Hit]) -> List<Int> { hits.map(hit => hit.at) }

pub fn exact_times(score: Score) -> List<Int> { times_of(exact_hits(score)) }

pub fn times_playing(score: Score, with_clicks: [Int], alone: [Int]) -> List<Int> {
  times_of(hits_by_bar(score, bar => if score.is_silent(bar) { alone } else { with_clicks }))
}

// A player who's right for as long as he has the clicks.
pub fn times_alone(score: Score, lengths: [Int]) -> List<Int> {
  times_playing(score, exact_lengths(score.meter.groups), lengths)
}

// An exact round, but for one beat of these bars. Unlike lengths, this can move a downbeat.
pub fn times_misplacing(score: Score, bars: [Int], beat: Int, late_by: Int) -> List<Int> {
  moved = bars.map(bar => score.step(bar, beat))
  score.steps().map(step => score.time_of(step) + (if moved.has(step) { late_by } else { 0 }))
}

// A player who's with the band in his own way, but for these steps.
pub fn times_skipping(score: Score, lengths: [Int], steps: [Int]) -> List<Int> {
  meant = hits_wrong_in(score, score.silent_bars(), lengths)
  times_of(meant.filter(hit => not steps.has(hit.step)))
}

// An exact round of Račenica, but for the taps at these times.
pub fn racenica_times_without(silence: Silence, times: [Int]) -> List<Int> {
  taps = exact_times(racenica(silence))
  expect times.all(time => taps.has(time))
  taps.filter(tap => not times.has(tap))
}

pub fn without(taps: [Int], missed: Int) -> List<Int> {
  taps[..missed].list() + taps[missed + 1..].list()
}

// Moves each tap by up to `reach` milliseconds either way, and more often by a little than a lot.
pub fn wobble_up_to(taps: [Int], reach: Int, seed: Int) -> List<Int> {
  var dice = random.new(seed), moved = List<Int>()
  for tap in taps {
    moved.push(tap + dice.below(reach + 1) - dice.below(reach + 1))
  }

  moved.sorted()
}

// Moves each tap by a normal distribution with this standard deviation, in milliseconds. Like a
// real hand, and unlike `wobble_up_to`, this now and then puts one far off.
pub fn wobble_normally(taps: [Int], deviation: F64, seed: Int) -> List<Int> {
  var dice = random.new(seed), moved = List<Int>()
  for tap in taps {
    moved.push(tap + (dice.normal() * deviation).round().to_int_clamped(-999, 999))
  }

  moved.sorted()
}

// ---- Taps

// Gives each tap its beat's stroke of this part.
pub fn taps_of(hits: [Hit], part: [Stroke]) -> List<Tap> {
  hits.map(hit => Tap { at: hit.at, stroke: part[hit.step % part.size] })
}

pub fn exact_taps(score: Score, part: [Stroke]) -> List<Tap> { taps_of(exact_hits(score), part) }

pub fn racenica_taps(score: Score) -> List<Tap> { exact_taps(score, [:low, :high, :high]) }

// Moves the taps at these times to the other hand.
pub fn swap_hands(taps: [Tap], times: [Int]) -> List<Tap> {
  expect times.all(time => taps.any(tap => tap.at == time))
  taps.map(tap => {
    other: Stroke = if tap.stroke == :low { :high } else { :low }
    if times.has(tap.at) { Tap { ..tap, stroke: other } } else { tap }
  })
}

// Račenica with 4-bar silences, whose second one is played high-high-low.
pub fn turned_taps(score: Score) -> List<Tap> {
  swapped = score.bars_of(1).flat_map(bar => [score.step(bar, 0), score.step(bar, 2)])
  swap_hands(racenica_taps(score), swapped.map(step => score.time_of(step)))
}
