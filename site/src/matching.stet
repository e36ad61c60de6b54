// Decides which beat each tap was meant for. Taps are never counted off against beats, since one
// missed tap would then shift all the rest. Each goes to the nearest beat by the clock. A player
// who drifts in a silence can end up whole beats from the band, so there the clock runs at his own
// pace.
import ./score { Score, silence_count }

pub data Hit { at: Int, step: Int }

// A pace is in thousandths of the band's. The range covers a bar of 2+3 played as 2+4 or as 2+2.
const band_pace = 1000
const slowest_pace = 800
const fastest_pace = 1300

pub fn match_taps(score: Score, taps: [Int]) -> List<Hit> {
  paces =
    List.filled_by(silence_count, silence => pace_in(score, silence, taps_in(score, silence, taps)))
  taps.map(tap => Hit {
    at: tap,
    step: match silence_at(score, tap) {
      some(silence) => nearest_step(score, at_pace(score, silence, paces[silence], tap))
      none => nearest_step(score, tap)
    },
  })
}

// How late a hit is against the band. An early one is negative.
pub fn Hit.error(self, score: Score) -> Int { @at - score.time_of(@step) }

pub fn Hit.is_on_time(self, score: Score) -> Bool { @error(score).abs() <= score.slack() }

pub fn nearest_step(score: Score, time: Int) -> Int {
  // No beat of the bar that the time is in is nearer, and nor is the next downbeat.
  claim every other in score.step(score.bar_at(time), 0)..=score.step(score.bar_at(time) + 1, 0) {
    (score.time_of(result) - time).abs() <= (score.time_of(other) - time).abs()
  }

  bar = score.bar_at(time)
  var nearest = score.step(bar, 0)
  for step in score.step(bar, 1)..=score.step(bar + 1, 0) {
    invariant every other in score.step(bar, 0)..step {
      (score.time_of(nearest) - time).abs() <= (score.time_of(other) - time).abs()
    }

    if (score.time_of(step) - time).abs() < (score.time_of(nearest) - time).abs() { nearest = step }
  }

  nearest
}

// A player is on his own from an eighth into a silence, which is past its downbeat but before even
// an early second beat, until he has had time to hear the click that ends it.
fn silence_at(score: Score, time: Int) -> Int? {
  if score.silence_of(score.bar_at(time - score.eighth)) is some(silence) { return silence }
  score.silence_of(score.bar_at(time - score.eighth * 3 / 2))
}

fn taps_in(score: Score, silence: Int, taps: [Int]) -> List<Int> {
  taps.filter(tap => silence_at(score, tap) == silence)
}

fn is_stray(score: Score, tap: Int) -> Bool {
  not Hit { at: tap, step: nearest_step(score, tap) }.is_on_time(score)
}

// This counts the strays, and not their share, so that missing a good tap can't make it true.
fn has_drifted(score: Score, taps: [Int]) -> Bool { taps.count(tap => is_stray(score, tap)) >= 2 }

fn pace_in(score: Score, silence: Int, taps: [Int]) -> Int {
  if not has_drifted(score, taps) or only_regroups(score, taps) { return band_pace }
  best_pace(score, silence, taps)
}

// A player who hits every downbeat, and whose other taps all fall on eighths, has the band's pace.
fn only_regroups(score: Score, taps: [Int]) -> Bool {
  downbeats = taps.count(tap => is_near_multiple(tap, score.bar_length(), score.slack()))
  downbeats >= score.silence and taps.all(tap => is_near_multiple(tap, score.eighth, score.slack()))
}

fn is_near_multiple(time: Int, unit: Int, slack: Int) -> Bool {
  (time + slack).floor_mod(unit) <= 2 * slack
}

fn best_pace(score: Score, silence: Int, taps: [Int]) -> Int {
  var best = band_pace, least_misfit = misfit(score, silence, band_pace, taps)
  for pace in slowest_pace..=fastest_pace by 5 {
    found = misfit(score, silence, pace, taps)
    if found < least_misfit { (best, least_misfit) = (pace, found) }
  }

  best
}

// Where a tap would have fallen if the player had kept the band's pace since the silence began.
fn at_pace(score: Score, silence: Int, pace: Int, tap: Int) -> Int {
  start = score.first_bar_of(silence) * score.bar_length()
  start + (tap - start) * pace / band_pace
}

// How badly a pace explains a silence's taps, in squared milliseconds. A player who regroups a bar
// is far from its inner beats at any pace, so the downbeats count for more.
fn misfit(score: Score, silence: Int, pace: Int, taps: [Int]) -> Int {
  first_step = score.step(score.first_bar_of(silence), 0)
  var previous = Hit { at: score.time_of(first_step), step: first_step }

  // A pace that's a fifth off the band's is as unlikely as a downbeat that's an eighth off.
  var total = (score.eighth * (pace - band_pace) * 5 / band_pace).pow(2)
  for tap in taps {
    at = at_pace(score, silence, pace, tap)
    hit = Hit { at, step: nearest_step(score, at) }
    total += hit.error(score).pow(2) / (if score.beat_of(hit.step) == 0 { 1 } else { 3 })
    if is_stumble(score, previous, hit) { total += 2 * score.eighth.pow(2) }
    previous = hit
  }

  total
}

// Taps should go one to a beat, and skip a beat just where there's a gap too long for any beat.
// Without that last part, a wrong pace could win by hiding a missed tap.
fn is_stumble(score: Score, previous: Hit, hit: Hit) -> Bool {
  skips_a_beat = hit.step > previous.step + 1
  follows_a_gap = hit.at - previous.at > score.eighth * 36 / 10
  hit.step == previous.step or skips_a_beat != follows_a_gap
}

// Leave out any one tap, and every later tap is still matched to the same beat. The only exception
// is the rest of a silence in which the player had drifted off the band, even with that tap.
pub proof fn a_missed_tap_costs_only_itself(
  score: Score,
  before: [Int],
  missed: Int,
  after: [Int],
  with_it: [Int],
  without_it: [Int],
  later: Int,
) {
  require with_it == before + [missed] + after and without_it == before + after
  require 0 <= later < after.size
  require if silence_at(score, missed) is some(silence)
      and silence_at(score, after[later]) == silence {
    not has_drifted(score, taps_in(score, silence, with_it))
  }

  claim match_taps(score, without_it)[before.size + later]
    == match_taps(score, with_it)[before.size + 1 + later]

  if silence_at(score, after[later]) is some(silence) {
    keeps_its_pace(score, silence, before, missed, after, with_it, without_it)
  }
}

proof fn keeps_its_pace(
  score: Score,
  silence: Int,
  before: [Int],
  missed: Int,
  after: [Int],
  with_it: [Int],
  without_it: [Int],
) {
  require with_it == before + [missed] + after and without_it == before + after
  require silence_at(score, missed) != silence
    or not has_drifted(score, taps_in(score, silence, with_it))
  claim pace_in(score, silence, taps_in(score, silence, without_it))
    == pace_in(score, silence, taps_in(score, silence, with_it))

  if silence_at(score, missed) == silence {
    // With one tap fewer, there can't be more strays.
    prove not has_drifted(score, taps_in(score, silence, without_it))
  } else {
    prove identical(taps_in(score, silence, without_it), taps_in(score, silence, with_it))
  }
}
