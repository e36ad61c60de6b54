// Decides which beat each tap was meant for, beginning at `match_round`. Taps are never just
// counted off against beats, since one missed tap would then shift all the rest.
import ./following { Manner, follow, habit_among, manner_of }
import ./own_time {
  counted_among, follow_throughout, has_lost_the_clicks, is_adrift, keeps_the_clicks,
  keeps_the_downbeats, steady_offset,
}
import ./score { Score, silence_count }

part lemmas/matching

// A tap that's known to be an extra has the step of the beat that it fell in.
pub data Hit { at: Int, step: Int, is_extra: Bool = false }

// How late all of a round's taps were. With 0, it would be in the band's time.
pub type Offset = Int where it != 0

// A round is heard in just one of these ways. Only a player who has lost the clicks is heard at an
// offset, or as adrift: he slid away from the band, and so has to be followed throughout.
pub type Hearing = in_the_bands_time | at_an_offset(Offset) | adrift

pub data Matching { hits: List<Hit>, hearing: Hearing }

const band_manner = Manner {}

pub fn match_round(score: Score, taps: [Int]) -> Matching {
  // What's proved of `match_taps` holds for a player who hasn't lost the clicks.
  claim if keeps_the_clicks(score, taps) { result.hearing == :in_the_bands_time }
  claim if result.hearing == :in_the_bands_time { result.hits == match_taps(score, taps) }

  if has_lost_the_clicks(score, taps) {
    own = follow_throughout(score, taps)
    counted = counted_among(own)
    if is_adrift(score, counted) { return Matching { hits: own, hearing: :adrift } }
    if steady_offset(score, counted) is some(offset) and not keeps_the_downbeats(score, taps) {
      return Matching { hits: match_at_offset(score, taps, offset), hearing: :at_an_offset(offset) }
    }
  }

  Matching { hits: match_taps(score, taps), hearing: :in_the_bands_time }
}

// The hits keep the times at which they were played, so the charts still show the offset.
fn match_at_offset(score: Score, taps: [Int], offset: Int) -> List<Hit> {
  hits = match_taps(score, taps.map(tap => tap - offset))
  hits.map(hit => Hit { ..hit, at: hit.at + offset })
}

// Matches taps in the band's time. Each goes to the band's nearest beat, unless the player has left
// the band in a silence, and then he's followed through it.
fn match_taps(score: Score, taps: [Int]) -> List<Hit> {
  habit = habit_of(score, taps)
  followed = List.filled_by(
    silence_count,
    silence => followed_hits(score, silence, taps_in(score, silence, taps), habit),
  )
  taps.map(tap => match silence_at(score, tap) {
    some(silence) => hit_among(score, followed[silence], tap)
    none => nearest_hit(score, tap)
  })
}

// No habit is held against a silence in which he stayed with the band.
fn followed_hits(score: Score, silence: Int, taps: [Int], habit: Manner) -> List<Hit> {
  if not has_left_the_band(score, silence, taps) { return [] }
  hits = follow(score, silence, taps, habit)

  // If just one tap is off the beat, following him may place that one, but may move no other.
  if off_beat_count(score, taps) <= 1 and hits.any(hit => is_moved_off_its_beat(score, hit)) {
    return []
  }

  hits
}

fn is_moved_off_its_beat(score: Score, hit: Hit) -> Bool {
  not is_off_by(score, hit.at, score.slack()) and hit != nearest_hit(score, hit.at)
}

fn off_beat_count(score: Score, taps: [Int]) -> Int {
  taps.count(tap => is_off_by(score, tap, score.slack()))
}

fn hit_among(score: Score, followed: [Hit], tap: Int) -> Hit {
  followed.first_where(hit => hit.at == tap) else nearest_hit(score, tap)
}

fn nearest_hit(score: Score, tap: Int) -> Hit { Hit { at: tap, step: nearest_step(score, tap) } }

// How late a hit is against the band. An early one is negative. Use this for what the player is
// shown or held to, such as the charts and Ready, and to compare two hits, where an offset cancels.
// To ask if one tap was where he meant it, use `Performance.error_less_offset`.
pub fn Hit.error(self, score: Score) -> Int { @at - score.time_of(@step) }

pub fn Hit.is_on_time(self, score: Score) -> Bool { @error(score).abs() <= score.slack() }

pub fn nearest_step(score: Score, time: Int) -> Int {
  // No beat of the bar that the time is in is nearer, and nor is the next downbeat.
  claim every other in score.step(score.bar_at(time), 0)..=score.step(score.bar_at(time) + 1, 0) {
    (score.time_of(result) - time).abs() <= (score.time_of(other) - time).abs()
  }

  bar = score.bar_at(time)
  var nearest = score.step(bar, 0)
  for step in score.step(bar, 1)..=score.step(bar + 1, 0) {
    invariant every other in score.step(bar, 0)..step {
      (score.time_of(nearest) - time).abs() <= (score.time_of(other) - time).abs()
    }

    if (score.time_of(step) - time).abs() < (score.time_of(nearest) - time).abs() { nearest = step }
  }

  nearest
}

// A player is on his own from an eighth into a silence, which is past its downbeat but before even
// an early second beat, until he has had time to hear the click that ends it.
fn silence_at(score: Score, time: Int) -> Int? {
  spec bars = 2 + score.silence
  spec length = score.meter.eighths * score.eighth
  claim if result is some(silence) {
    0 <= silence < 3
      and (silence * bars + 2) * length + score.eighth <= time
      and time <= (silence + 1) * bars * length + score.eighth * 3 / 2
  }

  if score.silence_of(score.bar_at(time - score.eighth)) is some(silence) { return silence }
  score.silence_of(score.bar_at(time - score.eighth * 3 / 2 - 1))
}

fn taps_in(score: Score, silence: Int, taps: [Int]) -> List<Int> {
  taps.filter(tap => silence_at(score, tap) == silence)
}

pub fn is_off_by(score: Score, tap: Int, margin: Int) -> Bool {
  claim result == ((tap - score.time_of(nearest_step(score, tap))).abs() > margin)

  nearest_hit(score, tap).error(score).abs() > margin
}

// Taps that are off the beat are only extras, if he has played the band's beats as well.
fn has_left_the_band(score: Score, silence: Int, taps: [Int]) -> Bool {
  plays_off_the_beats(score, taps) and not has_the_bands_beats(score, silence, taps)
}

// He may have missed one, if there are two bars to go by. Without the last, he may be anywhere.
fn has_the_bands_beats(score: Score, silence: Int, taps: [Int]) -> Bool {
  claim every missed: Int {
    if taps_every_beat(score, silence, taps, missed) { result }
  }

  landing = score.step_after(silence)
  var may_miss = score.silence > 1
  for step in score.step(score.first_bar_of(silence), 1)..=landing {
    invariant every missed: Int {
      may_miss
        or score.silence == 1
        or missed < step
        or not taps_every_beat(score, silence, taps, missed)
    }

    if taps.any(tap => Hit { at: tap, step }.is_on_time(score)) { continue }
    if step == landing or not may_miss { return false }
    may_miss = false
  }

  true
}

// It takes two taps that are off the beat, or one that's so far off that its nearest beat is a
// guess. This counts them, and not their share, so that missing a good tap can't make it true.
fn plays_off_the_beats(score: Score, taps: [Int]) -> Bool {
  claim result == not stays_with_the_band(score, taps)

  off_beat_count(score, taps) >= 2 or taps.any(tap => is_off_by(score, tap, score.eighth * 7 / 10))
}

// At most one tap is over three tenths of an eighth and 40 ms from a beat, and none over seven
// tenths. This is kept apart from the code, so that no slip there can narrow a claim.
spec fn stays_with_the_band(score: Score, taps: [Int]) -> Bool {
  opaque
  taps.count(tap => is_off_by(score, tap, max(score.eighth * 3 / 10, 40))) <= 1
    and every tap in taps { not is_off_by(score, tap, score.eighth * 7 / 10) }
}

fn manner_in(score: Score, silence: Int, taps: [Int]) -> Manner {
  own = taps_in(score, silence, taps)
  if has_left_the_band(score, silence, own) { manner_of(score, silence, own) } else { band_manner }
}

// A missed tap can disguise the manner of its own silence, but the other two outvote it.
fn habit_of(score: Score, taps: [Int]) -> Manner {
  habit_among(manner_in(score, 0, taps), manner_in(score, 1, taps), manner_in(score, 2, taps))
}

// With the clicks, and in any silence where he stayed with the band, a tap goes to the band's
// nearest beat. Nothing that he did elsewhere changes that.
pub proof fn staying_keeps_the_bands_beats(score: Score, taps: [Int], index: Int) {
  require 0 <= index < taps.size
  require if silence_at(score, taps[index]) is some(silence) {
    stays_with_the_band(score, taps_in(score, silence, taps))
  }

  claim if match_taps(score, taps) returns hits {
    (nearest_step(score, taps[index]) returns _)
      and hits[index] == Hit { at: taps[index], step: nearest_step(score, taps[index]) }
  }
}

// In a silence with just one tap that isn't on time, however far off, every other tap goes to the
// band's nearest beat. It doesn't matter which taps he missed, or what he did elsewhere.
pub proof fn one_stray_tap_moves_no_other(score: Score, taps: [Int], index: Int) {
  spec slack = max(score.eighth * 3 / 10, 40)

  require 0 <= index < taps.size and not is_off_by(score, taps[index], slack)
  require silence_at(score, taps[index]) is some(silence)
    and taps_in(score, silence, taps).count(tap => is_off_by(score, tap, slack)) <= 1

  claim if match_taps(score, taps) returns hits {
    (nearest_step(score, taps[index]) returns _)
      and hits[index] == Hit { at: taps[index], step: nearest_step(score, taps[index]) }
  }
}

// If each beat of a silence has a tap that's on time, no extra taps can take those from their
// beats. With two bars or more he may miss one too, apart from the downbeat that ends it.
pub proof fn extra_taps_move_no_beat(score: Score, taps: [Int], index: Int, missed: Size) {
  require 0 <= index < taps.size
  require silence_at(score, taps[index]) is some(silence)
    and taps_every_beat(score, silence, taps_in(score, silence, taps), missed)
  claim if match_taps(score, taps) returns hits {
    (nearest_step(score, taps[index]) returns _)
      and hits[index] == Hit { at: taps[index], step: nearest_step(score, taps[index]) }
  }

  if silence_at(score, taps[index]) is some(silence) {
    prove if has_the_bands_beats(score, silence, taps_in(score, silence, taps)) returns has { has }
  }
}

spec fn taps_every_beat(score: Score, silence: Int, taps: [Int], missed: Int) -> Bool {
  opaque
  beats = score.meter.groups.size
  first = (silence * (2 + score.silence) + 2) * beats
  landing = (silence * (2 + score.silence) + 2 + score.silence) * beats
  every step in first + 1..=landing {
    (step == missed and step < landing and score.silence >= 2) or any tap in taps {
      (tap - score.time_of(step)).abs() <= max(score.eighth * 3 / 10, 40)
    }
  }
}

// Leave out any one tap, and every later tap is still matched to the same beat. If he had left the
// band in that tap's silence, this says nothing of the rest of it. Nor does it of a later silence
// in which he left the band again, if that tap may decide what his habit is.
pub proof fn a_missed_tap_costs_only_itself(
  score: Score,
  before: [Int],
  missed: Int,
  after: [Int],
  with_it: [Int],
  without_it: [Int],
  later: Int,
) {
  require with_it == before + [missed] + after and without_it == before + after
  require 0 <= later < after.size
  require if silence_at(score, missed) is some(silence)
      and silence_at(score, after[later]) is some(other) {
    stays_with_the_band(score, taps_in(score, silence, with_it))
      or stays_with_the_band(score, taps_in(score, other, with_it))
      or (other != silence and is_outvoted(score, silence, with_it))
      or (other != silence and all_differ(score, with_it) and all_differ(score, without_it))
  }

  claim if match_taps(score, with_it) returns hits {
    if match_taps(score, without_it) returns fewer {
      fewer[before.size + later] == hits[before.size + 1 + later]
    }
  }

  spec (index, other_index) = (before.size + 1 + later, before.size + later)
  prove with_it[index] == after[later] and without_it[other_index] == after[later]
  if silence_at(score, after[later]) is some(silence) {
    keeps_its_taps(score, silence, before, missed, after, with_it, without_it)
    if stays_with_the_band(score, taps_in(score, silence, with_it)) {
      // Missing a tap can't take him off the band.
      prove stays_with_the_band(score, taps_in(score, silence, without_it))
      staying_keeps_the_bands_beats(score, with_it, index)
      staying_keeps_the_bands_beats(score, without_it, other_index)
    } else {
      // The missed tap was elsewhere, so it could only reach this silence through his habit.
      prove identical(taps_in(score, silence, with_it), taps_in(score, silence, without_it))
      keeps_his_habit(score, before, missed, after, with_it, without_it)
      is_matched_alike(score, silence, with_it, index, without_it, other_index)
    }
  }
}

// Whether the other two silences were played in the same manner.
spec fn is_outvoted(score: Score, silence: Int, taps: [Int]) -> Bool {
  (one, other) = if silence == 0 { (1, 2) } else if silence == 1 { (0, 2) } else { (0, 1) }
  manner_in(score, one, taps) == manner_in(score, other, taps)
}

// Whether no two silences were played alike.
spec fn all_differ(score: Score, taps: [Int]) -> Bool {
  (first, second, third) =
    (manner_in(score, 0, taps), manner_in(score, 1, taps), manner_in(score, 2, taps))
  differ(first, second) and differ(second, third) and differ(third, first)
}

spec fn differ(one: Manner, other: Manner) -> Bool {
  one.regroups != other.regroups
    or not -20 <= one.pace - other.pace <= 20
    or not -5 <= one.long_tenths - other.long_tenths <= 5
}
