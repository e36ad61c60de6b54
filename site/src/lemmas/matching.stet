// The lemmas behind the claims in matching.stet.
part of matching

proof fn is_matched_alike(
  score: Score,
  silence: Int,
  taps: [Int],
  index: Int,
  others: [Int],
  other_index: Int,
) {
  require 0 <= index < taps.size and 0 <= other_index < others.size
  require taps[index] == others[other_index] and silence_at(score, taps[index]) == silence
  require identical(taps_in(score, silence, taps), taps_in(score, silence, others))
  require if habit_of(score, taps) returns habit {
    if habit_of(score, others) returns other { identical(other, habit) }
  }

  claim if match_taps(score, taps) returns hits {
    if match_taps(score, others) returns other_hits { hits[index] == other_hits[other_index] }
  }
}

proof fn keeps_his_habit(
  score: Score,
  before: [Int],
  missed: Int,
  after: [Int],
  with_it: [Int],
  without_it: [Int],
) {
  require with_it == before + [missed] + after and without_it == before + after
  require if silence_at(score, missed) is some(silence) {
    stays_with_the_band(score, taps_in(score, silence, with_it))
      or is_outvoted(score, silence, with_it)
      or (all_differ(score, with_it) and all_differ(score, without_it))
  }

  claim if habit_of(score, with_it) returns habit {
    if habit_of(score, without_it) returns other { identical(other, habit) }
  }

  keeps_its_taps(score, 0, before, missed, after, with_it, without_it)
  keeps_its_taps(score, 1, before, missed, after, with_it, without_it)
  keeps_its_taps(score, 2, before, missed, after, with_it, without_it)
}

proof fn keeps_its_taps(
  score: Score,
  silence: Int,
  before: [Int],
  missed: Int,
  after: [Int],
  with_it: [Int],
  without_it: [Int],
) {
  require with_it == before + [missed] + after and without_it == before + after
  claim if silence_at(score, missed) != silence {
    identical(taps_in(score, silence, without_it), taps_in(score, silence, with_it))
  }

  // With one tap fewer, there can't be more that are off the beat.
  claim if stays_with_the_band(score, taps_in(score, silence, with_it)) {
    stays_with_the_band(score, taps_in(score, silence, without_it))
  }
}
