// Imaginary drummers, for the tests of the rules and of the page.
import random
import ./meter { Meter }
import ./score { Score, Silence }

// At 300 eighths a minute, an eighth lasts 200 ms.
pub fn score_of(groups: [Int], silence: Silence = 2) -> Score {
  Score { meter: Meter(groups.sum(), groups), eighth: 200, silence }
}

pub fn exact(groups: [Int]) -> List<Int> { groups.map(group => group * 100) }

// The taps of a round, given the lengths of the player's beats in hundredths of an eighth. He keeps
// his own time through a silence and the downbeat after it, and then rejoins the clicks. If he's so
// far behind that he hears them come back, he gives up the beats that he hasn't played.
pub fn play(score: Score, with_clicks: [Int], alone: [Int]) -> List<Int> {
  var taps = List<Int>(), time = 0
  for bar in score.bars() {
    start = bar * score.meter.eighths * 100
    taps.push(time)
    if not score.is_silent(bar) {
      taps.retain(tap => tap <= start + 130)
      time = start
    }

    lengths = if score.is_silent(bar) { alone } else { with_clicks }
    for beat, length in lengths {
      if beat > 0 { taps.push(time) }
      time += length
    }
  }

  taps.map(tap => tap * score.eighth / 100)
}

// A player who's right for as long as he has the clicks.
pub fn play_alone(score: Score, lengths: [Int]) -> List<Int> {
  play(score, exact(score.meter.groups), lengths)
}

pub fn play_well(score: Score) -> List<Int> { play_alone(score, exact(score.meter.groups)) }

// Moves each tap by up to `reach` milliseconds either way, and more often by a little than a lot.
pub fn wobble(taps: [Int], reach: Int, seed: Int) -> List<Int> {
  var dice = random.new(seed), moved = List<Int>()
  for tap in taps {
    moved.push(tap + dice.below(reach + 1) - dice.below(reach + 1))
  }

  moved.sorted()
}

pub fn without(taps: [Int], missed: Int) -> List<Int> {
  taps[..missed].list() + taps[missed + 1..].list()
}

pub const patterns: List<List<Int>> = [
  [2, 3],
  [2, 2, 3],
  [3, 2, 2],
  [3, 3, 2],
  [2, 2, 2, 3],
  [2, 2, 3, 2, 2],
  [3, 2, 2, 3, 2, 2, 2, 2, 3, 2, 2],
]
