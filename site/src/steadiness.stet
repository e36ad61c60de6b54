// Hears a round that's too ragged to pass, though no one fault stands out in it.
import ./lapses { lapsed_bars, lost_a_silence }
import ./performance { Performance }

// He may miss or add a tap for one in this many of a round's beats. That's three in the shortest
// round, so two missed taps always pass, but it's too few to sit out the bars after 1-bar silences
// in 2+2+3.
const beats_per_stumble = 6

pub fn is_steady(played: Performance) -> Bool {
  claim if result {
    (lost_a_silence(played) returns _) and not lost_a_silence(played)
  }

  has_lapsed = lost_a_silence(played) or not lapsed_bars(played).is_empty()
  not (has_lapsed or is_scattered(played) or stumbles_often(played, played.score.bars()))
}

// Beats that he gave up come of being late, which is a fault with a name of its own.
pub fn stumbles_often(played: Performance, bars: [Int]) -> Bool {
  score = played.score
  steps = score.steps().filter(step => bars.has(score.bar_of(step)))
  missed = steps.count(step => played.hit_on(step) is none and not played.gave_up(step))
  extra = played.hits.count(hit => steps.has(hit.step) and played.hit_on(hit.step) != hit)
  (missed + extra) * beats_per_stumble > score.step_count()
}

// Whether more than one beat in eight had a length that was well off, and no one tap is to blame.
fn is_scattered(played: Performance) -> Bool {
  score = played.score
  [score.silent_bars(), score.settled_bars()].any(bars => {
    steps = score.steps().filter(step => bars.has(score.bar_of(step)))
    measured = steps.filter(step => played.length_of(step) is not none)
    off = measured.filter(step => is_well_off(played, step, step + 1))

    // A stray tap gives to one beat what it takes from the next.
    is_one_stray =
      off is [first, second] and second == first + 1 and not is_well_off(played, first, second + 1)
    off.size * 8 > measured.size and off.size > 1 and not is_one_stray
  })
}

fn is_well_off(played: Performance, from: Int, to: Int) -> Bool {
  played.excess_between(from, to) is some(excess) and excess.abs() > played.score.slack() * 3 / 2
}
