// The numbers and marks that the charts draw.
import ./matching { Hit, nearest_step }
import ./performance { Performance }
import ./regrouping { find_regrouping }
import ./score { Score }

pub type MarkKind = on_time | early | late | extra | missed

// `beat` and `tap` are times from the start of the bar. A missed beat's mark is on the beat.
pub data Mark { bar: Int, beat: Int, tap: Int, kind: MarkKind }

pub data BarShape { groups: List<Int>, lengths: List<Int> }

pub fn marks_of(played: Performance) -> List<Mark> {
  score = played.score
  var marks = List<Mark>()
  for step in 0..score.step_count() {
    marks.push(match played.hit_on(step) {
      some(hit) => mark(score, hit, timing_of(score, hit))
      none => mark(score, Hit { at: score.time_of(step), step }, :missed)
    })
  }

  counted = played.counted_hits()
  marks + played.hits.filter(hit => not counted.has(hit)).map(hit => mark(score, hit, :extra))
}

// During a round, the taps of a silence are held back, since they'd show him where the band is.
pub fn marks_so_far(score: Score, taps: [Int], delay: Int) -> List<Mark> {
  var marks = List<Mark>()
  for tap in taps {
    hit = Hit { at: tap - delay, step: nearest_step(score, tap - delay) }
    if score.is_silent(score.bar_of(hit.step))
        or score.is_silent(score.bar_at(hit.at + score.slack())) {
      continue
    }

    marks.push(mark(score, hit, timing_of(score, hit)))
  }

  marks
}

fn mark(score: Score, hit: Hit, kind: MarkKind) -> Mark {
  bar = score.bar_of(hit.step)
  start = bar * score.bar_length()
  Mark { bar, beat: score.time_of(hit.step) - start, tap: hit.at - start, kind }
}

fn timing_of(score: Score, hit: Hit) -> MarkKind {
  if hit.is_on_time(score) { :on_time } else if hit.error(score) < 0 { :early } else { :late }
}

pub fn band_shape(score: Score) -> BarShape {
  BarShape {
    groups: score.meter.groups,
    lengths: score.meter.groups.map(group => group * score.eighth),
  }
}

// How the player usually played these bars, which may have been in groups of his own.
pub fn player_shape(played: Performance, bars: [Int]) -> BarShape? {
  if find_regrouping(played) is some(found)
      and bars.count(bar => found.bars.has(bar)) * 2 >= bars.size {
    return BarShape { groups: found.groups, lengths: found.usual_bar(played) }
  }

  BarShape { groups: played.score.meter.groups, lengths: try played.usual_bar(bars) }
}
