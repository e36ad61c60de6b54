// The numbers and dots that the charts draw.
import ./lapses { lapses_of, lost_a_silence }
import ./matching { Hit, nearest_step }
import ./outcome { Outcome }
import ./performance { Performance }
import ./regrouping { find_regrouping }
import ./score { Score }
import ./strokes { Stroke, Tap }

pub type DotKind = on_time | early | late | extra | missed

// A tap or a missed beat, in the bar-by-bar chart. `beat` and `tap` are times from the start of the
// bar. A missed beat's dot is on the beat. Only a tap of a two-handed round has a `stroke`.
pub data Dot {
  bar: Int,
  beat: Int,
  tap: Int,
  kind: DotKind,
  stroke: Stroke?,
  is_wrong_stroke: Bool = false,
}

pub data BarShape { groups: List<Int>, lengths: List<Int> }

pub data LabeledShape { label: Text, shape: BarShape? }

pub fn dots_of(outcome: Outcome) -> List<Dot> {
  (played, score) = (outcome.played, outcome.played.score)
  var dots = List<Dot>()
  for step in 0..score.step_count() {
    dots.push(match played.hit_on(step) {
      some(hit) => Dot {
        ..dot(score, hit, timing_of(score, hit), outcome.stroke_at(hit.at)),
        is_wrong_stroke: outcome.tally is some(tally) and tally.wrong.has(step),
      }
      none => dot(score, Hit { at: score.time_of(step), step }, :missed, none)
    })
  }

  counted = played.counted_hits()
  extras = played.hits.filter(hit => not counted.has(hit))
  dots + extras.map(hit => dot(score, hit, :extra, outcome.stroke_at(hit.at)))
}

// During a round, the taps of a silence are held back, since they'd show him where the band is.
pub fn dots_so_far(score: Score, taps: [Tap], delay: Int, is_two_handed: Bool) -> List<Dot> {
  var dots = List<Dot>()
  for tap in taps {
    hit = Hit { at: tap.at - delay, step: nearest_step(score, tap.at - delay) }
    if score.is_silent(score.bar_of(hit.step))
        or score.is_silent(score.bar_at(hit.at + score.slack())) {
      continue
    }

    stroke = if is_two_handed { some(tap.stroke) } else { none }
    dots.push(dot(score, hit, timing_of(score, hit), stroke))
  }

  dots
}

fn dot(score: Score, hit: Hit, kind: DotKind, stroke: Stroke?) -> Dot {
  bar = score.bar_of(hit.step)
  start = bar * score.bar_length()
  Dot { bar, beat: score.time_of(hit.step) - start, tap: hit.at - start, kind, stroke }
}

fn timing_of(score: Score, hit: Hit) -> DotKind {
  if hit.is_on_time(score) { :on_time } else if hit.error(score) < 0 { :early } else { :late }
}

// Splits a bar's dots into lanes, in each of which their lines are at least `gap` apart.
pub fn in_lanes(dots: [Dot], gap: Int) -> List<List<Dot>> {
  var lanes = List<List<Dot>>()
  for dot in dots.sorted_by(dot => dot.start()) {
    match lanes.find_where(lane => lane.all(other => other.end() + gap <= dot.start())) {
      some(free) => lanes[free].push(dot)
      none => lanes.push([dot])
    }
  }

  lanes
}

// A dot's line joins its tap to its beat, and an extra tap has none.
pub fn Dot.start(self) -> Int {
  if @kind == :extra { @tap } else { min(@beat, @tap) }
}

pub fn Dot.end(self) -> Int {
  if @kind == :extra { @tap } else { max(@beat, @tap) }
}

pub fn band_shape(score: Score) -> BarShape {
  BarShape {
    groups: score.meter.groups,
    lengths: score.meter.groups.map(group => group * score.eighth),
  }
}

// How the player usually played these bars, which may have been in groups of his own.
pub fn player_shape(played: Performance, bars: [Int]) -> BarShape? {
  if find_regrouping(played) is some(found)
      and bars.count(bar => found.bars.has(bar)) * 2 >= bars.size {
    return BarShape { groups: found.groups, lengths: found.usual_bar(played) }
  }

  BarShape { groups: played.score.meter.groups, lengths: try played.usual_bar(bars) }
}

// The silent bars that the verdict singles out are shown apart from the others.
pub fn silent_shapes(played: Performance) -> List<LabeledShape> {
  score = played.score
  var rest = score.silent_bars(), shapes = List<LabeledShape>()
  for (bars, shape) in singled_out(played) {
    shapes.push(LabeledShape { label: label_of(score, bars), shape })
    rest.retain(bar => not bars.has(bar))
  }

  shape = player_shape(played, rest)
  if shapes.is_empty() {
    return [LabeledShape { label: label_of(score, rest), shape }]
  }

  if shape is not none { shapes.push(LabeledShape { label: "The rest", shape }) }
  shapes
}

fn singled_out(played: Performance) -> List<(List<Int>, BarShape)> {
  score = played.score
  if find_regrouping(played) is some(found) {
    bars = found.bars.filter(bar => score.is_silent(bar))
    is_usual = bars.size * 2 >= score.silent_bars().size
    if bars.is_empty() or is_usual { return [] }
    return [(bars, BarShape { groups: found.groups, lengths: found.usual_bar(played) })]
  }

  lapses_of(played).sorted_by(lapse => lapse.bars[0]).map(lapse => {
    (lapse.bars, BarShape { groups: score.meter.groups, lengths: lapse.lengths })
  })
}

fn label_of(score: Score, bars: [Int]) -> Text {
  if bars == score.silent_bars() { return "In silence" }
  if score.silence_of(bars[0]) is some(silence) and bars == score.bars_of(silence) {
    return "Silence {silence + 1}"
  }

  bars.size.with_noun("silent bar", "silent bars")
}

// The usual bar speaks for them all, unless one was nearly half an eighth from it.
pub fn length_summary(played: Performance) -> Text? {
  score = played.score
  usual = (try player_shape(played, score.silent_bars())).lengths.sum() - score.bar_length()
  whole = score.silent_bars().filter(bar => not played.borders_a_moved_downbeat(bar))
  measured = whole.filter_map(bar => played.gaps_in(bar))
  shown = silent_shapes(played).filter_map(row => row.shape?.lengths)
  excesses = (measured + shown).map(lengths => lengths.sum() - score.bar_length())
  (least, most) = (try excesses.min(), try excesses.max())
  if max(usual - least, most - usual) >= score.eighth * 9 / 20 {
    if least < 0 < most {
      return "Silent bars were from {off_by(least)} to {off_by(most)}"
    }

    return "Silent bars were up to {off_by(if least < 0 { least } else { most })}"
  }

  if usual.abs() <= score.slack() / 2 and lost_a_silence(played) {
    return "Silent bars kept their length, but not their beats"
  }

  if usual == 0 {
    "Silent bars were just the right length"
  } else {
    "Silent bars were {off_by(usual)}"
  }
}

fn off_by(excess: Int) -> Text {
  "{excess.abs()} ms {if excess < 0 { "short" } else { "long" }}"
}
