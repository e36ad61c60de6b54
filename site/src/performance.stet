// What a player did in a round, as measurements. Nothing here says whether it was good.
import ./averages { median }
import ./matching { Hearing, Hit, match_round }
import ./score { Click, Score }

// All that's said about a round comes from this.
pub type Performance {
  pub readonly score: Score,
  pub readonly hits: List<Hit>,
  pub readonly hearing: Hearing,
}

// `taps` have had the warm-up's delay taken off, which `judge_round` does.
pub fn Performance.new(score: Score, taps: [Int]) -> Performance {
  matched = match_round(score, taps)

  // Tapping along with the count-in, or on past the end, is no mistake.
  hits = matched.hits.filter(hit => 0 <= hit.step < score.step_count())
  Performance { score, hits, hearing: matched.hearing }
}

// How late a hit is against the clicks as he hears them. It's `Hit.error`, unless he's heard at an
// offset. Use this to ask if a tap was where he meant it, as in choosing the better of two, since
// by the band's clock a steady offset would make every tap look wrong.
pub fn Performance.error_less_offset(self, hit: Hit) -> Int { hit.error(@score) - @offset() }

fn Performance.offset(self) -> Int {
  if @hearing is :at_an_offset(late_by) { late_by } else { 0 }
}

// If a beat was tapped more than once, the closest tap counts and the others are extras.
pub fn Performance.hit_on(self, step: Int) -> Hit? {
  claim if result is some(hit) { hit.step == step and @hits.has(hit) }
  claim (result is none) == every hit in @hits { hit.step != step or hit.is_extra }

  hits = @hits.filter(hit => hit.step == step and not hit.is_extra)
  hits.min_by(hit => @error_less_offset(hit).abs())
}

pub fn Performance.counted_hits(self) -> List<Hit> {
  @score.steps().filter_map(step => @hit_on(step))
}

pub fn Performance.on_time_count(self) -> Int {
  @counted_hits().count(hit => hit.is_on_time(@score))
}

// How many of these bars have no tap on this beat.
pub fn Performance.misses_of(self, beat: Int, bars: [Int]) -> Int {
  bars.count(bar => @hit_on(@score.step(bar, beat)) is none)
}

// The round as it would have been, had he played these beats wherever he had time to. Each new tap
// is as early or late as the better of its neighbors, so that a stray one isn't copied.
pub fn Performance.filled_in(self, beats: [Int]) -> Performance {
  added = @score.steps().filter(step => beats.has(@score.beat_of(step))).filter_map(step => {
    if @hit_on(step) is not none or @gave_up(step) { return none }
    errors = [step - 1, step + 1]
      .filter_map(neighbor => @hit_on(neighbor))
      .map(hit => @error_less_offset(hit))
    Hit {
      at: @score.time_of(step) + @offset() + (errors.min_by(error => error.abs()) else 0),
      step,
    }
  })

  Performance { ..self, hits: (@hits + added).sorted_by(hit => hit.at) }
}

// Whether he was so far behind that the clicks were back before he came to this beat.
pub fn Performance.gave_up(self, step: Int) -> Bool {
  if @hit_on(step) is not none { return false }
  last = @hits.last_where(hit => hit.step < step and not hit.is_extra) else return false
  silence = @score.silence_of(@score.bar_of(last.step)) else return false
  landing = @score.step_after(silence)
  step <= landing
    and @score.time_of(step) + @error_less_offset(last) > @score.time_of(landing) + @score.slack()
}

// How late he was at the end of a silence. It's none if he had stopped by then.
pub fn Performance.landing_error(self, silence: Int) -> Int? {
  landing = @score.step_after(silence)
  last = try @counted_hits().last_where(hit => hit.step <= landing)
  if last.step >= landing - 1 or @gave_up(landing) { last.error(@score) } else { none }
}

// A beat lasts from its tap to the next beat's. If either was missed, its length isn't known.
pub fn Performance.length_of(self, step: Int) -> Int? {
  (try @hit_on(step + 1)).at - (try @hit_on(step)).at
}

// Each known length of one beat, in these bars. A moved downbeat changes one length in its own bar
// and one in the bar before. So where that's usual, a bar is measured from the beat that leads into
// it, and then has both lengths or neither.
pub fn Performance.lengths_of(self, beat: Int, bars: [Int]) -> List<Int> {
  takes_the_lead_in = beat == @score.meter.groups.size - 1
    and bars.count(bar => @borders_a_moved_downbeat(bar)) * 2 >= bars.size
  bars.filter_map(
    bar => @length_of(@score.step(if takes_the_lead_in { bar - 1 } else { bar }, beat))
  )
}

pub fn Performance.borders_a_moved_downbeat(self, bar: Int) -> Bool {
  @has_a_moved_downbeat(bar) or @has_a_moved_downbeat(bar + 1)
}

// Whether a silent bar's downbeat was out of place, while the beats around it stayed put. In a bar
// of two beats, that looks like a long beat of the wrong length either way.
fn Performance.has_a_moved_downbeat(self, bar: Int) -> Bool {
  if @score.meter.groups.size == 2 or not @score.is_silent(bar) { return false }
  step = @score.step(bar, 0)
  own = @hit_on(step)?.error(@score) else return false
  around = [step - 1, step + 1].filter_map(neighbor => @hit_on(neighbor)?.error(@score))
  if around.is_empty() or around.any(error => (own - error).abs() <= @score.slack() * 2 / 3) {
    return false
  }

  usual = @usual_error(@score.settled_bars()) else 0
  around.all(error => (error - usual).abs() * 2 < (own - usual).abs())
}

// The usual length of each beat in these bars. It's none unless each was measured at least twice.
pub fn Performance.usual_bar(self, bars: [Int]) -> List<Int>? {
  var usual = List<Int>()
  for beat in 0..@score.meter.groups.size {
    lengths = @lengths_of(beat, bars).filter(length => length > 0)
    if lengths.size < 2 { return none }
    usual.push(try median(lengths))
  }

  usual
}

// Unlike the usual bar, this adds up to the pace that he kept, however his hand wobbled.
pub fn Performance.mean_bar(self, bars: [Int]) -> List<Int>? {
  var means = List<Int>()
  for beat in @score.meter.beats() {
    lengths = @lengths_of(beat, bars)
    if lengths.sum() <= 0 { return none }
    means.push(lengths.sum() / lengths.size)
  }

  means
}

// How much longer than the band's a beat was. If a missed tap joins a long beat to a short one,
// the short one is taken to be like the bar's others, and the long one gets the rest of the gap.
pub fn Performance.likely_excess(self, step: Int) -> Int? {
  if @excess_between(step, step + 1) is some(excess) { return excess }
  if not @score.is_long(step) { return none }
  (neighbor, from) = if @hit_on(step) is none { (step - 1, step - 1) } else { (step + 1, step) }
  if @score.is_long(neighbor) or not @score.is_silent(@score.bar_of(neighbor)) { return none }
  (try @excess_between(from, from + 2)) - @short_excess_in(@score.bar_of(step))
}

// How much longer than the band's a bar's short beats usually were, so far as that's known.
fn Performance.short_excess_in(self, bar: Int) -> Int {
  steps = @score.meter.beats().map(beat => @score.step(bar, beat))
  short_steps = steps.filter(step => not @score.is_long(step))
  median(short_steps.filter_map(step => @excess_between(step, step + 1))) else 0
}

// How much longer than the band he took from one beat to another, if he tapped both.
pub fn Performance.excess_between(self, from: Int, to: Int) -> Int? {
  (try @hit_on(to)).at - (try @hit_on(from)).at - (@score.time_of(to) - @score.time_of(from))
}

// This is like `usual_bar`, but makes do with a few bars. A beat that he never finished is taken to
// be like the others of its kind.
pub fn Performance.likely_bar(self, bars: [Int]) -> List<Int>? {
  meter = @score.meter
  found = meter.beats().map(beat => {
    if median(@lengths_of(beat, bars)) is some(length) { return some(length) }
    excess = median(bars.filter_map(bar => @likely_excess(@score.step(bar, beat))))
    excess.map(known => meter.groups[beat] * @score.eighth + known)
  })

  var lengths = List<Int>()
  for beat, group in meter.groups {
    alike = meter.beats().filter(other => meter.groups[other] == group)
    length = found[beat] else try median(alike.filter_map(other => found[other]))
    if length <= 0 { return none }
    lengths.push(length)
  }

  lengths
}

// A bar's downbeat and the next one, or the outermost taps between them if one was missed.
pub fn Performance.ends_of(self, bar: Int) -> (Hit, Hit)? {
  (from, to) = (@score.step(bar, 0), @score.step(bar, @score.meter.groups.size))
  if (@hit_on(from), @hit_on(to)) is (some(first), some(last)) { return (first, last) }
  hits = @score.steps()[from..=to].filter_map(step => @hit_on(step))
  if hits.size < 2 { none } else { (hits[0], hits[hits.size - 1]) }
}

// How far off his hand may leave a length by chance, going by how his lengths vary with the clicks.
pub fn Performance.wobble(self) -> Int {
  deviations = @score.meter.beats().flat_map(beat => {
    lengths = @lengths_of(beat, @score.settled_bars())
    usual = median(lengths) else return []
    lengths.map(length => (length - usual).abs())
  })

  // One stray tap throws two lengths far beyond the others, and says nothing about his hand.
  sorted = deviations.sorted()
  others = sorted.first_items(max(sorted.size - 2, 0)).list()
  limit = max(reach_of(others) * 2, @score.slack())
  reach_of(others + sorted.last_items(2).filter(deviation => deviation <= limit))
}

// This is about three standard deviations.
fn reach_of(deviations: [Int]) -> Int {
  if deviations.is_empty() { 0 } else { deviations.sum() * 9 / (2 * deviations.size) }
}

// The gaps between all the taps from a bar's downbeat to the next, whichever beats they matched.
pub fn Performance.gaps_in(self, bar: Int) -> List<Int>? {
  start = try @hit_on(@score.step(bar, 0))
  end = try @hit_on(@score.step(bar + 1, 0))
  if end.at <= start.at { return none }
  inside = @hits.filter(hit => start.at <= hit.at <= end.at)
  List.filled_by(inside.size - 1, index => inside[index + 1].at - inside[index].at)
}

// How late the taps in these bars usually were.
pub fn Performance.usual_error(self, bars: [Int]) -> Int? {
  hits = @counted_hits().filter(hit => bars.has(@score.bar_of(hit.step)))
  median(hits.map(hit => hit.error(@score)))
}

// The taps, with the band's beats sounding on through the silences.
pub fn Performance.replay(self) -> List<Click> {
  band = List.filled_by(@score.step_count(), step => @score.clicks_of(step, false)).flatten()
  band + @hits.map(hit => Click { at: hit.at, voice: :tap })
}
