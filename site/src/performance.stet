// What a player did in a round, as measurements. Nothing here says whether it was good.
import ./averages { median }
import ./matching { Hit, match_taps }
import ./score { Click, Score }

// All that's said about a round comes from this, and it can only be made with the delay taken off.
pub type Performance { pub readonly score: Score, pub readonly hits: List<Hit> }

pub fn Performance.new(score: Score, taps: [Int], delay: Int) -> Performance {
  hits = match_taps(score, taps.map(tap => tap - delay))

  // Tapping along with the count-in, or on past the end, is no mistake.
  Performance { score, hits: hits.filter(hit => 0 <= hit.step < score.step_count()) }
}

// If a beat was tapped more than once, the closest tap counts and the others are extras.
pub fn Performance.hit_on(self, step: Int) -> Hit? {
  hits = @hits.filter(hit => hit.step == step and not hit.is_extra)
  hits.min_by(hit => hit.error(@score).abs())
}

pub fn Performance.counted_hits(self) -> List<Hit> {
  @score.steps().filter_map(step => @hit_on(step))
}

pub fn Performance.on_time_count(self) -> Int {
  @counted_hits().count(hit => hit.is_on_time(@score))
}

pub fn Performance.missed_count(self) -> Int { @score.step_count() - @counted_hits().size }

// Whether he was so far behind that the clicks were back before he came to this beat.
pub fn Performance.gave_up(self, step: Int) -> Bool {
  if @hit_on(step) is not none { return false }
  last = @hits.last_where(hit => hit.step < step and not hit.is_extra) else return false
  silence = @score.silence_of(@score.bar_of(last.step)) else return false
  landing = @score.step_after(silence)
  step <= landing
    and @score.time_of(step) + last.error(@score) > @score.time_of(landing) + @score.slack()
}

pub fn Performance.extra_count(self) -> Int { @hits.size - @counted_hits().size }

// A beat lasts from its tap to the next beat's. If either was missed, its length isn't known.
fn Performance.length_of(self, step: Int) -> Int? {
  (try @hit_on(step + 1)).at - (try @hit_on(step)).at
}

// Each known length of one beat, in these bars.
pub fn Performance.lengths_of(self, beat: Int, bars: [Int]) -> List<Int> {
  bars.filter_map(bar => @length_of(@score.step(bar, beat)))
}

// The usual length of each beat in these bars. It's none unless each was measured at least twice.
pub fn Performance.usual_bar(self, bars: [Int]) -> List<Int>? {
  var usual = List<Int>()
  for beat in 0..@score.meter.groups.size {
    lengths = @lengths_of(beat, bars).filter(length => length > 0)
    if lengths.size < 2 { return none }
    usual.push(try median(lengths))
  }

  usual
}

// The gaps between all the taps from a bar's downbeat to the next, whichever beats they matched.
pub fn Performance.gaps_in(self, bar: Int) -> List<Int>? {
  start = try @hit_on(@score.step(bar, 0))
  end = try @hit_on(@score.step(bar + 1, 0))
  if end.at <= start.at { return none }
  inside = @hits.filter(hit => start.at <= hit.at <= end.at)
  List.filled_by(inside.size - 1, index => inside[index + 1].at - inside[index].at)
}

// How late the taps in these bars usually were.
pub fn Performance.usual_error(self, bars: [Int]) -> Int? {
  hits = @counted_hits().filter(hit => bars.has(@score.bar_of(hit.step)))
  median(hits.map(hit => hit.error(@score)))
}

// The taps, with the band's beats sounding on through the silences.
pub fn Performance.replay(self) -> List<Click> {
  band = List.filled_by(@score.step_count(), step => @score.clicks_of(step, false)).flatten()
  band + @hits.map(hit => Click { at: hit.at, voice: :tap })
}
