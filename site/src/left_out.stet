// Hears a beat that a player leaves out so often that it's a habit, and not a slip.
import ./performance { Performance }
import ./verdict { Finding }

const too_many_misses = 3  // This is of one beat.

// Whether some beat has no tap in three silent bars. This is kept apart from the code's own count.
pub spec fn leaves_a_beat_out(played: Performance) -> Bool {
  opaque
  any beat in 0..played.score.meter.groups.size {
    played.score.silent_bars().count(bar => has_no_tap(played, bar, beat)) >= 3
  }
}

spec fn has_no_tap(played: Performance, bar: Int, beat: Int) -> Bool {
  step = bar * played.score.meter.groups.size + beat
  every hit in played.hits { hit.step != step or hit.is_extra }
}

pub fn beats_left_out(played: Performance) -> List<Int> {
  claim if result.is_empty() { not leaves_a_beat_out(played) }

  bars = played.score.silent_bars()
  played.score.meter.beats().filter(beat => played.misses_of(beat, bars) >= too_many_misses)
}

pub fn left_out_finding(played: Performance, beat: Int) -> Finding {
  bars = played.score.silent_bars()
  is_with_clicks_too = played.misses_of(beat, played.score.settled_bars()) >= too_many_misses
  Finding {
    fault: :left_out(beat, played.misses_of(beat, bars), bars.size),
    when: if is_with_clicks_too { :throughout } else { :in_silence },
  }
}
