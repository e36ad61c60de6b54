// Hears a player who keeps the rhythm in his own time, and not the clicks'. The band's nearest beat
// is then no guide to the one that he meant, so this goes by the gaps between his taps.
import ./averages { median }
import ./following { extra_tap_misfit, gap_misfit, missed_tap_misfit }
import ./matching { Hit, is_off_by, match_taps }
import ./score { Score }

// `offset` is how late all the taps were, if they had to be matched with that taken off.
pub data Matching { hits: List<Hit>, offset: Int = 0 }

// The likeliest way to read the taps up to one of them, if that one is some beat of the bar. It
// goes on `from` an earlier tap and its beat, and any taps between the two are extras.
data Trail { hit: Hit, from: (Int, Int)?, misfit: Int }

const most_extras_in_a_row = 2  // That's a tap on each eighth of a long beat.

pub fn match_round(score: Score, taps: [Int]) -> Matching {
  if not has_lost_the_clicks(score, taps) { return Matching { hits: match_taps(score, taps) } }
  own = follow_throughout(score, taps)
  offset = steady_offset(score, own) else return Matching { hits: match_taps(score, taps) }
  if keeps_the_downbeats(score, taps) { return Matching { hits: match_taps(score, taps) } }
  hits = match_taps(score, taps.map(tap => tap - offset))
  Matching { hits: hits.map(hit => Hit { ..hit, at: hit.at + offset }), offset }
}

// Any offset that matters leaves some tap of each bar half an eighth from the band's beats.
fn has_lost_the_clicks(score: Score, taps: [Int]) -> Bool {
  taps.count(tap => {
    score.is_settled(score.bar_at(tap)) and is_off_by(score, tap, (score.eighth - 1) / 2)
  }) >= 2
}

// With a tap on the band's downbeats, an offset has just the taps of a regrouping. Those that end a
// silence aren't counted, since a fault may have carried him off them.
fn keeps_the_downbeats(score: Score, taps: [Int]) -> Bool {
  bars = score.bars().filter(bar => not score.is_silent(bar - 1))
  kept = bars.count(bar => {
    taps.any(tap => Hit { at: tap, step: score.step(bar, 0) }.is_on_time(score))
  })

  kept * 2 > bars.size
}

// How late his taps with the clicks were, if two thirds of them agree that they weren't on time.
fn steady_offset(score: Score, own: [Hit]) -> Int? {
  start = try starting_error(score, own)
  settled = own.filter(hit => not hit.is_extra and score.is_settled(score.bar_at(hit.at)))

  // A fault in a silence may have had him followed into the wrong bar.
  errors = settled.map(hit => start + within_half_a_bar(score, hit.error(score) - start))
  usual = try median(errors)
  agreeing = errors.count(error => (error - usual).abs() <= score.slack())
  offset = within_half_a_bar(score, usual)
  if agreeing * 3 >= errors.size * 2 and offset.abs() > score.slack() { offset } else { none }
}

// This takes an odd number of taps, since halfway between two bars' errors is neither's.
fn starting_error(score: Score, hits: [Hit]) -> Int? {
  played = hits.filter(hit => hit.at >= 0 and not hit.is_extra)
  median(played.first_items(5).list().map(hit => hit.error(score)))
}

// Takes off the nearest number of whole bars. Just half a bar is left as it is.
fn within_half_a_bar(score: Score, time: Int) -> Int {
  bars = (time.abs() + (score.bar_length() - 1) / 2) / score.bar_length()
  time - (if time < 0 { -bars } else { bars }) * score.bar_length()
}

// The gaps say which beat each tap is, and he's taken to have begun in the band's nearest bar.
fn follow_throughout(score: Score, taps: [Int]) -> List<Hit> {
  var trails: List<List<Trail>> = [score.meter.beats().map(beat => begin(score, taps[0], beat))]
  for tap in taps[1..] {
    trails.push(score.meter.beats().map(beat => extend(score, trails, tap, beat)))
  }

  hits = likeliest_hits(taps, trails)
  start = starting_error(score, hits) else 0
  bars = (start - within_half_a_bar(score, start)) / score.bar_length()
  hits.map(hit => Hit { ..hit, step: hit.step + score.step(bars, 0) })
}

// The misfit only breaks the ties of a bar that repeats itself, as 2+3+2+3 does.
fn begin(score: Score, tap: Int, beat: Int) -> Trail {
  hit = Hit { at: tap, step: beat }
  is_on_time = within_half_a_bar(score, hit.error(score)).abs() <= score.slack()
  Trail { hit, from: none, misfit: if is_on_time { 0 } else { beat + 1 } }
}

// `trails` has those of each earlier tap. This one is taken to be in the bar that's most nearly
// due.
fn extend(score: Score, trails: [List<Trail>], tap: Int, beat: Int) -> Trail {
  var choices = List<Trail>()
  for extras in 0..min(most_extras_in_a_row + 1, trails.size) {
    index = trails.size - 1 - extras
    for last_beat, trail in trails[index] {
      next = trail.hit.step + 1 + (beat - last_beat - 1).floor_mod(score.meter.groups.size)
      late_by = tap - score.time_of(next) - trail.hit.error(score)
      bars = max((late_by - within_half_a_bar(score, late_by)) / score.bar_length(), 0)
      step = next + score.step(bars, 0)
      misfit = trail.misfit
        + gap_misfit(score, late_by - bars * score.bar_length())
        + (step - trail.hit.step - 1) * missed_tap_misfit
        + extras * extra_tap_misfit
      choices.push(Trail { hit: Hit { at: tap, step }, from: (index, last_beat), misfit })
    }
  }

  choices.min_by(choice => choice.misfit) else panic("there's an earlier tap")
}

// Goes back along the likeliest of the last tap's trails.
fn likeliest_hits(taps: [Int], trails: [List<Trail>]) -> List<Hit> {
  var trail = trails[taps.size - 1].min_by(end => end.misfit) else panic("a bar has beats")
  var hits: List<Hit> = [trail.hit]
  while trail.from is some((index, beat)) {
    trail = trails[index][beat]
    for extra in reverse index + 1..taps.size - hits.size {
      hits.push(Hit { at: taps[extra], step: trail.hit.step, is_extra: true })
    }

    hits.push(trail.hit)
  }

  hits.reversed()
}
