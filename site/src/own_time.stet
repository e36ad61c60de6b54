// Hears a player who keeps the rhythm in his own time, and not the clicks'. The band's nearest beat
// is then no guide to the one that he meant, so this goes by the gaps between his taps.
// `match_round`, in matching.stet, says when that's done.
import ./averages { median }
import ./following { extra_tap_misfit, gap_misfit, missed_tap_misfit }
import ./matching { Hit, Offset, is_off_by }
import ./score { Score }

// The likeliest way to read the taps up to one of them, if that one is some beat of the bar. It
// goes on `from` an earlier tap and its beat, and any taps between the two are extras.
data Trail { hit: Hit, from: (Int, Int)?, misfit: Int }

const most_extras_in_a_row = 2  // That's a tap on each eighth of a long beat.

// If one tap in this many jumps or skips a beat, the gaps are no guide to what he meant, and a
// slide may only be a misreading. It's a judgment, which lets the shortest round's 20 taps have
// three.
const taps_per_stumble = 5

// One stray tap isn't enough, and nor is fumbling his way back from the silences.
pub fn has_lost_the_clicks(score: Score, taps: [Int]) -> Bool {
  claim result == not keeps_the_clicks(score, taps)

  taps.count(tap => is_off_the_clicks(score, tap)) >= 2
    and taps.any(tap => is_off_the_clicks(score, tap) and score.is_settled(score.bar_at(tap)))
}

fn is_off_the_clicks(score: Score, tap: Int) -> Bool {
  0 <= tap < score.end()
    and not score.is_silent(score.bar_at(tap))
    and is_off_by(score, tap, score.slack())
}

// At most one tap with the clicks isn't on time, or all that aren't are where the clicks come back.
// These two are kept apart from the code, so that no slip there can narrow a claim.
pub spec fn keeps_the_clicks(score: Score, taps: [Int]) -> Bool {
  opaque
  length = score.meter.eighths * score.eighth
  taps.count(tap => misses_a_click(score, tap)) <= 1 or every tap in taps {
    if misses_a_click(score, tap) { tap >= length and (tap / length) % (2 + score.silence) == 0 }
  }
}

spec fn misses_a_click(score: Score, tap: Int) -> Bool {
  bar = tap / (score.meter.eighths * score.eighth)
  tap >= 0
    and bar <= 3 * (2 + score.silence)
    and bar % (2 + score.silence) < 2
    and is_off_by(score, tap, max(score.eighth * 3 / 10, 40))
}

// So what's proved of a missed tap holds of the round both with it and without.
pub proof fn a_missed_tap_never_loses_the_clicks(
  score: Score,
  before: [Int],
  missed: Int,
  after: [Int],
  with_it: [Int],
  without_it: [Int],
) {
  require with_it == before + [missed] + after and without_it == before + after
  require keeps_the_clicks(score, with_it)
  claim keeps_the_clicks(score, without_it)
}

// Whether he slid away from the band, and the clicks didn't bring him back.
pub fn is_adrift(score: Score, hits: [Hit]) -> Bool {
  slid_away(score, hits) and not kept_his_distance(score, hits)
}

// Whether he ended well away from where he began, and got there mostly by degrees. A regrouping
// moves him by whole eighths, and so does rejoining the clicks from far off.
fn slid_away(score: Score, hits: [Hit]) -> Bool {
  var slid = 0, jumped = 0, stumbles = 0
  for index in 1..hits.size {
    (last, hit) = (hits[index - 1], hits[index])
    moved = hit.error(score) - last.error(score)
    is_jump = moved.abs() > score.landing_slack()
    if is_jump { jumped += moved } else { slid += moved }
    if is_jump or hit.step > last.step + 1 { stumbles += 1 }
  }

  (slid + jumped).abs() > score.landing_slack()
    and slid.abs() > jumped.abs() * 2
    and stumbles * taps_per_stumble < hits.size
}

// Whether he was back where he began, against the clicks, in each settled bar.
fn kept_his_distance(score: Score, hits: [Hit]) -> Bool {
  start = starting_error(score, hits)
  score.settled_bars().all(bar => {
    moves = moves_from(score, start, hits.filter(hit => score.bar_at(hit.at) == bar))
    (median(moves.map(moved => moved.abs())) else 0) <= score.slack()
  })
}

// Whole bars are left out, since a fault in a silence may have had him followed into the wrong one.
fn moves_from(score: Score, start: Int, hits: [Hit]) -> List<Int> {
  hits.map(hit => within_half_a_bar(score, hit.error(score) - start))
}

// How late his taps with the clicks were, if two thirds of them agree that they weren't on time.
pub fn steady_offset(score: Score, hits: [Hit]) -> Offset? {
  start = starting_error(score, hits)
  moves = moves_from(score, start, hits.filter(hit => score.is_settled(score.bar_at(hit.at))))
  usual = try median(moves)
  agreeing = moves.count(moved => (moved - usual).abs() <= score.slack())
  offset = within_half_a_bar(score, start + usual)
  if agreeing * 3 >= moves.size * 2 and offset.abs() > score.slack() { offset } else { none }
}

// With a tap on the band's downbeats, an offset has just the taps of a regrouping. Those that end a
// silence aren't counted, since a fault may have carried him off them.
pub fn keeps_the_downbeats(score: Score, taps: [Int]) -> Bool {
  bars = score.bars().filter(bar => not score.is_silent(bar - 1))
  kept = bars.count(bar => {
    taps.any(tap => Hit { at: tap, step: score.step(bar, 0) }.is_on_time(score))
  })

  kept * 2 > bars.size
}

// This takes an odd number of taps, since halfway between two bars' errors is neither's.
fn starting_error(score: Score, hits: [Hit]) -> Int {
  median(counted_among(hits).first_items(5).list().map(hit => hit.error(score))) else 0
}

pub fn counted_among(hits: [Hit]) -> List<Hit> {
  hits.filter(hit => hit.at >= 0 and not hit.is_extra)
}

// Takes off the nearest number of whole bars. Just half a bar is left as it is.
fn within_half_a_bar(score: Score, time: Int) -> Int {
  bars = (time.abs() + (score.bar_length() - 1) / 2) / score.bar_length()
  time - (if time < 0 { -bars } else { bars }) * score.bar_length()
}

// The gaps say which beat each tap is, and he's taken to have begun in the band's nearest bar.
pub fn follow_throughout(score: Score, taps: [Int]) -> List<Hit> {
  var trails: List<List<Trail>> = [score.meter.beats().map(beat => begin(score, taps[0], beat))]
  for tap in taps[1..] {
    trails.push(score.meter.beats().map(beat => extend(score, trails, tap, beat)))
  }

  hits = likeliest_hits(taps, trails)
  start = starting_error(score, hits)
  bars = (start - within_half_a_bar(score, start)) / score.bar_length()
  hits.map(hit => Hit { ..hit, step: hit.step + score.step(bars, 0) })
}

// The misfit only breaks the ties of a bar that repeats itself, as 2+3+2+3 does.
fn begin(score: Score, tap: Int, beat: Int) -> Trail {
  hit = Hit { at: tap, step: beat }
  is_on_time = within_half_a_bar(score, hit.error(score)).abs() <= score.slack()
  Trail { hit, from: none, misfit: if is_on_time { 0 } else { beat + 1 } }
}

// `trails` has those of each earlier tap. This one is taken to be in the bar that's most nearly
// due.
fn extend(score: Score, trails: [List<Trail>], tap: Int, beat: Int) -> Trail {
  var choices = List<Trail>()
  for extras in 0..min(most_extras_in_a_row + 1, trails.size) {
    index = trails.size - 1 - extras
    for last_beat, trail in trails[index] {
      next = trail.hit.step + 1 + (beat - last_beat - 1).floor_mod(score.meter.groups.size)
      late_by = tap - score.time_of(next) - trail.hit.error(score)
      bars = max((late_by - within_half_a_bar(score, late_by)) / score.bar_length(), 0)
      step = next + score.step(bars, 0)
      misfit = trail.misfit
        + gap_misfit(score, late_by - bars * score.bar_length())
        + (step - trail.hit.step - 1) * missed_tap_misfit
        + extras * extra_tap_misfit
      choices.push(Trail { hit: Hit { at: tap, step }, from: (index, last_beat), misfit })
    }
  }

  choices.min_by(choice => choice.misfit) else panic("there's an earlier tap")
}

// Goes back along the likeliest of the last tap's trails.
fn likeliest_hits(taps: [Int], trails: [List<Trail>]) -> List<Hit> {
  var trail = trails[taps.size - 1].min_by(end => end.misfit) else panic("a bar has beats")
  var hits: List<Hit> = [trail.hit]
  while trail.from is some((index, beat)) {
    trail = trails[index][beat]
    for extra in reverse index + 1..taps.size - hits.size {
      hits.push(Hit { at: taps[extra], step: trail.hit.step, is_extra: true })
    }

    hits.push(trail.hit)
  }

  hits.reversed()
}
