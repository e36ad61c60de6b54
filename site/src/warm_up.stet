// The warm-up is a run of even clicks. How long after them the taps arrive is the steady delay of
// the speakers, the keyboard and the hand together. Times are in milliseconds from the first click.
import ./averages { median }
import ./score { Click }

pub const click_count = 12
pub const spacing = 750

// The first clicks are for finding the pulse, so their taps aren't measured.
const unmeasured_clicks = 3
const fewest_taps = 6

// People tap a little ahead of a click, but wireless headphones can put them half a second behind.
const furthest_ahead = 200
const usual_furthest_ahead = 100
const widest_wobble = 60

pub const end = click_count * spacing - furthest_ahead

pub type WarmUpError = too_few_taps | unsteady

pub fn clicks() -> List<Click> {
  List.filled_by(click_count, number => Click { at: number * spacing, voice: :beat })
}

pub fn click_for(tap: Int) -> Int { (tap + furthest_ahead).floor_div(spacing) }

fn lag_of(tap: Int) -> Int { tap - click_for(tap) * spacing }

fn is_measured(tap: Int) -> Bool { unmeasured_clicks <= click_for(tap) < click_count }

pub fn measure_delay(taps: [Int]) -> Int {
  lags = taps.filter(is_measured).map(lag_of)
  if lags.size < fewest_taps { fail WarmUpError.too_few_taps }
  delay = median(lags) else fail WarmUpError.too_few_taps

  // A delay that under three quarters of the taps agree on isn't a steady one.
  agreeing = lags.count(lag => (lag - delay).abs() <= widest_wobble)
  if agreeing * 4 < lags.size * 3 { fail WarmUpError.unsteady }
  delay
}

// Taps that are far ahead of the clicks may really be over half a second behind the ones before.
pub fn may_be_very_late(delay: Int) -> Bool { delay < -usual_furthest_ahead }

// If six or more taps each come the same time after a measured click, that's the delay that's
// found.
pub proof fn finds_a_steady_delay(taps: [Int], delay: Int) {
  require -200 <= delay < 550 and taps.size >= 6
  require every tap in taps {
    (tap - delay) % 750 == 0 and 3 * 750 <= tap - delay < 12 * 750
  }

  claim (measure_delay(taps) catch _ { delay + 1 }) == delay
}
