// Helpers with which the page tests hear the clicks and tap along.
import test_tabs { BrowserTab, css, open_tab, wait }
import ./players { exact_times, racenica }
import ./score { Click, Score }
import ./speaker { Speaker }
import ./strokes { Stroke, Tap }

pub data QuietSpeaker {}

pub QuietSpeaker is Speaker {
  fn play(self, _clicks: [Click]) -> Speaker.play { :starts_in(500.0) }
  fn hush(self) {}
}

// Taps at these times, which count from `from` ms ahead, and then waits until the time `to`.
pub fn tap_along(tab: BrowserTab, taps: [Int], from: Int, to: Int) {
  strike_along(taps.map(at => Tap { at, stroke: :low }), from, to, _ => tab.press("space"))
}

pub fn strike_along(taps: [Tap], from: Int, to: Int, strike: fn(Stroke)) {
  var now = -from
  for tap in taps {
    wait(Duration.from_ms(tap.at - now))
    strike(tap.stroke)
    now = tap.at
  }

  wait(Duration.from_ms(to - now))
}

pub fn warm_up_with(tab: BrowserTab, delay: Int, button: Str = "Warm up") {
  tab.set_frame_rate(10)
  tab.click(button)
  tap_along(tab, List.filled_by(12, click => click * 750 + delay), 500, 9200)
}

pub fn prompt(tab: BrowserTab) -> Text { tab.texts(css("#prompt")).join("") }

pub fn warm_tab(delay: Int = 0) -> BrowserTab {
  tab = open_tab("/")
  warm_up_with(tab, delay)
  tab
}

pub fn play_round(tab: BrowserTab, score: Score, taps: [Int]) {
  tab.click("Start round")
  tap_along(tab, taps, 500 - score.start(), score.end() + 800)
}

pub fn play_exactly(tab: BrowserTab, score: Score) { play_round(tab, score, exact_times(score)) }

// Plays low strokes on F, and high ones on J.
pub fn play_strokes(tab: BrowserTab, score: Score, taps: [Tap]) {
  tab.click("Start round")
  strike_along(taps, 500 - score.start(), score.end() + 800, stroke => {
    tab.press(if stroke == :low { "f" } else { "j" })
  })
}

pub fn two_handed_tab(silence: Str = "1 bar", delay: Int = 0) -> BrowserTab {
  tab = warm_tab(delay: delay)
  tab.set_frame_rate(2)
  tab.click("Two hands")
  tab.type("Next silences", silence)
  tab
}

// Plays the first dance's hardest round.
pub fn play_long_silences(taps: [Int]) -> BrowserTab {
  tab = warm_tab()
  tab.set_frame_rate(2)
  tab.type("Next silences", "4 bars")
  play_round(tab, racenica(4), taps)
  tab
}

pub fn plan(tab: BrowserTab) -> List<Text> {
  bars = tab.value("Next silences").to_int() else panic("the choices are numbers")
  [
    "{tab.value("Next tempo")}%",
    bars.with_noun("bar", "bars"),
    tab.texts(css("#subdivided")).join(""),
  ]
}

pub fn marks(tab: BrowserTab) -> List<Text> { tab.texts(css("#set-list .badge")) }
