// Helpers with which the page tests hear the clicks and tap along.
import test_tabs { BrowserTab, css, open_tab, wait }
import ./players { score_of }
import ./score { Click, Score }
import ./speaker { Speaker }

pub data QuietSpeaker {}

pub QuietSpeaker is Speaker {
  fn play(self, _clicks: [Click]) -> Speaker.play { :starts_in(500.0) }
  fn hush(self) {}
}

// Taps at these times, which count from `from` ms ahead, and then waits until the time `to`.
pub fn tap_along(tab: BrowserTab, taps: [Int], from: Int, to: Int) {
  var now = -from
  for tap in taps {
    wait(Duration.from_ms(tap - now))
    tab.press("space")
    now = tap
  }

  wait(Duration.from_ms(to - now))
}

pub fn warm_up_with(tab: BrowserTab, delay: Int, button: Str = "Warm up") {
  tab.set_frame_rate(10)
  tab.click(button)
  tap_along(tab, List.filled_by(12, click => click * 750 + delay), 500, 9200)
}

pub fn prompt(tab: BrowserTab) -> Text { tab.texts(css("#prompt")).join("") }

pub fn warm_tab(delay: Int = 0) -> BrowserTab {
  tab = open_tab("/")
  warm_up_with(tab, delay)
  tab
}

pub fn play_round(tab: BrowserTab, score: Score, taps: [Int]) {
  tab.click("Start round")
  tap_along(tab, taps, 500 - score.start(), score.end() + 800)
}

// Plays the first dance's hardest round.
pub fn play_long_silences(taps: [Int]) -> BrowserTab {
  tab = warm_tab()
  tab.set_frame_rate(2)
  tab.type("Next silences", "4 bars")
  play_round(tab, score_of([2, 2, 3], silence: 4), taps)
  tab
}

pub fn plan(tab: BrowserTab) -> List<Text> {
  bars = tab.value("Next silences").to_int() else panic("the choices are numbers")
  [
    "{tab.value("Next tempo")}%",
    bars.with_noun("bar", "bars"),
    tab.texts(css("#subdivided")).join(""),
  ]
}
