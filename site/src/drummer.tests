// Helpers with which the page tests hear the clicks and tap along.
import test_tabs { BrowserTab, css, wait }
import ./score { Click }
import ./speaker { Speaker }

pub data QuietSpeaker {}

pub QuietSpeaker is Speaker {
  fn play(self, _clicks: [Click]) -> Speaker.play { :starts_in(500.0) }
  fn hush(self) {}
}

// Taps at these times, which count from `from` ms ahead, and then waits until the time `to`.
pub fn tap_along(tab: BrowserTab, taps: [Int], from: Int, to: Int) {
  var now = -from
  for tap in taps {
    wait(Duration.from_ms(tap - now))
    tab.press("space")
    now = tap
  }

  wait(Duration.from_ms(to - now))
}

pub fn warm_up_with(tab: BrowserTab, delay: Int, button: Str = "Warm up") {
  tab.set_frame_rate(10)
  tab.click(button)
  tap_along(tab, List.filled_by(12, click => click * 750 + delay), 500, 9200)
}

pub fn prompt(tab: BrowserTab) -> Text { tab.texts(css("#prompt")).join("") }
