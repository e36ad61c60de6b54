import test_tabs { css, open_tab, wait }
import ./drummer { QuietSpeaker, prompt, warm_up_with }
import ./speaker { Speaker }

with test_tabs, Speaker = QuietSpeaker {}

test "listening plays four bars, and lights each beat as it sounds" {
  tab = open_tab("/")
  tab.click("Listen")
  expect Speaker.play.calls[0].args.clicks.size == 7 + 7 + 3 + 3
  wait(600ms)
  expect tab.texts(css(".sounding")) == ["1"]
  wait(1200ms)
  expect tab.texts(css(".sounding")) == ["3"]
  wait(4400ms)
  expect tab.count(css(".sounding")) == 0 and tab.is_enabled("Listen")
}

test "the warm-up measures the delay" {
  tab = open_tab("/")
  warm_up_with(tab, 230)
  expect tab.texts(css("#delay")) == ["Steady delay: 230 ms"]
}

test "a warm-up with no taps, or with a key held down, measures nothing" {
  tab = open_tab("/")
  tab.click("Warm up")
  tab.key_down("space")
  for _ in 0..13 {
    wait(750ms)
    tab.key_repeat("space")
  }

  expect prompt(tab).starts_with("That was too few taps")
  expect tab.count(css("#delay")) == 0
}

test "a browser that has no sound says so" {
  tab = open_tab("/")
  Speaker.play.answer_next(:unavailable)
  tab.click("Warm up")
  expect prompt(tab).starts_with("This browser wouldn't play sound") and tab.is_enabled("Warm up")
}

test "a warm-up that's over 100 ms ahead is accepted with a warning, until one isn't" {
  tab = open_tab("/")
  (lag, measured) = each((600, -150), (-101, -101))
  warm_up_with(tab, lag)
  expect tab.texts(css("#delay")) == ["Steady delay: {measured} ms"]
  tab.click("Start round")
  expect prompt(tab).starts_with("Tap once on each beat")
  expect tab.texts(css("#stage .warning")) == [
    "Your taps came well ahead of the clicks. Sound that's over half a second late looks the same, "
      + "so if your headphones are wireless, warm up again with wired ones.",
  ]

  tab.click("Stop")
  later = each(-100, 120)
  warm_up_with(tab, later, button: "Warm up again")
  expect tab.texts(css("#delay")) == ["Steady delay: {later} ms"]
  expect tab.count(css("#stage .warning")) == 0
}
