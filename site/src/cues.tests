import test_tabs { css, wait }
import ./drummer { QuietSpeaker, tap_along, warm_tab }
import ./speaker { Speaker }

with test_tabs, Speaker = QuietSpeaker {}

test "the drum says what to do in each bar, from the count-in to the first silence" {
  tab = warm_tab()
  tab.click("Start round")

  // The sound starts after 500 ms, and each bar is read halfway through.
  wait(500ms + 700ms)
  for (title, caption) in [
    ("Listen", "two bars of count-in"),
    ("Get set", "come in on the next bar"),
    ("Tap", "with the clicks"),
    ("Tap", "the clicks stop after this bar"),
    ("Hold it", "1 bar on your own"),
  ] {
    expect tab.texts(css("#drum .title")) == [title]
    expect tab.texts(css("#drum .caption")) == [caption]
    wait(1400ms)
  }
}

test "the page says why a warm-up or a round didn't count, and keeps the delay" {
  tab = warm_tab(delay: 40)
  tab.click("Warm up again")
  tap_along(tab, List.filled_by(12, click => click * 750 + click % 2 * 300), 500, 9200)
  expect drummer.prompt(tab).starts_with("Those taps were too scattered to measure.")
  expect tab.texts(css("#delay")) == ["Steady delay: 40 ms"]

  tab.click("Start round")
  wait(4s)
  tab.hide()
  tab.show()
  expect drummer.prompt(tab) == "Stopped, since you left the page. Nothing was counted."
}
