import test_tabs { css, open_tab, wait }
import ./drummer { QuietSpeaker, plan, play_round, warm_tab }
import ./players { racenica, times_alone }

with test_tabs, Speaker = QuietSpeaker {}

test "the drum shows the dance that's chosen" {
  tab = open_tab("/")
  expect tab.texts(css("#stage header")) == ["Račenica 7/8 at 300 eighths a minute"]
  tab.click("Practice Čoček")
  expect tab.texts(css("#stage header")) == ["Čoček 9/8 at 320 eighths a minute"]
  expect tab.texts(css("#stage .beat")) == ["1", "2", "3", "4"]
  expect tab.texts(css("#stage .beat.long")) == ["4"]
  expect tab.count(css("#stage .stud")) == 5

  // The long beat starts six ninths of the way round, which is at eight o'clock.
  expect tab.attribute(css(".beat.long .onset"), "cx") == "-114.3"
  expect tab.attribute(css(".beat.long .onset"), "cy") == "66"
}

test "on a phone, a finger's tap counts as it lands, and the results fit the screen" {
  set_time_limit(180s)
  tab = open_tab("/")
  tab.resize(360, 740)
  tab.set_frame_rate(4)
  tab.click("Warm up")
  wait(580ms)
  for _ in 0..12 {
    tab.finger_down("Drum", 150, 150)
    wait(200ms)
    tab.finger_up()
    wait(550ms)
  }

  wait(1s)
  expect tab.texts(css("#delay")) == ["Steady delay: 80 ms"]
  score = racenica(1)
  play_round(tab, score, times_alone(score, [180, 180, 225]).map(tap => tap + 80))
  expect tab.texts(css("#verdict h2")) == ["Long beat squeezed", "Rushing"]
  expect not tab.overflows_horizontally(css("html, #history > div"))
}

test "the example in README.md goes as it says" {
  tab = warm_tab()
  play_round(tab, racenica(1), [
    0, 400, 800, 1400, 1800, 2200, 2800, 3200, 3600,
    4100, 4600, 5000, 5600, 6000, 6400, 7000, 7400, 7800,
    8300, 8800, 9200, 9800, 10_200, 10_600, 11_200, 11_600, 12_000,
    12_500, 13_000, 13_400,
  ])
  expect tab.texts(css("#verdict :is(h2, .badge, p)")) == [
    "Long beat squeezed",
    "in the silence",
    "Against your own short beats, it lasted 2.5 eighths, and it needs 3. Wait out its third eighth.",
    "Next round: You'll hear the eighths of beat 3.",
  ]
  expect plan(tab) == ["100%", "1 bar", "beat 3"]

  tab.click("Start round")
  times = Speaker.play.calls[2].args.clicks.map(click => click.at - 2800)
  expect times.filter(time => 0 <= time < 1400) == [0, 400, 800, 1000, 1200]
}
