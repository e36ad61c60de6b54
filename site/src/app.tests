import test_tabs { css, open_tab }

with test_tabs

test "the drum shows the dance that's chosen" {
  tab = open_tab("/")
  expect tab.texts(css("#stage header")) == ["Račenica 7/8 at 300 eighths a minute"]
  tab.click("Practice Čoček")
  expect tab.texts(css("#stage header")) == ["Čoček 9/8 at 320 eighths a minute"]
  expect tab.texts(css("#stage .beat")) == ["1", "2", "3", "4"]
  expect tab.texts(css("#stage .beat.long")) == ["4"]
  expect tab.count(css("#stage .stud")) == 5

  // The long beat starts six ninths of the way round, which is at eight o'clock.
  expect tab.attribute(css(".beat.long .onset"), "cx") == "-114.3"
  expect tab.attribute(css(".beat.long .onset"), "cy") == "66"
}
