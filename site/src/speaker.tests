import test_tabs { css, open_tab }

// This has the real speaker. A fake one lives in the test, which a page can't call as it unloads.
test "the page survives random use" with test_tabs {
  set_time_limit(180s)
  tab = open_tab("/")
  tab.set_frame_rate(4)
  tab.run_random_steps(60)
  expect tab.texts(css("h1")) == ["Uneven"]
}

test "the part's low stroke is well below its high one, and its downbeat still stands out" {
  voice = each(Voice.downbeat, Voice.beat)
  expect sound_of(voice, Stroke.low).pitch * 2.0 <= sound_of(voice, Stroke.high).pitch
  stroke = each(Stroke.low, Stroke.high)
  expect sound_of(:downbeat, stroke).loudness > sound_of(:beat, stroke).loudness
}
