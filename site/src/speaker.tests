import test_tabs { css, open_tab }

// This has the real speaker. A fake one lives in the test, which a page can't call as it unloads.
test "the page survives random use" with test_tabs {
  set_time_limit(180s)
  tab = open_tab("/")
  tab.set_frame_rate(4)
  tab.run_random_steps(60)
  expect tab.texts(css("h1")) == ["Uneven"]
}

test "a replay's two strokes are well apart, and well below its clicks" {
  (low, high) = (sound_of(:tap, Stroke.low).pitch, sound_of(:tap, Stroke.high).pitch)
  expect low * 1.5 < high and high * 1.5 < sound_of(each(Voice.downbeat, Voice.beat), none).pitch
}

test "the part's low stroke is well below its high one, and its downbeat still stands out" {
  voice = each(Voice.downbeat, Voice.beat)
  expect sound_of(voice, Stroke.low).pitch * 2.0 <= sound_of(voice, Stroke.high).pitch
  stroke = each(Stroke.low, Stroke.high)
  expect sound_of(:downbeat, stroke).loudness > sound_of(:beat, stroke).loudness
}
