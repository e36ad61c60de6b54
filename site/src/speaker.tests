import test_tabs { css, open_tab }

// This has the real speaker. A fake one lives in the test, which a page can't call as it unloads.
test "the page survives random use" with test_tabs {
  set_time_limit(180s)
  tab = open_tab("/")
  tab.set_frame_rate(4)
  tab.run_random_steps(60)
  expect tab.texts(css("h1")) == ["Uneven"]
}
