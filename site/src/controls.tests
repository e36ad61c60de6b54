import test_tabs
import ./drummer { QuietSpeaker, prompt, warm_tab }
import ./speaker { Speaker }

test "on a Serbian Cyrillic layout, с starts and л listens"
    with test_tabs, Speaker = QuietSpeaker {} {
  tab = warm_tab()
  tab.press("с")
  expect prompt(tab).starts_with("Tap once on each beat")
  tab.press("escape")
  tab.press("л")
  expect prompt(tab).starts_with("First with every eighth ticked out")
}

test "typing с and л in a dance's name starts nothing" with test_tabs, Speaker = QuietSpeaker {} {
  tab = warm_tab()
  tab.click("Add a dance")
  for key in ["с", "л"] { tab.press_in("Name", key) }
  expect tab.value("Name") == "сл" and Speaker.play.calls.size == 1
}
