import test_tabs
import ./drummer { QuietSpeaker, prompt, warm_tab }
import ./speaker { Speaker }

test "on a Serbian Cyrillic layout, с starts and л listens"
    with test_tabs, Speaker = QuietSpeaker {} {
  tab = warm_tab()
  tab.press("с")
  expect prompt(tab).starts_with("Tap once on each beat")
  tab.press("escape")
  tab.press("л")
  expect prompt(tab).starts_with("First with every eighth ticked out")
}

test "typing с and л in a dance's name starts nothing" with test_tabs, Speaker = QuietSpeaker {} {
  tab = warm_tab()
  tab.click("Add a dance")
  for key in ["с", "л"] { tab.press_in("Name", key) }
  expect tab.value("Name") == "сл" and Speaker.play.calls.size == 1
}

// A tab can't press a key of another layout in its place, so the rest make their own events.
fn control_of(event: KeyEvent) -> Control? {
  var keys = shortcuts.Listener()
  shortcut_for(edit keys, event)
}

test "on any layout without Latin letters, the keys in the places of S and L work" with test_tabs {
  // These are Serbian, that with Caps Lock, Russian, Greek, Hebrew, Arabic, Hindi and Thai.
  for (in_s, in_l) in [
    ("с", "л"),
    ("С", "Л"),
    ("ы", "д"),
    ("σ", "λ"),
    ("ד", "ך"),
    ("س", "م"),
    ("\u{947}", "त"),
    ("ห", "ส"),
  ] {
    for (key, code, control) in [(in_s, "KeyS", Control.start), (in_l, "KeyL", Control.listen)] {
      event = KeyEvent { key, code }
      expect control_of(event) == control
      expect control_of(KeyEvent { ..event, in_text_field: true }) is none
      expect control_of(KeyEvent { ..event, ctrl: true }) is none
    }
  }

  // Russian has those Serbian letters in other places.
  expect control_of(KeyEvent { key: "с", code: "KeyC" }) is none
  expect control_of(KeyEvent { key: "л", code: "KeyK" }) is none
}

test "on a Latin layout, the shortcuts go by the letter and not by its place" with test_tabs {
  expect control_of(KeyEvent { key: "s", code: "Semicolon" }) == Control.start
  expect control_of(KeyEvent { key: "l", code: "KeyP" }) == Control.listen

  // Dvorak, or AltGr, types these in the places of S and L.
  for key in ["o", "n", "ś", "đ", "Ł", "ß", "„", ";", "Dead"] {
    for code in ["KeyS", "KeyL"] { expect control_of(KeyEvent { key, code }) is none }
  }
}
