import test_tabs { BrowserTab, css, open_blank_tab }
import ./drummer { QuietSpeaker, marks, play_exactly, play_strokes, two_handed_tab }
import ./players { racenica, racenica_taps }
import ./speaker { Speaker }

with test_tabs, Speaker = QuietSpeaker {}

// Račenica has had two rounds with two hands. The first earned "Ready, both hands", and the second
// lost it. The page saves this as one line.
const after_two_rounds = """
  \{"dances":[\{"id":1,"pattern":\{"name":"Račenica","meter":\{"eighths":7,"groups":[2,2,3]\},
  "tempo":300,"strokes":["low"]\},"plan":\{"speed":100,"silence":4,"subdivided":[],
  "sounds_part":true\},"rounds":[\{"id":6,"number":1,"speed":100,"silence":4,
  "percent_on_time":100,"heard":"You held it","is_clean":true,"is_two_handed":true\},\{"id":7,
  "number":2,"speed":100,"silence":4,"percent_on_time":100,
  "heard":"Wrong stroke on beats 2 and 3","is_clean":false,"is_two_handed":true\}],
  "is_ready":false,"is_ready_with_both_hands":false,"is_two_handed":true,
  "before_latest_round":\{"plan":\{"speed":100,"silence":4,"subdivided":[],"sounds_part":false\},
  "is_ready":true,"is_ready_with_both_hands":true\}\},
  \{"id":2,"pattern":\{"name":"Lesno","meter":\{"eighths":7,"groups":[3,2,2]\},"tempo":200,
  "strokes":["low"]\},"plan":\{"speed":100,"silence":1,"subdivided":[],"sounds_part":false\},
  "rounds":[],"is_ready":false,"is_ready_with_both_hands":false,"is_two_handed":false\},
  \{"id":3,"pattern":\{"name":"Čoček","meter":\{"eighths":9,"groups":[2,2,2,3]\},"tempo":320,
  "strokes":["low","high","low","high"]\},"plan":\{"speed":100,"silence":1,"subdivided":[],
  "sounds_part":false\},"rounds":[],"is_ready":false,"is_ready_with_both_hands":false,
  "is_two_handed":false\},
  \{"id":4,"pattern":\{"name":"Pajduška","meter":\{"eighths":5,"groups":[2,3]\},"tempo":300,
  "strokes":["low"]\},"plan":\{"speed":100,"silence":1,"subdivided":[],"sounds_part":false\},
  "rounds":[],"is_ready":false,"is_ready_with_both_hands":false,"is_two_handed":false\},
  \{"id":5,"pattern":\{"name":"Kopanica","meter":\{"eighths":11,"groups":[2,2,3,2,2]\},
  "tempo":375,"strokes":["low","high","low","high","high"]\},"plan":\{"speed":100,"silence":1,
  "subdivided":[],"sounds_part":false\},"rounds":[],"is_ready":false,
  "is_ready_with_both_hands":false,"is_two_handed":false\}],"next_id":8\}
  """.replace("\n", "")

fn opened_from(text: Str) -> BrowserTab {
  tab = open_blank_tab()
  tab.store(:local, "set-list", text)
  tab.visit("/")
  tab
}

test "the text that's saved doesn't change by a letter" {
  set_time_limit(180s)
  score = racenica(4)
  tab = two_handed_tab(silence: "4 bars")
  play_strokes(tab, score, racenica_taps(score))
  play_exactly(tab, score)
  expect tab.stored(:local, "set-list") == after_two_rounds
}

test "the saved text has the mark from before the latest round" {
  tab = opened_from(after_two_rounds)
  expect marks(tab) == []
  tab.click("Take back round 2")
  expect marks(tab) == ["Ready, both hands"]
}

test "a dance that's saved with both hands, but not as Ready, has no mark and no warning" {
  odd = `"is_ready":false,"is_ready_with_both_hands":true`
  text = after_two_rounds.replace(`"is_ready":false,"is_ready_with_both_hands":false`, odd)
  expect text.contains(odd)
  tab = opened_from(text)
  expect tab.count(css("#set-list :is(.badge, .warning)")) == 0
  expect tab.count(css("#history tbody tr")) == 2
}
