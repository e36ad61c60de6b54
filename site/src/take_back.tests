import test_tabs { BrowserTab, css, open_blank_tab, wait }
import ./drummer {
  QuietSpeaker, marks, plan, play_exactly, play_long_silences, play_round, play_strokes, prompt,
  two_handed_tab, warm_tab, warm_up_with,
}
import ./players { exact_times, racenica, racenica_taps, score_of, times_alone }
import ./score { Score }
import ./speaker { Speaker }

with test_tabs, Speaker = QuietSpeaker {}

fn play_squeezed(tab: BrowserTab, score: Score) {
  play_round(tab, score, times_alone(score, [200, 200, 250]))
}

fn buttons(tab: BrowserTab) -> List<Text> { tab.texts(css("#history button")) }

fn listed(tab: BrowserTab) -> List<Text> { tab.texts(css("#history tbody tr")) }

fn verdict(tab: BrowserTab) -> List<Text> { tab.texts(css("#verdict h2")) }

test "taking back a squeezed round gives Ready back, with or without reloads" {
  set_time_limit(180s)
  tab = play_long_silences(exact_times(racenica(4)))
  play_squeezed(tab, racenica(4))
  expect verdict(tab) == ["Long beat squeezed"] and marks(tab) == []
  expect plan(tab) == ["100%", "4 bars", "beat 3"] and buttons(tab) == ["Take back round 2"]
  expect tab.count(css("#shape-chart")) == 1 and tab.count(css(".bar .dot")) > 0

  reloads = each(false, true)
  if reloads { tab.reload() }
  tab.click("Take back round 2")
  expect tab.is_visible("Took back round 2 of Račenica")
  if reloads { tab.reload() }
  expect marks(tab) == ["Ready"] and plan(tab) == ["100%", "4 bars", "none"]
  expect listed(tab) == ["1 You held it 100% 4 bars 100%"] and buttons(tab) == []
  expect tab.count(css("#verdict, #shape-chart, .bar .dot")) == 0
  expect not prompt(tab).contains("squeezed")

  if reloads { warm_up_with(tab, 0) }
  play_exactly(tab, racenica(4))
  expect buttons(tab) == ["Take back round 2"] and verdict(tab) == ["You held it"]
}

test "a clean round is taken back along with the tempo that was chosen since, but not the delay" {
  tab = warm_tab(delay: 120)
  expect buttons(tab) == []
  play_round(tab, racenica(1), exact_times(racenica(1)).map(tap => tap + 120))
  tab.type("Next tempo", "80%")
  expect plan(tab) == ["80%", "2 bars", "none"]
  tab.click("Take back round 1")
  expect plan(tab) == ["100%", "1 bar", "none"] and listed(tab) == [] and buttons(tab) == []
  expect tab.is_visible("Took back round 1 of Račenica")
  expect tab.texts(css("#delay")) == ["Steady delay: 120 ms"]
}

test "taking back the round that earned Ready takes the mark" {
  tab = play_long_silences(exact_times(racenica(4)))
  expect marks(tab) == ["Ready"]
  tab.click("Take back round 1")
  expect marks(tab) == [] and plan(tab) == ["100%", "4 bars", "none"]
}

test "taking back a round with wrong strokes gives both hands back, and drops its help" {
  set_time_limit(180s)
  tab = two_handed_tab(silence: "4 bars")
  play_strokes(tab, racenica(4), racenica_taps(racenica(4)))
  play_exactly(tab, racenica(4))
  expect verdict(tab) == ["Wrong stroke on beats 2 and 3"]
  expect marks(tab) == [] and tab.count(css("#sounds-part")) == 1
  tab.click("Take back round 2")
  expect marks(tab) == ["Ready, both hands"] and tab.count(css("#sounds-part")) == 0
}

test "the button is locked while anything plays" {
  set_time_limit(120s)
  tab = warm_tab()
  play_exactly(tab, racenica(1))
  for control in ["Hear it back", "Listen", "Warm up again", "Start round"] {
    tab.click(control)
    expect tab.is_disabled("Take back round 1")
    tab.click("Stop")
    expect tab.is_enabled("Take back round 1")
  }
}

test "rounds that don't count leave the button, and each dance has its own" {
  set_time_limit(180s)
  tab = warm_tab()
  tab.set_frame_rate(2)
  play_exactly(tab, racenica(1))
  tab.click("Start round")
  wait(4s)
  expect tab.is_disabled("Take back round 1")
  tab.click("Stop")
  play_round(tab, racenica(2), [])
  tab.click("Practice Lesno")
  expect buttons(tab) == []
  play_exactly(tab, Score { ..score_of([3, 2, 2], silence: 1), eighth: 300 })

  tab.click("Practice Račenica")
  tab.click("Take back round 1")
  expect listed(tab) == [] and plan(tab) == ["100%", "1 bar", "none"]
  tab.click("Practice Lesno")
  expect listed(tab) == ["1 You held it 100% 1 bar 100%"]
  expect plan(tab) == ["100%", "2 bars", "none"] and buttons(tab) == ["Take back round 1"]
}

fn numbers(tab: BrowserTab) -> Text { tab.texts(css("#history tbody tr > :first-child")).join(" ") }

test "after eleven rounds, a press leaves rounds 2 to 10" {
  set_time_limit(240s)
  tab = warm_tab()
  tab.set_frame_rate(2)
  for _ in 0..11 {
    tab.type("Next silences", "1 bar")
    play_exactly(tab, racenica(1))
  }

  expect numbers(tab) == "11 10 9 8 7 6 5 4 3 2"
  tab.click("Take back round 11")
  expect numbers(tab) == "10 9 8 7 6 5 4 3 2" and buttons(tab) == []
}

// This is what the page wrote before a round could be taken back.
const old_save = """
  \{"dances":[\{"id":1,"pattern":\{"name":"Račenica","meter":\{"eighths":7,"groups":[2,2,3]\},
  "tempo":300,"strokes":["low"]\},"plan":\{"speed":100,"silence":4,"subdivided":[],
  "sounds_part":false\},"rounds":[\{"number":1,"speed":100,"silence":2,"percent_on_time":100,
  "heard":"You held it","is_clean":true,"is_two_handed":false\},\{"number":2,"speed":100,
  "silence":3,"percent_on_time":100,"heard":"You held it","is_clean":true,"is_two_handed":false\},
  \{"number":3,"speed":100,"silence":4,"percent_on_time":100,"heard":"You held it",
  "is_clean":true,"is_two_handed":false\}],"is_ready":true,"is_ready_with_both_hands":false,
  "is_two_handed":false\}],"next_id":6\}
  """

fn expect_the_old_save(tab: BrowserTab) {
  expect marks(tab) == ["Ready"] and plan(tab) == ["100%", "4 bars", "none"] and buttons(tab) == []
  expect listed(tab) == [
    "3 You held it 100% 4 bars 100%",
    "2 You held it 100% 3 bars 100%",
    "1 You held it 100% 2 bars 100%",
  ]
}

test "an old set list has no button, and comes back when its next round is taken back" {
  set_time_limit(120s)
  tab = open_blank_tab()
  tab.store(:local, "set-list", old_save)
  tab.visit("/")
  expect_the_old_save(tab)
  warm_up_with(tab, 0)
  tab.set_frame_rate(2)
  play_squeezed(tab, racenica(4))
  expect marks(tab) == [] and plan(tab) == ["100%", "4 bars", "beat 3"]
  tab.click("Take back round 4")
  expect_the_old_save(tab)
}

test "on a phone, the button fits, and a finger presses it" {
  set_time_limit(180s)
  tab = warm_tab()
  tab.resize(320, 640)
  tab.set_frame_rate(2)
  play_exactly(tab, racenica(1))
  expect not tab.overflows_horizontally(css("html, #history, #history header, #history button"))
  tab.tap("Take back round 1")
  expect tab.is_visible("Took back round 1 of Račenica") and listed(tab) == []
}

// The first has played a clean round 1, and the second a squeezed round 2.
fn two_tabs() -> (BrowserTab, BrowserTab) {
  (first, second) = (warm_tab(), warm_tab())
  play_exactly(first, racenica(1))
  play_squeezed(second, racenica(2))
  expect verdict(second) == ["Long beat squeezed"]
  (first, second)
}

test "two tabs show the same button, and a press in one takes the round from both" {
  set_time_limit(180s)
  (first, second) = two_tabs()
  for tab in [first, second] { expect buttons(tab) == ["Take back round 2"] }
  first.click("Take back round 2")
  for tab in [first, second] {
    expect listed(tab) == ["1 You held it 100% 1 bar 100%"] and buttons(tab) == []
  }

  expect verdict(first) == ["You held it"] and verdict(second) == []

  // The old verdict doesn't come back when another round gets its number.
  play_squeezed(first, racenica(2))
  expect buttons(second) == ["Take back round 2"] and verdict(second) == []
}

test "a replay stops if another tab takes its round back, and a round of one's own doesn't" {
  set_time_limit(180s)
  (first, second) = two_tabs()
  control = each("Hear it back", "Start round")
  second.click(control)
  wait(2s)
  first.click("Take back round 2")
  expect second.is_disabled("Stop") == (control == "Hear it back") and verdict(second) == []
}

// Plays round 1, and then stores what another tab would have by taking it back and playing it
// again.
fn tab_with_a_twin_round(is_heard: Bool) -> BrowserTab {
  tab = warm_tab()
  play_exactly(tab, racenica(1))
  saved = tab.stored(:local, "set-list") else panic("the round was saved")
  twin = saved.replace(`"id":6,"number":1`, `"id":7,"number":1`)
  tab.store(:local, "set-list", twin.replace(`"next_id":7`, `"next_id":8`), is_heard: is_heard)
  tab
}

test "a tab that hears only afterward that its round was replaced by a twin loses the verdict" {
  tab = tab_with_a_twin_round(true)
  expect buttons(tab) == ["Take back round 1"] and verdict(tab) == []
}

test "a tab that hasn't heard of the twin doesn't take it back, and says so" {
  tab = tab_with_a_twin_round(false)
  expect verdict(tab) == ["You held it"]
  tab.click("Take back round 1")
  expect tab.is_visible("Couldn't take back round 1 of Račenica, since another tab has changed it")
  expect listed(tab) == ["1 You held it 100% 1 bar 100%"]
    and plan(tab) == ["100%", "2 bars", "none"]
  expect verdict(tab) == []
}

test "the verdict of a round that he sat out stays when the one before is taken back" {
  set_time_limit(120s)
  tab = warm_tab()
  play_exactly(tab, racenica(1))
  play_round(tab, racenica(2), [])
  tab.click("Take back round 1")
  expect verdict(tab) == ["Too few taps to judge"] and listed(tab) == []
}

test "a round that can't be saved still gets its verdict" {
  tab = warm_tab()
  tab.set_storage_full(true)
  play_exactly(tab, racenica(1))
  expect verdict(tab) == ["You held it"]
}
