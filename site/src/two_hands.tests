import test_tabs { BrowserTab, css, open_blank_tab, open_tab, wait }
import ./drummer {
  QuietSpeaker, marks, plan, play_exactly, play_round, play_strokes, strike_along, two_handed_tab,
  warm_tab,
}
import ./players {
  exact_taps, racenica, racenica_taps, score_of, swap_hands, times_alone, turned_taps,
}
import ./score { Score }
import ./speaker { Speaker }
import ./strokes { Tap }

with test_tabs, Speaker = QuietSpeaker {}

test "the switch is off at first, is saved for its dance alone, and puts the part on the drum" {
  tab = open_tab("/")
  tab.click("Practice Čoček")
  expect not tab.is_checked("Two hands") and tab.count(css("#drum :is(.halves, .plate)")) == 0
  tab.click("Two hands")
  tab.reload()
  expect not tab.is_checked("Two hands")
  tab.click("Practice Čoček")
  expect tab.is_checked("Two hands")
  expect tab.texts(css("#drum .halves text")) == ["low", "high"]
  expect tab.texts(css("#drum .beat:has(.sign.low)")) == ["1", "3"]
  expect tab.texts(css("#drum .beat:has(.sign.high)")) == ["2", "4"]
  expect tab.texts(css("#part-words")) == ["The part is low-high-low-high."]
}

test "the switch is locked while anything plays, and the shortcuts work from it" {
  tab = warm_tab()
  tab.click("Two hands")
  match each(0..3) {
    0 => tab.press("s")
    1 => tab.press("l")
    else => tab.click("Warm up again")
  }

  expect tab.is_disabled("Two hands")
  tab.press("space")
  tab.click("Stop")
  expect tab.is_enabled("Two hands") and tab.is_checked("Two hands")
}

test "a round stops if another tab turns its switch, or changes a part that's being played" {
  (is_on, turns_switch) = (each(true, false), each(true, false))
  (tab, other) = (warm_tab(), open_tab("/"))
  if is_on { tab.click("Two hands") }
  tab.click("Start round")
  wait(4s)
  if turns_switch {
    other.click("Two hands")
  } else {
    other.click("Edit Račenica")
    other.click("Beat 3 low")
    other.click("Save")
  }

  expect tab.is_disabled("Stop") == (is_on or turns_switch)
}

// This is what the page wrote before it had parts.
const old_save = """
  \{"dances":[\{"id":1,"pattern":\{"name":"Račenica","meter":\{"eighths":7,"groups":[2,2,3]\},
  "tempo":300\},"plan":\{"speed":100,"silence":4,"subdivided":[]\},"rounds":[\{"number":1,
  "speed":100,"silence":4,"percent_on_time":100,"heard":"You held it","is_clean":true\}],
  "is_ready":true\},\{"id":5,"pattern":\{"name":"Kopanica","meter":\{"eighths":11,
  "groups":[2,2,3,2,2]\},"tempo":375\},"plan":\{"speed":100,"silence":2,"subdivided":[2]\},
  "rounds":[\{"number":1,"speed":100,"silence":2,"percent_on_time":63,
  "heard":"Long beat squeezed","is_clean":false\}],"is_ready":false\}],"next_id":6\}
  """

test "an old set list opens as it was, with the switch off and only beat 1 low" {
  tab = open_blank_tab()
  tab.store(:local, "set-list", old_save)
  tab.visit("/")
  expect tab.texts(css(".dance")) == ["Račenica 7/8 · 2+2+3 Ready", "Kopanica 11/8 · 2+2+3+2+2"]
  expect plan(tab) == ["100%", "4 bars", "none"] and not tab.is_checked("Two hands")
  expect tab.texts(css("#history tbody tr")) == ["1 You held it 100% 4 bars 100%"]

  tab.click("Practice Kopanica")
  expect plan(tab) == ["100%", "2 bars", "beat 3"] and not tab.is_checked("Two hands")
  expect tab.texts(css("#history tbody tr")) == ["1 Long beat squeezed 100% 2 bars 63%"]
  tab.click("Two hands")
  expect tab.texts(css("#part-words")) == ["The part is low-high-high-high-high."]
}

// The strokes that were last handed to the speaker, as "L" and "H", with "x" for a plain beat and
// "." for a subdivision.
fn sounded() -> Text {
  call = Speaker.play.calls.last() else panic("something was played")
  call.args.clicks
    .map(click => match (click.voice, click.stroke) {
      (_, some(:low)) => "L"
      (_, some(:high)) => "H"
      (:subdivision, none) => "."
      (_, none) => "x"
    })
    .join("")
}

test "Listen and the count-in sound the part, but only with the switch on" {
  tab = warm_tab()
  tab.click("Practice Čoček")
  tab.click("Listen")
  expect sounded() == "x.x.x.x..".repeat(2) + "xxxx".repeat(2)
  tab.click("Stop")
  tab.click("Start round")
  expect sounded() == "x.x.x.x..".repeat(2) + "xxxx".repeat(7)
  tab.click("Stop")

  tab.click("Two hands")
  tab.click("Listen")
  expect sounded() == "L.H.L.H..".repeat(2) + "LHLH".repeat(2)
  tab.click("Stop")
  tab.click("Start round")
  expect sounded() == "L.H.L.H..".repeat(2) + "xxxx".repeat(7)
}

fn strokes_right(tab: BrowserTab) -> Text { tab.texts(css("#strokes-right")).join("") }

test "F is low and J is high, and a third wrong stroke is a fault" {
  tab = two_handed_tab()
  play_strokes(tab, racenica(1), swap_hands(racenica_taps(racenica(1)), [3200, 7400, 11_600]))
  expect tab.texts(css(".finding"))
    == ["Wrong stroke on beat 2 in the silence You played the other stroke there 3 times."]
  expect strokes_right(tab) == "18 of 21 strokes right"
}

test "two wrong strokes are forgiven" {
  tab = two_handed_tab()
  play_strokes(tab, racenica(1), swap_hands(racenica_taps(racenica(1)), [3200, 7400]))
  expect tab.texts(css("#verdict h2")) == ["You held it"]
  expect strokes_right(tab) == "19 of 21 strokes right" and plan(tab) == ["100%", "2 bars", "none"]
}

test "Space is low" {
  tab = two_handed_tab()
  play_exactly(tab, racenica(1))
  expect tab.texts(css(".finding"))
    == ["Wrong stroke on beats 2 and 3 throughout You played the other stroke there 7 times each."]
  expect strokes_right(tab) == "7 of 21 strokes right"
}

test "two taps that are merged have the first one's stroke" {
  tab = two_handed_tab()
  doubled = racenica_taps(racenica(1)).flat_map(tap => {
    if tap.stroke == :high { [tap, Tap { at: tap.at + 30, stroke: :low }] } else { [tap] }
  })

  play_strokes(tab, racenica(1), doubled)
  expect tab.texts(css("#verdict h2")) == ["You held it"] and tab.count(css(".bar .dot.extra")) == 0
  expect strokes_right(tab) == "21 of 21 strokes right"
}

test "a turned bar gets the part sounded, then a slower tempo, and a right round drops the part" {
  set_time_limit(180s)
  tab = two_handed_tab(silence: "4 bars")
  score = racenica(4)
  play_strokes(tab, score, turned_taps(score))
  expect tab.texts(css("#verdict h2")) == ["Bar turned round"]
  expect tab.texts(css("#round-chart figcaption span"))
    == ["57 of 57 beats on time", "40 of 48 strokes right"]
  expect marks(tab) == []
  expect tab.texts(css("#next")) == ["Next round: The clicks will sound the part."]
  expect plan(tab) == ["100%", "4 bars", "none"] and tab.count(css("#sounds-part")) == 1

  play_strokes(tab, score, turned_taps(score))
  expect sounded() == "L.H.H..".repeat(2) + "LHH".repeat(7)
  expect plan(tab) == ["90%", "4 bars", "none"] and tab.count(css("#sounds-part")) == 1

  slower = Score { ..score, eighth: 222 }
  play_strokes(tab, slower, racenica_taps(slower))
  expect tab.texts(css("#next")) == ["Next round: The clicks stop sounding the part."]
  expect plan(tab) == ["90%", "4 bars", "none"] and tab.count(css("#sounds-part")) == 0
}

test "the help with the part is saved, and goes for good when the switch is turned off" {
  tab = two_handed_tab()
  play_exactly(tab, racenica(1))
  tab.reload()
  expect tab.texts(css("#sounds-part")) == ["Clicks sound the part"]
  for _ in 0..2 {
    tab.click("Two hands")
    expect tab.count(css("#sounds-part")) == 0
  }
}

fn ready_with_both_hands() -> BrowserTab {
  tab = two_handed_tab(silence: "4 bars", delay: 120)
  play_strokes(
    tab,
    racenica(4),
    racenica_taps(racenica(4)).map(tap => Tap { ..tap, at: tap.at + 120 }),
  )
  expect marks(tab) == ["Ready, both hands"] and strokes_right(tab) == "48 of 48 strokes right"
  tab
}

test "the mark goes by the latest round's hands, which the list shows, and not by the switch" {
  set_time_limit(180s)
  tab = ready_with_both_hands()
  tab.click("Two hands")
  expect marks(tab) == ["Ready, both hands"]

  on_j = exact_taps(racenica(4), [:high]).map(tap => Tap { ..tap, at: tap.at + 120 })
  play_strokes(tab, racenica(4), on_j)
  expect marks(tab) == ["Ready"]
  expect not tab.has_text(css("#report"), "stroke") and tab.count(css(".dot:is(.low, .high)")) == 0
  tab.click("Two hands")
  tab.reload()
  expect marks(tab) == ["Ready"]
  expect tab.texts(css("#history tbody tr"))
    == ["2 You held it 100% 4 bars 100%", "1 You held it two hands 100% 4 bars 100%"]
}

test "a new part keeps the plan and the rounds but not both hands, and new groups start over" {
  set_time_limit(180s)
  tab = ready_with_both_hands()
  tab.click("Edit Račenica")
  tab.type("Name", "Opener")
  tab.click("Save")
  expect marks(tab) == ["Ready, both hands"] and tab.count(css("#verdict")) == 1

  tab.click("Edit Opener")
  tab.click("Beat 1 high")
  expect tab.is_disabled("Save")
  tab.click("Beat 1 low")
  tab.click("Beat 3 low")
  tab.click("Save")
  expect marks(tab) == ["Ready"] and plan(tab) == ["100%", "4 bars", "none"]
  expect tab.count(css("#history tbody tr")) == 1 and tab.count(css("#verdict")) == 0

  tab.click("Edit Opener")
  tab.type("Eighths in a bar", "9")
  tab.type("Groups", "2+2+2+3")
  tab.click("Save")
  tab.reload()
  expect marks(tab) == [] and plan(tab) == ["100%", "1 bar", "none"]
  expect tab.count(css("#history")) == 0 and tab.is_checked("Two hands")
  expect tab.texts(css("#part-words")) == ["The part is low-high-low-high."]
}

// How many low taps, high taps and wrong strokes the chart has in a bar, counted from 1.
fn drawn_in(tab: BrowserTab, bar: Int) -> List<Int> {
  [".dot.low", ".dot.high", ".wrong-stroke"].map(
    kind => tab.count(css(".bar:nth-child({bar}) {kind}"))
  )
}

test "the chart and the replay have each tap's stroke, and only judged ones are marked wrong" {
  tab = two_handed_tab(delay: 200)
  swapped = swap_hands(racenica_taps(racenica(1)), [3200, 4200]).filter(tap => tap.at != 400)
  taps = (swapped + [Tap { at: 2500, stroke: :low }]).sorted_by(tap => tap.at)
  play_strokes(tab, racenica(1), taps.map(tap => Tap { ..tap, at: tap.at + 200 }))
  expect strokes_right(tab) == "19 of 20 strokes right"
  expect [1, 2, 3, 4].map(bar => drawn_in(tab, bar)) == [[1, 1, 0], [2, 2, 0], [2, 1, 1], [0, 3, 0]]

  // The replay is of the round as it was played, wherever the switch is by now.
  tab.click("Two hands")
  tab.click("Hear it back")
  expect tab.is_disabled("Two hands")
  clicks = Speaker.play.calls[2].args.clicks
  expect clicks.filter(click => click.voice == :tap).map(click => (click.at, click.stroke))
    == taps.map(tap => (tap.at, some(tap.stroke)))
  expect clicks.all(click => click.voice == :tap or click.stroke is none)
}

test "a regrouped round shows its strokes, but doesn't count them or mark any" {
  tab = two_handed_tab(silence: "2 bars")
  score = racenica(2)
  play_round(tab, score, times_alone(score, [300, 200, 200]))
  expect tab.texts(css("#verdict h2")) == ["Regrouped as 3+2+2"]
  expect tab.count(css(".bar .dot.low")) == 39
  expect tab.count(css("#strokes-right, .wrong-stroke, #sounds-part")) == 0
}

test "on a phone, the drum's halves are the two strokes, though the other thumb is still down" {
  set_time_limit(240s)
  tab = warm_tab()
  tab.resize(360, 740)
  tab.set_frame_rate(2)
  tab.click("Practice Čoček")
  tab.click("Two hands")
  tab.click("Start round")
  middle = tab.bounding_box("Drum").width / 2.0
  score = Score { ..score_of([2, 2, 2, 3], silence: 1), eighth: 188 }
  var held: Int? = none
  strike_along(exact_taps(score, [:high, :low]), 500 - score.start(), score.end() + 800, stroke => {
    (thumb, x) = if stroke == :low { (1, middle - 5.0) } else { (2, middle + 5.0) }
    tab.finger_down("Drum", x, middle * 1.5, finger: thumb)
    if held is some(other) { tab.finger_up(finger: other) }
    held = thumb
  })

  tab.finger_up(finger: 1)
  expect tab.texts(css(".finding"))
    == ["Bar turned round throughout You took beat 2 for the downbeat, and began the part there."]
  expect strokes_right(tab) == "0 of 28 strokes right"
  expect not tab.overflows_horizontally(css("html, #history > div, .buttons"))
}

test "during a round, the chart has the strokes of the clicked bars, and judges none" {
  tab = two_handed_tab()
  tab.click("Start round")
  taps = swap_hands(racenica_taps(racenica(1)), [400])[..9]
  strike_along(taps, 3300, 3700, stroke => tab.press(if stroke == :low { "f" } else { "j" }))
  expect [1, 2, 3].map(bar => drawn_in(tab, bar)) == [[2, 1, 0], [1, 2, 0], [0, 0, 0]]
}
