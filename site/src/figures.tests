import test_tabs { css }
import ./drummer { QuietSpeaker, play_round, tap_along, warm_tab }
import ./players { play_alone, play_well, score_of, without }
import ./speaker { Speaker }

with test_tabs, Speaker = QuietSpeaker {}

test "the charts show a clipped long beat, a missed tap and an extra one" {
  set_time_limit(180s)
  score = score_of([2, 2, 3], silence: 1)
  taps = (without(play_alone(score, [200, 200, 250]), 1) + [2500]).sorted()
  tab = warm_tab(delay: 100)
  play_round(tab, score, taps.map(tap => tap + 100))

  expect tab.texts(css(".shape"))
    == ["The band 400 400 600", "With clicks 400 400 600", "In silence 400 400 500"]
  expect tab.texts(css("figcaption span"))
    == ["Silent bars were 100 ms short", "26 of 30 beats on time"]
  expect tab.attribute(css(".shape:nth-of-type(3) .long"), "style")?.contains("35.7%") == true

  // Each silence lands 100 ms early, which is a fourteenth of a bar.
  expect tab.count(css(".bar .dot.early")) == 3 and tab.count(css(".bar .dot.late")) == 0
  expect tab.attribute(css(".bar:nth-child(4) .dot.early"), "style")?.contains("-7.1%") == true
  expect tab.attribute(css(".bar:nth-child(1) .dot.missed"), "style")?.contains("28.5%") == true
  expect tab.attribute(css(".bar:nth-child(2) .dot.extra"), "style")?.contains("78.5%") == true

  tab.click("Practice Lesno")
  expect tab.count(css(".bar .dot")) == 0 and tab.count(css(".shape")) == 0
}

test "a regrouped bar is drawn in the player's own groups" {
  score = score_of([2, 2, 3], silence: 1)
  tab = warm_tab()
  play_round(tab, score, play_alone(score, [300, 200, 200]))
  expect tab.texts(css(".shape")).last() == "In silence 600 400 400"
  expect tab.texts(css(".shape .long")) == ["600", "600", "600"]
  expect tab.count(css(".bar.silent .dot.late")) == 6
}

test "during a round, only the taps with the clicks are shown" {
  tab = warm_tab(delay: 150)
  tab.click("Start round")
  tap_along(tab, play_well(score_of([2, 2, 3], silence: 1))[..11].map(tap => tap + 150), 3300, 4900)
  expect tab.count(css(".bar .dot.on_time")) == 8 and tab.count(css(".bar.silent .dot")) == 0
  expect tab.count(css(".bar:nth-child(4).current")) == 1
}
