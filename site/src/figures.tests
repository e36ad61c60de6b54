import test_tabs { css }
import ./drummer { QuietSpeaker, play_long_silences, play_round, tap_along, warm_tab }
import ./players {
  exact_times, hits_by_bar, hits_wrong_in, racenica, times_alone, times_misplacing, times_of,
  without,
}
import ./speaker { Speaker }

with test_tabs, Speaker = QuietSpeaker {}

test "the charts show a clipped long beat, a missed tap and an extra one" {
  set_time_limit(180s)
  score = racenica(1)
  taps = (without(times_alone(score, [200, 200, 250]), 1) + [2500]).sorted()
  tab = warm_tab(delay: 100)
  play_round(tab, score, taps.map(tap => tap + 100))

  expect tab.texts(css(".shape"))
    == ["The band 400 400 600", "With clicks 400 400 600", "In silence 400 400 500"]
  expect tab.texts(css("figcaption span"))
    == ["Silent bars were 100 ms short", "26 of 30 beats on time"]
  expect tab.attribute(css(".shape:nth-of-type(3) .long"), "style")?.contains("35.7%") == true

  // Each silence lands 100 ms early, which is a fourteenth of a bar.
  expect tab.count(css(".bar .dot.early")) == 3 and tab.count(css(".bar .dot.late")) == 0
  expect tab.attribute(css(".bar:nth-child(4) .dot.early"), "style")?.contains("-7.1%") == true
  expect tab.attribute(css(".bar:nth-child(1) .dot.missed"), "style")?.contains("28.5%") == true
  expect tab.attribute(css(".bar:nth-child(2) .dot.extra"), "style")?.contains("78.5%") == true

  tab.click("Practice Lesno")
  expect tab.count(css(".bar .dot")) == 0 and tab.count(css(".shape")) == 0
}

test "a regrouped bar is drawn in the player's own groups" {
  score = racenica(1)
  tab = warm_tab()
  play_round(tab, score, times_alone(score, [300, 200, 200]))
  expect tab.texts(css(".shape")).last() == "In silence 600 400 400"
  expect tab.texts(css(".shape .long")) == ["600", "600", "600"]
  expect tab.count(css(".bar.silent .dot.late")) == 6
}

test "during a round, only the taps with the clicks are shown" {
  tab = warm_tab(delay: 150)
  tab.click("Start round")
  tap_along(tab, exact_times(racenica(1))[..11].map(tap => tap + 150), 3300, 4900)
  expect tab.count(css(".bar .dot.on_time")) == 8 and tab.count(css(".bar.silent .dot")) == 0
  expect tab.count(css(".bar:nth-child(4).current")) == 1
}

test "the charts show the silence that he lost, and how far from the band he came out" {
  score = racenica(4)
  tab = play_long_silences(times_of(hits_wrong_in(score, score.bars_of(1), [200, 200, 200])))
  expect tab.texts(css("#verdict h2")) == ["Long beat evened out"] and not tab.is_visible("Ready")
  expect tab.texts(css("#shape-chart figcaption span")) == ["Silent bars were up to 200 ms short"]
  expect tab.texts(css(".shape"))[2..] == ["Silence 2 400 400 400", "The rest 400 400 600"]
  expect tab.texts(css(".landings li")) == [
    "Silence 1: you came out with the band",
    "Silence 2: you came out 800 ms ahead of the band",
    "Silence 3: you came out with the band",
  ]
}

test "however far ahead or behind he gets, each tap is drawn to scale and clear of the others" {
  set_time_limit(240s)
  score = racenica(4)
  meant = hits_by_bar(score, bar => match score.silence_of(bar) {
    some(0) => [200, 200, 400]
    some(1) => [200, 200, 200]
    else => [200, 200, 300]
  })

  tab = play_long_silences(times_of(meant))
  tab.resize(360, 740)
  chart = tab.bounding_box(css("#round-chart [role=img]"))
  (dots, lines) = (tab.bounding_boxes(css(".track .dot")), tab.bounding_boxes(css(".whisker")))
  expect dots.size == score.step_count()
  expect dots.all(dot => chart.x <= dot.x and dot.x + dot.width <= chart.x + chart.width)
  expect dots.all(dot => dots.count(other => dot.overlaps(other)) == 1)
  expect lines.all(line => lines.count(other => line.overlaps(other)) <= 1)

  // The longest line is that of the downbeat that came 800 ms early, in a bar of 1,400.
  longest = lines.map(line => line.width).max() else 0.0
  expect (longest - tab.bounding_boxes(css(".track"))[0].width * 8.0 / 14.0).abs() < 1.0
}

fn shape_chart_of(score: Score, taps: [Int]) -> List<Text> {
  played = Performance(score, taps)
  rows = silent_shapes(played).map(row => {
    "{row.label}: {(row.shape?.lengths else []).map(length => "{length}").join(" ")}"
  })

  rows + [length_summary(played) else "none"]
}

test "the usual bar is split wherever the verdict is about some of the silent bars" {
  score = racenica(2)
  expect shape_chart_of(score, exact_times(score))
    == ["In silence: 400 400 600", "Silent bars were just the right length"]
  expect shape_chart_of(score, times_of(hits_wrong_in(score, [3, 7, 11], [200, 200, 200]))) == [
    "3 silent bars: 400 400 400",
    "The rest: 400 400 600",
    "Silent bars were up to 200 ms short",
  ]
  expect shape_chart_of(score, times_of(hits_wrong_in(score, [10, 11], [300, 200, 200]))) == [
    "Silence 3: 600 400 400",
    "The rest: 400 400 600",
    "Silent bars kept their length, but not their beats",
  ]

  mixed = hits_by_bar(score, bar => match score.silence_of(bar) {
    some(0) => [180, 180, 270]
    some(1) => [200, 200, 350]
    else => [200, 200, 300]
  })

  expect shape_chart_of(score, times_of(mixed)) == [
    "Silence 1: 360 360 540",
    "Silence 2: 400 400 700",
    "The rest: 400 400 600",
    "Silent bars were from 140 ms short to 100 ms long",
  ]
}

test "a player who gives up comes out as late as his last tap, and one who stops doesn't come out" {
  score = racenica(4)
  taps = times_of(hits_wrong_in(score, score.bars_of(0), [200, 200, 400]))
  played = Performance(score, taps.filter(tap => not 10 <= score.bar_at(tap) <= 12))
  expect (played.landing_error(0), played.landing_error(1), played.landing_error(2))
    == (some(600), none, some(0))
}

test "with one missed tap and one that's far off, the chart has him come out with the band" {
  score = racenica(3)
  taps = (exact_times(score).filter(tap => tap != 4200 and tap != 5600) + [5350]).sorted()
  tab = warm_tab()
  tab.set_frame_rate(2)
  tab.type("Next silences", "3 bars")
  play_round(tab, score, taps)
  expect tab.texts(css("#round-chart figcaption span")) == ["46 of 48 beats on time"]
  expect tab.texts(css(".landings li"))[0] == "Silence 1: you came out with the band"
}

test "a misplaced downbeat shows in the silent bar, and not in the one with the clicks" {
  (silence, summary) = each(
    (1, "Silent bars were just the right length"),
    (2, "Silent bars kept their length, but not their beats"),
  )
  score = racenica(silence)
  taps = times_misplacing(score, score.silent_bars(), 0, 100)
  expect shape_chart_of(score, taps) == ["In silence: 300 400 700", summary]
  expect player_shape(Performance(score, taps), score.settled_bars()) == band_shape(score)
}
