// What the page shows a player who has lost the clicks.
import test_tabs { BrowserTab, css }
import ./drummer { QuietSpeaker, plan, play_round, play_strokes, two_handed_tab, warm_tab }
import ./players {
  exact_times, hits_never_rejoining, racenica, racenica_taps, score_of, taps_of, times_of,
}
import ./score { Score, Silence }
import ./speaker { Speaker }
import ./strokes { Tap }

with test_tabs, Speaker = QuietSpeaker {}

fn expect_to_come_out(tab: BrowserTab, side: Str, distances: [Int]) {
  expect tab.texts(css(".landings li")) == [0, 1, 2].map(silence => {
    "Silence {silence + 1}: you came out {distances[silence]} ms {side} the band"
  })
}

test "with every tap 320 ms late, the charts show him behind, and no stroke is wrong" {
  score = racenica(1)
  tab = two_handed_tab()
  taps = racenica_taps(score).map(tap => Tap { ..tap, at: tap.at + 320 })
  play_strokes(tab, score, taps)
  expect tab.texts(css("#verdict h2")) == ["Behind the click"]
  expect tab.texts(css(".finding p")) == [
    "Your bars had the right shape, but sat 320 ms off the click. "
      + "If you've changed speakers or headphones, warm up again.",
  ]
  expect plan(tab) == ["100%", "1 bar", "none"]
  expect tab.texts(css(".shape"))[1..] == ["With clicks 400 400 600", "In silence 400 400 600"]
  expect tab.texts(css("figcaption span"))
    == ["Silent bars were just the right length", "0 of 30 beats on time", "21 of 21 strokes right"]
  expect tab.texts(css(".landings li"))
    == [1, 2, 3].map(silence => "Silence {silence}: you came out 320 ms behind the band")
  expect tab.count(css(".bar .dot.late")) == 30
}

test "an offset is what's left once the measured delay is taken off, and the delay stays" {
  score = racenica(1)
  tab = warm_tab(delay: 120)
  play_round(tab, score, exact_times(score).map(tap => tap + 440))
  expect tab.texts(css("#verdict h2")) == ["Behind the click"]
  expect tab.has_text(css(".finding p"), "sat 320 ms off the click")
  expect_to_come_out(tab, "behind", [320, 320, 320])
  expect plan(tab) == ["100%", "1 bar", "none"]
  expect tab.texts(css("#delay")) == ["Steady delay: 120 ms"]
}

test "with the whole round 5% fast, the charts show him gaining, and no stroke is wrong" {
  score = racenica(1)
  tab = two_handed_tab()
  meant = hits_never_rejoining(score, [190, 190, 285], [190, 190, 285])
  play_strokes(tab, score, taps_of(meant, [:low, :high, :high]))
  expect tab.texts(css("#verdict h2")) == ["Rushing"]
  expect tab.texts(css("#verdict .badge")) == ["throughout"]
  expect tab.texts(css(".finding p")) == ["Short and long beats alike ran 5% fast."]
  expect plan(tab) == ["100%", "1 bar", "every beat"]
  expect tab.texts(css(".shape"))[1..] == ["With clicks 380 380 570", "In silence 380 380 570"]
  expect tab.texts(css("figcaption span"))
    == ["Silent bars were 70 ms short", "3 of 30 beats on time", "21 of 21 strokes right"]
  expect tab.texts(css(".landings li")) == [1, 2, 3].map(silence => {
    "Silence {silence}: you came out {silence * 210} ms ahead of the band"
  })

  expect tab.count(css(".bar .dot.early")) == 27 and tab.count(css(".bar .dot")) == 30
}

test "a player who rushes only the clicked bars, and never closes the gap, rushes with the clicks" {
  score = racenica(1)
  tab = warm_tab()
  play_round(tab, score, times_of(hits_never_rejoining(score, [190, 190, 285], [200, 200, 300])))
  expect tab.texts(css(".finding"))
    == ["Rushing with the clicks Short and long beats alike ran 5% fast."]
  expect_to_come_out(tab, "ahead of", [140, 280, 420])
  expect plan(tab) == ["100%", "1 bar", "every beat"]
}

test "a player who's adrift with no fault to name is off the click by as much as his last tap" {
  score = racenica(1)
  var taps = List<Int>(), time = 0
  for bar in score.bars() {
    for length in if bar is 3 | 6 | 9 { [370, 370, 555] } else { [400, 400, 600] } {
      taps.push(time)
      time += length
    }
  }

  expect taps.last() == 13_400 - 270
  tab = warm_tab()
  play_round(tab, score, taps)
  expect tab.texts(css("#verdict h2")) == ["Ahead of the click"]
  expect tab.has_text(css(".finding p"), "sat 270 ms off the click")
  expect plan(tab) == ["100%", "1 bar", "none"]
}

test "a rush of just 2% is named, if it carries on through the clicks" {
  score = Score { ..score_of([3, 2, 2], silence: 1), eighth: 300 }
  taps = times_of(hits_never_rejoining(score, [294, 196, 196], [294, 196, 196]))
  expect taps[..4] == [0, 882, 1470, 2058]
  tab = warm_tab()
  tab.click("Practice Lesno")
  play_round(tab, score, taps)
  expect tab.texts(css(".finding"))
    == ["Rushing throughout Short and long beats alike ran 2% fast."]
  expect tab.texts(css("#round-chart figcaption span")) == ["7 of 30 beats on time"]
  expect_to_come_out(tab, "ahead of", [126, 252, 378])
}
