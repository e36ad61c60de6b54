import test_tabs { css }
import ./drummer { QuietSpeaker, play_exactly, play_round, warm_tab }
import ./players { racenica, times_alone }
import ./speaker { Speaker }

with test_tabs, Speaker = QuietSpeaker {}

test "rounds are listed as they were played, newest first, apart from one with no taps" {
  tab = warm_tab()
  (first, second) = (racenica(1), racenica(2))
  play_round(tab, first, [])
  expect tab.count(css("#history")) == 0
  play_exactly(tab, first)

  // Six of the 39 beats are late.
  play_round(tab, second, times_alone(second, [250, 150, 300]))
  tab.reload()
  expect tab.texts(css("#history tbody tr"))
    == ["2 Beat 2 misplaced 100% 2 bars 84%", "1 You held it 100% 1 bar 100%"]
}

test "a dance is ready once its hardest round has been held" {
  tab = warm_tab()
  for silence in 1..=4 {
    expect not tab.is_visible("Ready")
    score = racenica(silence)
    play_exactly(tab, score)
  }

  expect tab.is_visible("Ready") and tab.has_text(css("#verdict"), "Živeli!")
}
