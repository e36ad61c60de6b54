import test_tabs { css, wait }
import ./drummer {
  QuietSpeaker, marks, plan, play_exactly, play_long_silences, play_round, prompt, tap_along,
  warm_tab, warm_up_with,
}
import ./players { exact_times, hits_wrong_in, racenica, score_of, times_alone, times_of, without }
import ./speaker { Speaker }

with test_tabs, Speaker = QuietSpeaker {}

test "a long delay and a missed tap don't spoil a good round" {
  tab = warm_tab(delay: 420)
  play_round(tab, racenica(1), without(exact_times(racenica(1)), 7).map(tap => tap + 420))
  expect tab.texts(css("#verdict h2")) == ["You held it"] and prompt(tab) == "You held it"
  expect tab.texts(css("#next")) == ["Next round: The silences grow to 2 bars."]
  expect plan(tab) == ["100%", "2 bars", "none"]
}

test "the round waits for a last tap that's delayed past its end" {
  tab = warm_tab(delay: 500)
  tab.click("Practice Kopanica")
  score = Score { ..score_of([2, 2, 3, 2, 2], silence: 1), eighth: 160 }
  play_round(tab, score, exact_times(score).map(tap => tap + 500))
  expect tab.texts(css("#round-chart figcaption span")) == ["50 of 50 beats on time"]
}

test "each fault is named, and gets its own help" {
  cases: List<(List<Int>, Text, Text)> = [
    ([200, 200, 250], "Long beat squeezed", "beat 3"),
    ([200, 250, 250], "Long beat misplaced", "beat 2"),
    ([200, 300, 200], "Regrouped as 2+3+2", "beats 2 and 3"),
    ([184, 184, 276], "Rushing", "every beat"),
  ]
  (lengths, name, subdivided) = cases[each(0..4)]
  tab = warm_tab()
  play_round(tab, racenica(1), times_alone(racenica(1), lengths))
  expect tab.texts(css("#verdict h2")) == [name]
  expect tab.texts(css("#verdict .badge")) == ["in the silence"]
  expect plan(tab) == ["100%", "1 bar", subdivided]
}

test "a lasting fault is subdivided and then slowed, in that dance alone, and that's saved" {
  tab = warm_tab()
  for _ in 0..2 {
    play_round(tab, racenica(1), times_alone(racenica(1), [200, 200, 250]))
  }

  expect tab.has_text(css("#verdict"), "it lasted 2.5 eighths, and it needs 3.")
  first_bar = Speaker.play.calls[2].args.clicks.filter(click => 2800 <= click.at < 4200)
  expect first_bar.map(click => click.at - 2800) == [0, 400, 800, 1000, 1200]

  tab.reload()
  expect plan(tab) == ["90%", "1 bar", "beat 3"]
  expect tab.texts(css("#stage header p")) == ["7/8 at 270 eighths a minute"]
  expect tab.texts(css("#drum .subdivided")) == ["3"]
  expect tab.texts(css("figcaption span")) == ["10 bars, about 19 seconds"]
  expect tab.texts(css("#history tbody tr")).first() == "2 Long beat squeezed 100% 1 bar 90%"
  tab.click("Listen")
  expect Speaker.play.calls[3].args.clicks[1].at == 222
  tab.click("Practice Lesno")
  expect plan(tab) == ["100%", "1 bar", "none"]
}

test "the speaker gets the plan's ticks in each clicked bar, and nothing in a silent one" {
  tab = warm_tab()
  play_round(tab, racenica(1), times_alone(racenica(1), [200, 250, 250]))
  tab.click("Start round")
  times = Speaker.play.calls[2].args.clicks.map(click => click.at - 2800)
  expect times.filter(time => time >= 0)
    == [0, 1, 3, 4, 6, 7, 9].flat_map(bar => [0, 400, 600, 800].map(time => bar * 1400 + time))
}

test "nothing on the page keeps time during a silence" {
  tab = warm_tab()
  tab.click("Start round")
  tap_along(tab, [], 3300, 2700)
  expect tab.texts(css(".sounding")) == ["3"]
  wait(300ms)
  silent_screen = tab.screen()
  for _ in 0..5 {
    wait(200ms)
    expect tab.texts(css("#drum .title")) == ["Hold it"]
    expect tab.count(css(".sounding, .current")) == 0 and tab.screen() == silent_screen
  }
}

test "a round that's cut short goes quiet, and counts for nothing" {
  tab = warm_tab()
  tab.press("s")
  tap_along(tab, exact_times(racenica(1))[..27], 3300, 12_100)
  hushes = Speaker.hush.calls.size
  match each(0..4) {
    0 => tab.click("Stop")
    1 => tab.press("escape")
    2 => tab.click("Practice Lesno")
    else => {
      tab.hide()
      tab.show()
    }
  }

  expect Speaker.hush.calls.size > hushes
  wait(5s)
  tab.click("Practice Račenica")
  expect tab.count(css("#verdict")) == 0 and plan(tab) == ["100%", "1 bar", "none"]
}

test "a round with no taps changes nothing, and late taps start nothing" {
  tab = warm_tab()
  play_round(tab, racenica(1), [])
  tab.press("space")
  expect tab.texts(css("#verdict h2")) == ["Too few taps to judge"]
  expect plan(tab) == ["100%", "1 bar", "none"] and tab.is_enabled("Start round")
}

test "F and J tap too, and both at once are one stroke" {
  tab = warm_tab()
  tab.click("Start round")
  wait(3300ms)
  tab.press("f")
  wait(20ms)
  tab.press("j")
  wait(380ms)
  tab.press("j")
  expect tab.count(css(".bar .dot")) == 2
}

test "starting twice plays one round" {
  tab = warm_tab()
  tab.press("s")
  tab.press("s")
  tab.press("l")
  expect Speaker.play.calls.size == 2
}

test "a second warm-up replaces the delay, unless it fails" {
  tab = warm_tab(delay: 40)
  warm_up_with(tab, 250, button: "Warm up again")
  tab.click("Warm up again")
  wait(10s)
  expect tab.texts(css("#delay")) == ["Steady delay: 250 ms"]
}

test "the replay has his taps without the delay, and every beat of the band's" {
  tab = warm_tab(delay: 200)
  taps = times_alone(racenica(1), [200, 200, 250])
  play_round(tab, racenica(1), taps.map(tap => tap + 200))
  tab.click("Hear it back")
  clicks = Speaker.play.calls[2].args.clicks
  expect clicks.filter(click => click.voice == :tap).map(click => click.at) == taps
  expect clicks.filter(click => click.voice != :tap).map(click => click.at)
    == exact_times(racenica(1))

  wait(4s)
  expect tab.count(css(".bar:nth-child(3).current")) == 1
  tab.click("Stop the replay")
  expect tab.is_enabled("Hear it back") and tab.count(css("#history tbody tr")) == 1
}

test "the player can overrule the coach, between rounds" {
  tab = warm_tab()
  play_exactly(tab, racenica(1))
  tab.type("Next tempo", "80%")
  tab.type("Next silences", "3 bars")
  expect tab.texts(css("#next"))
    == ["Next round: The tempo drops to 80% of the band's. The silences grow to 3 bars."]

  slower = Score { ..racenica(1), eighth: 250, silence: 3 }
  play_exactly(tab, slower)
  expect prompt(tab) == "You held it" and plan(tab) == ["90%", "3 bars", "none"]
  tab.click("Start round")
  expect tab.is_disabled("Next tempo") and tab.is_disabled("Next silences")
}

test "a beat that's left out is named, with its count of bars, and gets its help" {
  score = racenica(4)
  dodged = [3600, 5000, 6400, 7800, 12_000, 13_400, 14_800, 16_200]
  tab = play_long_silences(exact_times(score).filter(tap => not dodged.has(tap)))
  expect tab.texts(css("#verdict h2")) == ["Long beat left out"] and not tab.is_visible("Ready")
  expect tab.texts(css(".finding p"))
    == ["It had no tap in 8 of 12 silent bars. Count out beat 2 to place it."]
  expect plan(tab) == ["100%", "4 bars", "beat 2"]
}

test "a clean, hardest round says which silences kept it from Ready, and takes the mark away" {
  set_time_limit(120s)
  score = racenica(4)
  tab = play_long_silences(times_alone(score, [196, 196, 294]))
  expect tab.texts(css(".landings li"))[0] == "Silence 1: you came out 112 ms ahead of the band"
  expect marks(tab) == ["Ready"] and tab.has_text(css("#verdict"), "Živeli!")

  play_round(tab, score, times_of(hits_wrong_in(score, [2, 8], [200, 200, 200])))
  expect tab.texts(css("#verdict h2")) == ["You held it"] and marks(tab) == []
  expect tab.texts(css("#verdict p")) == [
    "Silences 1 and 2 kept this dance from Ready. "
      + "Play each silence to its end, and come out within 140 ms of the band.",
    "Next round: The same again.",
  ]
}

test "a silence that he doesn't play to its end is named in the verdict and in the chart" {
  score = racenica(4)
  tab = play_long_silences(exact_times(score).filter(tap => tap != 24_600 and tap != 25_200))
  expect tab.texts(css("#verdict h2")) == ["You held it"]
  expect marks(tab) == []
  expect tab.texts(css("#round-chart figcaption span")) == ["55 of 57 beats on time"]
  expect tab.texts(css("#verdict p"))[0].starts_with("Silence 3 kept this dance from Ready.")
  expect tab.texts(css(".landings li"))[2] == "Silence 3: you didn't play to its end"
}
