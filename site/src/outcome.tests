import random
import ./dances { starter_set }
import ./faults { Fault }
import ./matching { Hit }
import ./meter { Meter }
import ./players {
  exact_times, hits_by_silence, hits_never_rejoining, hits_playing_on, hits_wrong_in,
  racenica_times_without, times_alone, times_misplacing, times_of, times_playing, with_long_beats,
  without,
}
import ./rounds {
  after_the_hardest_round, any_dance, dance_named, extra_count, headline_of, heard_through_a_wobble,
  judge_times, missed_count, only, standing_after, with_plan,
}
import ./score { Score, Silence }

test "only the last ten rounds are kept, and their numbers go on" {
  var set_list = starter_set()
  dance = set_list.dances[0]
  outcome = judge_times(dance, exact_times(dance.score()), 0)
  for _ in 0..12 { outcome.record_in(edit set_list) }
  expect set_list.dances[0].rounds.map(round => round.number) == [3, 4, 5, 6, 7, 8, 9, 10, 11, 12]
}

test "a dance stops being ready after a faulty round, but not after one that he sat out" {
  var set_list = starter_set()
  dance = dance_named("Račenica", 4)
  judge_times(dance, exact_times(dance.score()), 0).record_in(edit set_list)
  judge_times(dance, [], 0).record_in(edit set_list)
  expect set_list.dances.map(saved => saved.standing.mark)
    == [:ready, :unmarked, :unmarked, :unmarked, :unmarked]
  judge_times(dance, times_alone(dance.score(), [200, 200, 250]), 0).record_in(edit set_list)
  expect set_list.dances[0].standing.mark == :unmarked
}

test "a round isn't recorded if its dance has been given other groups" {
  var set_list = starter_set()
  dance = set_list.dances[0]
  outcome = judge_times(dance, exact_times(dance.score()), 0)
  set_list.dances[0].pattern.meter = Meter(5, [2, 3])
  before = copy set_list
  outcome.record_in(edit set_list)
  expect set_list == before
}

// The bar and the beat that the tap at this time was matched to, both counted from 1.
fn place_of(outcome: Outcome, tap: Int) -> (Int, Int) {
  hit = outcome.played.hits.first_where(hit => hit.at == tap) else panic("he tapped then")
  (outcome.played.score.bar_of(hit.step) + 1, outcome.played.score.beat_of(hit.step) + 1)
}

test "a player who misplaces the long beat and misses a tap has missed only that beat" {
  dance = dance_named("Račenica", 3)
  taps = times_alone(dance.score(), [200, 150, 350]).filter(tap => tap != 4600)
  outcome = judge_times(dance, taps, 0)
  expect [4900, 5600, 6000, 6300, 7000].map(tap => place_of(outcome, tap))
    == [(4, 3), (5, 1), (5, 2), (5, 3), (6, 1)]
  expect missed_count(outcome.played) == 1 and outcome.played.hit_on(10) is none
  expect outcome.verdict == only(:misplaced(2, -100), :in_silence)
  expect headline_of(outcome) == "Long beat misplaced"
  expect outcome.next == Plan { silence: 3, subdivided: [1] }
}

test "a player who stretches the long beat and misses a tap keeps his other beats" {
  dance = dance_named("Račenica", 4)
  taps = times_alone(dance.score(), [200, 200, 400])
  outcome = judge_times(dance, taps.filter(tap => tap != 3200), 0)
  expect outcome.played.hits
    == judge_times(dance, taps, 0).played.hits.filter(hit => hit.at != 3200)
  expect [4400, 6000, 7600].map(tap => place_of(outcome, tap)) == [(4, 1), (5, 1), (6, 1)]
  expect headline_of(outcome) == "Long beat stretched"
}

test "a missed tap costs only itself in an exact silence, though he stretched the other two" {
  dance = dance_named("Račenica", 2)
  meant = hits_by_silence(dance.score(), [[200, 200, 400], [200, 200, 300], [200, 200, 400]])
    .filter(hit => hit.at != 9800)
  outcome = judge_times(dance, times_of(meant), 0)
  expect outcome.played.hits == meant
  expect outcome.verdict == only(:stretched(2, 40), :in_silence)
  expect outcome.next == Plan { silence: 2, subdivided: [2] }
}

test "Čoček that's played as 2+2+2+4 has a stretched long beat" {
  dance = dance_named("Čoček", each(2, 3, 4))
  outcome = judge_times(dance, times_alone(dance.score(), [200, 200, 200, 400]), 0)
  expect outcome.verdict == only(:stretched(3, 40), :in_silence)
  expect outcome.next == Plan { ..dance.standing.plan, subdivided: [3] }
}

test "Kopanica that's played as 2+2+4+2+2 has a stretched long beat" {
  dance = dance_named("Kopanica", each(2, 3, 4))
  outcome = judge_times(dance, times_alone(dance.score(), [200, 200, 400, 200, 200]), 0)
  expect outcome.verdict == only(:stretched(2, 40), :in_silence)
  expect outcome.next == Plan { ..dance.standing.plan, subdivided: [2] }
}

test "a long beat that's held for over four eighths, bar after bar, is stretched" {
  dance = dance_named(each("Račenica", "Čoček"), each(2, 3, 4))
  taps = times_alone(dance.score(), with_long_beats(dance.pattern.meter, each(425, 450)))
  expect headline_of(judge_times(dance, taps, 0)) == "Long beat stretched"
}

test "a long beat that alone changes the bar's length is squeezed or stretched" {
  dance = dance_named("Račenica", 2)
  (length, fault) = each((270, Fault.squeezed(2, 27)), (330, Fault.stretched(2, 33)))
  outcome = judge_times(dance, times_alone(dance.score(), [200, 200, length]), 0)
  expect outcome.verdict == only(fault, :in_silence)
  expect outcome.next == Plan { silence: 2, subdivided: [2] }
  expect headline_of(judge_times(dance, times_alone(dance.score(), [184, 184, 276]), 0))
    == "Rushing"
}

test "through a wobbly hand, a squeezed long beat is seldom called a rush" {
  set_time_limit(120s)
  dance = dance_named("Račenica", 1)
  heard = heard_through_a_wobble(dance, times_alone(dance.score(), [200, 200, 250]))
  expect heard.count(text => text.contains("Rushing")) <= 30
  expect heard.count(text => text.contains("squeezed") or text.contains("evened out")) > 150
}

test "a wobbly hand with no habit is clean in 19 rounds of 20" {
  set_time_limit(120s)
  dance = dance_named("Račenica", each(1, 2, 3, 4))
  heard = heard_through_a_wobble(dance, exact_times(dance.score()))
  expect heard.count(text => text == "You held it") >= 285
}

test "a wobbly hand that misses a silent downbeat is seldom faulted for it" {
  set_time_limit(120s)

  // In Pajduška's short bar, a wobble passes for a change of pace more often.
  (name, fewest) = each(("Račenica", 285), ("Pajduška", 275))
  dance = dance_named(name, 2)
  taps = without(exact_times(dance.score()), dance.score().step(each(2, 3, 4), 0))
  expect heard_through_a_wobble(dance, taps).count(text => text == "You held it") >= fewest
}

test "one missed tap leaves a dance ready, and so does one bad bar that keeps him with the band" {
  score = dance_named("Račenica", 4).score()
  for step in score.steps() {
    expect after_the_hardest_round(without(exact_times(score), step)) == ("You held it", [], :ready)
  }

  for bar in score.silent_bars() {
    expect after_the_hardest_round(times_of(hits_wrong_in(score, [bar], [200, 200, 200])))
      == ("You held it", [], :unmarked)
    expect after_the_hardest_round(times_of(hits_wrong_in(score, [bar], [233, 233, 234])))
      == ("You held it", [], :ready)
  }
}

test "a player who's on every beat, and taps the long one's last eighth too, has misplaced none" {
  dance = dance_named("Čoček", 4)
  score = dance.score()
  extras = score.silent_bars().map(bar => score.time_of(score.step(bar, 3)) + 2 * score.eighth)
  outcome = judge_times(dance, (exact_times(score) + extras).sorted(), 0)
  expect headline_of(outcome) == "You held it"
  expect (outcome.played.on_time_count(), extra_count(outcome.played)) == (76, 12)
}

test "a player who evens the long beat out, plays on and misses a tap keeps his other beats" {
  // He misses the downbeat after his first silence, or in Lesno the tap that ends its long beat.
  (name, silence, missed) = each(("Kopanica", 3, 8320), ("Pajduška", 4, 5200), ("Lesno", 1, 4800))
  dance = dance_named(name, Silence(silence))
  meant = hits_playing_on(dance.score(), with_long_beats(dance.pattern.meter, 200), :rejoins)
  fewer = meant.filter(hit => hit.at != missed)
  outcome = judge_times(dance, times_of(fewer), 0)
  expect fewer.size == meant.size - 1 and outcome.played.hits == fewer
  expect not headline_of(outcome).contains("stretched")
}

test "a player who waits for the next downbeat to rejoin is still told of his squeeze" {
  dance = dance_named("Račenica", each(1, 2))
  outcome =
    judge_times(dance, times_of(hits_playing_on(dance.score(), [200, 200, 250], :waits_it_out)), 0)
  expect headline_of(outcome) == "Long beat squeezed"
  expect outcome.next == Plan { ..dance.standing.plan, subdivided: [2] }
}

test "a rusher who plays on until he hears the clicks isn't slowed for one missed tap" {
  dance = dance_named("Kopanica", 4)
  taps = times_of(hits_playing_on(dance.score(), [170, 170, 255, 170, 170], :rejoins))
  outcome = judge_times(dance, without(taps, 1), 0)
  expect headline_of(outcome) == "Rushing" and outcome.next.speed == 100
}

test "one tap that's 100 ms late doesn't make a good round unsteady, or lower its tempo" {
  dance = dance_named("Račenica", 1)
  var taps = exact_times(dance.score())
  taps[each(4, 7)] += 100
  outcome = judge_times(dance, taps, 0)
  expect headline_of(outcome) == "You held it" and outcome.next == Plan { silence: 2 }
}

test "a player who dodges the long beat is told so, and isn't ready" {
  taps = racenica_times_without(4, [3600, 5000, 6400, 7800, 12_000, 13_400, 14_800, 16_200])
  expect after_the_hardest_round(taps) == ("Long beat left out", [1], :unmarked)
  expect judge_times(dance_named("Račenica", 4), taps, 0).next
    == Plan { silence: 4, subdivided: [1] }
}

test "a beat that's left out of every silent bar is counted into, and then slowed" {
  (dance, taps) = (dance_named("Račenica", 1), racenica_times_without(1, [3600, 7800, 12_000]))
  first = judge_times(dance, taps, 0)
  expect headline_of(first) == "Long beat left out" and first.next == Plan { subdivided: [1] }
  second = judge_times(with_plan(dance, first.next), taps, 0)
  expect second.verdict == first.verdict and second.next == Plan { speed: 90, subdivided: [1] }
}

test "a beat may be missed twice but not three times, and two such beats are unsteady" {
  expect after_the_hardest_round(racenica_times_without(4, [3200, 13_000]))
    == ("You held it", [], :ready)
  expect after_the_hardest_round(racenica_times_without(4, [3200, 13_000, 22_800]))
    == ("Beat 2 left out", [0], :unmarked)
  expect after_the_hardest_round(racenica_times_without(4, [
    3200, 13_000, 22_800, 6400, 16_200, 20_400,
  ])) == ("Unsteady", [], :unmarked)
}

test "a player who comes out of two silences an eighth ahead held it, but is no longer ready" {
  var set_list = starter_set()
  dance = dance_named("Račenica", 4)
  exact = exact_times(dance.score())
  judge_times(dance, exact, 0).record_in(edit set_list)
  expect set_list.dances[0].standing.mark == :ready

  taps = exact.map(tap => if tap is 4200..=8400 | 12_600..=16_800 { tap - 200 } else { tap })
  outcome = judge_times(dance, taps, 0)
  outcome.record_in(edit set_list)
  expect headline_of(outcome) == "You held it"
    and set_list.dances[0].standing.plan == dance.standing.plan
  expect set_list.dances[0].standing.mark == :unmarked
}

test "a player who comes out a little ahead, or misses the downbeat there, is ready" {
  score = dance_named("Račenica", 4).score()
  expect after_the_hardest_round(times_alone(score, [196, 196, 294])) == ("You held it", [], :ready)
  expect after_the_hardest_round(racenica_times_without(4, [16_800])) == ("You held it", [], :ready)
}

test "seven tenths of an eighth from the band is ready, and any more isn't" {
  late_by = each(-141, -140, 140, 141, 250)
  mark: Mark = if late_by is -140 | 140 { :ready } else { :unmarked }
  landing = each(8400, 16_800, 25_200)
  taps = (racenica_times_without(4, [landing]) + [landing + late_by]).sorted()
  expect after_the_hardest_round(taps) == ("You held it", [], mark)
}

test "a silence that he doesn't play to its end keeps a dance from being ready" {
  taps = racenica_times_without(4, [24_600, 25_200])
  expect after_the_hardest_round(taps) == ("You held it", [], :unmarked)
  expect judge_times(dance_named("Račenica", 4), taps, 0).silences_off_the_band() == [2]
}

// The claim starts from the chart's figure, and this from where he really was.
test "a player who slips in one bar is ready just if he comes out near the band" (seed: u32) {
  set_time_limit(120s)
  var dice = random.new(seed)
  for _ in 0..3 {
    dance = with_plan(any_dance(edit dice), Plan { silence: 4 })
    (score, silence) = (dance.score(), dice.below(3))
    landing = score.step_after(silence)
    from = score.time_of(landing - dice.below(score.step(4, 0)))
    slip = score.eighth * dice.between(-100, 100) / 100
    taps = exact_times(score).map(tap => {
      if from <= tap <= score.time_of(landing) { tap + slip } else { tap }
    })

    mark: Mark = if slip.abs() * 10 <= score.eighth * 7 { :ready } else { :unmarked }
    expect standing_after(judge_times(dance, taps, 0)).mark == mark
  }
}

test "in any meter at any tempo, one missed tap leaves an exact round ready" (seed: u32) {
  set_time_limit(120s)
  var dice = random.new(seed)
  dance = with_plan(any_dance(edit dice), Plan { silence: 4 })
  (score, landing) = (dance.score(), dance.score().step_after(dice.below(3)))
  for missed in [landing - 1, landing, dice.below(score.step_count())] {
    expect standing_after(judge_times(dance, without(exact_times(score), missed), 0)).mark == :ready
  }
}

test "one missed tap and one that's far off leave the exact ones on time" {
  taps = (racenica_times_without(3, [4200, 5600]) + [5350]).sorted()
  played = judge_times(dance_named("Račenica", 3), taps, 0).played
  expect (played.on_time_count(), played.score.step_count()) == (46, 48)
  expect played.landing_error(0) == 0
  expect played.counted_hits().filter(hit => not hit.is_on_time(played.score))
    == [Hit { at: 5350, step: 12 }]
}

test "two missed taps of different beats don't lower the tempo" {
  outcome = judge_times(dance_named("Račenica", 1), racenica_times_without(1, [3600, 7400]), 0)
  expect headline_of(outcome) == "You held it" and outcome.next == Plan { silence: 2 }
}

test "a downbeat that's late or early in each silent bar is misplaced, and the long beat isn't blamed" {
  (name, silence, size, leading_beat) =
    each(("Račenica", 1, 100, 2), ("Račenica", 2, 100, 2), ("Kopanica", 1, 80, 4))
  (dance, late_by) = (dance_named(name, Silence(silence)), each(size, -size))
  taps = times_misplacing(dance.score(), dance.score().silent_bars(), 0, late_by)
  outcome = judge_times(dance, taps, 0)
  expect outcome.verdict == only(:misplaced(0, late_by), :in_silence)
  expect headline_of(outcome) == "Beat 1 misplaced"
  expect outcome.next == Plan { ..dance.standing.plan, subdivided: [leading_beat] }
}

test "Čoček that's played as 2+3+2+3 has beat 2 stretched, which is ticked out and then slowed" {
  dance = dance_named("Čoček", 1)
  taps = times_alone(dance.score(), [200, 300, 200, 300])
  expect taps.filter(tap => 3384 <= tap <= 5452) == [3384, 3760, 4324, 4700, 5264, 5452]
  first = judge_times(dance, taps, 0)
  expect headline_of(first) == "Beat 2 stretched"
    and first.verdict == only(:stretched(1, 30), :in_silence)
  expect first.next == Plan { subdivided: [1] }
  second = judge_times(with_plan(dance, first.next), taps, 0)
  expect second.next == Plan { speed: 90, subdivided: [1] }
}

test "a first beat that's half an eighth too long or too short is named, and isn't unsteady" {
  dance = dance_named("Račenica", each(1, 2))
  (length, name, fault) = each(
    (250, "Beat 1 stretched", Fault.stretched(0, 25)),
    (150, "Beat 1 squeezed", Fault.squeezed(0, 15)),
  )
  outcome = judge_times(dance, times_alone(dance.score(), [length, 200, 300]), 0)
  expect headline_of(outcome) == name and outcome.verdict == only(fault, :in_silence)
  expect outcome.next == Plan { ..dance.standing.plan, subdivided: [0] }
}

test "the right rhythm, over an eighth off the click, gets no help" {
  dance = dance_named("Račenica", 1)
  (late_by, name) = each((320, "Behind the click"), (-250, "Ahead of the click"))
  outcome = judge_times(dance, exact_times(dance.score()).map(tap => tap + late_by), 0)
  expect headline_of(outcome) == name and outcome.next == dance.standing.plan
  expect outcome.verdict == only(:off_the_click(late_by), :with_clicks)
  expect [0, 1, 2].all(silence => outcome.played.landing_error(silence) == late_by)
}

test "a whole round of 3+2+2 on the band's downbeats is regrouped, and not off the click" {
  dance = dance_named("Račenica", 1)
  taps = times_playing(dance.score(), [300, 200, 200], [300, 200, 200])
  expect headline_of(judge_times(dance, taps, 0)) == "Regrouped as 3+2+2"
}

test "a rush or a drag that carries on through the clicks is named, and is no regrouping" {
  dance = dance_named("Račenica", 1)
  (lengths, name, next) = each(
    ([190, 190, 285], "Rushing", Plan { subdivided: [0, 1, 2] }),
    ([210, 210, 315], "Dragging", Plan { speed: 90 }),
  )
  outcome = judge_times(dance, times_of(hits_never_rejoining(dance.score(), lengths, lengths)), 0)
  expect headline_of(outcome) == name and outcome.next == next
}

test "a player who rushes the silences, and never closes the gap, is rushing" {
  dance = dance_named("Račenica", 1)
  taps = times_of(hits_never_rejoining(dance.score(), [200, 200, 300], [180, 180, 270]))
  outcome = judge_times(dance, taps, 0)
  expect outcome.verdict == only(:rushed(11), :in_silence) and outcome.next.subdivided == [0, 1, 2]
  expect [0, 1, 2].map(silence => outcome.played.landing_error(silence) else 0)
    == [-140, -280, -420]
}

// No dance has some of these scores' tempos, so this takes the delay off as `judge_round` does.
test "in any meter at any tempo, a missed tap and a measured delay are no fault" (
  score: Score,
  missed: u8,
  delay: i8,
) {
  late = exact_times(score).map(at => Tap { at: at + Int(delay) * 4, stroke: :low })
  times = without_delay(late, Int(delay) * 4).map(tap => tap.at)
  played = Performance(score, without(times, Int(missed) % times.size))
  expect diagnose(played) == :judged([]) and played.on_time_count() == times.size - 1
}
