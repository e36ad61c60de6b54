import random
import ./dances { starter_set }
import ./faults { Fault }
import ./meter { Meter }
import ./players {
  exact_times, hits_never_rejoining, hits_playing_on, hits_wrong_in, racenica_times_without,
  times_alone, times_misplacing, times_of, times_playing, with_long_beats, without,
}
import ./rounds {
  after_the_hardest_round, any_dance, dance_named, extra_count, headline_of, heard_through_a_wobble,
  judge_times, only, standing_after, with_plan,
}
import ./score { Score, Silence }

test "only the last ten rounds are kept, and their numbers go on" {
  var set_list = starter_set()
  dance = set_list.dances[0]
  outcome = judge_times(dance, exact_times(dance.score()), 0)
  for _ in 0..12 { outcome.record_in(edit set_list) }
  expect set_list.dances[0].rounds.map(round => round.number) == [3, 4, 5, 6, 7, 8, 9, 10, 11, 12]
}

test "a dance stops being ready after a faulty round, but not after one that he sat out" {
  var set_list = starter_set()
  dance = dance_named("Račenica", 4)
  judge_times(dance, exact_times(dance.score()), 0).record_in(edit set_list)
  judge_times(dance, [], 0).record_in(edit set_list)
  expect set_list.dances.map(saved => saved.standing.mark)
    == [:ready, :unmarked, :unmarked, :unmarked, :unmarked]
  judge_times(dance, times_alone(dance.score(), [200, 200, 250]), 0).record_in(edit set_list)
  expect set_list.dances[0].standing.mark == :unmarked
}

test "a round isn't recorded if its dance has been given other groups" {
  var set_list = starter_set()
  dance = set_list.dances[0]
  outcome = judge_times(dance, exact_times(dance.score()), 0)
  set_list.dances[0].pattern.meter = Meter(5, [2, 3])
  before = copy set_list
  outcome.record_in(edit set_list)
  expect set_list == before
}

test "Čoček that's played as 2+2+2+4 has a stretched long beat" {
  dance = dance_named("Čoček", each(2, 3, 4))
  outcome = judge_times(dance, times_alone(dance.score(), [200, 200, 200, 400]), 0)
  expect outcome.verdict == only(:stretched(3, 40), :in_silence)
  expect outcome.next == Plan { ..dance.standing.plan, subdivided: [3] }
}

test "Kopanica that's played as 2+2+4+2+2 has a stretched long beat" {
  dance = dance_named("Kopanica", each(2, 3, 4))
  outcome = judge_times(dance, times_alone(dance.score(), [200, 200, 400, 200, 200]), 0)
  expect outcome.verdict == only(:stretched(2, 40), :in_silence)
  expect outcome.next == Plan { ..dance.standing.plan, subdivided: [2] }
}

test "a long beat that's held for over four eighths, bar after bar, is stretched" {
  dance = dance_named(each("Račenica", "Čoček"), each(2, 3, 4))
  taps = times_alone(dance.score(), with_long_beats(dance.pattern.meter, each(425, 450)))
  expect headline_of(judge_times(dance, taps, 0)) == "Long beat stretched"
}

test "a long beat that alone changes the bar's length is squeezed or stretched" {
  dance = dance_named("Račenica", 2)
  (length, fault) = each((270, Fault.squeezed(2, 27)), (330, Fault.stretched(2, 33)))
  outcome = judge_times(dance, times_alone(dance.score(), [200, 200, length]), 0)
  expect outcome.verdict == only(fault, :in_silence)
  expect outcome.next == Plan { silence: 2, subdivided: [2] }
  expect headline_of(judge_times(dance, times_alone(dance.score(), [184, 184, 276]), 0))
    == "Rushing"
}

test "through a wobbly hand, a squeezed long beat is seldom called a rush" {
  set_time_limit(120s)
  dance = dance_named("Račenica", 1)
  heard = heard_through_a_wobble(dance, times_alone(dance.score(), [200, 200, 250]))
  expect heard.count(text => text.contains("Rushing")) <= 30
  expect heard.count(text => text.contains("squeezed") or text.contains("evened out")) > 150
}

test "a wobbly hand with no habit is clean in 19 rounds of 20" {
  set_time_limit(120s)
  dance = dance_named("Račenica", each(1, 2, 3, 4))
  heard = heard_through_a_wobble(dance, exact_times(dance.score()))
  expect heard.count(text => text == "You held it") >= 285
}

test "one missed tap leaves a dance ready, and so does one bad bar that keeps him with the band" {
  score = dance_named("Račenica", 4).score()
  for step in score.steps() {
    expect after_the_hardest_round(without(exact_times(score), step)) == ("You held it", [], :ready)
  }

  for bar in score.silent_bars() {
    expect after_the_hardest_round(times_of(hits_wrong_in(score, [bar], [200, 200, 200])))
      == ("You held it", [], :unmarked)
    expect after_the_hardest_round(times_of(hits_wrong_in(score, [bar], [233, 233, 234])))
      == ("You held it", [], :ready)
  }
}

test "a player who's on every beat, and taps the long one's last eighth too, has misplaced none" {
  dance = dance_named("Čoček", 4)
  score = dance.score()
  extras = score.silent_bars().map(bar => score.time_of(score.step(bar, 3)) + 2 * score.eighth)
  outcome = judge_times(dance, (exact_times(score) + extras).sorted(), 0)
  expect headline_of(outcome) == "You held it"
  expect (outcome.played.on_time_count(), extra_count(outcome.played)) == (76, 12)
}

test "a player who waits for the next downbeat to rejoin is still told of his squeeze" {
  dance = dance_named("Račenica", each(1, 2))
  outcome =
    judge_times(dance, times_of(hits_playing_on(dance.score(), [200, 200, 250], :waits_it_out)), 0)
  expect headline_of(outcome) == "Long beat squeezed"
  expect outcome.next == Plan { ..dance.standing.plan, subdivided: [2] }
}

test "one tap that's 100 ms late doesn't make a good round unsteady, or lower its tempo" {
  dance = dance_named("Račenica", 1)
  var taps = exact_times(dance.score())
  taps[each(4, 7)] += 100
  outcome = judge_times(dance, taps, 0)
  expect headline_of(outcome) == "You held it" and outcome.next == Plan { silence: 2 }
}

test "a player who comes out of two silences an eighth ahead held it, but is no longer ready" {
  var set_list = starter_set()
  dance = dance_named("Račenica", 4)
  exact = exact_times(dance.score())
  judge_times(dance, exact, 0).record_in(edit set_list)
  expect set_list.dances[0].standing.mark == :ready

  taps = exact.map(tap => if tap is 4200..=8400 | 12_600..=16_800 { tap - 200 } else { tap })
  outcome = judge_times(dance, taps, 0)
  outcome.record_in(edit set_list)
  expect headline_of(outcome) == "You held it"
    and set_list.dances[0].standing.plan == dance.standing.plan
  expect set_list.dances[0].standing.mark == :unmarked
}

test "a player who comes out a little ahead, or misses the downbeat there, is ready" {
  score = dance_named("Račenica", 4).score()
  expect after_the_hardest_round(times_alone(score, [196, 196, 294])) == ("You held it", [], :ready)
  expect after_the_hardest_round(racenica_times_without(4, [16_800])) == ("You held it", [], :ready)
}

test "seven tenths of an eighth from the band is ready, and any more isn't" {
  late_by = each(-141, -140, 140, 141, 250)
  mark: Mark = if late_by is -140 | 140 { :ready } else { :unmarked }
  landing = each(8400, 16_800, 25_200)
  taps = (racenica_times_without(4, [landing]) + [landing + late_by]).sorted()
  expect after_the_hardest_round(taps) == ("You held it", [], mark)
}

test "a silence that he doesn't play to its end keeps a dance from being ready" {
  taps = racenica_times_without(4, [24_600, 25_200])
  expect after_the_hardest_round(taps) == ("You held it", [], :unmarked)
  expect judge_times(dance_named("Račenica", 4), taps, 0).silences_off_the_band() == [2]
}

// The claim starts from the chart's figure, and this from where he really was.
test "a player who slips in one bar is ready just if he comes out near the band" (seed: u32) {
  set_time_limit(120s)
  var dice = random.new(seed)
  for _ in 0..3 {
    dance = with_plan(any_dance(edit dice), Plan { silence: 4 })
    (score, silence) = (dance.score(), dice.below(3))
    landing = score.step_after(silence)
    from = score.time_of(landing - dice.below(score.step(4, 0)))
    slip = score.eighth * dice.between(-100, 100) / 100
    taps = exact_times(score).map(tap => {
      if from <= tap <= score.time_of(landing) { tap + slip } else { tap }
    })

    mark: Mark = if slip.abs() * 10 <= score.eighth * 7 { :ready } else { :unmarked }
    expect standing_after(judge_times(dance, taps, 0)).mark == mark
  }
}

test "in any meter at any tempo, one missed tap leaves an exact round ready" (seed: u32) {
  set_time_limit(120s)
  var dice = random.new(seed)
  dance = with_plan(any_dance(edit dice), Plan { silence: 4 })
  (score, landing) = (dance.score(), dance.score().step_after(dice.below(3)))
  for missed in [landing - 1, landing, dice.below(score.step_count())] {
    expect standing_after(judge_times(dance, without(exact_times(score), missed), 0)).mark == :ready
  }
}

test "a downbeat that's late or early in each silent bar is misplaced, and the long beat isn't blamed" {
  (name, silence, size, leading_beat) =
    each(("Račenica", 1, 100, 2), ("Račenica", 2, 100, 2), ("Kopanica", 1, 80, 4))
  (dance, late_by) = (dance_named(name, Silence(silence)), each(size, -size))
  taps = times_misplacing(dance.score(), dance.score().silent_bars(), 0, late_by)
  outcome = judge_times(dance, taps, 0)
  expect outcome.verdict == only(:misplaced(0, late_by), :in_silence)
  expect headline_of(outcome) == "Beat 1 misplaced"
  expect outcome.next == Plan { ..dance.standing.plan, subdivided: [leading_beat] }
}

test "Čoček that's played as 2+3+2+3 has beat 2 stretched, which is ticked out and then slowed" {
  dance = dance_named("Čoček", 1)
  taps = times_alone(dance.score(), [200, 300, 200, 300])
  expect taps.filter(tap => 3384 <= tap <= 5452) == [3384, 3760, 4324, 4700, 5264, 5452]
  first = judge_times(dance, taps, 0)
  expect headline_of(first) == "Beat 2 stretched"
    and first.verdict == only(:stretched(1, 30), :in_silence)
  expect first.next == Plan { subdivided: [1] }
  second = judge_times(with_plan(dance, first.next), taps, 0)
  expect second.next == Plan { speed: 90, subdivided: [1] }
}

test "a first beat that's half an eighth too long or too short is named, and isn't unsteady" {
  dance = dance_named("Račenica", each(1, 2))
  (length, name, fault) = each(
    (250, "Beat 1 stretched", Fault.stretched(0, 25)),
    (150, "Beat 1 squeezed", Fault.squeezed(0, 15)),
  )
  outcome = judge_times(dance, times_alone(dance.score(), [length, 200, 300]), 0)
  expect headline_of(outcome) == name and outcome.verdict == only(fault, :in_silence)
  expect outcome.next == Plan { ..dance.standing.plan, subdivided: [0] }
}

test "the right rhythm, over an eighth off the click, gets no help" {
  dance = dance_named("Račenica", 1)
  (late_by, name) = each((320, "Behind the click"), (-250, "Ahead of the click"))
  outcome = judge_times(dance, exact_times(dance.score()).map(tap => tap + late_by), 0)
  expect headline_of(outcome) == name and outcome.next == dance.standing.plan
  expect outcome.verdict == only(:off_the_click(late_by), :with_clicks)
  expect [0, 1, 2].all(silence => outcome.played.landing_error(silence) == late_by)
}

test "a whole round of 3+2+2 on the band's downbeats is regrouped, and not off the click" {
  dance = dance_named("Račenica", 1)
  taps = times_playing(dance.score(), [300, 200, 200], [300, 200, 200])
  expect headline_of(judge_times(dance, taps, 0)) == "Regrouped as 3+2+2"
}

test "a rush or a drag that carries on through the clicks is named, and is no regrouping" {
  dance = dance_named("Račenica", 1)
  (lengths, name, next) = each(
    ([190, 190, 285], "Rushing", Plan { subdivided: [0, 1, 2] }),
    ([210, 210, 315], "Dragging", Plan { speed: 90 }),
  )
  outcome = judge_times(dance, times_of(hits_never_rejoining(dance.score(), lengths, lengths)), 0)
  expect headline_of(outcome) == name and outcome.next == next
}

test "a player who rushes the silences, and never closes the gap, is rushing" {
  dance = dance_named("Račenica", 1)
  taps = times_of(hits_never_rejoining(dance.score(), [200, 200, 300], [180, 180, 270]))
  outcome = judge_times(dance, taps, 0)
  expect outcome.verdict == only(:rushed(11), :in_silence) and outcome.next.subdivided == [0, 1, 2]
  expect [0, 1, 2].map(silence => outcome.played.landing_error(silence) else 0)
    == [-140, -280, -420]
}

// No dance has some of these scores' tempos, so this takes the delay off as `judge_round` does.
test "in any meter at any tempo, a missed tap and a measured delay are no fault" (
  score: Score,
  missed: u8,
  delay: i8,
) {
  late = exact_times(score).map(at => Tap { at: at + Int(delay) * 4, stroke: :low })
  times = without_delay(late, Int(delay) * 4).map(tap => tap.at)
  played = Performance(score, without(times, Int(missed) % times.size))
  expect diagnose(played) == :judged([]) and played.on_time_count() == times.size - 1
}
