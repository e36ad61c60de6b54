import ./dances { starter_set }
import ./meter { Meter }
import ./players { exact_times, without }
import ./rounds { dance_named, judge_times, only }
import ./score { Score }

// ---- Recording a round

test "only the last ten rounds are kept, and their numbers go on" {
  var set_list = starter_set()
  dance = set_list.dances[0]
  outcome = judge_times(dance, exact_times(dance.score()), 0)
  for _ in 0..12 { outcome.record_in(edit set_list) }
  expect set_list.dances[0].rounds.map(round => round.number) == [3, 4, 5, 6, 7, 8, 9, 10, 11, 12]
}

test "a round isn't recorded if its dance has been given other groups" {
  var set_list = starter_set()
  dance = set_list.dances[0]
  outcome = judge_times(dance, exact_times(dance.score()), 0)
  set_list.dances[0].pattern.meter = Meter(5, [2, 3])
  before = copy set_list
  outcome.record_in(edit set_list)
  expect set_list == before
}

// ---- A measured delay

test "a delay is a finding only if it wasn't measured" {
  dance = dance_named("Račenica", 2)
  late = exact_times(dance.score()).map(tap => tap + 90)
  expect judge_times(dance, late, 90).verdict == :judged([])
  expect judge_times(dance, late, 0).verdict == only(:off_the_click(90), :with_clicks)
}

// No dance has some of these scores' tempos, so this takes the delay off as `judge_round` does.
test "in any meter at any tempo, a missed tap and a measured delay are no fault" (
  score: Score,
  missed: u8,
  delay: i8,
) {
  late = exact_times(score).map(at => Tap { at: at + Int(delay) * 4, stroke: :low })
  times = without_delay(late, Int(delay) * 4).map(tap => tap.at)
  played = Performance(score, without(times, Int(missed) % times.size))
  expect diagnose(played) == :judged([]) and played.on_time_count() == times.size - 1
}
