import ./dances { starter_set }
import ./meter { Meter }
import ./players { play_well }

test "only the last ten rounds are kept, and their numbers go on" {
  var set_list = starter_set()
  dance = set_list.dances[0]
  outcome = judge_round(dance, play_well(dance.score()), 0)
  for _ in 0..12 { outcome.record_in(edit set_list) }
  expect set_list.dances[0].rounds.map(round => round.number) == [3, 4, 5, 6, 7, 8, 9, 10, 11, 12]
}

test "a round isn't recorded if its dance has been given other groups" {
  var set_list = starter_set()
  dance = set_list.dances[0]
  outcome = judge_round(dance, play_well(dance.score()), 0)
  set_list.dances[0].pattern.meter = Meter(5, [2, 3])
  before = copy set_list
  outcome.record_in(edit set_list)
  expect set_list == before
}
