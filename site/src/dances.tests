import ./outcome { judge_round }
import ./players { times_alone, with_long_beats }
import ./strokes { Tap }

// Plays this dance's next round on one hand, with its silent long beats this many hundredths of an
// eighth long.
fn play_next_round(edit set_list: SetList, place: Int, long_beat: Int = 300) {
  dance = copy set_list.dances[place]
  times = times_alone(dance.score(), with_long_beats(dance.pattern.meter, long_beat))
  judge_round(dance, times.map(at => Tap { at, stroke: :low }), 0).record_in(edit set_list)
}

fn named_round(set_list: SetList) -> Round {
  set_list.dances[0].round_to_take_back() else panic("the first dance has a button")
}

fn take_back_first(edit set_list: SetList) {
  (id, round) = (set_list.dances[0].id, named_round(set_list))
  was_taken = set_list.take_back(id, round)
  expect was_taken
}

fn numbers(set_list: SetList) -> List<Int> { set_list.dances[0].rounds.map(round => round.number) }

test "a round that's taken straight back leaves every dance as it was" (standing: Standing) {
  var set_list = starter_set()
  play_next_round(edit set_list, 1)
  set_list.dances[0].standing = standing
  set_list.dances[0].is_two_handed = standing.plan.sounds_part
  before = copy set_list.dances
  play_next_round(edit set_list, 0, long_beat: each(300, 250))
  take_back_first(edit set_list)
  expect set_list.dances == before
}

test "a round that was pushed off the list stays gone, and the next round gets the number" {
  var set_list = starter_set()
  for _ in 0..11 { play_next_round(edit set_list, 0) }
  expect numbers(set_list) == [2, 3, 4, 5, 6, 7, 8, 9, 10, 11]
  take_back_first(edit set_list)
  expect numbers(set_list) == [2, 3, 4, 5, 6, 7, 8, 9, 10]
  expect set_list.dances[0].round_to_take_back() is none
  play_next_round(edit set_list, 0)
  expect named_round(set_list).number == 11
}

test "the plan goes back to what it was when the round was counted, not when it began" {
  var set_list = starter_set()
  dance = copy set_list.dances[0]
  taps = times_alone(dance.score(), [200, 200, 300]).map(at => Tap { at, stroke: :low })
  set_list.dances[0].standing.plan = Plan { speed: 70 }
  judge_round(dance, taps, 0).record_in(edit set_list)
  take_back_first(edit set_list)
  expect set_list.dances[0].standing.plan == Plan { speed: 70 }
}

test "a press that's out of date takes nothing back, even a round just like the one it names" {
  var set_list = starter_set()
  play_next_round(edit set_list, 0)
  play_next_round(edit set_list, 0)
  (id, named) = (set_list.dances[0].id, named_round(set_list))
  match each(0..4) {
    0 => play_next_round(edit set_list, 0)
    1 => take_back_first(edit set_list)
    2 => _ = set_list.dances.remove(0)
    else => {
      take_back_first(edit set_list)
      play_next_round(edit set_list, 0)
      expect Round { ..named_round(set_list), id: named.id } == named
    }
  }

  before = copy set_list
  was_taken = set_list.take_back(id, named)
  expect not was_taken and set_list == before
}

test "a new name keeps the round to take back, and starting the drill over doesn't" {
  var set_list = starter_set()
  play_next_round(edit set_list, 0)
  opened = copy set_list.dances[0]
  (typed, is_kept) = each(
    (Pattern { ..opened.pattern, name: "Opener" }, true),
    (Pattern { ..opened.pattern, tempo: 240 }, false),
    (Pattern { ..opened.pattern, meter: Meter(7, [3, 2, 2]) }, false),
  )
  set_list.rewrite(opened, typed)
  expect (set_list.dances[0].round_to_take_back() is not none) == is_kept
}

test "taking a round back doesn't bring back both hands for a part that has been changed since" {
  var set_list = starter_set()
  dance = Dance { ..set_list.dances[0], standing: Standing { mark: :ready_with_both_hands } }
  set_list.dances[0] = dance
  play_next_round(edit set_list, 0, long_beat: 250)
  other_part = Pattern { ..dance.pattern, strokes: [:low, :high, :low] }
  set_list.rewrite(dance, other_part)
  if each(false, true) {
    set_list.rewrite(Dance { ..dance, pattern: other_part }, dance.pattern)
  }

  take_back_first(edit set_list)
  expect set_list.dances[0].standing.mark == :ready
}

test "taking a round back doesn't bring back the part's help once the switch has been off" {
  var set_list = starter_set()
  set_list.dances[0].is_two_handed = true
  set_list.dances[0].standing.plan = Plan { speed: 80, subdivided: [2], sounds_part: true }
  play_next_round(edit set_list, 0)
  is_on_again = each(false, true)
  set_list.dances[0].set_two_handed(false)
  if is_on_again { set_list.dances[0].set_two_handed(true) }
  take_back_first(edit set_list)
  expect set_list.dances[0].standing.plan == Plan { speed: 80, subdivided: [2] }
  expect set_list.dances[0].is_two_handed == is_on_again
}

test "a round that's pushed off the list isn't lost, but one that's taken back stays lost" {
  var set_list = starter_set()
  play_next_round(edit set_list, 0)
  first = named_round(set_list)
  for _ in 0..10 { play_next_round(edit set_list, 0) }
  last = named_round(set_list)
  expect not set_list.dances[0].has_lost(first) and not set_list.dances[0].has_lost(last)
  take_back_first(edit set_list)
  expect set_list.dances[0].has_lost(last)
  play_next_round(edit set_list, 0)
  expect set_list.dances[0].has_lost(last)
}
