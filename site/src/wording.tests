test "a long beat is numbered only if there are several" {
  expect fault_name(Meter(7, [2, 2, 3]), :squeezed(2, 20)) == "Long beat evened out"
  expect fault_name(Meter(8, [3, 3, 2]), :stretched(1, 36)) == "Long beat 2 stretched"
  expect fault_name(Meter(8, [3, 3, 2]), :misplaced(2, 70)) == "Beat 3 misplaced"
}

test "early and late aren't swapped" {
  meter = Meter(7, [2, 2, 3])
  expect fault_name(meter, :off_the_click(70)) == "Behind the click"
  expect explanation(meter, :rushed(6)) == "Short and long beats alike ran 6% fast."
  expect explanation(meter, :dragged(4)) == "Short and long beats alike ran 4% slow."
  expect explanation(meter, :misplaced(0, -70))
    == "It came 70 ms early, while the beats around it stayed put. Count out beat 3 to place it."
}

test "each change of plan is told" {
  meter = Meter(9, [2, 2, 2, 3])
  expect plan_change(meter, Plan {}, Plan {}) == "The same again."
  expect plan_change(meter, Plan {}, Plan { speed: 90, subdivided: [0, 1, 3] })
    == "You'll hear the eighths of beats 1, 2 and 4. The tempo drops to 90% of the band's."
  expect plan_change(meter, Plan { speed: 90 }, Plan {}) == "The tempo rises to the band's."
  expect plan_change(meter, Plan { silence: 2 }, Plan {}) == "The silences shrink to 1 bar."
}

test "a short beat is never evened out, and needs two eighths" {
  meter = Meter(7, [2, 2, 3])
  expect fault_name(meter, :squeezed(0, 15)) == "Beat 1 squeezed"
  expect explanation(meter, :squeezed(0, 15))
    == "Against your other beats, it lasted 1.5 eighths, and it needs 2. Wait out its second eighth."
  expect explanation(meter, :stretched(1, 30))
    == "Against your other beats, it lasted 3.0 eighths, and it needs 2. "
      + "Move on right after its second eighth."
  expect explanation(meter, :stretched(2, 35))
    == "Against your own short beats, it lasted 3.5 eighths, and it needs 3. "
      + "Move on right after its third eighth."
}
