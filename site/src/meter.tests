test "groups can be written in several ways" {
  expect read_groups(each("2+2+3", "2 2 3", "2-2-3", "223", " 2, 2, 3 ")) == [2, 2, 3]
  expect read_groups(each("2+4", "two", "2+2+٣")) fails MeterError.bad_group
}

test "a meter is refused with the reason" {
  expect Meter(7, [2, 2, 2, 3]) fails MeterError.wrong_sum(9)
  expect Meter(7, [2, 3]) fails MeterError.wrong_sum(5)
  expect Meter(7, [4, 3]) fails MeterError.bad_group
  expect Meter(7, []) fails MeterError.no_groups
  expect Meter(6, [3, 3]) fails MeterError.even
  expect Meter(26, [3, 3, 3, 3, 3, 3, 3, 3, 2]) fails MeterError.bad_bar
}

test "each beat starts where the one before it ends" {
  meter = Meter(11, [2, 2, 3, 2, 2])
  expect List.filled_by(5, beat => meter.start_of(beat)) == [0, 2, 4, 7, 9]
  expect meter.beat_before(0) == 4 and meter.beat_before(3) == 2
}

test "a saved meter that doesn't add up can't be read" {
  expect json.try_decode<Meter>(`{"eighths":7,"groups":[2,2,3]}`) == Meter(7, [2, 2, 3])
  expect json.try_decode<Meter>(`{"eighths":8,"groups":[2,2,3]}`) is none
}
