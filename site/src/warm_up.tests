fn lagging(lags: [Int]) -> List<Int> {
  List.filled_by(lags.size, click => click * 750 + lags[click])
}

test "a steady delay is measured, whether it's ahead or far behind" {
  delay = each(-200, -35, 0, 90, 380, 549)
  expect measure_delay(lagging([delay; 12])) == delay
}

test "a shaky start, a wild tap and a missed one don't change the delay" {
  var taps = lagging([300, -150, 200, 80, 70, 90, 400, 80, 75, 85, 80, 80])
  _ = taps.remove(7)
  expect measure_delay(taps) == 80
}

test "it takes six measured taps" {
  expect measure_delay([]) fails WarmUpError.too_few_taps
  expect measure_delay(lagging([50; 8])) fails WarmUpError.too_few_taps
  expect measure_delay(lagging([50; 9])) == 50
}

test "scattered taps give no delay" {
  expect measure_delay(lagging([
    0, 0, 0, -150, 300, 20, 180, -60, 400, 90, 250, 0,
  ])) fails WarmUpError.unsteady
}
