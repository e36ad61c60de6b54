// The middle value, which one wild tap can't drag away as it would a mean.
pub fn median(values: [Int]) -> Int? {
  claim (result is none) == values.is_empty()
  claim if result is some(middle) {
    (any low in values { low <= middle }) and (any high in values { middle <= high })
  }

  if values.is_empty() { return none }
  sorted = values.sorted()
  (sorted[(sorted.size - 1) / 2] + sorted[sorted.size / 2]).floor_div(2)
}

expect median([]) is none
expect median([900, 10, 20]) == 20
expect median([-30, 900, -10, -500]) == -20
