// Finds where a test stops passing, by halving the range. `low` has to pass.
pub fn last_passing(low: Size, high: Size, passes: fn(Size) -> Bool) -> Size {
  require low <= high
  claim low <= result <= high
  claim result == low or passes(result)
  claim result == high or not passes(result + 1)

  var good = low, bad: Int = high + 1
  while bad - good > 1 {
    invariant low <= good < bad <= high + 1

    middle = good + (bad - good) / 2
    if passes(middle) { good = middle } else { bad = middle }
  }

  good
}

test "finds the same edge as counting up does" (edge: u8, high: u8) {
  expect last_passing(0, high, n => n <= edge) == min(edge, high)
}
