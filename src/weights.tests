test "live weight is rounded to the nearest gram, and a half goes up" {
  expect live_weight(100_000, 1.17) == 117_000
  expect live_weight(1, 1.499999) == 1
  expect live_weight(1, 1.5) == 2
  expect live_weight(3, 1.5) == 5     // Rounding to even would give 4.
  expect live_weight(50, 1.13) == 57  // In floating point, this is just below 56.5.
  expect live_weight(0, 1.7) == 0
}

test "a live weight that's too large to hold is refused" {
  expect live_weight(Int.max_value(), 1) == Int.max_value()
  expect live_weight(Int.max_value(), 1.000001) is none
}

test "a gap of exactly the tolerance passes, and a gram more is flagged" {
  expect not is_flagged(each(90_000, 110_000), 100_000, 10)
  expect is_flagged(each(89_999, 110_001), 100_000, 10)
  expect not is_flagged(1075, 1000, 7.5)
  expect is_flagged(1076, 1000, 7.5)
}

test "the allowed gap is rounded down to a gram" {
  expect allowed_gap(1000, 7.5) == 75
  expect allowed_gap(1013, 7.5) == 75  // 75.975
  expect allowed_gap(1014, 7.5) == 76
  expect allowed_gap(Int.max_value(), 200) == 2 * i128(Int.max_value())
}

test "the tolerance is a share of the landed weight, and not of the estimate" {
  expect not is_flagged(900, 1000, 10)
  expect is_flagged(1000, 900, 10)
}

test "zeros and the largest weights are compared exactly" {
  expect not is_flagged(0, 0, 0)
  expect is_flagged(1, 0, 1000)
  expect is_flagged(Int.max_value() - 1, Int.max_value(), 0)
  expect not is_flagged(0, Int.max_value(), 100)
}
