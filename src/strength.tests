test "the largest volumes and factors don't overflow" {
  (most, weakest) = (Int.max_value(), Factor(9_223_372_036_854.775807))
  strength = full_strength.diluted(1_000_000, most, weakest) else panic("it's exact")
  expect strength.parts == one
  expect strength.diluted(most, most, weakest) is none

  in_source = AdditiveStrength { strength, factor: weakest }
  expect in_source.topped_up(most / 2, 500_000, most, weakest)?.parts == one - 1
  expect in_source.topped_up(most, most, most, weakest) is none
}

test "errors too small to matter in one well add up in many" {
  var strength = full_strength
  for _ in 0..9950 {
    strength = strength.diluted(1, 1, 1.000001) else panic("1.000001 ^ 9950 is below 1.01")
  }

  expect strength.diluted(1, 1, 1.000001) is none
}

test "cutting off in a million wells doesn't spoil a series that's exactly 1% low" {
  var strength = full_strength.diluted(1, 100, 99) else panic("it's 1% low")
  for _ in 0..500_000 {
    strength = strength.diluted(100, 299, 3)?.diluted(100, 300, 2.99) else panic("they cancel")
  }

  expect strength.parts < 99 * percent
  expect strength.diluted(9_999_999_999, 10_000_000_000, 1) is none
}
