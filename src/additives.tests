fn cells(factor: Factor, source_factor: Factor? = none) -> Additive {
  Additive { name: "cells", factor, source_factor }
}

test "a top-up is the share, to the nearest nanoliter with a tie rounded up" {
  expect cells(3).top_up(50, 100) == 33
  expect cells(3).top_up(50, 101) == 34
  expect cells(4).top_up(50, 102) == 26
}

test "what's carried in is taken off before the top-up is rounded" {
  expect cells(2, 2).top_up(50, 100) == 25
  expect cells(5, 5).top_up(48, 102) == 11  // It's 20.4 less 9.6.
  expect cells(3, 6).top_up(47, 100) == 26  // It's 33 1/3 less 7 5/6, which is a tie.
}

test "nothing is added if the arrow carries in enough, or too much" {
  expect cells(each<Factor>(4, 5, 1000), 2).top_up(50, 100) == 0
}

test "a level may be exactly 1% off in either direction, and no more" {
  expect not cells(4).is_off_level(each(99, 101), 0, 400)
  expect cells(4).is_off_level(each(98, 102), 0, 400)
  expect not cells(each<Factor>(3.96, 4.04), 2).is_off_level(0, 50, 100)
  expect cells(each<Factor>(3.959999, 4.040001), 2).is_off_level(0, 50, 100)
}

test "a top-up is only left out if it's below the minimum, and within 1% of the share" {
  expect cells(4, 2).needed_top_up(1980, 4000, 11) == 0  // 990 is carried in, of 1000.
  expect cells(4, 2).needed_top_up(1980, 4000, 10) == 10
  expect cells(4, 2.000001).needed_top_up(1980, 4000, 11) == 10
  expect cells(400).needed_top_up(1980, 4000, 11) == 10
}

test "the largest volumes and factors don't overflow" {
  (most, weakest) = (Int.max_value(), Factor(9_223_372_036_854.775807))
  expect cells(1).top_up(0, most) == most
  expect cells(1, weakest).top_up(most, most) == most - 1_000_000
  expect cells(weakest, weakest).top_up(most / 2, most) == 500_000
  expect not cells(weakest, weakest).is_off_level(500_000, most / 2, most)
  expect cells(weakest, 1).is_off_level(most, most, most)
}

// Returns the top-ups for additives that have these factors, and the rest.
fn fitted(factors: [Factor], sample: Volume, mixture: Volume) -> (List<Int>, i128) {
  (top_ups, rest) = top_up_all(factors.map(factor => cells(factor)), sample, mixture, 1)
  (top_ups.map(top_up => top_up.volume), rest)
}

test "the largest top-up takes up a nanoliter for each top-up, either way, and no more" {
  expect fitted([4, 2], 22, 100) == ([25, 50], 3)
  expect fitted([4, 2], 23, 100) == ([25, 52], 0)
  expect fitted([4, 2], 27, 100) == ([25, 48], 0)
  expect fitted([4, 2], 28, 100) == ([25, 50], -3)
}

test "the first of two equal top-ups takes up the difference" {
  expect fitted([10, 3, 3], 23, 100) == ([10, 34, 33], 0)
}

test "a top-up that's left out allows no difference" {
  expect fitted([1000, 2], 48, 100) == ([0, 50], 2)
  expect fitted([1000], 99, 100) == ([0], 1)
}
