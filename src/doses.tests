import ./amounts { Factor }
import ./helpers { layout_of }

// Returns the sample and the diluent for each well.
fn split(
  rows: [(Str, Str, Factor, Volume)],
  capacity: Volume = 1000,
  minimum: Minimum = 1,
) -> List<(Int, Int)> {
  measure(layout_of(rows), Limits { capacity, minimum }).map(dose => (dose.sample, dose.diluent))
}

test "each well of a series makes enough for the next" {
  expect split([("A1", "dye", 1, 100), ("A2", "A1", 2, 100), ("A3", "A2", 2, 100)])
    == [(175, 0), (75, 75), (50, 50)]
}

test "a well makes enough for every well that's drawn from it" {
  expect split([("A1", "dye", 2, 100), ("A2", "A1", 2, 100), ("B1", "A1", 10, 100)])
    == [(80, 80), (50, 50), (10, 90)]
}

test "the diluent makes up for a rounded sample" {
  expect split([("A1", "dye", 3, 100)]) == [(33, 67)]
}

test "a blank is all diluent, which has to reach the minimum" {
  expect split([("A1", "water", 1, 50), ("A2", "A1", 2, 100)]) == [(0, 100), (50, 50)]
  expect split([("A1", "water", 1, each<Volume>(0, 9))], minimum: 10) fails :too_little_diluent(_)
}

test "a well may end empty" {
  expect split([("A1", "dye", 5, 0), ("A2", "A1", 2, 100)]) == [(10, 40), (50, 50)]
}

test "a well overflows by what it holds before it's drawn from" {
  expect split([("A1", "dye", 1, 100), ("A2", "A1", 2, 100)], capacity: 150).size == 2
  expect split([("A1", "dye", 1, 100), ("A2", "A1", 2, 100)], capacity: 149) fails Refusal.overflow(
    helpers.well("A1"),
    150,
  )
}

test "volumes too large to add up are an overflow" {
  most = Int.max_value()
  expect split(
    [("A1", "dye", 1, most), ("A2", "A1", 1, most)],
    capacity: most,
  ) fails Refusal.overflow(helpers.well("A1"), i128(most) * 2)
}

test "the minimum applies to the sample and to the diluent" {
  expect split([("A1", "dye", 10, 100), ("A2", "dye", 1.25, 50)], minimum: 10).size == 2
  expect split([("A1", "dye", 10, 100)], minimum: 11) fails :too_little_sample(_)
  expect split([("A1", "dye", 1.25, 50)], minimum: 11) fails :too_little_diluent(_)
}

test "a transfer that rounds to nothing is refused, and not left out" {
  expect split([("A1", "dye", 1000, 100)]) fails :too_little_sample(_)
  expect split([("A1", "dye", 1.001, 100)]) fails :too_little_diluent(_)
}

test "a sample is judged by what its well holds before it's drawn from" {
  expect split([("A1", "dye", 100, 150)]) fails :off_dilution(_)
  expect split([("A1", "dye", 100, 150), ("A2", "A1", 2, 100)]) == [(2, 198), (50, 50)]
  expect split([("A1", "dye", 100, 100), ("A2", "A1", 2, 100)]) fails :off_dilution(_)
}

test "errors aren't added up along a series" {
  // Each step is 1% too weak.
  expect split([("A1", "dye", 3, 67), ("A2", "A1", 3, 67), ("A3", "A2", 3, 100)])
    == [(33, 67), (33, 67), (33, 67)]
}

test "a well that's off its dilution is refused for a limit that it also breaks" {
  expect split([("A1", "dye", 1.5, 5)], capacity: 5, minimum: 2) fails :off_dilution(_)
  expect split([("A1", "dye", 1.5, 5)], capacity: 4) fails :overflow(_, _)
  expect split([("A1", "dye", 1.5, 5)], minimum: 4) fails :too_little_sample(_)
  expect split([("A1", "dye", 1.5, 5)], minimum: 3) fails :too_little_diluent(_)
}
