import ./amounts { Factor }
import ./helpers { layout_of }
import ./limits { Maximum, Minimum }

fn in_a1(fault: Fault) -> Refusal { :faulty_well(helpers.well("A1"), fault) }

// Fails with the fault alone, for the tests that don't ask which well has it.
fn doses_for(layout: Layout, limits: Limits) -> List<Dose> {
  measure(layout, limits) catch :faulty_well(_, fault) { fail fault }
}

// Returns the sample and the diluent for each well.
fn diluted(
  rows: [(Str, Str, Factor, Volume)],
  capacity: Volume = 1000,
  minimum: Minimum = 1,
) -> List<(Int, Int)> {
  doses_for(layout_of(rows), Limits { capacity, minimum }).map(dose => (dose.sample, dose.diluent))
}

test "each well of a series makes enough for the next" {
  expect diluted([("A1", "dye", 1, 100), ("A2", "A1", 2, 100), ("A3", "A2", 2, 100)])
    == [(175, 0), (75, 75), (50, 50)]
}

test "a well makes enough for every well that's drawn from it" {
  expect diluted([("A1", "dye", 2, 100), ("A2", "A1", 2, 100), ("B1", "A1", 10, 100)])
    == [(80, 80), (50, 50), (10, 90)]
}

test "the diluent makes up for a rounded sample" {
  expect diluted([("A1", "dye", 3, 100)]) == [(33, 67)]
}

test "a blank is all diluent, which has to reach the minimum" {
  expect diluted([("A1", "water", 1, 50), ("A2", "A1", 2, 100)]) == [(0, 100), (50, 50)]
  expect diluted([("A1", "water", 1, each<Volume>(0, 9))], minimum: 10) fails :too_little(
    :diluent, _,
  )
}

test "a well may end empty" {
  expect diluted([("A1", "dye", 5, 0), ("A2", "A1", 2, 100)]) == [(10, 40), (50, 50)]
}

test "a well overflows by what it holds before it's drawn from" {
  layout = layout_of([("A1", "dye", 1, 100), ("A2", "A1", 2, 100)])
  expect measure(layout, Limits { capacity: 150, minimum: 1 }).size == 2
  expect measure(layout, Limits { capacity: 149, minimum: 1 }) fails in_a1(:overflow(150))
}

test "volumes too large to add up are an overflow" {
  most = Int.max_value()
  layout = layout_of([("A1", "dye", 1, most), ("A2", "A1", 1, most)])
  limits = Limits { capacity: most, minimum: 1 }
  expect measure(layout, limits) fails in_a1(:overflow(i128(most) * 2))
}

test "the minimum applies to the sample and to the diluent" {
  expect diluted([("A1", "dye", 10, 100), ("A2", "dye", 1.25, 50)], minimum: 10).size == 2
  expect diluted([("A1", "dye", 10, 100)], minimum: 11) fails :too_little(:sample(_), _)
  expect diluted([("A1", "dye", 1.25, 50)], minimum: 11) fails :too_little(:diluent, _)
}

test "a transfer that rounds to nothing is refused, and not left out" {
  expect diluted([("A1", "dye", 1000, 100)]) fails :too_little(:sample(_), _)
  expect diluted([("A1", "dye", 1.001, 100)]) fails :too_little(:diluent, _)
}

test "a sample is judged by what its well holds before it's drawn from" {
  expect diluted([("A1", "dye", 100, 150)]) fails :off_dilution(_, _)
  expect diluted([("A1", "dye", 100, 150), ("A2", "A1", 2, 100)]) == [(2, 198), (50, 50)]
  expect diluted([("A1", "dye", 100, 100), ("A2", "A1", 2, 100)]) fails :off_dilution(_, _)
}

test "each well is measured as if its source were exactly right" {
  // Each step is 1% too weak.
  expect diluted([("A1", "dye", 3, 67), ("A2", "A1", 3, 67), ("A3", "A2", 3, 100)])
    == [(33, 67), (33, 67), (33, 67)]
}

test "a well that's off its dilution is refused for a limit that it also breaks" {
  expect diluted([("A1", "dye", 1.5, 5)], capacity: 5, minimum: 2) fails :off_dilution(_, _)
  expect diluted([("A1", "dye", 1.5, 5)], capacity: 4) fails :overflow(_)
  expect diluted([("A1", "dye", 1.5, 5)], minimum: 4) fails :too_little(:sample(_), _)
  expect diluted([("A1", "dye", 1.5, 5)], minimum: 3) fails :too_little(:diluent, _)
}

// Returns the sample, the top-ups and the diluent for each well.
fn topped_up(
  rows: [(Str, Str, Factor, Volume)],
  levels: [(Str, Str, Factor)],
  capacity: Volume = 1000,
  minimum: Minimum = 1,
  maximum: Maximum? = none,
) -> List<(Int, List<Int>, Int)> {
  doses_for(layout_of(rows, levels), Limits { capacity, minimum, maximum })
    .map(dose => (dose.sample, dose.top_ups.map(top_up => top_up.volume), dose.diluent))
}

// The same for A1 alone, with a final volume of 100 and additives named a, b and c.
fn alone(
  from: Str,
  factor: Factor,
  levels: [Factor],
  minimum: Minimum = 1,
  maximum: Maximum? = none,
) -> (Int, List<Int>, Int) {
  named = List.filled_by(levels.size, at => ("A1", "abc"[at..at + 1], levels[at]))
  topped_up([("A1", from, factor, 100)], named, minimum: minimum, maximum: maximum)[0]
}

test "additives replace diluent, and an arrow carries some in" {
  expect topped_up(
    [("A1", "dye", 4, 150), ("A2", "A1", 2, 100)],
    [("A1", "cells", 2), ("A2", "cells", 2)],
  ) == [(50, [100], 50), (50, [25], 25)]
}

test "a blank with additives is only diluent and top-ups" {
  expect alone("water", 1, [4]) == (0, [25], 75)
  expect alone("water", 1, [1], minimum: 100) == (0, [100], 0)
  expect topped_up([("A1", "water", 1, 0)], [("A1", "cells", 1)]) fails :too_little(:diluent, _)
}

test "only a top-up that isn't left out can take the diluent's place" {
  expect topped_up([("A1", "dye", 2, 101)], [("A1", "cells", 2)], minimum: 50) == [(51, [50], 0)]
  expect alone("dye", 1.001, [1000]) fails :too_little(:diluent, _)
}

test "a top-up is held to the minimum once it has taken up the difference" {
  expect alone("dye", 1.98, [2], minimum: 50) fails :too_little(:top_up(_), 49)
  expect alone("dye", 1.5, [3.1], minimum: 33) fails :off_level(_)  // It went from 32 to 33.
  expect alone("dye", 1, [100]) fails :too_little(:top_up(_), 0)
  expect alone("dye", 1, [100, 100]) fails :too_little(:top_up(_), -1)
}

test "a well with several faults is refused for the first" {
  expect topped_up([("A1", "dye", 1, 100)], [("A1", "a", 1)], capacity: 99) fails :overflow(_)

  // This sample is 3, which is 10% too little.
  crowded = layout_of([("A1", "dye", 30, 100)], [("A1", "a", 1)])
  expect measure(crowded, Limits { capacity: 1000, minimum: 4 }) fails in_a1(:no_room(103, 100))
  expect alone("dye", 30, [100], minimum: 4) fails :too_little(:sample(_), _)
  expect alone("dye", 30, [1.12, 50, 100], minimum: 3) fails :too_little(:top_up("b"), _)

  expect alone("dye", 30, [1.05], minimum: 3) fails :too_little(:diluent, _)
  expect alone("dye", 30, [30], minimum: 3) fails :off_dilution(_, _)
  expect alone("dye", 20, [2, 30, 30]) fails :off_level("b")
}

test "top-ups too large to add up have no room" {
  most = Int.max_value()
  layout = layout_of([("A1", "dye", 1, most)], [("A1", "a", 1), ("A1", "b", 1)])
  limits = Limits { capacity: most, minimum: 1 }
  expect measure(layout, limits) fails in_a1(:no_room(i128(most) * 3, most))
}

test "a maximum changes no dose, and a part that a well doesn't get needs no steps" {
  expect alone("dye", 2, [5], minimum: 10, maximum: 10) == (50, [20], 30)
  expect alone("water", 1, [1], minimum: 10, maximum: 10) == (0, [100], 0)
}

test "a well is refused for the first of its transfers that can't be split" {
  expect alone("dye", 4, [4], minimum: 20, maximum: 20) fails :cannot_split(:sample(_), _)
  expect alone("dye", 10, [10, 4, 4], minimum: 10, maximum: 10) fails :cannot_split(:top_up("b"), _)

  expect alone("water", 1, [], minimum: 40, maximum: 49) fails :cannot_split(:diluent, _)
}

test "splitting is judged after the minimums, and before rounding" {
  expect alone("dye", 1.25, [], minimum: 30, maximum: 30) fails :too_little(:diluent, _)
  expect alone("dye", 30, [], minimum: 3, maximum: 3) fails :cannot_split(:diluent, _)
  expect alone("dye", 30, [], minimum: 3, maximum: 4) fails :off_dilution(_, _)
}

test "a top-up is left out before any takes up a difference" {
  // A2's share of a is 252, and 250 is carried in.
  rows: [(Str, Str, Factor, Volume)] = [("A1", "dye", 4, 500), ("A2", "A1", 2, 1000)]
  levels: [(Str, Str, Factor)] = [("A1", "a", 2), ("A2", "a", 3.968)]
  expect topped_up(rows, levels, minimum: 2)[1] == (500, [2], 498)
  expect topped_up(rows, levels, minimum: 3)[1] == (500, [0], 500)

  // Only b counts as a top-up, so it takes up a difference of 1 and not one of 2.
  expect topped_up(rows, levels + [("A2", "b", 2.004)], minimum: 3)[1] == (500, [0, 500], 0)
  expect topped_up(rows, levels + [("A2", "b", 2.008)], minimum: 3) fails :too_little(:diluent, _)
}

test "a top-up that only falls below the minimum by taking up a difference is refused" {
  rows: [(Str, Str, Factor, Volume)] = [("A1", "dye", 4, 0), ("A2", "A1", 1.002, 1000)]
  levels: [(Str, Str, Factor)] = [("A1", "a", 2), ("A2", "a", 1.992)]
  expect topped_up(rows, levels, minimum: 3) fails :too_little(:top_up(_), 2)
}
